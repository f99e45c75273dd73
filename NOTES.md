# Notes

## Rules that must always hold
1. Every watch that's held after the walk is counted once, under a path or as unresolved.
2. A watch is never put under a path that isn't the file it's on.
3. No exclusion that I'm offered lies wholly inside the others. Only a pattern may overlap another.
4. No exclusion covers a folder that I named, as a project or as essential, however I spelled it, and
   none lies in an essential folder. That goes for all that a pattern matches too, by its real path
   or by the path that I typed.
5. The savings that I'm promised add up to the watches that were seen beneath the exclusions, each
   counted once.
6. If excluding folders can reach my target, I'm offered as few as will do it. If it can't, I'm told,
   but never without a caution if that's only because a folder was skipped or renamed. `--patterns`
   never gives me a longer list, or misses a target that's reached without it.
7. If something couldn't be read, I'm told, unless I skipped it. Nothing on my machine is changed.
8. The walk lists nothing in a folder that I skip, so its size doesn't slow the run.

## Other rules that a user would notice
- Only inotify watches count. Marks made with fanotify have a limit of their own. An instance with no
  watches isn't shown.
- The kernel's limit is for all of a user's processes, but only the given ones are counted. They're
  all added up against one target, whoever owns them.
- A count that equals the target meets it.
- A watch that several processes hold, as after a fork, is counted once, under the lowest of the
  given process IDs.
- A watch is in both readings if it has the same number, file and file handle in the same process,
  or in processes that share an instance. So a watcher that's restarted just as it was counts as
  unchanged, and an instance that's handed to another process and closed may count as ended and new.
  There may be a warning of ended or new watches if a descriptor changed during the first reading.
- If anything changed, the processes are read after the walk until two readings in a row agree on
  which descriptors lead to which instances. If five don't, the last is used with a warning. An
  instance that has only just appeared then loses the watches that look the same as another's.
- A process's watches are those of all its threads, even if its main thread has ended.
- A process that's gone or can't be read is left out, with a warning. If all are, there's no report.
- If the kernel won't compare descriptors, as in some containers, instances with identical watches
  count as one and the rest as separate, with a warning. There, descriptors that have one number in
  two threads of a process are taken to be the same, with no warning.
- If a watch is on btrfs, and the kernel won't say whether a part of a project is, there's a warning.
- The walk enters mounts, and follows no link below a project folder. A project folder that lies in
  another is shown as just a part of that one.
- Unresolved watches count against the target, and are never promised as a saving.
- Only folders are excluded. Without `--patterns`, of the shortest lists, the one that saves the most
  is proposed, and a tie goes to the folder that the walk found first. If the target is out of reach,
  all that would help is listed.
- With `--patterns`, a tie goes to the line with the candidate that the walk found first. If the list
  without patterns is just as long, the one with them is given.
- Whether a line lies wholly inside the others goes by folders. So an unwatched folder stays listed
  even if later patterns match all that's watched in it.
- A pattern doesn't match the outermost project folder itself, a file, or a link that nothing was
  named through, so none of those rules it out.
- A folder that can't be read rules out all of its project's patterns if it is or lies in an
  essential folder. Elsewhere it can only hide the way to a project folder, and a name on such a way
  has no pattern, whether or not the walk finds it.
- "No pattern for" is said just when the walk found a folder or link that rules out the pattern for a
  plain name, even if something else couldn't be read, or the list is the one without patterns. One
  that's behind a link is given by its path through the link, and only if the project has none itself.
- If a named path goes on by `..` to a folder above a link's target, all of that folder is behind
  the link.
- When one of a file's names is chosen, a process watches a folder if any instance that it holds
  does, even one that's counted under another process. A watch that began during the run doesn't
  count.
- A link that a project folder was named through is spared. So `app app/node_modules/ours`, where
  ours is a link, never proposes app/node_modules, though it may propose the folders in that.
- A link inside an essential folder doesn't make its target essential.
- Each symbolic link that an essential folder's path goes through is essential too, whether it was
  typed or is in another link's target. A hard-linked copy of it isn't, and nor is a folder that the
  path only enters and leaves by `..`.
- An essential folder is refused unless it's found in a project folder, holds one, or is reached by
  a link in one. It's also refused if one of its links is in a part of a project that can't be read,
  or if it or one of its links is replaced during the walk.
- In an essential pattern, `*` never stands for `.` or `..`, and a link that loops counts as broken.
  A path exists as written even if it's a file or a broken link.
- An essential pattern's matches have changed if one is added, removed or replaced, or so is a link
  on the way to one, at any time from before the processes are read until the walk has ended.
- A watched file that's renamed or moved during the walk gives the same warning as a folder. So does a
  skipped folder, if a watched file wasn't found or has a hard link that wasn't. A watch that has ended
  gives none. If a watched file wasn't found, there's a warning too if a folder keeps changing its name
  too quickly to be looked into.
- If a rename during the walk leaves an essential folder missing, or a project folder that the walk
  hasn't come to, the run is refused, as one afterwards would be.
- A folder to skip is known by its real path and by its inode, as they were before the processes were
  read. So it's still skipped if it's renamed or made again, and under each name that a bind mount
  gives it, with a line for each.
- A folder to skip is refused if it can't be looked up, even if it lies in another skipped one.
- If an essential folder is refused for lying in a skipped one, the message names the skipped folder.
- `-e 'app/*/*' --skip app/data` still lists app/data, and `-e 'app/*/src'` is still refused if app/data
  can't be searched.
- A project folder may be skipped, or lie in a skipped folder, if it's below another project folder.
  It isn't walked then, and it's still never covered.
- A name in a skipped folder doesn't count among a file's names. So a watch on a file that has a hard
  link outside goes under that one, unless README.md's rule for essential folders leaves it unresolved.
  That rule holds in every project, whichever has the skipped folder.
- If the target is missed and no watch is unresolved, there's still a caution to run again without
  `--skip` if enough of the watches that can't be saved are on files that may have a skipped name.
- Paths are printed in full, with links resolved. One that has a control character or isn't UTF-8 is
  quoted as `$'…'`.
