# Notes

## Rules that must always hold
1. Every watch that's held after the walk is counted once, under a path or as unresolved.
2. A watch is never put under a path that isn't the file it's on.
3. No exclusion that I'm offered lies wholly inside the others. Only a pattern may overlap another.
4. No exclusion covers a folder that I named, as a project or as essential, however I spelled it,
   and none lies in an essential folder. That goes for all that a pattern matches too, by its real
   path or by the path that I typed.
5. The savings that I'm promised add up to the watches that were seen beneath the exclusions, each
   counted once.
6. If excluding folders can reach my target, I'm offered as few as will do it. If it can't, I'm
   told, but never without a caution if that's only because a folder was skipped or renamed.
   `--patterns` never gives me a longer list, or misses a target that's reached without it.
7. If something couldn't be read, I'm told, unless I skipped it. Nothing on my machine is changed.
8. The walk lists nothing in a folder that I skip, so its size doesn't slow the run.

## Other rules that a user would notice

### Processes and watches
- Only inotify watches count. Marks made with fanotify have a limit of their own. An instance with
  no watches isn't shown.
- The given processes are all added up against one target, whoever owns them.
- A process's watches are those of all its threads, even if its main thread has ended.
- A watch that several processes hold, as after a fork, is counted under the lowest of the given
  IDs.
- A process that's gone or can't be read is left out, with a warning. If all are, there's no report.
- If the kernel won't compare descriptors, as in some containers, instances with identical watches
  count as one and the rest as separate, with a warning. There, descriptors that have one number in
  two threads of a process are taken to be the same, with no warning.
- If a watch is on btrfs, and the kernel won't say whether a part of a project is, there's a
  warning.

### Paths
- The walk enters mounts, and follows no link below a project folder. A project folder that lies in
  another is shown as just a part of that one.
- Paths are printed in full, with links resolved. One that has a control character or isn't UTF-8 is
  quoted as `$'…'`.
- If a file has several names, its watch goes under the first essential one that's found, or else
  the first that's directly in a folder which the same process watches, or else the first. So two
  processes' watches on one file may go under different names, and PATHS then counts each.
- For that choice, a process watches a folder if any instance that it holds does, even one that's
  counted under another process. A bind-mounted folder is watched under all its names. A watch that
  began during the run doesn't count.

### Exclusions
- Only folders are excluded, and the folders in a project folder may be, even if that lies in
  another.
- Without `--patterns`, the largest come first, and a tie goes to the folder that the walk found
  first. If the target is out of reach, all that would help is listed.
- A link that a project folder was named through is spared. So `app app/node_modules/ours`, where
  ours is a link, never proposes app/node_modules, though it may propose the folders in that.

### Essential folders
- Each symbolic link that an essential folder's path goes through is essential too, whether it was
  typed or is in another link's target. A hard-linked copy of it isn't, and nor is a folder that the
  path only enters and leaves by `..`.
- An essential folder is refused unless it's found in a project folder, holds one, or is reached by
  a link in one. It's also refused if one of its links is in a part of a project that can't be read,
  or if it or one of its links is replaced during the walk or lies in a skipped folder. The message
  then names the skipped folder.
- An `-e` pattern marks each folder that it matches, as if that had its own `-e`. A path that exists
  as written, even as a file or a broken link, isn't a pattern.
- A `*` may stand for nothing or a leading dot, but never for `.` or `..`, and nothing else is
  special. Links to folders match. Files and broken links are passed over, and a link that loops is
  broken.
- An `-e` pattern is refused if it has `**`, matches no folder or needs a folder that can't be read.
  It's also refused if a match, or a link on the way to one, is added, removed or replaced at any
  time from before the processes are read until the walk has ended.

### Proposed patterns
- A *candidate* is a folder that holds a watch, may be excluded, and lies in no other that may be. A
  pattern takes the place of two or more candidates of one name in an outermost project folder, if
  the name has only ASCII letters, digits, `.`, `_` and `-`.
- Every folder of that name in the project has to be one that may be excluded, watched or not, and
  no link there that an essential or project folder was named through may have the name. A pattern
  doesn't match the outermost project folder itself, a file or any other link, so none of those
  rules it out.
- What's behind a link that any folder was named through lies at that link too. So if
  app/node_modules/ours is a link to a package beside app, `-e app/node_modules/ours/dist` rules out
  `app/**/dist/**`. If the named path goes on by `..` to a folder above the link's target, all of
  that folder is behind the link.
- A project gets no patterns if an essential folder in it or behind such a link wasn't wholly
  walked, because it's outside the project folders, or a part is skipped or can't be read. Giving
  the package as another project folder brings the harmless ones back. A name on the way to a
  project folder has no pattern, whether or not the walk finds it.
- Each line is the one that saves the most watches not yet saved, and a tie goes to the line with
  the candidate that the walk found first. The list without patterns is given only if it's shorter.
- Whether a line lies wholly inside the others goes by folders. So an unwatched folder stays listed
  even if later patterns match all that's watched in it.
- If two listed folders in a project have one plain name, "No pattern for" is said just when the
  walk found a folder or link that rules out its pattern, even if something else couldn't be read,
  or the list is the one without patterns. One that's behind a link is given by its path through the
  link, and only if the project has none itself.

### Skipped folders
- A folder to skip may be spelled in any way, even through a link, and `*` isn't special. It's
  refused if it's missing, isn't a folder, or isn't below a project folder once links are resolved.
  It's also refused if it can't be looked up, even if it lies in another skipped one.
- It's known by its real path and by its inode, as they were before the processes were read. So it's
  still skipped if it's renamed or made again, and under each name that a bind mount gives it.
- Skipping isn't a warning, but the report has a line for each skipped folder that the walk came to.
  The folder itself is still found, so a watch on it is counted there, and it may be proposed.
- A folder that is or lies in an essential one may be skipped. A project folder may be skipped too,
  or lie in a skipped folder, if it's below another project folder. It isn't walked then.
- Only the walk skips. `-e 'app/*/*' --skip app/data` still lists app/data, and `-e 'app/*/src'` is
  still refused if app/data can't be searched.
- A name in a skipped folder doesn't count among a file's names, so a watch on a file with a hard
  link outside goes under that one. But if any skipped folder is or lies in an essential one, in
  whichever project, a watch on a file with more hard links than the walk found is unresolved,
  unless one of the names that were found is essential, or directly in a folder which the same
  process watches.
- If a folder was skipped and the target is missed, the report says to run again without `--skip` in
  two cases. If any watch is unresolved, it says that in place of calling the target out of reach.
  If none is, it adds that as a caution when hard links in a skipped folder might make up the
  difference.

### Changes during a run
- The report shows the processes as they are after the walk. A watch that began during the run is
  unresolved, and one that ended is left out, each with a warning.
- A watch is in both readings if it has the same number, file and file handle in the same process,
  or in processes that share an instance. So a watcher that's restarted just as it was counts as
  unchanged, and an instance that's handed to another process and closed may count as ended and new.
  There may be a warning of ended or new watches if a descriptor changed during the first reading.
- If anything changed, the processes are read after the walk until two readings in a row agree on
  which descriptors lead to which instances. If five don't, the last is used with a warning. An
  instance that has only just appeared then loses the watches that look the same as another's. A
  descriptor that's closed before it has been read is passed over, with no warning.
- There's a warning if a file or folder with a watch on it or beneath it is renamed or moved during
  the walk. There's also one for a skipped folder that moves, or a folder that keeps changing its
  name too quickly to be looked into, if a watched file wasn't found or has a hard link that wasn't.
  A watch that has ended gives none, and nor do unwatched files that come and go.
- If a rename during the walk leaves an essential folder missing, or a project folder that the walk
  hasn't come to, the run is refused, as one afterwards would be.
