# Reviews

## 2027-01-07, at bd1e110: two bugs

I ran the built program on real inotify watches, on ext4 and tmpfs. Paths are shortened here.

### Bug 1: a pattern matches an essential folder that was named through a link out of the project

This is the layout that `npm link` makes.

    mkdir -p app/a/dist app/b/dist app/a/src app/b/src app/node_modules ours/dist
    ln -s ../../ours app/node_modules/ours
    # One process watches app/a/dist, app/b/dist and app/node_modules/ours/dist.
    watch-budget -p PID -t 1 --patterns -e 'app/*/src' -e app/node_modules/ours/dist app

**Right answer:** the two folders `app/a/dist` and `app/b/dist`, and no pattern for dist. SPEC.md says
that no exclusion covers an essential folder. Rule 4 in NOTES.md adds "however I spelled it", and that
no pattern matches anything that covers one or lies in one. The program does give this answer if the
link leads to a folder inside `app`.

**What it did:** it offered `app/**/dist/**`, with exit 0 and no warning. That matches
`app/node_modules/ours/dist`, the very path that was marked and that the tool watches. A user who
follows the advice stops seeing changes there.

It offers the same pattern:
- if `ours` is given as a second project folder, so that the walk does find the essential folder
- with `-e app/node_modules/ours`, where the pattern matches a folder in the essential one
- if `app/node_modules/ours/dist` is given as a second project folder, in place of its `-e`

### Bug 2: if a watched folder is renamed during the walk, the target is called out of reach, with no warning

    mkdir -p app/data app/dist/x    # and 100,000 empty files in app/data, so that the walk takes a moment
    # One process watches app, app/dist and app/dist/x.
    watch-budget -p PID -t 1 app
    # As soon as it opens app/data (an IN_OPEN watch in another process tells when):
    mv app/dist app/dist.old

**Right answer:** `app/dist` or `app/dist.old`, which saves 2, with exit 0, as in a run just before or
just after. Or else a warning and exit 3. The target could be met at every moment, so rule 6 in NOTES.md
applies, and by rule 7 the user is told of what couldn't be read. The change isn't undone, so it's not
among those that README.md says can be missed.

**What it did,** in three tries of three: "1 in the project folders, 2 unresolved" and "It can't be
reached: no watch is in a folder that may be excluded", with exit 1 and nothing on standard error. It
does the same if the folder is moved to a part of the project that has been walked already. A second
run is right.

### For the owner to decide

README.md or NOTES.md names each of these, so I don't count them as bugs. I saw each one.
1. **The ticket's unreadable folder can still stop every run.** If app/db has mode 000, then
   `--skip app/db -e 'app/*/src' app` is refused with exit 2. So is `--skip app/db --skip app/db/base app`,
   though the ticket says that the second `--skip` adds nothing.
2. **With `--skip`, a watch on an essential file can be promised as a saving.** app/src/big/f has a hard
   link app/cache/f, and a process watches app/src, app/src/big and that file. `-t 2 -e app/src app`
   rightly exits with 1. Adding `--skip app/src/big` proposes app/cache with exit 0, and that frees nothing.
3. **With `--skip`, "It can't be reached" can be untrue.** A process watches app and five folders in
   app/node_modules. `-t 2 --skip app/node_modules app` says "no watch is in a folder that may be
   excluded" and exits with 1, though excluding app/node_modules would meet the target.
4. **Skipping a folder in an essential one turns off that project's patterns,** and the report doesn't say why.
5. **A shared instance is slow.** 100 forked processes that shared 200,000 watches took 76 s and 640 MB.
   One of them alone took 1.7 s.

### Tried, and found right
- 3,000 drawn disks with links, nested project folders, `-e`, `--skip` and `--patterns`, against a model
  written for this review: refusals, counts, "Skipped" lines, savings and exit codes. Few had a pattern (27 lines).
- Names with spaces, newlines, direction marks or bytes that aren't UTF-8, and a process name with escapes.
- A watched FIFO, a watched link, and a watched folder that was deleted and made again.
- Skipping a folder of mode 000, 444 or 111, without root's override of modes.
- 14,000 runs on a process whose threads kept starting and ending.
- A tree 3,000 deep, and 900 instances. With 200,000 watches, 20,000 skips, essential folders or project
  folders took about 2 s.
- Empty and huge arguments, and a full disk for the output.

Not tried, since they need a mount: btrfs, bind mounts and overlay file systems.

## 2027-01-07, at 57bc714: one more bug, a small one

A second review of the same code, again with real watches. The two bugs above are still open.

### Bug 3: marking a link as essential also spares its hard-linked copy, so the target is missed

`cp -al` makes a cheap second checkout, and it hard-links symbolic links as well as files.

    mkdir -p app/node_modules/x app/packages/ours
    ln -s ../packages/ours app/node_modules/ours
    cp -al app copy
    # One process watches copy, copy/node_modules and copy/node_modules/x.
    watch-budget -p PID -t 1 -e app/node_modules/ours app copy

**Right answer:** `copy/node_modules`, which saves 2 and leaves 1, with exit 0, by rule 6 in NOTES.md.
Nothing in `copy` is essential. The marked path doesn't go through `copy/node_modules/ours`, and that
link leads to another folder, `copy/packages/ours`. The program does give this answer if the copy is
made by `cp -a`, or if the link is named as a project folder in place of its `-e`.

**What it did:** it offered only `copy/node_modules/x`, and said "That's still 1 too many, and nothing
else may be excluded", with exit 1 and no warning. A copy inside the project, made by
`cp -al app/node_modules app/backup`, is spared in the same way.

### For the owner to decide

I saw each of these, and don't count them as bugs. README.md or NOTES.md names the first three.
1. **An exclusion can stop the watching of what an essential folder links to.** app/src/gen is a link to
   `../gen`, and a process watches app/src, app/src/gen and app/src/gen/x. `-t 1 -e app/src app` proposes
   app/gen, with exit 0 and no hint of the link.
2. **A watch outside the project can be promised as a saving.** A process watches `store` and store/f,
   which has a hard link app/cache/f. `-t 1 app` proposes app/cache with exit 0, and that frees nothing.
3. **A folder that's renamed after the walk has passed it is proposed by its old name,** with exit 0 and
   no warning. That's the other half of bug 2. It's so even if a new, unwatched folder has taken the
   name, as after `mv app/build app/old; mkdir app/build`, or if the project folder itself was renamed.
4. **An `-e` pattern without quotes protects only its first match.** The shell turns `-e app/*/src app`
   into `-e app/a/src app/b/src app`, so app/b/src is taken as a project folder. The program then
   proposed app/b/src/x, with exit 0. README.md quotes its example, but doesn't say why.
5. **The walk can disturb a tool that watches for reads,** though README.md says that it changes
   nothing. Any program that lists the folders would do the same. With `IN_ALL_EVENTS` on 5,000 folders,
   one run overflowed the queue of a watcher that wasn't reading it. With `IN_ONESHOT` too, the walk
   used up the watches, and the report had 0 watches, with a warning.
6. **A refused `--skip` isn't quite given as typed** if it has `"` or `\`. They're shown as `\x22` and `\x5c`.

### Tried, and found right
- 3,000 drawn monorepos with up to three processes, some sharing instances, against a new model: every
  row of the subtree table with `--depth` and `--top`, the savings and the exit codes. They gave 2,803
  patterns, each checked against the folders' paths.
- Sixteen odd names, such as `[x]`, `a\`, `a,b`, `~` and one that isn't UTF-8, as a project folder, the
  current folder, a skip, an essential folder and a match of `*`. Also a name that ends in a space.
- Folders named through /proc/PID/cwd and /proc/PID/root, with a chain of links below.
- Walking /dev, across its mounts, and a part of /sys. A project folder in /proc/sys is refused.
- Modes 000, 111 and 444 on an essential folder with `--patterns`, and on a project folder, without
  root's override of modes. 5,000 unreadable folders gave 5,000 warnings.
- 12,790 runs while a folder, a file and a link kept swapping names, and other folders came and went.
  Each had the right count and exclusion. Seven also warned of a swapped name, and exited with 3.
- `kcmp` and `name_to_handle_at` forbidden by a seccomp filter, a limit of 32 open files, a zombie, a
  kernel thread, and a thread's ID given beside its process's.
- With 189,000 watches, an `-e` pattern with 90,000 matches through links took 11 s, and a million
  more folders took 13 s. 60,000 hard links to a watched file took under 1 s, as did a process with
  1,000 threads and 19,000 descriptors.

Still not tried, since they need a mount or a namespace: btrfs, bind mounts, overlays and containers.
