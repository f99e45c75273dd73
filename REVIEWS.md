# Reviews

## 2027-01-07, at bd1e110: two bugs

I ran the built program on real inotify watches, on ext4 and tmpfs. Paths are shortened here.

### Bug 1: a pattern matches an essential folder that was named through a link out of the project

This is the layout that `npm link` makes.

    mkdir -p app/a/dist app/b/dist app/a/src app/b/src app/node_modules ours/dist
    ln -s ../../ours app/node_modules/ours
    # One process watches app/a/dist, app/b/dist and app/node_modules/ours/dist.
    watch-budget -p PID -t 1 --patterns -e 'app/*/src' -e app/node_modules/ours/dist app

**Right answer:** the two folders `app/a/dist` and `app/b/dist`, and no pattern for dist. SPEC.md says
that no exclusion covers an essential folder. Rule 4 in NOTES.md adds "however I spelled it", and that
no pattern matches anything that covers one or lies in one. The program does give this answer if the
link leads to a folder inside `app`.

**What it did:** it offered `app/**/dist/**`, with exit 0 and no warning. That matches
`app/node_modules/ours/dist`, the very path that was marked and that the tool watches. A user who
follows the advice stops seeing changes there.

It offers the same pattern:
- if `ours` is given as a second project folder, so that the walk does find the essential folder
- with `-e app/node_modules/ours`, where the pattern matches a folder in the essential one
- if `app/node_modules/ours/dist` is given as a second project folder, in place of its `-e`

### Bug 2: if a watched folder is renamed during the walk, the target is called out of reach, with no warning

    mkdir -p app/data app/dist/x    # and 100,000 empty files in app/data, so that the walk takes a moment
    # One process watches app, app/dist and app/dist/x.
    watch-budget -p PID -t 1 app
    # As soon as it opens app/data (an IN_OPEN watch in another process tells when):
    mv app/dist app/dist.old

**Right answer:** `app/dist` or `app/dist.old`, which saves 2, with exit 0, as in a run just before or
just after. Or else a warning and exit 3. The target could be met at every moment, so rule 6 in NOTES.md
applies, and by rule 7 the user is told of what couldn't be read. The change isn't undone, so it's not
among those that README.md says can be missed.

**What it did,** in three tries of three: "1 in the project folders, 2 unresolved" and "It can't be
reached: no watch is in a folder that may be excluded", with exit 1 and nothing on standard error. It
does the same if the folder is moved to a part of the project that has been walked already. A second
run is right.

### For the owner to decide

README.md or NOTES.md names each of these, so I don't count them as bugs. I saw each one.
1. **The ticket's unreadable folder can still stop every run.** If app/db has mode 000, then
   `--skip app/db -e 'app/*/src' app` is refused with exit 2. So is `--skip app/db --skip app/db/base app`,
   though the ticket says that the second `--skip` adds nothing.
2. **With `--skip`, a watch on an essential file can be promised as a saving.** app/src/big/f has a hard
   link app/cache/f, and a process watches app/src, app/src/big and that file. `-t 2 -e app/src app`
   rightly exits with 1. Adding `--skip app/src/big` proposes app/cache with exit 0, and that frees nothing.
3. **With `--skip`, "It can't be reached" can be untrue.** A process watches app and five folders in
   app/node_modules. `-t 2 --skip app/node_modules app` says "no watch is in a folder that may be
   excluded" and exits with 1, though excluding app/node_modules would meet the target.
4. **Skipping a folder in an essential one turns off that project's patterns,** and the report doesn't say why.
5. **A shared instance is slow.** 100 forked processes that shared 200,000 watches took 76 s and 640 MB.
   One of them alone took 1.7 s.

### Tried, and found right
- 3,000 drawn disks with links, nested project folders, `-e`, `--skip` and `--patterns`, against a model
  written for this review: refusals, counts, "Skipped" lines, savings and exit codes. Few had a pattern (27 lines).
- Names with spaces, newlines, direction marks or bytes that aren't UTF-8, and a process name with escapes.
- A watched FIFO, a watched link, and a watched folder that was deleted and made again.
- Skipping a folder of mode 000, 444 or 111, without root's override of modes.
- 14,000 runs on a process whose threads kept starting and ending.
- A tree 3,000 deep, and 900 instances. With 200,000 watches, 20,000 skips, essential folders or project
  folders took about 2 s.
- Empty and huge arguments, and a full disk for the output.

Not tried, since they need a mount: btrfs, bind mounts and overlay file systems.
