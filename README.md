# watch-budget

Editors and build tools watch files through inotify, and Linux allows each user only so many
watches. When those run out, watch-budget shows which folders they're on and which processes hold
them. It then proposes the fewest folders to exclude to get under a target. It only reads, so you
put the exclusions in each tool's settings yourself.

## Running it

Build it on Linux, with a C compiler installed, and keep out/watch-budget.foreign beside the
program.

```sh
stet release -o out/watch-budget
```

Give it some processes and the project folders that they watch. Run it as the user who owns the
processes, or as root. In this example, `tail -f` watches four files, and we want it to keep two.

```sh
mkdir -p /tmp/demo/src /tmp/demo/logs /tmp/demo/cache
touch /tmp/demo/src/main.js /tmp/demo/logs/a /tmp/demo/logs/b /tmp/demo/cache/c
tail -f /tmp/demo/*/* > /dev/null &
sleep 1
out/watch-budget --pid $! --target 2 --essential /tmp/demo/src /tmp/demo
kill $!
```

```text
4 watches in 1 process: 4 in the project folders, 0 unresolved.

 PID  PROCESS  INSTANCES  WATCHES  UNRESOLVED
5852  tail             1        4           0

WATCHES  PATHS  TIMES  SUBTREE    WATCHED BY
      4      4    1.0  /tmp/demo  tail[5852] 4
      2      2    1.0    logs     tail[5852] 2
      1      1    1.0    cache    tail[5852] 1
      1      1    1.0    src      tail[5852] 1

The target is at most 2 watches.
Excluding 1 folder saves 2 watches and leaves 2.

SAVES  EXCLUDE
    2  /tmp/demo/logs
```

PATHS is how many different paths the watches are under, and TIMES is how many watches each has on
average. A watch is *unresolved* if it wasn't matched to a path in the project folders. It then
counts against the target, and is never promised as a saving.

For your own tools, try `--pid "$(pgrep -d, 'code|node')"`. If you need a folder that's proposed,
mark it as essential and run again.

## Options and exit codes

| Option | Meaning |
|-|-|
| `-p`, `--pid PIDS` | Read these processes, with commas between them. It can be repeated. |
| `-t`, `--target N` | Leave those processes at most this many watches. The default is 80% of the kernel's limit for a user. |
| `-e`, `--essential FOLDER` | Exclude nothing that covers this folder or lies in it. It can be repeated. |
| `--skip FOLDER` | Don't walk into this folder, which may be huge or unreadable. It has to be below a project folder, and can be repeated. |
| `--patterns` | Propose patterns too. For example, `app/**/dist/**` stands for every folder named dist in app. |
| `--depth N` | Show this many levels of subfolders. The default is 2. |
| `--top N` | Show this many subfolders of each folder. The default is 10. |
| `--list` | In place of the report, print a line for each watch, with its process, a tab and its path. |

An essential folder may be a pattern, as in `-e 'packages/*/src'`, where `*` stands for any part of
one name. Quote it. Otherwise the shell expands it, and each match but the first becomes a project
folder, whose subfolders may be proposed.

With `--patterns`, lines may overlap in part, so SAVES is what a line adds to those above it.

| Exit code | Meaning |
|-|-|
| 0 | The target is met, or the exclusions would meet it. With `--list`, the target isn't looked at. |
| 1 | The exclusions wouldn't meet the target. |
| 2 | There's no report, and a message says why. |
| 3 | There was a warning, so the report may be wrong, whatever it says of the target. Something couldn't be read or told apart, or it changed during the run. Run again once the tools are idle. |

## What's proved, and what's only tested

The proofs start from the watches that were read, and from the tree of files that the walk found.
For any watches and any tree, these are proved:
- Each watch is counted once, either under a name of the file that it's on or as unresolved.
- No exclusion or pattern covers what the tree has as essential or as a project folder, and none
  lies in an essential folder. A watch on a file that the tree has as essential is never promised as
  a saving.
- The savings add up to the watches beneath the exclusions, each counted once.
- Without `--patterns`, no exclusion is inside another. No shorter list reaches the target, and none
  that's as short saves more. If the target is missed, no list would leave fewer watches.
- With `--patterns`, no line lies wholly inside the others. The list is never longer than the one
  without patterns, and meets the target just when that does. It needn't be the shortest possible.

It's also proved that a run isn't taken as complete if one of its steps gave a warning. That each
failure gives one is only tested.

Reading /proc, counting a shared inotify instance once, walking the folders, following links,
finding the essential and skipped folders, noticing changes, choosing which patterns to try and
printing the report are only tested. The tests in src/ run the program on a simulated machine, with
drawn disks, plain models and injected faults. The scripts in test/ use real watches. btrfs and bind
mounts have only been simulated, and overlay file systems haven't been tried. src/kernel.c makes two
system calls, and is trusted.

### Where an answer can be wrong
- **Other processes.** The kernel's limit is for all of a user's processes, but only the ones that
  you name are counted.
- **Files with several names.** The kernel doesn't say which hard link or bind mount a tool used, so
  the program guesses. An exclusion may then free fewer watches than it promises, as when the tool
  used a name that's outside the project folders or skipped.
- **Skipped and unreadable folders.** The watches in them are unresolved, so a target that's missed
  may be within reach. You're given a caution or a warning then. If a skipped folder is essential, a
  watch on a hard-linked file may be left unresolved too, and a real saving passed over.
- **Symbolic links.** Only the links that you name a folder through are followed. So an exclusion or
  a pattern may cover what another link leads to, even a link in an essential folder. A watch behind
  a link isn't counted in what a pattern saves.
- **Odd characters.** The project folder's path in a pattern isn't escaped, so escape any character
  in it that your tool takes as special.
- **Watches that change.** The processes are read before the walk and after it. That can miss a
  change that's undone in between, an instance that keeps moving between descriptors, or a
  descriptor that keeps being reused. On a file system with no file handles, it can also take a
  restarted watcher's new file for the old one that had its inode.
- **Folders that move.** The folders are checked again after the walk. That can miss a folder that's
  moved once more during the check, which happened in about 2 runs of 100 when one was moved without
  pause. It can also miss a move on a disk whose times are cached, as over a network, or are coarse
  and behind this machine's clock. A move after the check isn't seen.
- **Tools that watch for reads.** The walk opens each folder, which such a tool sees. That can fill
  its queue of events, or use up its one-shot watches.
