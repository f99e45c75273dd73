# watch-budget

When an editor or a build tool runs out of inotify watches, this shows where they went. It reads the
watches of the processes that you name from /proc, matches their inode numbers against a walk of your
project folders, and proposes the fewest folders to exclude to reach a target. It changes nothing.

Build it on Linux, with a C compiler installed. Keep out/watch-budget.foreign beside the program.

    stet release -o out/watch-budget

Run it as the user whose processes they are, or as root:

    out/watch-budget --pid "$(pgrep -d, 'code|node')" --target 3000 --essential app/src --depth 1 app

```text
14,132 watches in 2 processes: 14,131 in the project folders, 1 unresolved.

 PID  PROCESS  INSTANCES  WATCHES  UNRESOLVED
5852  code             1    7,532           1
5853  node             1    6,600           0

WATCHES  PATHS  TIMES  SUBTREE         WATCHED BY
 14,131  7,531    1.9  /home/ann/app   code[5852] 7,531, node[5853] 6,600
 10,400  5,200    2.0    node_modules  code[5852] 5,200, node[5853] 5,200
  2,800  1,400    2.0    src           code[5852] 1,400, node[5853] 1,400
    900    900    1.0    dist          code[5852] 900
     30     30    1.0    docs          code[5852] 30

The target is at most 3,000 watches.
Excluding 2 folders saves 11,300 watches and leaves 2,832.

 SAVES  EXCLUDE
10,400  /home/ann/app/node_modules
   900  /home/ann/app/dist
```

PATHS is how many different paths the watches are under, and TIMES is how many watches each has on
average. A watch is *unresolved* if its file wasn't found in the project folders, or it began during
the run. Put the exclusions in the settings of each tool that watches them. If you need a folder
that's proposed, mark it essential and run again. No exclusion is or covers a project folder, even
one that lies in another, but the folders in it may be proposed.

A file may have several names in the project folders, by hard links or bind mounts, and the kernel
doesn't say which one a tool used. Its watch goes under the first essential name that's found, or
else the first that's directly in a folder which the same process watches, or else the first. So two
processes' watches on one file may go under different names, and PATHS then counts each. This is a
guess. If a tool watches the file but none of its folders, or several of them, or only the folder of
a name that it didn't use, an exclusion may free fewer watches than it promises. A bind-mounted
folder counts as watched under all its names.

The processes are read before the walk and after it, and the report shows them as they are
afterwards. A watch that began in between is unresolved, since its path can't be trusted, so run
again once the tools are idle. One that ended is left out, and so is a tool that exited.

The folders are looked at again after the walk too. If one that has a watch on it or beneath it was
renamed or moved meanwhile, there's a warning, so run again. Unwatched files that come and go give
none. This check can miss a folder that's moved once more while it runs. It also goes by the times
that the disk keeps for its folders, so it can miss a move on a disk whose times are coarse and
behind this machine's clock, or cached, as over a network. A move after the check isn't seen.

| Option | Meaning |
|-|-|
| `-p`, `--pid PIDS` | The processes, with commas between them. It can be repeated. |
| `-t`, `--target N` | The most watches that those processes may keep. By default it's 80% of the kernel's limit for a user. |
| `-e`, `--essential FOLDER` | Exclude nothing that covers this folder or lies in it. It can be repeated, and may be a pattern. |
| `--skip FOLDER` | Don't walk into this folder. It can be repeated. |
| `--patterns` | Propose patterns too, such as `/home/ann/app/**/dist/**`. |
| `--depth N`, `--top N` | Show this many levels (2), and this many subfolders of each folder (10). |
| `--list` | In place of the report, print a line for each watch: its process, a tab and its path. |

It exits with 0 if the target is met or can be, 1 if it can't, and 2 if there's no report. If it
warned that something couldn't be read or told apart, that watches began or ended while it ran, or
that something was moved, it exits with 3, whatever the target.

## Skipping a folder

`--skip app/data` keeps the walk out of a folder that's huge, or that you can't read. That isn't a
warning, but the report has a line for each such folder that the walk came to:

```text
7 watches in 1 process: 5 in the project folders, 2 unresolved.
Skipped /home/ann/app/data, so any watches in it are unresolved.
```

The folder itself is still found. A watch on it is counted there, and it may be proposed. A watch on
something that's only inside it is unresolved, so it counts against the target and is never promised
as a saving. So if the target is missed and any watch is unresolved, the report doesn't call it out
of reach:

```text
The target is missed by 4, but unresolved watches may be in a skipped folder. Run again without --skip.
```

If none is unresolved, it still says to run again if hard links in a skipped folder might make up
the difference.

The folder may be spelled in any way, even through a link, and `*` isn't special. It's refused if
it's missing, isn't a folder, or isn't below a project folder once links are resolved.

An essential folder is refused if it, or a link on the way to it, lies in a skipped folder. You may
skip a folder that is or lies in an essential one, but `--patterns` then offers no pattern in that
project, since any might match a folder in there. Only the walk skips: an `-e` pattern still looks
wherever its `*` leads.

A skipped folder that is or lies in an essential one may also hide a file's essential name. A watch
on a file with more hard links than the walk found is then unresolved, unless one of the names that
were found is essential, or directly in a folder which the same process watches. That can be wrong
either way. The unfound link may be anywhere, as in a package store, so a real saving may be passed
over. And if the process does watch the folder of another name, the watch is promised there, though
it stays for the essential one.

## Patterns

`-e 'packages/*/src'` marks each folder that it matches, as if that had its own `-e`. A path that
exists as written is just that path. Otherwise each `*` stands for any run of characters within one
name, even none or a leading dot, and nothing else is special. Links to folders match, and files and
broken links are passed over. A pattern is refused if it has `**`, matches no folder, needs a folder
that can't be read, or if its matches change during the walk.

With `--patterns`, a line may stand for every folder of one name, at any depth in an outermost
project folder:

```text
Excluding 1 pattern and 2 folders saves 8 watches and leaves 9.

SAVES  EXCLUDE
    6  /home/ann/m/**/node_modules/**
    1  /home/ann/m/pkg/a/dist
    1  /home/ann/m/pkg/b/dist

No pattern for dist: it would match /home/ann/m/pkg/b/src/dist.
```

A *candidate* is a folder that holds a watch, may be excluded, and lies in no other that may be. A
pattern takes the place of two or more candidates of one name, if that has only ASCII letters,
digits, `.`, `_` and `-`. Every folder of that name in the project has to be one that may be
excluded, watched or not, and no link there that an essential or project folder was named through
may have the name. If something unreadable or skipped leaves that in doubt, there's no pattern. The
project folder's own path is printed as it is, so escape any character in it that your tool takes as
special.

What's behind a link that you named any folder through counts as lying at that link too. So if
app/node_modules/ours is a link to a package beside app, `-e app/node_modules/ours/dist` rules out
`app/**/dist/**`. If an essential folder there wasn't walked, the link's project gets no patterns at
all. Give the package as another project folder to get the harmless ones back. Other links aren't
followed, even in an essential folder, so a pattern may match what's behind one of those. Nor is a
watch behind a link counted in what a pattern saves.

Each line is the one that saves the most watches not yet saved. Lines may overlap in part, so SAVES
is what a line adds to those above it. This needn't be the shortest possible list with patterns. But
if the list without `--patterns` is shorter, you get that one.

## How far you can trust it

The proofs start from the watches that were read, and from the *tree* of folders and files that the
walk found. Reading the watches, building and marking the tree, and printing the report are only
tested. That limits every rule below:
- The tree has nothing from inside a folder that's skipped or can't be read, and may lack one that's
  renamed during the walk. Watches there are unresolved, and no exclusion is taken to save them. So a
  target that's missed may be within reach. That you're then cautioned is only tested.
- The tree has only real paths, and none that goes through a link. That no pattern matches a folder
  by the path that you typed is only tested.
- A file with several names is counted under one of those in the tree, and that's a guess. So an
  exclusion may free fewer watches than it promises.

**Proved,** for any watches and any tree:
- Each watch is counted once, under a file with its device and inode. It's unresolved just if the tree
  has no such file, the watch was found to have begun during the run, or the rule for a hidden
  essential name says so. Finding the files that may have such a name is only tested. Device numbers
  are decoded exactly.
- If a file has several names, a watch that's resolved goes under the one that the rule chooses. If
  the tree has an essential name for the file, its watches are never promised as a saving.
- No exclusion or pattern covers what the tree has as essential, as a project folder or as on the way
  to one. None reaches into an essential folder.
- Without `--patterns`:
  - No exclusion is inside another.
  - Each saving is the number of watches beneath that folder. No watch is promised twice, and the
    number that's left is the number beneath no exclusion.
  - No shorter list of folders that may be excluded reaches the target, and none that's as short saves
    more. If the target is missed, no such list leaves fewer watches.
  - The largest come first, and each saves something.
  - The rules on nesting, covering and savings also hold if you compare the folders' paths, provided
    that the tree's names are ones that a disk could have. That they are is only tested.
- With `--patterns`:
  - Each saving is what that line adds to those above it. Together they're the watches beneath what
    the lines match, each counted once.
  - Each line saves something, and matches a folder that the other lines don't cover.
  - The list is never longer than the one without `--patterns`, and meets the target just when that does.
  - No pattern has the name of a link in its project that you named a folder through, or is one that
    something unreadable, skipped or behind such a link leaves in doubt. Finding those links and
    doubts, and passing them on, are only tested.

**Proved of single steps:**
- Two descriptors are taken for one inotify instance, or for two, only on the kernel's word, unless
  that's recorded as a guess. Turning the instances into watches, and a guess into a warning, is only
  tested.
- When the readings from before and after the walk are compared, each watch of the later one is kept
  once. It's marked as new unless the earlier one has a match of its own for it. What counts as a
  match, and that this keeps the counts and paths right while things change, are only tested.
- With `--patterns`, the possible line that adds the most is taken next, and a tie goes to the earlier
  one. That every pattern which the rules allow is among those lines, and no other, and that they're
  in the walk's order, is only tested.
- No process is read until the folders to skip have been checked. The step that records a skipped
  folder also rules out its project's patterns if that folder is essential. Which folders are accepted
  and skipped, and that the walk stays out of them, are only tested.
- If reading /proc, the walk or the check for moves gave a warning, the run doesn't count as
  complete. The step that prints a report with `--target` answers "met" just when the exclusions meet
  it. That each failure gives a warning, and turning those answers into exit codes, are only tested.

**Checked when it's built:** the Stet code may only read files, and may not run programs or use the
network.

**Only tested:**
- Reading /proc, and counting each instance once. Drawn mixes of dups, forks and identical instances
  are tried on a simulated kernel and on the real one. Drawn threads are tried on the simulated one,
  and a main thread that has ended on the real one.
- Changes during a run. On a simulated machine, folders and links are replaced, descriptors are
  reused and a process ends, at each step of a run, and drawn changes to watches and descriptors are
  checked against a model. A script changes real watches during the walk. What's checked before and
  after the walk can still miss a change that's undone in between, a descriptor that's reused again
  and again in step with the readings, or, on a file system without handles, a restarted watcher
  whose new file has the old one's inode and watch numbers. A descriptor that's closed before it has
  been read is skipped, so an instance that moves to a new one every few milliseconds can be missed
  with no warning.
- Moves during the walk. A drawn folder or file is moved at a drawn step, on a simulated disk. A script
  renames real folders in the middle of the walk, and one without pause. By hand, a folder that was
  moved between two others without pause was missed, with no warning, in about 2 runs of 100. The
  check added up to a quarter to the time for 300,000 unwatched folders.
- Walking the folders, and finding the essential ones, the project folders that lie in others, and
  the links that lead to either. Drawn disks with chains of links, `..`, hard links, overlapping
  project folders and several marks are run through the whole program, and hard-linked copies of
  their links are checked to change nothing. The scripts in test/ try fixed cases and a large project
  with real watches. By hand, 206,000 watches on 137,000 paths took 1.5 to 3 s, depending on the
  machine. An instance is read through each process that holds it, so 41 processes that shared 60,000
  watches took 11 s.
- What an essential pattern matches, against a plain search of drawn disks, and its refusals, with
  its matches changed at each step of a run.
- The whole list with `--patterns`, and the "No pattern for" lines, against a plain model on drawn
  trees and disks, where each pattern is also matched against the paths as they were typed.
  Unreadable folders have only been tried on a simulated disk. A script tries both kinds of pattern
  on 2,000 packages with real watches. By hand, with 200,000 watches, that took 2.5 s, about as long
  as a plain run.
- `--skip`: its refusals, its lines, the paths and the exclusions, against a plain model on drawn
  disks, where its cautions are also checked against a run without it. A script has the real kernel
  confirm that a skipped folder is never opened. By hand, with 50,000 watches, skipping a million
  files took a run from 2.8 s to 0.7 s.
- That a failed read is reported, by failing each of one run's calls to a simulated disk in turn,
  and by refusing each of its file handles.
- Which folder wins a tie, the default target, the totals for subtrees, and the printing of every
  path and number. A quoted path is checked to read back as the same bytes.
- Matching on btrfs, which has only been tried on a simulated disk, and bind mounts, which have only
  been tried as trees that have a folder twice. Overlay file systems haven't been tried.

Two system calls, `kcmp` and `name_to_handle_at`, are made by src/kernel.c. That runs inside the
program, and the proofs and the check above assume that it behaves.
