#!/usr/bin/env python3
"""Tries --skip with real watches, and has the kernel say whether a skipped folder is opened."""
import os
import select
import time

from watching import expect, libc, run, watch

IN_ACCESS, IN_OPEN = 0x1, 0x20

app = os.path.realpath("app")
folders = [app + below for below in ["", "/data", "/data/a", "/data/b", "/dist", "/dist/x", "/src"]]
for folder in folders:
    os.mkdir(folder)
skipped_line = f"Skipped {app}/data, so any watches in it are unresolved."

instance = watch(folders)
options = ["-t", "5", "-e", "app/src"]
report = run(*options, "--skip", "app/data", "app")
expect(report[:2], ["7 watches in 1 process: 5 in the project folders, 2 unresolved.", skipped_line])
expect(
    report[-4:],
    ["Excluding 1 folder saves 2 watches and leaves 5.", "", "SAVES  EXCLUDE", f"    2  {app}/dist"],
)

lines = run(*options, "--skip", "app/data", "--list", "app")
expect(
    sorted(line.split("\t")[1].split(":")[0] for line in lines),
    [path for path in folders if "/data/" not in path[len(app) :]] + ["unresolved"] * 2,
)

os.symlink("app/data", "big")
expect(run(*options, "--skip", "app/data/a", "--skip", "big", "--skip", "app/data/", "app"), report)

# FILES chooses another size.
size = int(os.environ.get("FILES", 20_000))
for number in range(size):
    open(f"app/data/{number}", "w").close()
started = time.monotonic()
expect(run(*options, "--skip", "app/data", "app"), report)
print(f"{size} skipped files in {time.monotonic() - started:.2f} s")

# It isn't a warning if the folder can't be read.
os.close(instance)
instance = watch([app, f"{app}/dist", f"{app}/dist/x", f"{app}/src"])
os.chmod("app/data", 0)
try:
    report = run("-t", "2", "--skip", "app/data", "app")
finally:
    os.chmod("app/data", 0o700)
expect(report[:2], ["4 watches in 1 process: 4 in the project folders, 0 unresolved.", skipped_line])
expect(
    report[-4:],
    ["Excluding 1 folder saves 2 watches and leaves 2.", "", "SAVES  EXCLUDE", f"    2  {app}/dist"],
)

# That mode doesn't stop root, but nobody can open or list the folder without causing an event.
alarm = watch([])
assert libc.inotify_add_watch(alarm, b"app/data", IN_ACCESS | IN_OPEN) >= 0
run("--skip", "big", "app", "app/data", "app/data/a")
assert not select.select([alarm], [], [], 0)[0], "the skipped folder was opened"
run("app")
assert select.select([alarm], [], [], 0)[0], "an ordinary walk should have opened it"
