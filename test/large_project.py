#!/usr/bin/env python3
"""Runs the built program on a large real project, and checks each number against the paths."""
import os
import random
import time

from watching import exclusions, expect, run, watch

# Half of the allowance is left for whatever else is running. WATCHES chooses another size.
with open("/proc/sys/fs/inotify/max_user_watches") as limit:
    size = int(os.environ.get("WATCHES", min(int(limit.read()) // 2, 100_000)))

rng = random.Random(1)
app = os.path.realpath("app")
os.mkdir(app)
folders, files = [app], []
for number in range(size * 2 // 3 - 1):
    path = f"{rng.choice(folders)}/n{number}"
    if number < 50 or rng.random() < 0.5:
        os.mkdir(path)
        folders.append(path)
    else:
        open(path, "w").close()
        files.append(path)

editor, builder = folders + files, rng.sample(folders + files, size // 3)
watch(editor)
watch(builder)
watched = editor + builder
expect(sorted(run("app", "--list")), sorted(f"{os.getpid()}\t{path}" for path in watched))


def covers(outer, inner):
    return f"{inner}/".startswith(f"{outer}/")


essential, target = folders[40], len(watched) // 10
started = time.monotonic()
report = run("app", "--target", str(target), "--essential", essential)
print(f"{len(watched)} watches in {time.monotonic() - started:.2f} s")

savings = {path: saving for saving, path in exclusions(report)}
for path, saving in savings.items():
    expect(saving, sum(covers(path, each) for each in watched))
    expect([other for other in savings if covers(other, path)], [path])
    assert not covers(path, essential) and not covers(essential, path), path
left = len(watched) - sum(savings.values())
assert left <= target < left + min(savings.values()), report
assert any(line.endswith(f" and leaves {left:,}.") for line in report), report
