#!/usr/bin/env python3
"""Runs both kinds of pattern on a repository of 2,000 packages, with real watches."""
import os
import time

from watching import exclusions, expect, run, watch

# An eighth of the allowance leaves room for the other scripts. WATCHES chooses another size.
with open("/proc/sys/fs/inotify/max_user_watches") as limit:
    size = int(os.environ.get("WATCHES", min(int(limit.read()) // 8, 20_000)))

repo = os.path.realpath("repo")
packages = [f"{repo}/packages/p{number:04}" for number in range(min(2000, size // 10))]
dependencies = (size // len(packages) - 6) // 2
folders = []
for number, package in enumerate(packages):
    folders.append(package)
    folders += [f"{package}/{name}" for name in ["src", "dist", "gen", "node_modules", f"t{number}"]]
    for at in range(dependencies):
        folders += [f"{package}/node_modules/d{at}", f"{package}/node_modules/d{at}/dist"]
for folder in folders:
    os.makedirs(folder)
watch(folders)
os.mkdir(f"{packages[7]}/src/gen")


def timed(*arguments):
    """Returns the report, and the best of three times."""
    times = []
    for _ in range(3):
        started = time.monotonic()
        report = run("repo", "--target", "0", *arguments, exit_code=1)
        times.append(time.monotonic() - started)
    return report, min(times)


_, plain_seconds = timed("-e", "repo/packages")
report, seconds = timed("--patterns", "-e", "repo/packages/*/src")
print(f"{len(folders)} watches in {seconds:.2f} s, and {plain_seconds:.2f} s without patterns")

count = len(packages)
expected = [(count * (1 + 2 * dependencies), f"{repo}/**/node_modules/**")]
expected.append((count, f"{repo}/**/dist/**"))
for number, package in enumerate(packages):
    expected += [(1, f"{package}/gen"), (1, f"{package}/t{number}")]
expect(exclusions(report), expected)
expect(report[-2:], ["", f"No pattern for gen: it would match {packages[7]}/src/gen."])

# The aim is twice as long at most. The rest allows for the scripts that run beside this one.
assert seconds < 2 * plain_seconds + 2

# A pattern marks what separate options would, even through a link or a name that isn't UTF-8.
os.makedirs(b"repo/packages/odd\xff/src")
os.symlink("../p0001/dist", f"{packages[0]}/srcs")
os.symlink("src-loop", f"{packages[0]}/src-loop")
os.symlink("gone", f"{packages[0]}/src-broken")
watch([b"repo/packages/odd\xff/src"])
marks = [f"{package}/src" for package in packages] + [f"{packages[0]}/srcs"]
options = [f"--essential={mark}" for mark in marks] + ["-e", b"repo/packages/odd\xff/src"]
expect(
    run("repo", "-t", "0", "-e", "repo/*/*/src*", exit_code=1),
    run("repo", "-t", "0", *options, exit_code=1),
)
