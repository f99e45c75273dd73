#!/usr/bin/env python3
"""Checks the built program against watches that the real kernel holds."""
import os
import subprocess

from watching import exclusions, expect, run, watch

app = os.path.realpath("app")
me = os.getpid()


def listed(*arguments, pids=()):
    return sorted(run("--list", *arguments, pids=pids))


def lines_for(paths):
    return sorted(f"{me}\t{path}" for path in paths)


os.makedirs("app/src")
open("app/src/main.js", "w").close()
paths = [app, f"{app}/src", f"{app}/src/main.js"]
instance = watch(paths)
expect(listed("app"), lines_for(paths))

# A second instance with the very same watches is charged again.
watch(paths)
expect(listed("app"), lines_for(paths * 2))

# A second descriptor for one instance isn't, whether it's in this process or in a child.
os.dup(instance)
with subprocess.Popen(["cat"], stdin=subprocess.PIPE, pass_fds=[instance]) as child:
    expect(
        run("app", pids=[child.pid])[0],
        "6 watches in 2 processes: 6 in the project folders, 0 unresolved.",
    )

# The default target comes from the real limit.
with open("/proc/sys/fs/inotify/max_user_watches") as limit:
    assert f"80% of the {int(limit.read()):,} that" in run("app")[-2]
expect(run("app", "--target", "2")[-1], f"    4  {app}/src")
run("app", "--target", "1", exit_code=1)

# Folders that overlap don't count anything twice, and a link may name one.
os.symlink("app", "alias")
expect(listed("app/src", "alias", "app/"), lines_for(paths * 2))

# A watch outside the project is unresolved, even if a link in the project leads to it. A name that
# isn't safe to print is quoted.
os.mkdir("outside")
os.symlink("../outside", "app/link")
os.mkdir(b"app/odd\n\xff")
watch(["app/link", b"app/odd\n\xff"])
outside = os.stat("outside")
device = f"{os.major(outside.st_dev)}:{os.minor(outside.st_dev)}"
extras = [f"unresolved: inode {outside.st_ino} on device {device}", f"$'{app}/odd\\x0a\\xff'"]
expect(listed("app"), lines_for(paths * 2 + extras))

# An essential folder may be named through links, in the project or outside it.
os.makedirs("app/modules/big")
os.symlink("../src", "app/modules/ours")
os.symlink("../../outside", "app/modules/theirs")
watch(["app/modules", "app/modules/big"])
for spelling in ["alias/modules/ours", f"{app}/modules/ours/", "app/modules/theirs"]:
    report = run("app", "--target", "0", f"--essential={spelling}", exit_code=1)
    excluded = [path for _, path in exclusions(report)]
    assert f"{app}/modules/big" in excluded and f"{app}/modules" not in excluded, report
    assert (f"{app}/src" in excluded) == ("theirs" in spelling), report

# Links that aren't typed count too, whatever their names, and /proc's own links can be followed.
os.mkdir("app/links")
os.symlink("../src", b"app/links/mid\xff")
os.symlink(b"./links/./mid\xff/", "app/first")
watch(["app/links"])
for spelling in ["app/first", "app/./first/../first/.", f"/proc/{me}/cwd/alias/first"]:
    report = run("app", "--target", "0", f"--essential={spelling}", exit_code=1)
    excluded = [path for _, path in exclusions(report)]
    expect(excluded, [f"{app}/modules", f"$'{app}/odd\\x0a\\xff'"])

# A project folder in another isn't covered, however it's spelled.
for spelling in ["app/modules/big", "alias/modules/big/", f"/proc/{me}/cwd/app/modules/big"]:
    report = run("app", spelling, "--target", "0", exit_code=1)
    excluded = [path for _, path in exclusions(report)]
    expect(sorted(excluded), [f"$'{app}/odd\\x0a\\xff'", f"{app}/links", f"{app}/src"])
