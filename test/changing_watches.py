#!/usr/bin/env python3
"""Stops the built program in the middle of its walk, and changes real watches meanwhile."""
import os

from watching import add_watches, expect, finish, libc, stopped_in, watch

app, padding = os.path.realpath("app"), os.path.realpath("padding")
many = [f"{padding}/many/{number}" for number in range(3000)]
for folder in many + [f"{app}/{name}" for name in "abcde"]:
    os.makedirs(folder)


def stopped_in_the_walk(*arguments):
    """Returns the program, stopped after it has walked app and before it has read /proc again."""
    return stopped_in(f"{padding}/many", *arguments, app, padding)


def resume(program, ended, began):
    """Checks the warnings and the exit code, and returns the lines that are printed."""
    exit_code, warnings, lines = finish(program)
    expect(exit_code, 3)
    expect(len(warnings.splitlines()), 2)
    assert f"left out {ended} that" in warnings and f" {began} began" in warnings, warnings
    return lines


instance = watch(["app/a", "app/b", "app/c"])
program = stopped_in_the_walk("--target", "2")
libc.inotify_rm_watch(instance, 1)
add_watches(instance, ["app/d", "app/e"])
report = resume(program, "1 watch", "2 watches")
expect(report[0], "4 watches in 1 process: 2 in the project folders, 2 unresolved.")
expect(report[-2:], [f"    1  {app}/b", f"    1  {app}/c"])
os.close(instance)

# A watcher that's started again comes to its folders in another order.
instance = watch(many[:500])
program = stopped_in_the_walk("--target", "100")
os.close(instance)
instance = watch(reversed(many[:500]))
report = resume(program, "500 watches", "500 watches")
expect(report[0], "500 watches in 1 process: 0 in the project folders, 500 unresolved.")
expect(report[-1], "It can't be reached: no watch is in a folder that may be excluded.")
os.close(instance)

# A new file gets the old one's inode number, where the file system reuses them, and its watch has
# the old one's number.
open("app/old", "w").close()
instance, inode = watch(["app/old"]), os.stat("app/old").st_ino
program = stopped_in_the_walk("--list")
os.close(instance)
os.remove("app/old")
for other in (f"app/new{number}" for number in range(1000)):
    open(other, "w").close()
    if os.stat(other).st_ino == inode:
        break
instance = watch([other])
[line] = resume(program, "1 watch", "1 watch")
assert line.startswith(f"{os.getpid()}\tunresolved"), line
