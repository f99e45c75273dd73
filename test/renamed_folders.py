#!/usr/bin/env python3
"""Renames a folder that has real watches, while the built program is in the middle of its walk."""
import os
import threading

from watching import expect, finish, start, stopped_in, watch

app = os.path.realpath("app")
for folder in ["app/data", "app/build/x", "app/dist/x"]:
    os.makedirs(folder)
for number in range(20_000):
    open(f"app/data/{number}", "w").close()


def changing_in_the_walk(watched, change):
    """Makes the change with the program stopped in app/data, and returns how the run ends."""
    instance = watch(watched)
    program = stopped_in("app/data", "--target", "1", "app")
    change()
    result = finish(program)
    os.close(instance)
    return result


# The walk has passed app/build by then, and hasn't come to app/dist.
for output, old, new, reported in [
    ("app/dist", "app/dist", "app/dist.old", "app/dist.old"),
    ("app/dist", "app/dist", "app/build/x/dist", "app/build/x/dist"),
    ("app/build", "app/build", "app/build.old", "app/build"),
    ("app/dist", "app", "app.old", "app"),
]:
    watched = ["app", output, f"{output}/x"]
    exit_code, warnings, _ = changing_in_the_walk(watched, lambda: os.rename(old, new))
    expect((exit_code, len(warnings.splitlines())), (3, 1))
    assert f" {os.path.abspath(reported)} was renamed or moved" in warnings, warnings
    os.rename(new, old)


def come_and_go():
    for path in ["app/new", "app/dist/new"]:
        open(path, "w").close()
    os.remove("app/data/9999")


exit_code, warnings, report = changing_in_the_walk(["app", "app/dist", "app/dist/x"], come_and_go)
expect((exit_code, warnings), (0, ""))
expect(
    report[-4:],
    ["Excluding 1 folder saves 2 watches and leaves 1.", "", "SAVES  EXCLUDE", f"    2  {app}/dist"],
)

# A folder that keeps changing its name can slip past the walk, and past a second listing too.
os.makedirs("restless/one/x")
watch(["restless/one/x"])
is_done = threading.Event()


def keep_renaming():
    while not is_done.is_set():
        os.rename("restless/one", "restless/other")
        os.rename("restless/other", "restless/one")


renamer = threading.Thread(target=keep_renaming, daemon=True)
renamer.start()
results = [finish(start("-t", "0", "restless")) for _ in range(30)]
is_done.set()
renamer.join()
for exit_code, _, report in results:
    assert exit_code == 3 or "Excluding 1 folder saves 1 watch and leaves 0." in report, report
