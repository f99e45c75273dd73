#!/usr/bin/env python3
"""Renames a folder that has real watches, while the built program is in the middle of its walk."""
import os
import select
import signal
import subprocess
import threading

from watching import expect, libc, run, watch

IN_OPEN = 0x20

app = os.path.realpath("app")
for folder in ["app/data", "app/build/x", "app/dist/x"]:
    os.makedirs(folder)
for number in range(20_000):
    open(f"app/data/{number}", "w").close()

# Other processes hold the watches, so that the alarm below isn't counted among them.
holder_input, holder_end = os.pipe()


def hold(paths):
    """Returns a process that watches these paths, until this one ends."""
    instance = watch(paths)
    holder = subprocess.Popen(["cat"], stdin=holder_input, pass_fds=[instance])
    os.close(instance)
    return holder.pid


def is_in_the_data(pid):
    descriptors = (f"/proc/{pid}/fd/{fd}" for fd in os.listdir(f"/proc/{pid}/fd"))
    return any(os.readlink(each) == f"{app}/data" for each in descriptors)


def changing_in_the_walk(holder, change):
    """Makes the change with the program stopped in app/data, and returns how the run ends."""
    command = [os.environ["PROGRAM"], "--pid", str(holder), "--target", "1", "app"]
    for _ in range(100):
        alarm = watch([])
        assert libc.inotify_add_watch(alarm, b"app/data", IN_OPEN) >= 0
        program = subprocess.Popen(
            command, stdout=subprocess.PIPE, stderr=subprocess.PIPE, text=True
        )
        assert select.select([alarm], [], [], 60)[0], "app/data was never opened"
        os.kill(program.pid, signal.SIGSTOP)
        state = os.waitid(os.P_PID, program.pid, os.WSTOPPED | os.WEXITED | os.WNOWAIT)
        os.close(alarm)
        is_caught = state.si_code == os.CLD_STOPPED and is_in_the_data(program.pid)
        if is_caught:
            change()
        os.kill(program.pid, signal.SIGCONT)
        output, warnings = program.communicate()
        if is_caught:
            return program.returncode, warnings, output.splitlines()
    raise AssertionError("the program was never caught in its walk")


# The walk has passed app/build by then, and hasn't come to app/dist.
for output, old, new, reported in [
    ("app/dist", "app/dist", "app/dist.old", "app/dist.old"),
    ("app/dist", "app/dist", "app/build/x/dist", "app/build/x/dist"),
    ("app/build", "app/build", "app/build.old", "app/build"),
    ("app/dist", "app", "app.old", "app"),
]:
    holder = hold(["app", output, f"{output}/x"])
    exit_code, warnings, _ = changing_in_the_walk(holder, lambda: os.rename(old, new))
    expect((exit_code, len(warnings.splitlines())), (3, 1))
    assert f" {os.path.abspath(reported)} was renamed or moved" in warnings, warnings
    os.rename(new, old)


def come_and_go():
    for path in ["app/new", "app/dist/new"]:
        open(path, "w").close()
    os.remove("app/data/9999")


exit_code, warnings, report = changing_in_the_walk(holder, come_and_go)
expect((exit_code, warnings), (0, ""))
expect(
    report[-4:],
    ["Excluding 1 folder saves 2 watches and leaves 1.", "", "SAVES  EXCLUDE", f"    2  {app}/dist"],
)

# A folder that keeps changing its name can slip past the walk, and past a second listing too.
os.makedirs("restless/one/x")
command = [os.environ["PROGRAM"], "-p", str(hold(["restless/one/x"])), "-t", "0", "restless"]
is_done = threading.Event()


def keep_renaming():
    while not is_done.is_set():
        os.rename("restless/one", "restless/other")
        os.rename("restless/other", "restless/one")


renamer = threading.Thread(target=keep_renaming, daemon=True)
renamer.start()
results = [subprocess.run(command, capture_output=True, text=True) for _ in range(30)]
is_done.set()
renamer.join()
for result in results:
    assert result.returncode == 3 or "saves 1 watch and leaves 0." in result.stdout, result

# Folders whose paths are too long for the kernel haven't moved.
os.mkdir("deep")
top = os.open(".", os.O_RDONLY)
instance = watch(["."])
os.chdir("deep")
for _ in range(60):
    for name in ["a" * 100, "b" * 100, "c" * 100]:
        os.mkdir(name)
        assert libc.inotify_add_watch(instance, name.encode(), 2) >= 0
    os.chdir("b" * 100)
os.fchdir(top)
expect(run("deep")[0], "181 watches in 1 process: 180 in the project folders, 1 unresolved.")
