"""Helpers for the scripts, which hold real inotify watches and run the built program on them."""
import ctypes
import os
import subprocess

libc = ctypes.CDLL(None, use_errno=True)
IN_MODIFY = 2


def watch(paths):
    """Returns the descriptor of a new inotify instance that watches these paths."""
    instance = libc.inotify_init1(os.O_CLOEXEC)
    assert instance >= 0, os.strerror(ctypes.get_errno())
    add_watches(instance, paths)
    return instance


def add_watches(instance, paths):
    for path in paths:
        added = libc.inotify_add_watch(instance, os.fsencode(path), IN_MODIFY)
        assert added >= 0, (path, os.strerror(ctypes.get_errno()))


def run(*arguments, pids=(), exit_code=0):
    """Runs the program on this process and any others, and returns the lines that it prints."""
    pid_list = ",".join(str(pid) for pid in (os.getpid(), *pids))
    result = subprocess.run(
        [os.environ["PROGRAM"], "--pid", pid_list, *arguments], capture_output=True, text=True
    )
    assert (result.returncode, result.stderr) == (exit_code, ""), result
    return result.stdout.splitlines()


def expect(actual, expected):
    assert actual == expected, f"\nexpected: {expected}\n but got: {actual}"
