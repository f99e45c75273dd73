"""Helpers for the scripts, which hold real inotify watches and run the built program on them."""
import ctypes
import itertools
import os
import signal
import subprocess
import time

libc = ctypes.CDLL(None, use_errno=True)
IN_MODIFY = 2


def watch(paths):
    """Returns the descriptor of a new inotify instance that watches these paths."""
    instance = libc.inotify_init1(os.O_CLOEXEC)
    assert instance >= 0, os.strerror(ctypes.get_errno())
    add_watches(instance, paths)
    return instance


def add_watches(instance, paths):
    for path in paths:
        added = libc.inotify_add_watch(instance, os.fsencode(path), IN_MODIFY)
        assert added >= 0, (path, os.strerror(ctypes.get_errno()))


def start(*arguments, pids=()):
    """Starts the program on this process and any others."""
    pid_list = ",".join(str(pid) for pid in (os.getpid(), *pids))
    command = [os.environ["PROGRAM"], "--pid", pid_list, *arguments]
    return subprocess.Popen(command, stdout=subprocess.PIPE, stderr=subprocess.PIPE, text=True)


def finish(program):
    """Lets the program run to its end, and returns its exit code, its warnings and its lines."""
    os.kill(program.pid, signal.SIGCONT)
    output, warnings = program.communicate()
    return program.returncode, warnings, output.splitlines()


def run(*arguments, pids=(), exit_code=0):
    """Runs the program, which mustn't give a warning, and returns the lines that it prints."""
    code, warnings, lines = finish(start(*arguments, pids=pids))
    assert (code, warnings) == (exit_code, ""), (arguments, code, warnings, lines)
    return lines


def stopped_in(folder, *arguments):
    """Returns the program, stopped while it walks this folder, which has to take it a while."""
    folder = os.path.realpath(folder)
    for _ in range(100):
        program = start(*arguments)
        while stop(program):
            if folder in open_paths(program):
                return program
            os.kill(program.pid, signal.SIGCONT)
            time.sleep(0.001)
        finish(program)
    raise AssertionError("the program was never caught in its walk")


def stop(program):
    """Returns False if it has ended instead."""
    os.kill(program.pid, signal.SIGSTOP)
    state = os.waitid(os.P_PID, program.pid, os.WSTOPPED | os.WEXITED | os.WNOWAIT)
    return state.si_code == os.CLD_STOPPED


def open_paths(program):
    descriptors = f"/proc/{program.pid}/fd"
    return [os.readlink(f"{descriptors}/{fd}") for fd in os.listdir(descriptors)]


def exclusions(report):
    """Returns the saving and the path in each row of the report's table of exclusions."""
    header = [line.lstrip() for line in report].index("SAVES  EXCLUDE")
    rows = itertools.takewhile(bool, report[header + 1 :])
    cells = (row.split(maxsplit=1) for row in rows)
    return [(int(saving.replace(",", "")), path) for saving, path in cells]


def expect(actual, expected):
    assert actual == expected, f"\nexpected: {expected}\n but got: {actual}"
