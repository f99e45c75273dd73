#!/usr/bin/env python3
"""Checks that a process's watches are found after its main thread has ended."""
import os
import threading
import time

from watching import expect, libc, run, watch

app = os.path.realpath("app")
os.mkdir(app)
parent_has_ended, held_by_parent = os.pipe()


def outlast_the_parent():
    os.read(parent_has_ended, 1)
    os._exit(0)


child = os.fork()
if child == 0:
    os.close(held_by_parent)
    watch([app])
    threading.Thread(target=outlast_the_parent).start()
    libc.pthread_exit(None)


def main_thread_has_ended():
    with open(f"/proc/{child}/status") as status:
        return "State:\tZ" in status.read()


deadline = time.monotonic() + 30
while not main_thread_has_ended():
    assert time.monotonic() < deadline
    time.sleep(0.01)

expect(run("app", "--list", pids=[child]), [f"{child}\t{app}"])
os.close(held_by_parent)
os.waitpid(child, 0)
