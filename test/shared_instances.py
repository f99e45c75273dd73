#!/usr/bin/env python3
"""Draws dups, children and identical instances, and checks whose each real watch is."""
import contextlib
import os
import random
import subprocess

from watching import expect, run, watch

app = os.path.realpath("app")
os.makedirs("app/src")
me = os.getpid()

for seed in range(20):
    rng = random.Random(seed)
    with contextlib.ExitStack() as children:
        # Each descriptor is mapped to its instance, which is a position in `instances`.
        instances = [[app, f"{app}/src"][: rng.randint(0, 2)] for _ in range(5)]
        mine = {watch(paths): at for at, paths in enumerate(instances)}
        for fd in rng.choices(list(mine), k=3):
            mine[os.dup(fd)] = mine[fd]

        held = {}
        for _ in range(3):
            passed = rng.sample(list(mine), rng.randint(0, 4))
            child = subprocess.Popen(["cat"], stdin=subprocess.PIPE, pass_fds=passed)
            held[children.enter_context(child).pid] = {mine[fd] for fd in passed}

        # What this process closes lives on only in the children.
        for fd in rng.sample(list(mine), 5):
            os.close(fd)
            del mine[fd]
        held[me] = set(mine.values())

        expected = []
        for at, paths in enumerate(instances):
            if holders := [pid for pid in held if at in held[pid]]:
                expected += [f"{min(holders)}\t{path}" for path in paths]
        expect(sorted(run("app", "--list", pids=held)), sorted(expected))
        for fd in mine:
            os.close(fd)
