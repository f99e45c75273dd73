#!/usr/bin/env python3
"""Checks that folders whose paths are too long for the kernel aren't taken to have moved."""
import os

from watching import add_watches, expect, run, watch

os.mkdir("deep")
top = os.open(".", os.O_RDONLY)
instance = watch(["."])
os.chdir("deep")
for _ in range(60):
    for name in ["a" * 100, "b" * 100, "c" * 100]:
        os.mkdir(name)
        add_watches(instance, [name])
    os.chdir("b" * 100)
os.fchdir(top)
expect(run("deep")[0], "181 watches in 1 process: 180 in the project folders, 1 unresolved.")
