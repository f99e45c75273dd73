#!/usr/bin/env python3
"""Checks the built program against watches that the real kernel holds."""
import os
import subprocess

from watching import expect, run, watch

os.makedirs("app/src")
instance = watch(["app", "app/src"])
watch(["app"])
expect(run()[0], "3 watches in 1 process.")

# A second instance with the very same watches is charged again.
watch(["app", "app/src"])
expect(run()[0], "5 watches in 1 process.")

# A second descriptor for one instance isn't, whether it's in this process or in a child.
os.dup(instance)
with subprocess.Popen(["cat"], stdin=subprocess.PIPE, pass_fds=[instance]) as child:
    expect(run(pids=[child.pid])[0], "5 watches in 2 processes.")
