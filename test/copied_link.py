#!/usr/bin/env python3
"""Checks that marking a link as essential doesn't spare the copy that `cp -al` makes of it."""
import os
import subprocess

from watching import exclusions, expect, run, watch

for folder in ["app/node_modules/x", "app/packages/ours"]:
    os.makedirs(folder)
os.symlink("../packages/ours", "app/node_modules/ours")
subprocess.run(["cp", "-al", "app", "copy"], check=True)
watch(["copy", "copy/node_modules", "copy/node_modules/x"])

report = run("-t", "1", "-e", "app/node_modules/ours", "app", "copy")
expect(exclusions(report), [(2, os.path.realpath("copy/node_modules"))])
