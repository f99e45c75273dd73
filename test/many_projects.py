#!/usr/bin/env python3
"""Names thousands of project folders, as `packages/*` does in a large repository."""
import os
import time

from watching import expect, run, watch

packages = [os.path.realpath(f"packages/p{number}") for number in range(3000)]
for package in packages:
    os.makedirs(f"{package}/src")
sources = [f"{package}/src" for package in packages]
watch(sources)

started = time.monotonic()
report = run(*packages, "--target", "2999", *(f"--essential={path}" for path in sources[:-1]))
seconds = time.monotonic() - started
print(f"{len(packages)} project folders in {seconds:.2f} s")
expect(report[-2:], ["SAVES  EXCLUDE", f"    1  {sources[-1]}"])
assert seconds < 20
