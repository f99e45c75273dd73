#!/usr/bin/env python3
"""Watches a file that has one name in a skipped folder, and another outside it."""
import os

from watching import expect, run, watch

app = os.path.realpath("app")
os.makedirs("app/build")
open("app/build/out.js", "w").close()
os.link("app/build/out.js", "app/out.js")
watch(["app", "app/build", "app/out.js"])
report = run("-t", "1", "--skip", "app/build", "app", exit_code=1)
expect(report[0], "3 watches in 1 process: 3 in the project folders, 0 unresolved.")
expect(
    report[-6:],
    [
        "Excluding 1 folder saves 1 watch and leaves 2.",
        "That's still 1 too many, and nothing else may be excluded.",
        "But a watched file may have another name in a skipped folder. Run again without --skip.",
        "",
        "SAVES  EXCLUDE",
        f"    1  {app}/build",
    ],
)
