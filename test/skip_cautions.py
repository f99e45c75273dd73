#!/usr/bin/env python3
"""Checks the cautions that are given when a skipped folder may hide a way to meet the target."""
import os

from watching import exclusions, expect, run, watch


def missed_by(excess):
    return (
        f"The target is missed by {excess}, but unresolved watches may be in a skipped folder. "
        "Run again without --skip."
    )


# The watches that could be saved are in the skipped folder.
modules = [f"site/node_modules/{number}" for number in range(5)]
for folder in modules:
    os.makedirs(folder)
instance = watch(["site"] + modules)
expect(run("-t", "2", "--skip", "site/node_modules", "site", exit_code=1)[-1], missed_by(4))
os.close(instance)

# A watch could be saved under its file's skipped name, but not under the other.
app = os.path.realpath("app")
os.makedirs("app/build")
open("app/build/out.js", "w").close()
os.link("app/build/out.js", "app/out.js")
instance = watch(["app", "app/build", "app/out.js"])
report = run("-t", "1", "--skip", "app/build", "app", exit_code=1)
expect(report[0], "3 watches in 1 process: 3 in the project folders, 0 unresolved.")
expect(
    report[-6:],
    [
        "Excluding 1 folder saves 1 watch and leaves 2.",
        "That's still 1 too many, and nothing else may be excluded.",
        "But a watched file may have another name in a skipped folder. Run again without --skip.",
        "",
        "SAVES  EXCLUDE",
        f"    1  {app}/build",
    ],
)
os.close(instance)

# A file's skipped name is essential, so its watch is unresolved until its other folder is watched.
for folder in ["lib/src/big", "lib/cache"]:
    os.makedirs(folder)
open("lib/src/big/f", "w").close()
os.link("lib/src/big/f", "lib/cache/f")
watch(["lib", "lib/src", "lib/src/big", "lib/src/big/f"])
options = ["-t", "3", "-e", "lib/src", "--skip", "lib/src/big", "lib"]
report = run(*options, exit_code=1)
expect(report[0], "4 watches in 1 process: 3 in the project folders, 1 unresolved.")
expect(report[-1], missed_by(1))
watch(["lib/cache"])
expect(exclusions(run(*options)), [(2, os.path.realpath("lib/cache"))])
