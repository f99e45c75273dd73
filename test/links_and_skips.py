#!/usr/bin/env python3
"""Tries links out of a project, copies of links, and hard links into a skipped folder."""
import os
import subprocess

from watching import expect, run, watch

start = os.getcwd()


def enter(name, folders):
    """Goes to a new folder that has these in it, and returns its path."""
    os.chdir(start)
    for folder in folders:
        os.makedirs(f"{name}/{folder}")
    os.chdir(name)
    return os.getcwd()


def rows(report):
    return [line.split() for line in report[report.index("SAVES  EXCLUDE") + 1 :] if line[:1] == " "]


def missed_by(excess):
    return (
        f"The target is missed by {excess}, but unresolved watches may be in a skipped folder. "
        "Run again without --skip."
    )


packages = [f"app/{package}/{name}" for package in "ab" for name in ["dist", "src"]]
here = enter("linked", packages + ["app/node_modules", "ours/dist"])
ours = "app/node_modules/ours"
os.symlink("../../ours", ours)
instance = watch(["app/a/dist", "app/b/dist", f"{ours}/dist"])
options = ["-t", "1", "--patterns", "-e", "app/*/src", "app"]
for named in [f"-e {ours}/dist", f"-e {ours}/dist ours", f"-e {ours}", f"{ours}/dist"]:
    expect(
        rows(run(*options, *named.split())),
        [["1", f"{here}/app/a/dist"], ["1", f"{here}/app/b/dist"]],
    )
os.rename("ours/dist", "ours/lib")
expect(rows(run(*options, "-e", f"{ours}/lib", "ours")), [["2", f"{here}/app/**/dist/**"]])
os.close(instance)

here = enter("copied", ["app/node_modules/x", "app/packages/ours"])
os.symlink("../packages/ours", ours)
subprocess.run(["cp", "-al", "app", "copy"], check=True)
instance = watch(["copy", "copy/node_modules", "copy/node_modules/x"])
expect(rows(run("-t", "1", "-e", ours, "app", "copy")), [["2", f"{here}/copy/node_modules"]])
os.close(instance)

modules = [f"app/node_modules/{number}" for number in range(5)]
enter("skipped", modules)
instance = watch(["app"] + modules)
expect(run("-t", "2", "--skip", "app/node_modules", "app", exit_code=1)[-1], missed_by(4))
os.close(instance)

here = enter("hard-linked", ["app/src/big", "app/cache"])
open("app/src/big/f", "w").close()
os.link("app/src/big/f", "app/cache/f")
watch(["app", "app/src", "app/src/big", "app/src/big/f"])
options = ["-t", "3", "-e", "app/src", "--skip", "app/src/big", "app"]
report = run(*options, exit_code=1)
expect(report[0], "4 watches in 1 process: 3 in the project folders, 1 unresolved.")
expect(report[-1], missed_by(1))
watch(["app/cache"])
expect(rows(run(*options)), [["2", f"{here}/app/cache"]])
