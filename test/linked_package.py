#!/usr/bin/env python3
"""Checks that no pattern matches a folder that's named through a link out of its project."""
import os

from watching import exclusions, expect, run, watch

app, ours = os.path.realpath("app"), "app/node_modules/ours"
packages = [f"app/{package}/{name}" for package in "ab" for name in ["dist", "src"]]
for folder in packages + ["app/node_modules", "ours/dist"]:
    os.makedirs(folder)
os.symlink("../../ours", ours)
watch(["app/a/dist", "app/b/dist", f"{ours}/dist"])

options = ["-t", "1", "--patterns", "-e", "app/*/src", "app"]
for named in [f"-e {ours}/dist", f"-e {ours}/dist ours", f"-e {ours}", f"{ours}/dist"]:
    expect(exclusions(run(*options, *named.split())), [(1, f"{app}/a/dist"), (1, f"{app}/b/dist")])

os.rename("ours/dist", "ours/lib")
expect(exclusions(run(*options, "-e", f"{ours}/lib", "ours")), [(2, f"{app}/**/dist/**")])
