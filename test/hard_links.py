#!/usr/bin/env python3
"""Watches one of two checkouts whose dependencies are hard links to the same files, as with pnpm."""
import os

from watching import expect, run, watch

blog = os.path.realpath("blog")
watched = [blog, f"{blog}/node_modules"]
for package in (f"node_modules/p{number}" for number in range(100)):
    os.makedirs(f"shop/{package}")
    os.makedirs(f"blog/{package}")
    watched.append(f"{blog}/{package}")
    for file in (f"{package}/f{number}" for number in range(30)):
        open(f"shop/{file}", "w").close()
        os.link(f"shop/{file}", f"blog/{file}")
        watched.append(f"{blog}/{file}")
watch(watched)

for projects in [("shop", "blog"), ("blog", "shop")]:
    expect(run("-t", "500", *projects)[-2:], ["SAVES  EXCLUDE", f"3,101  {blog}/node_modules"])
    expect(sorted(run("--list", *projects)), sorted(f"{os.getpid()}\t{path}" for path in watched))
