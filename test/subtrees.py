#!/usr/bin/env python3
"""Checks that --depth and --top shorten the table of subtrees, and not the exclusions."""
import os

from watching import expect, run, watch

app = os.path.realpath("app")
folders = [app + below for below in ["", "/a", "/a/x", "/b", "/c"]]
for folder in folders:
    os.mkdir(folder)
watch(folders)

report = run("-t", "2", "--depth", "1", "--top", "1", "app")
header, *rows = "\n".join(report).split("\n\n")[2].splitlines()
subtree = slice(header.index("SUBTREE"), header.index("WATCHED BY"))
expect(
    [(int(row.split()[0]), row[subtree].strip()) for row in rows],
    [(5, app), (2, "a"), (2, "(2 more folders)")],
)
expect(report[-5], "Excluding 2 folders saves 3 watches and leaves 2.")
expect(report[-3:], ["SAVES  EXCLUDE", f"    2  {app}/a", f"    1  {app}/b"])
