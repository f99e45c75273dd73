#!/usr/bin/env python3
"""Checks the built program against watches that the real kernel holds."""
import os

from watching import expect, run, watch

os.makedirs("app/src")
watch(["app", "app/src"])
watch(["app"])
expect(run()[0], "3 watches in 1 process.")
