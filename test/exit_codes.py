#!/usr/bin/env python3
"""Tests how the built program ends on a real disk: with a verdict, no study or nowhere to write."""
import os
import shutil

from support.command import run
from support.study import EXAMPLE

shutil.copytree(EXAMPLE, "example")

screened = run("example screen", exits=[1])
assert "Towns that need a closer look: Ashby, Brill, Colne." in screened.stdout
assert "no such file or folder" in run("missing screen", exits=[2]).stderr
assert "usage" in run("--help", exits=[0]).stdout

# A table that couldn't be written mustn't look like a verdict.
if os.access("/dev/full", os.W_OK):
    with open("/dev/full", "w") as full:
        assert "output was lost" in run("example screen", exits=[3], stdout=full).stderr

        # With --csv, the summary and its warnings are on standard error.
        run("example find Cedar Elder --csv", exits=[3], stderr=full)
