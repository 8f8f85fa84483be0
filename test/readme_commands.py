#!/usr/bin/env python3
"""Tests that README.md's commands run as shown, and print the tables that it shows."""
import re
import shutil
import textwrap
from pathlib import Path

from support.command import run
from support.study import EXAMPLE, PROJECT

EXIT_CODES = [1, 1, 1, 0, 0, 0, 0]  # One for each command, in the page's order.
SHOWN = [0, 3, 6]  # The commands whose output the page shows.

readme = (PROJECT / "README.md").read_text()
shutil.copytree(EXAMPLE, "example")
Path("tmp").mkdir()

printed = []
commands = re.findall(r"^    tmp/main (.*?)(?: > (\S+))?(?: +#.*)?$", readme, re.MULTILINE)
assert len(commands) == len(EXIT_CODES)
for (arguments, saved_as), code in zip(commands, EXIT_CODES):
    printed.append(run(arguments, exits=[code]).stdout)
    if saved_as:
        Path(saved_as).write_text(printed[-1])

# Each table is shown with its summary, after a blank line.
tables = re.findall(r"^(?:    town .*\n)(?:    .*\n)+\n(?:    .*\n)+", readme, re.MULTILINE)
assert [textwrap.dedent(table) for table in tables] == [printed[at] for at in SHOWN]
