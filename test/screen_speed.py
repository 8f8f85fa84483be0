#!/usr/bin/env python3
"""Tests that screen is quick on 40,000 stores in one town, which make 400 million pairs."""
from itertools import chain

from support.command import run
from support.study import write_study

NUMBERS, HUBS = range(1, 20_001), range(1, 101)

stores = [(f"{owner[0]}{n}", "Ashby", owner, 1) for n in NUMBERS for owner in ["Acorn", "Birch"]]
trips = [(f"B{n}", f"A{n}", 30) for n in NUMBERS]
write_study(stores, trips)
last_line = run("study screen", exits=[0], seconds=20).stdout.splitlines()[-1]
assert "no travel time: 399980000 (A1 and B2, A1 and B3, " in last_line

# Now each of 100 rivals reaches all of Birch's stores and none of Acorn's, so there's no overlap.
rivals = [(f"C{hub}", "Ashby", "Cedar", 1) for hub in HUBS]
rivals_trips = ((f"C{hub}", f"B{n}", 5) for hub in HUBS for n in NUMBERS)
write_study(stores + rivals, chain(trips, rivals_trips))
assert "Areas flagged: 0 of 40000," in run("study screen", exits=[0], seconds=20).stdout
