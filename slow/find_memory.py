#!/usr/bin/env python3
"""Measures find's peak memory. Run it by hand, after stet build: slow/find_memory.py tmp/main

The search goes one level deeper for each sale, so what it keeps at each level mustn't grow with the
study. Each study here is one road, which links all of its markets into one cluster.
"""
import os
import random
import subprocess
import sys
import tempfile

sys.path.append(os.path.join(os.path.dirname(__file__), "..", "test"))
from support.study import write_study

OWNERS = 2 * ["Acorn", "Birch"] + ["Cedar", "Damson", "Elder", "Fir"]


def write_road(folder, size, reach):
    rng = random.Random(1)
    stores = ((f"S{n}", "Town", rng.choice(OWNERS), rng.randint(10, 60)) for n in range(size))
    trips = ((f"S{a}", f"S{b}", 5) for a in range(size) for b in range(max(a - reach, 0), a))
    write_study(stores, trips, folder=folder)


def peak_megabytes(folder, buyers, effort):
    command = [sys.argv[1], folder, "find", *buyers, "--effort", str(effort)]
    child = subprocess.Popen(command, stdout=subprocess.DEVNULL)
    _, status, usage = os.wait4(child.pid, 0)
    assert os.waitstatus_to_exitcode(status) == 0
    return usage.ru_maxrss // 1024


def is_lean(stores, reach, buyers):
    with tempfile.TemporaryDirectory() as folder:
        write_road(folder, stores, reach)
        drafted, searched = (peak_megabytes(folder, buyers, effort) for effort in (0, 10_000))
    print(f"{stores} stores, {reach} each way: {drafted} MB to draft, {searched} MB to search")
    return searched <= 2 * drafted


STUDIES = [
    (20_000, 20, ["Newcomer"]),
    (10_000, 20, ["Newcomer", "Cedar", "Damson"]),
    (8_000, 50, ["Newcomer", "Elder"]),
]
sys.exit(0 if all([is_lean(*study) for study in STUDIES]) else 1)
