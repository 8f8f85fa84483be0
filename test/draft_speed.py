#!/usr/bin/env python3
"""Tests that find's first draft is quick in crowded cities of many shapes, with a remedy or not.

To draw other cities, give the first and the last seed.
"""
import math
import random
import sys

from support.command import run
from support.study import EXAMPLE_OWNERS, write_study, write_terms

STORES = 300
CPU_SECONDS = 10  # The scripts run side by side, so this counts only the time that find works.
CHAINS = ["Acorn", "Birch", "Cedar", "Damson"]
SHOPS = [f"Shop{n}" for n in range(STORES)]
QUESTIONS = [
    "Cedar",
    "Cedar Damson",
    "Cedar --least sales",
    "Newcomer Elder Cedar Damson --max-buyers 1",
    "Cedar Newcomer --terms terms.csv",
]


# Each shape returns a test of whether two stores are in reach of each other.
def all_in_reach(rng, owners):
    return lambda a, b: True


def nearly_all_in_reach(rng, owners):
    return lambda a, b: rng.random() < 0.97


def scattered(rng, owners):
    width = rng.uniform(12, 25)
    places = [(rng.uniform(0, width), rng.uniform(0, width)) for _ in owners]
    return lambda a, b: math.dist(places[a], places[b]) <= 10


def with_a_suburb(rng, owners):
    """The last store is Cedar's and only reaches Acorn's, so its clear area blocks most sales."""
    owners[-1] = "Cedar"
    return lambda a, b: owners[b] == "Acorn" if a == STORES - 1 else rng.random() < 0.99


SHAPES = [all_in_reach, nearly_all_in_reach, scattered, with_a_suburb]


def write_city(shape, rng):
    thresholds = {"max_share": rng.choice([35, 100]), "min_rival_share": rng.choice([0, 5])}
    independent, most_takings = rng.choice([0, 0.2]), rng.choice([5, 60, 1000])
    owners = [shop if rng.random() < independent else rng.choice(CHAINS) for shop in SHOPS]
    in_reach = shape(rng, owners)
    stores = [(f"S{n}", "City", owners[n], rng.randint(5, most_takings)) for n in range(STORES)]
    pairs = ((a, b) for a in range(STORES) for b in range(a))
    trips = [(f"S{a}", f"S{b}", 5 if in_reach(a, b) else 15) for a, b in pairs]
    write_study(stores, trips, EXAMPLE_OWNERS + [(shop, "") for shop in SHOPS], thresholds)

    merging = [store for store, _, owner, _ in stores if owner in CHAINS[:2]]
    write_terms(
        ("keep", store, "") if rng.random() < 0.1 else ("bar", store, "Newcomer")
        for store in merging[5:]
    )


first, last = map(int, sys.argv[1:] or [0, len(SHAPES) * len(QUESTIONS) - 1])
for seed in range(first, last + 1):
    # There's one more question than there are shapes, so the seeds go through every pairing.
    shape, question = SHAPES[seed % len(SHAPES)], QUESTIONS[seed % len(QUESTIONS)]
    write_city(shape, random.Random(seed))
    print(f"seed {seed}, {shape.__name__}, find {question}", flush=True)
    exits = [0] if "--max-buyers" in question else [0, 1]
    run(f"study find {question} --effort 0", exits, cpu_seconds=CPU_SECONDS)
