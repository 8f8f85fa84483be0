#!/usr/bin/env python3
"""Times find's first draft on crowded cities of many shapes, whether or not they have a remedy.

To draw other cities, give the first and the last seed.
"""
import json
import math
import os
import random
import resource
import shutil
import subprocess
import sys

EXAMPLE = os.path.join(os.path.dirname(__file__), "..", "example")
STORES, CPU_SECONDS = 300, 10
CHAINS = ["Acorn", "Birch", "Cedar", "Damson"]
SHOPS = [f"Shop{n}" for n in range(STORES)]
QUESTIONS = [
    "Cedar",
    "Cedar Damson",
    "Cedar --least sales",
    "Newcomer Elder Cedar Damson --max-buyers 1",
    "Cedar Newcomer --terms terms.csv",
]


# Each shape returns a test of whether two stores are in reach of each other.
def all_in_reach(rng, owners):
    return lambda a, b: True


def nearly_all_in_reach(rng, owners):
    return lambda a, b: rng.random() < 0.97


def scattered(rng, owners):
    width = rng.uniform(12, 25)
    places = [(rng.uniform(0, width), rng.uniform(0, width)) for _ in owners]
    return lambda a, b: math.dist(places[a], places[b]) <= 10


def with_a_suburb(rng, owners):
    """The last store is Cedar's and only reaches Acorn's, so its clear area blocks most sales."""
    owners[-1] = "Cedar"
    return lambda a, b: owners[b] == "Acorn" if a == STORES - 1 else rng.random() < 0.99


SHAPES = [all_in_reach, nearly_all_in_reach, scattered, with_a_suburb]


def write_rows(path, heading, rows):
    with open(path, "w") as file:
        file.writelines(f"{row}\n" for row in [heading, *rows])


def write_city(shape, rng):
    shutil.copytree(EXAMPLE, "study", dirs_exist_ok=True)
    with open("study/owners.csv", "a") as file:
        file.writelines(f"{shop},\n" for shop in SHOPS)

    with open(f"{EXAMPLE}/merger.json") as file:
        merger = json.load(file)
    merger["thresholds"]["max_share"] = rng.choice([35, 100])
    merger["thresholds"]["min_rival_share"] = rng.choice([0, 5])
    with open("study/merger.json", "w") as file:
        json.dump(merger, file)

    independent, most_sales = rng.choice([0, 0.2]), rng.choice([5, 60, 1000])
    owners = [shop if rng.random() < independent else rng.choice(CHAINS) for shop in SHOPS]
    in_reach = shape(rng, owners)
    stores = (f"S{n},City,{owner},{rng.randint(5, most_sales)}" for n, owner in enumerate(owners))
    write_rows("study/stores.csv", "store,town,owner,sales", stores)
    trips = (f"S{a},S{b},{5 if in_reach(a, b) else 15}" for a in range(STORES) for b in range(a))
    write_rows("study/travel.csv", "from,to,minutes", trips)

    merging = [n for n, owner in enumerate(owners) if owner in CHAINS[:2]]
    terms = (f"keep,S{n}," if rng.random() < 0.1 else f"bar,S{n},Newcomer" for n in merging[5:])
    write_rows("terms.csv", "term,store,buyer", terms)


def limit_time():
    """The scripts run side by side, so this counts only the time that find itself works."""
    resource.setrlimit(resource.RLIMIT_CPU, (CPU_SECONDS, CPU_SECONDS))


first, last = map(int, sys.argv[1:] or [0, len(SHAPES) * len(QUESTIONS) - 1])
for seed in range(first, last + 1):
    # There's one more question than there are shapes, so the seeds go through every pairing.
    shape, question = SHAPES[seed % len(SHAPES)], QUESTIONS[seed % len(QUESTIONS)]
    write_city(shape, random.Random(seed))
    command = [os.environ["PROGRAM"], "study", "find", *question.split(), "--effort", "0"]
    print(f"seed {seed}, {shape.__name__}, find {question}: ", end="", flush=True)
    code = subprocess.run(command, stdout=subprocess.DEVNULL, preexec_fn=limit_time).returncode
    print(f"exit code {code}")
    assert code in ([0] if "--max-buyers" in question else [0, 1])
