#!/usr/bin/env python3
"""Tests find's lists and its speed under a cap on buyers, for 2,000 stores in 200 towns."""
import random
from decimal import Decimal
from pathlib import Path

from support.command import rows_in, run
from support.study import write_study, write_terms

MERGING = ["Acorn", "Birch"]


def write_towns(merging_per_town, buyer_count, barred):
    """Writes a study and its terms, and returns the buyers.

    Each town has ten stores, all in reach of each other. Each buyer is barred from a town with the
    chance `barred`.
    """
    buyers = [f"R{n}" for n in range(1, buyer_count + 1)]
    rng = random.Random(1)
    stores, trips, terms = [], [], []
    for town in range(200):
        names = [f"S{town}_{n}" for n in range(10)]
        for n, name in enumerate(names):
            owner = MERGING[n % 2] if n < merging_per_town else rng.choice(buyers)
            stores.append((name, f"Town{town}", owner, f"{rng.uniform(5, 60):.2f}"))
            trips += [(name, other, 5) for other in names[:n]]
        for buyer in buyers:
            if rng.random() < barred:
                terms += [("bar", name, buyer) for name in names[:merging_per_town]]

    write_study(stores, trips, owners=[(name, "") for name in MERGING + buyers])
    write_terms(terms)
    return buyers


def find(buyers, options, exits):
    question = f"study find {' '.join(buyers)} --terms terms.csv --csv {options}"
    return run(question, exits, seconds=60)


def takings_sold(found):
    return sum(Decimal(row["sales"]) for row in rows_in(found.stdout))


def check_least_takings(merging_per_town):
    """Compares the list for the least takings with that for the fewest stores, and returns it."""
    buyers = write_towns(merging_per_town, buyer_count=20, barred=0.2)
    fewest = find(buyers, "--max-buyers 5", exits=[0])
    least = find(buyers, "--max-buyers 5 --least sales", exits=[0])
    assert takings_sold(least) < takings_sold(fewest)
    assert len({row["buyer"] for row in rows_in(least.stdout)}) <= 5

    Path("sold.csv").write_text(least.stdout)
    run("study check sold.csv --terms terms.csv --max-buyers 5", exits=[0])
    return least


# With eight merging stores in each town, the effort runs out. With four, the answer is final.
check_least_takings(8)
assert "No remedy with these buyers, on these terms, sells less." in check_least_takings(4).stderr

# There are billions of ways to choose 10 of 60 buyers, so --effort has to bound that too.
many_buyers = write_towns(4, buyer_count=60, barred=0.85)
stopped = find(many_buyers, "--max-buyers 10 --least sales", exits=[1])
assert "No full remedy was found, but a higher --effort" in stopped.stderr
