#!/usr/bin/env python3
"""Runs every command on 10,000 stores, and checks the figures against exact fractions."""
import math
import random
from pathlib import Path

from support import exact
from support.command import rows_in, run
from support.study import write_study

MERGING = ["Acorn", "Birch"]
RIVALS = [f"Rival{n}" for n in range(1, 13)]
LONGEST_TRIP = 15


def write_country(store_count, thresholds):
    """It has a few cities and many small towns."""
    rng = random.Random(1)
    stores, trips = [], []
    while len(stores) < store_count:
        size = min(int(4 * rng.paretovariate(1.1)), 600, store_count - len(stores))
        town, spread = f"Town{len(stores)}", 2 * math.sqrt(size)
        places = []
        for _ in range(size):
            name, place = f"S{len(stores)}", (rng.gauss(0, spread / 2), rng.gauss(0, spread / 2))
            owner = rng.choices(MERGING + ["Twig"] + RIVALS, [6, 3, 1] + [2] * len(RIVALS))[0]
            stores.append((name, town, owner, f"{rng.uniform(1e6, 6e7):.2f}"))
            times = ((other, math.dist(place, there)) for other, there in places)
            trips += [(name, other, time) for other, time in times if time <= LONGEST_TRIP]
            places.append((name, place))

    owners = [(name, "") for name in MERGING + RIVALS + ["Newcomer"]] + [("Twig", "Birch")]
    write_study(stores, trips, owners, thresholds)


def check_every_command():
    areas = rows_in(run("study screen --all --csv", exits=[1]).stdout)
    exact.compare("study", areas)

    flagged = next(row["store"] for row in areas if "share" in row["flags"])
    run(f"study market {flagged}", exits=[1])
    run("study sensitivity 5 15", exits=[1])
    run("study find Rival1 Rival2", exits=[1])

    remedy = run("study find Rival1 Rival2 Newcomer --csv", exits=[0]).stdout
    Path("sold.csv").write_text(remedy)
    rechecked = rows_in(run("study check sold.csv --all --csv", exits=[0]).stdout)
    exact.compare("study", rechecked, sold={row["store"]: row["buyer"] for row in rows_in(remedy)})


for thresholds in [{"min_rivals": 3}, {"min_rivals": 3, "min_rival_share": 7.5}]:
    print(thresholds, flush=True)
    write_country(10_000, thresholds)
    check_every_command()
