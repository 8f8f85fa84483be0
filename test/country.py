"""A helper for large.sh.

write DIR STORES [SHARE]     makes a study with a few cities and many small towns, and with SHARE as
                             its min_rival_share
compare DIR TABLE [SALES]    checks a table of areas against a calculation in exact fractions
"""
import csv
import json
import math
import os
import random
import sys
from collections import Counter
from fractions import Fraction

MERGING = ["Acorn", "Birch"]
RIVALS = [f"Rival{n}" for n in range(1, 13)]
LIMIT, LONGEST_TRIP = 10, 15
THRESHOLDS = {"max_share": 35, "min_rivals": 3, "max_hhi": 1800, "max_hhi_change": 100}
BANDS = {"no_rise": 0, "small": 100, "moderate": 250, "large": 10_000}


def write_table(path, header, rows):
    with open(path, "w", newline="") as file:
        writer = csv.writer(file)
        writer.writerow(header.split())
        writer.writerows(rows)


def read_table(path):
    with open(path, newline="") as file:
        yield from csv.DictReader(file)


def write(folder, store_count, min_rival_share=None):
    rng = random.Random(1)
    stores, trips = [], []
    while len(stores) < store_count:
        size = min(int(4 * rng.paretovariate(1.1)), 600, store_count - len(stores))
        town, spread = f"Town{len(stores)}", 2 * math.sqrt(size)
        places = []
        for _ in range(size):
            name, place = f"S{len(stores)}", (rng.gauss(0, spread / 2), rng.gauss(0, spread / 2))
            owner = rng.choices(MERGING + ["Twig"] + RIVALS, [6, 3, 1] + [2] * len(RIVALS))[0]
            stores.append((name, town, owner, f"{rng.uniform(1e6, 6e7):.2f}"))
            times = ((other, math.dist(place, there)) for other, there in places)
            trips += [(name, other, time) for other, time in times if time <= LONGEST_TRIP]
            places.append((name, place))

    os.makedirs(folder)
    owners = [(name, "") for name in MERGING + RIVALS + ["Newcomer"]] + [("Twig", "Birch")]
    write_table(f"{folder}/owners.csv", "owner parent", owners)
    write_table(f"{folder}/stores.csv", "store town owner sales", stores)
    write_table(f"{folder}/travel.csv", "from to minutes", trips)
    with open(f"{folder}/merger.json", "w") as file:
        bands = {"small": BANDS["small"], "moderate": BANDS["moderate"]}
        optional = {"min_rival_share": float(min_rival_share)} if min_rival_share else {}
        settings = {"travel_minutes": LIMIT, "thresholds": THRESHOLDS | optional, "bands": bands}
        json.dump({"merging": MERGING, **settings}, file)


def expected_figures(market, sales, before, after, min_rival_share):
    total = sum(sales[store] for store in market)

    def shares(owner_of):
        held = Counter()
        for store in market:
            held[owner_of[store]] += 100 * sales[store] / total
        return held

    old, new = (sum(share**2 for share in shares(owners).values()) for owners in (before, after))
    sources = Counter(owner for owner, _ in {(after[store], before[store]) for store in market})
    combined = [share for owner, share in shares(after).items() if sources[owner] > 1]
    large = {owner for owner, share in shares(after).items() if share >= min_rival_share}
    rivals = [len(large - {owner}) for owner in sources if sources[owner] > 1]
    tests = {
        "share": combined and max(combined) > THRESHOLDS["max_share"],
        "rivals": combined and min(rivals) < THRESHOLDS["min_rivals"],
        "hhi": new > THRESHOLDS["max_hhi"] and new - old > THRESHOLDS["max_hhi_change"],
    }
    return {
        "stores": str(len(market)),
        "share": "%d.%02d" % divmod(math.ceil(100 * max(combined)), 100) if combined else "",
        "rivals": str(min(rivals)) if combined else "",
        "hhi_before": str(math.ceil(old)),
        "hhi_after": str(math.ceil(new)),
        "change": str(math.ceil(new - old)),
        "band": next(band for band, top in BANDS.items() if new - old <= top),
        "flags": " ".join(name for name, is_broken in tests.items() if is_broken),
    }


def compare(folder, table, sales_file=None):
    with open(f"{folder}/merger.json") as file:
        min_rival_share = json.load(file, parse_float=Fraction)["thresholds"].get("min_rival_share", 0)
    stores = list(read_table(f"{folder}/stores.csv"))
    sales = {row["store"]: Fraction(row["sales"]) for row in stores}
    before = {row["store"]: row["owner"].replace("Twig", "Birch") for row in stores}
    sold = {row["store"]: row["buyer"] for row in read_table(sales_file)} if sales_file else {}
    merged = {store: owner.replace("Birch", "Acorn") for store, owner in before.items()}
    after = merged | sold
    markets = {store: {store} for store in sales}
    for row in read_table(f"{folder}/travel.csv"):
        if float(row["minutes"]) <= LIMIT:
            markets[row["from"]].add(row["to"])
            markets[row["to"]].add(row["from"])

    def has_overlap(market, owner_of):
        sources = {(owner_of[store], before[store]) for store in market}
        return len(sources) > len({owner for owner, _ in sources})

    affected = [
        store
        for store, owner in before.items()
        if owner in MERGING
        or any(sold.get(other) == owner for other in markets[store])
        or any(has_overlap(markets[store], owner_of) for owner_of in (merged, after))
    ]
    rows = list(read_table(table))
    assert sorted(row["store"] for row in rows) == sorted(affected)
    for row in rows:
        expected = expected_figures(markets[row["store"]], sales, before, after, min_rival_share)
        assert {name: row[name] for name in expected} == expected, (row, expected)


if sys.argv[1] == "write":
    write(sys.argv[2], int(sys.argv[3]), *sys.argv[4:])
else:
    compare(*sys.argv[2:])
