"""A separate calculation of a table of areas, in exact fractions, from a study's files."""
import csv
import json
import math
from collections import Counter
from fractions import Fraction


def read_table(path):
    with open(path, newline="") as file:
        yield from csv.DictReader(file)


def expected_figures(market, takings, before, after, merger):
    thresholds = merger["thresholds"]
    bands = {"no_rise": 0, **merger["bands"], "large": 10_000}
    min_rival_share = thresholds.get("min_rival_share", 0)
    total = sum(takings[store] for store in market)

    def shares(owner_of):
        held = Counter()
        for store in market:
            held[owner_of[store]] += 100 * takings[store] / total
        return held

    old, new = (sum(share**2 for share in shares(owners).values()) for owners in (before, after))
    sources = Counter(owner for owner, _ in {(after[store], before[store]) for store in market})
    combined = [share for owner, share in shares(after).items() if sources[owner] > 1]
    large = {owner for owner, share in shares(after).items() if share >= min_rival_share}
    rivals = [len(large - {owner}) for owner in sources if sources[owner] > 1]
    tests = {
        "share": combined and max(combined) > thresholds["max_share"],
        "rivals": combined and min(rivals) < thresholds["min_rivals"],
        "hhi": new > thresholds["max_hhi"] and new - old > thresholds["max_hhi_change"],
    }
    return {
        "stores": str(len(market)),
        "share": "%d.%02d" % divmod(math.ceil(100 * max(combined)), 100) if combined else "",
        "rivals": str(min(rivals)) if combined else "",
        "hhi_before": str(math.ceil(old)),
        "hhi_after": str(math.ceil(new)),
        "change": str(math.ceil(new - old)),
        "band": next(band for band, top in bands.items() if new - old <= top),
        "flags": " ".join(name for name, is_broken in tests.items() if is_broken),
    }


def compare(folder, rows, sold={}):
    """Checks that `rows` has each affected area, with its figures after the stores in `sold` go."""
    with open(f"{folder}/merger.json") as file:
        merger = json.load(file, parse_float=Fraction)
    first, second = merger["merging"]

    # The studies here have no subsidiary of a subsidiary.
    top = {row["owner"]: row["parent"] or row["owner"] for row in read_table(f"{folder}/owners.csv")}
    stores = list(read_table(f"{folder}/stores.csv"))
    takings = {row["store"]: Fraction(row["sales"]) for row in stores}
    before = {row["store"]: top[row["owner"]] for row in stores}
    merged = {store: first if owner == second else owner for store, owner in before.items()}
    after = merged | sold
    markets = {store: {store} for store in takings}
    for row in read_table(f"{folder}/travel.csv"):
        if float(row["minutes"]) <= merger["travel_minutes"]:
            markets[row["from"]].add(row["to"])
            markets[row["to"]].add(row["from"])

    def has_overlap(market, owner_of):
        sources = {(owner_of[store], before[store]) for store in market}
        return len(sources) > len({owner for owner, _ in sources})

    affected = [
        store
        for store, owner in before.items()
        if owner in (first, second)
        or any(sold.get(other) == owner for other in markets[store])
        or any(has_overlap(markets[store], owner_of) for owner_of in (merged, after))
    ]
    assert sorted(row["store"] for row in rows) == sorted(affected)
    for row in rows:
        expected = expected_figures(markets[row["store"]], takings, before, after, merger)
        assert {name: row[name] for name in expected} == expected, (row, expected)
