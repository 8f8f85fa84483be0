"""Writes the files of a study. Whatever isn't given is as in the example."""
import csv
import json
from pathlib import Path

PROJECT = Path(__file__).resolve().parents[2]
EXAMPLE = PROJECT / "example"
EXAMPLE_OWNERS = list(csv.reader((EXAMPLE / "owners.csv").read_text().splitlines()))[1:]


def write_table(path, heading, rows):
    with open(path, "w", newline="") as file:
        writer = csv.writer(file, lineterminator="\n")
        writer.writerow(heading.split(","))
        writer.writerows(rows)


def write_study(stores, trips, owners=EXAMPLE_OWNERS, thresholds={}, folder="study"):
    """Each of `stores`, `trips` and `owners` has the rows of one file."""
    folder = Path(folder)
    folder.mkdir(exist_ok=True)
    write_table(folder / "owners.csv", "owner,parent", owners)
    write_table(folder / "stores.csv", "store,town,owner,sales", stores)
    write_table(folder / "travel.csv", "from,to,minutes", trips)

    merger = json.loads((EXAMPLE / "merger.json").read_text())
    merger["thresholds"].update(thresholds)
    (folder / "merger.json").write_text(json.dumps(merger))


def write_terms(rows):
    write_table("terms.csv", "term,store,buyer", rows)
