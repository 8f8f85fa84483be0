"""A helper for towns.sh. It writes terms.csv, and 2,000 stores in 200 towns to the folder study.

Each town's stores are all in reach of each other, and MERGING of its ten are the merging owners'.
Each of the BUYERS is barred from a town with the chance BARRED.

towns.py MERGING BUYERS BARRED
"""
import random
import sys

merging, buyer_count, barred = int(sys.argv[1]), int(sys.argv[2]), float(sys.argv[3])
buyers = [f"R{n}" for n in range(1, buyer_count + 1)]
rng = random.Random(1)
stores, travel, terms = ["store,town,owner,sales"], ["from,to,minutes"], ["term,store,buyer"]
for town in range(200):
    names = [f"S{town}_{n}" for n in range(10)]
    for n, name in enumerate(names):
        owner = ["Acorn", "Birch"][n % 2] if n < merging else rng.choice(buyers)
        stores.append(f"{name},Town{town},{owner},{rng.uniform(5, 60):.2f}")
        travel += [f"{name},{other},5" for other in names[:n]]
    for buyer in buyers:
        if rng.random() < barred:
            terms += [f"bar,{name},{buyer}" for name in names[:merging]]

owners = ["owner,parent"] + [f"{name}," for name in ["Acorn", "Birch"] + buyers]
files = {"study/owners": owners, "study/stores": stores, "study/travel": travel, "terms": terms}
for path, rows in files.items():
    with open(f"{path}.csv", "w") as file:
        file.write("\n".join(rows) + "\n")
