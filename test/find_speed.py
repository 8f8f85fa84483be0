#!/usr/bin/env python3
"""Tests that find is quick in a crowded city, where the local buyers have no remedy."""
from support.command import rows_in, run
from support.study import write_study

CHAINS = ["Acorn", "Birch", "Cedar", "Damson"]
SECONDS_BY_EFFORT = {"--effort 0": 10, "": 45}


def write_city(size, takings, minutes):
    stores = ((f"S{n}", "City", CHAINS[n % 4], takings(n)) for n in range(size))
    write_study(stores, ((f"S{a}", f"S{b}", minutes(a, b)) for a in range(size) for b in range(a)))


def write_even_city(size):
    write_city(size, lambda n: 10, lambda a, b: 5)


def write_uneven_city(size):
    """The stores stand on a grid that's 25 wide, a minute apart."""

    def minutes(a, b):
        return abs(a // 25 - b // 25) + abs(a % 25 - b % 25)

    write_city(size, lambda n: 5 + 37 * n % 56, minutes)


def cedar_has_no_remedy():
    for effort, seconds in SECONDS_BY_EFFORT.items():
        run(f"study find Cedar {effort} --csv", exits=[1], seconds=seconds)


def one_bidder_is_enough(most_sold):
    for effort, seconds in SECONDS_BY_EFFORT.items():
        question = f"study find Newcomer Elder Cedar Damson --max-buyers 1 {effort} --csv"
        sold = rows_in(run(question, exits=[0], seconds=seconds).stdout)
        assert len(sold) <= most_sold
        assert len({row["buyer"] for row in sold}) == 1


write_even_city(400)
cedar_has_no_remedy()

write_even_city(300)
one_bidder_is_enough(most_sold=54)

write_uneven_city(500)
cedar_has_no_remedy()
one_bidder_is_enough(most_sold=79)
