#!/usr/bin/env python3
"""Runs the built program on days that take far too long to plan in full, with the default cutoff."""
import random

from big_days import PEOPLE, day_with_long_lists, order
from days import meals, person, place


def check_long_lists(seed):
    report, _ = order(day_with_long_lists(seed))
    assert report.endswith("\nLunch is confirmed for 1000 of 1000.\n"), (seed, report[-40:])


def drawn_day(rng, longest_list):
    """Draws all that makes a plan slow: menus, lists, minimums, fees and shortages of any size."""
    count, dishes = rng.choice([5, 10, 20, 40]), rng.choice([5, 10, 20])
    diners = PEOPLE // count
    minimum, fee = rng.choice([0, 3, 6, 12]) * diners, rng.choice([0.5, 2, 6, 10]) * diners + 0.07
    scarcity, most = rng.choice([0.2, 0.5, 1]), rng.choice([1, 4]) * diners // dishes

    places = []
    for n in range(count):
        prices = [rng.randint(700, 1600) / 100 for _ in range(dishes)]
        places.append(place(f"R{n}", prices, minimum, round(fee, 2), delay_ms=rng.randint(0, 100)))
        for item in places[-1]["menu"]:
            if rng.random() < scarcity:
                item["stock"] = rng.randint(0, most)

    deli, menu = place("Deli", [7]), meals(*places)
    size, deli_odds = min(len(menu), longest_list // rng.choice([4, 2, 1])), rng.choice([0.5, 1])
    people = [
        person(
            f"P{n}",
            rng.randint(900, 1900) / 100,
            rng.sample(menu, size) + (meals(deli) if rng.random() < deli_odds else []),
        )
        for n in range(PEOPLE)
    ]
    return {"restaurants": [*places, deli], "people": people}


def check_drawn_day(seed, longest_list):
    """Time runs out on nobody, so nobody who lists Deli's dish goes without."""
    report, _ = order(drawn_day(random.Random(seed), longest_list))
    assert "too late" not in report and "from Deli: " not in report, (seed, report[-40:])


if __name__ == "__main__":
    # slow/every_seed.py tries many more of both kinds. These three are among the heaviest.
    for seed in [72, 150, 166]:
        check_long_lists(seed)
    for seed in range(10):
        check_drawn_day(seed, longest_list=40)
