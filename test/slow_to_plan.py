#!/usr/bin/env python3
"""Heavy days for 1,000 people, whose full search takes far longer than the default cutoff.

People still have to eat, by way of a plainer plan. fast_to_plan.py has the lighter days.
"""
import random

from days import meals, person, place
from timed import PEOPLE, order


def day_with_long_lists(seed):
    """High fees make every move matter to the cart that it leaves. Anyone can have Deli's dish."""
    rng = random.Random(seed)

    def dish(number):
        price = rng.randint(700, 1600) / 100
        return {"dish": f"D{number}", "price": price, **({"stock": rng.randint(0, 40)} if number % 2 else {})}

    places = [
        place(f"R{n}", [], minimum=500, fee=600, delay_ms=10 * n, menu=[dish(d) for d in range(10)])
        for n in range(10)
    ]
    deli, menu = place("Deli", [7]), meals(*places)
    people = [
        person(f"P{n}", rng.randint(900, 1900) / 100, rng.sample(menu, 40) + meals(deli))
        for n in range(PEOPLE)
    ]
    return {"restaurants": [*places, deli], "people": people}


def check_long_lists(seed):
    report, _ = order(day_with_long_lists(seed))
    assert report.endswith("\nLunch is confirmed for 1000 of 1000.\n"), (seed, report[-40:])


def check_plans_longer_than_patience(seed):
    """This cutoff allows a full search, which mustn't make any kitchen seem to miss an answer."""
    report, _ = order(day_with_long_lists(seed), "--cutoff", "5m", "--patience", "250ms")
    assert report.endswith("\nLunch is confirmed for 1000 of 1000.\n"), report[-40:]


def drawn_day(rng, longest_list):
    """Draws all that makes a plan slow: menus, lists, minimums, fees and shortages of any size."""
    count, dishes = rng.choice([5, 10, 20, 40]), rng.choice([5, 10, 20])
    diners = PEOPLE // count
    minimum, fee = rng.choice([0, 3, 6, 12]) * diners, rng.choice([0.5, 2, 6, 10]) * diners + 0.07
    scarcity, most = rng.choice([0.2, 0.5, 1]), rng.choice([1, 4]) * diners // dishes

    places = []
    for n in range(count):
        prices = [rng.randint(700, 1600) / 100 for _ in range(dishes)]
        places.append(place(f"R{n}", prices, minimum, round(fee, 2), delay_ms=rng.randint(0, 100)))
        for item in places[-1]["menu"]:
            if rng.random() < scarcity:
                item["stock"] = rng.randint(0, most)

    deli, menu = place("Deli", [7]), meals(*places)
    size, deli_odds = min(len(menu), longest_list // rng.choice([4, 2, 1])), rng.choice([0.5, 1])
    people = [
        person(
            f"P{n}",
            rng.randint(900, 1900) / 100,
            rng.sample(menu, size) + (meals(deli) if rng.random() < deli_odds else []),
        )
        for n in range(PEOPLE)
    ]
    return {"restaurants": [*places, deli], "people": people}


def check_drawn_day(seed, longest_list):
    """Time runs out on nobody, so nobody who lists Deli's dish goes without."""
    report, _ = order(drawn_day(random.Random(seed), longest_list))
    assert "too late" not in report and "from Deli: " not in report, (seed, report[-40:])


if __name__ == "__main__":
    # slow/every_seed.py tries many more of both kinds. These three are among the heaviest.
    for seed in [72, 150, 166]:
        check_long_lists(seed)
    for seed in range(10):
        check_drawn_day(seed, longest_list=40)

    for seed in [20, 24]:
        check_plans_longer_than_patience(seed)
