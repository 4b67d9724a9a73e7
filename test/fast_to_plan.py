#!/usr/bin/env python3
"""Awkward days for 1,000 people that still have to be planned in a few seconds of processor time.

slow_to_plan.py has the days that can't be.
"""
import random
import re

from days import meals, person, place
from timed import PEOPLE, order


def check_minimum_out_of_reach():
    grill, deli = place("Grill", [8, 9, 10, 11, 12], minimum=50_000, fee=5), place("Deli", [10])
    people = [person(f"P{n}", 15, meals(grill, deli)) for n in range(PEOPLE)]
    report, seconds = order({"restaurants": [grill, deli], "people": people})
    assert report.endswith("\nLunch is confirmed for 1000 of 1000.\n"), report[-40:]
    assert report.startswith("Confirmed: Deli\n") and "Grill" not in report
    assert seconds < 1, seconds


def awkward_place(rng, name):
    """A restaurant whose minimum, fee or stock makes an order hard or impossible."""
    prices = [rng.randint(700, 1400) / 100 for _ in range(rng.choice([1, 2, 5, 10]))]
    most = max(prices) * PEOPLE
    minimum = rng.choice([0, most / 2, sum(prices) / len(prices) * PEOPLE, most, most + 0.01, 5 * most])
    fee = rng.choice([0, 5, 500, 2 * PEOPLE, 6 * PEOPLE, 20 * PEOPLE])
    restaurant = place(name, sorted(prices, reverse=rng.random() < 0.3), round(minimum, 2), fee)
    if rng.random() < 0.3:
        for item in restaurant["menu"]:
            item["stock"] = rng.randint(0, 2 * PEOPLE // len(prices))
    return restaurant


def awkward_day(rng):
    """Returns a day, and how many of its people list Deli's dish, which they can always have."""
    places = [awkward_place(rng, f"R{n}") for n in range(rng.choice([1, 1, 2, 4]))]
    deli = place("Deli", [7])
    limit = rng.choice([lambda: 15, lambda: rng.randint(700, 2000) / 100])
    is_shuffled, keenness, deli_odds = rng.random() < 0.5, rng.choice([0.5, 1]), rng.choice([0.5, 1])

    people = []
    for n in range(PEOPLE):
        choices = [meal for meal in meals(*places) if rng.random() < keenness]
        if is_shuffled:
            rng.shuffle(choices)
        if rng.random() < deli_odds:
            choices += meals(deli)
        people.append(person(f"P{n}", limit(), choices))

    certain = sum(meals(deli)[0] in entry["choices"] for entry in people)
    return {"restaurants": [*places, deli], "people": people}, certain


def check_awkward_day(seed):
    file, certain = awkward_day(random.Random(seed))
    report, seconds = order(file)
    fed = int(re.search(r"Lunch is confirmed for (\d+)", report)[1])
    assert fed >= certain and seconds < 3, f"seed {seed}: fed {fed} of {certain} in {seconds:.1f} s"


def check_awkward_additions(seed):
    """Half of the people come late, to orders whose fees and stock may leave no room for them."""
    file, certain = awkward_day(random.Random(seed))
    sushi = place("Sushi", [7], behavior="backs_out")
    for restaurant in file["restaurants"]:
        restaurant["takes_additions"] = True
        restaurant["minimum"] = round(restaurant["minimum"] / 4, 2)
    for entry in file["people"][::2]:
        entry["choices"] = meals(sushi) + entry["choices"]

    file["restaurants"].append(sushi)
    report, seconds = order(file)
    fed = int(re.search(r"Lunch is confirmed for (\d+)", report)[1])
    assert fed >= certain and seconds < 3, f"seed {seed}: fed {fed} of {certain} in {seconds:.1f} s"


def check_many_additions():
    """Kitchens back out one after another, and each sends a few more people to the same order."""
    deli = place("Deli", [7], fee=999.99, takes_additions=True)
    places = [place(f"R{n}", [7], behavior="backs_out") for n in range(50)]
    people = [person(f"P{n}", 12, meals(*places[: n % 51 * (n % 2)], deli)) for n in range(PEOPLE)]
    report, seconds = order({"restaurants": [deli, *places], "people": people})
    assert report.endswith("\nLunch is confirmed for 1000 of 1000.\n"), report[-40:]
    assert report.count("Confirmed: ") == 1 and re.search(r"Total +7000.00 +999.99 ", report)
    assert seconds < 3, seconds


def check_many_restaurants():
    """Each kitchen that runs short sets off another plan."""
    rng = random.Random(0)
    places = [place(f"R{n}", [8, 10, 12], minimum=rng.randint(0, 50), fee=5) for n in range(200)]
    for restaurant in places:
        rng.choice(restaurant["menu"])["stock"] = 1

    deli, menu = place("Deli", [7]), meals(*places)
    people = [person(f"P{n}", 13, rng.sample(menu, 5) + meals(deli)) for n in range(PEOPLE)]
    report, seconds = order({"restaurants": [*places, deli], "people": people})
    assert report.endswith("\nLunch is confirmed for 1000 of 1000.\n"), report[-40:]
    assert seconds < 3, seconds


if __name__ == "__main__":
    check_minimum_out_of_reach()
    check_many_restaurants()
    for seed in range(60):
        check_awkward_day(seed)
    check_many_additions()
    for seed in range(30):
        check_awkward_additions(seed)
