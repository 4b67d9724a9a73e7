#!/usr/bin/env python3
"""Runs the built program on made-up days, and checks each printed report against its input."""
import json
import os
import random
import re
import subprocess
from collections import Counter
from concurrent.futures import ThreadPoolExecutor

BEHAVIORS = ["reliable"] * 7 + ["closed", "backs_out", "flaky", "silent"]


def make_day(rng, people, restaurants):
    def dish(number):
        stock = {"stock": rng.randint(0, people // restaurants // 4)} if rng.random() < 0.4 else {}
        return {"dish": f"D{number}", "price": rng.randint(700, 1600) / 100, **stock}

    meals = [[f"R{r}", f"D{d}"] for r in range(restaurants) for d in range(5)]
    return {
        "restaurants": [
            {
                "name": f"R{number}",
                "minimum": rng.randint(0, 12 * people // restaurants),
                "delivery_fee": rng.randint(0, 200 * people // restaurants) / 100,
                "delay_ms": rng.randint(0, 3),
                "behavior": rng.choice(BEHAVIORS),
                "menu": [dish(d) for d in range(5)],
            }
            for number in range(restaurants)
        ],
        "people": [
            {"name": f"P{n}", "limit": rng.randint(900, 1900) / 100, "choices": rng.sample(meals, 4)}
            for n in range(people)
        ],
    }


def cents(amount):
    return round(float(amount) * 100)


def audit(day, report):
    """Returns how many people were fed."""
    people = {person["name"]: person for person in day["people"]}
    restaurants = {restaurant["name"]: restaurant for restaurant in day["restaurants"]}
    fed, hungry, sold = [], [], Counter()
    *sections, summary = report.split("\n\n")
    for section in sections:
        heading, *lines = section.split("\n")
        if heading == "Without lunch":
            hungry = re.findall(r"^  (P\d+)", section, re.MULTILINE)
            continue

        place = heading.removeprefix("Confirmed: ")
        menu = {item["dish"]: item for item in restaurants[place]["menu"]}
        prices, shares = [], []
        for line in lines[1:-1]:
            name, dish, *amounts = line.split()
            price, share, bill, _ = map(cents, amounts)
            assert [place, dish] in people[name]["choices"], line
            assert price == cents(menu[dish]["price"]), line
            assert price + share == bill <= cents(people[name]["limit"]), line
            sold[place, dish] += 1
            assert sold[place, dish] <= menu[dish].get("stock", len(people)), line
            fed.append(name)
            prices.append(price)
            shares.append(share)

        food, fee = sum(prices), cents(restaurants[place]["delivery_fee"])
        assert sum(shares) == fee and max(shares) - min(shares) <= 1, section
        assert food >= cents(restaurants[place]["minimum"]), section
        assert [cents(total) for total in lines[-1].split()[1:]] == [food, fee, food + fee], section

    assert sorted(fed + hungry) == sorted(people), report
    assert summary == f"Lunch is confirmed for {len(fed)} of {len(people)}.\n", summary
    return len(fed)


def order(seed, people, restaurants):
    day = make_day(random.Random(seed), people, restaurants)
    command = [os.environ["PROGRAM"], "-", "--cutoff", "60s", "--patience", "300ms"]
    run = subprocess.run(command, input=json.dumps(day), capture_output=True, text=True)
    assert run.returncode == 0, f"seed {seed}: {run.stderr[-2000:]}"
    return audit(day, run.stdout)


if __name__ == "__main__":
    # A program that fed nobody would pass the audit, so most people have to eat too.
    with ThreadPoolExecutor(20) as pool:
        counts = pool.map(lambda seed: order(seed, people=30, restaurants=5), range(60))
    assert sum(counts) > 60 * 30 * 0.6
    assert order(0, people=1000, restaurants=20) > 1000 * 0.6
