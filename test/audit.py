#!/usr/bin/env python3
"""Runs the built program on made-up days, and checks each printed report against its input."""
import json
import os
import random
import re
import signal
import subprocess
import time
from collections import Counter, namedtuple
from concurrent.futures import ThreadPoolExecutor

import reasons

BEHAVIORS = ["reliable"] * 7 + ["closed", "backs_out", "flaky", "silent"]
QUIET_BEHAVIORS = BEHAVIORS + ["goes_quiet"] * 3

SIGNALS = [signal.SIGINT, signal.SIGTERM, signal.SIGHUP]

IN_DOUBT = r"IN DOUBT: (\w+) may be cooking this\. Ask them before you order anything else\."

# The picks give each person's dish.
Order = namedtuple("Order", "place is_confirmed picks")


def make_day(rng, people, restaurants, behaviors=BEHAVIORS, max_delay_ms=3):
    def dish(number):
        stock = {"stock": rng.randint(0, people // restaurants // 4)} if rng.random() < 0.4 else {}
        return {"dish": f"D{number}", "price": rng.randint(700, 1600) / 100, **stock}

    meals = [[f"R{r}", f"D{d}"] for r in range(restaurants) for d in range(5)]
    return {
        "restaurants": [
            {
                "name": f"R{number}",
                "minimum": rng.randint(0, 12 * people // restaurants),
                "delivery_fee": rng.randint(0, 200 * people // restaurants) / 100,
                "delay_ms": rng.randint(0, max_delay_ms),
                "behavior": rng.choice(behaviors),
                "menu": [dish(d) for d in range(5)],
            }
            for number in range(restaurants)
        ],
        "people": [
            {"name": f"P{n}", "limit": rng.randint(900, 1900) / 100, "choices": rng.sample(meals, 4)}
            for n in range(people)
        ],
    }


def cents(amount):
    return round(float(amount) * 100)


class Day:
    """A day's file, to look things up in by name. Amounts come out in cents."""

    def __init__(self, file):
        self.people = {person["name"]: person for person in file["people"]}
        self.places = {place["name"]: place for place in file["restaurants"]}
        self.dishes = {
            (name, item["dish"]): item for name, place in self.places.items() for item in place["menu"]
        }

    def limit(self, name):
        return cents(self.people[name]["limit"])

    def price(self, place, dish):
        return cents(self.dishes[place, dish]["price"])

    def stock(self, place, dish):
        return self.dishes[place, dish].get("stock", float("inf"))

    def fee(self, place):
        return cents(self.places[place]["delivery_fee"])

    def minimum(self, place):
        return cents(self.places[place]["minimum"])


def read_order(day, section):
    """Checks an order's bills, and returns it."""
    heading, _, *lines, totals = section.split("\n")
    doubt = re.fullmatch(IN_DOUBT, heading)
    place = (doubt or re.fullmatch(r"Confirmed: (\w+)", heading))[1]
    picks, prices, shares = {}, [], []
    for line in lines:
        name, dish, *amounts = line.split()
        price, share, bill, limit = map(cents, amounts)
        assert name not in picks and [place, dish] in day.people[name]["choices"], line
        assert price == day.price(place, dish), line
        assert price + share == bill <= limit == day.limit(name), line
        picks[name] = dish
        prices.append(price)
        shares.append(share)

    food, fee = sum(prices), day.fee(place)
    assert sum(shares) == fee and max(shares) - min(shares) <= 1, section
    assert food >= day.minimum(place), section
    assert [cents(total) for total in totals.split()[1:]] == [food, fee, food + fee], section
    return Order(place, not doubt, picks)


def count_sold(orders):
    return Counter((order.place, dish) for order in orders for dish in order.picks.values())


def check_against_kitchens(day, orders, log):
    """An order is only confirmed if its kitchen said so, and every one that it confirmed is there."""
    said = re.findall(r"s (R\d+) (?:confirms|had already confirmed)", log)
    assert Counter(said) == Counter(order.place for order in orders if order.is_confirmed), log
    for order in orders:
        behavior = day.places[order.place]["behavior"]
        assert behavior not in ("closed", "silent"), order
        assert not order.is_confirmed or behavior in ("reliable", "flaky"), order

    for meal, count in count_sold(orders).items():
        assert count <= day.stock(*meal), meal


def check_reasons(day, orders, hungry, section, log):
    """Checks the reason for each meal of each person without lunch, and counts each kind."""
    ending = reasons.Ending(day, orders, count_sold(orders), hungry, log)
    lines, tally = iter(section.split("\n")[1:]), Counter()
    for name in hungry:
        assert next(lines) == f"  {name}, with a limit of {day.limit(name) / 100:.2f}", name
        for place, dish in day.people[name]["choices"]:
            meal, reason = next(lines).split(": ")
            expected = ending.reasons(name, place, dish)
            assert meal == f"    {dish} from {place}" and reason in expected, (name, meal, expected)
            tally[reason] += 1

            # These don't rest on the commentary.
            if reason == reasons.ALREADY_PLACED:
                assert any(order.place == place for order in orders), (name, meal)
            if reason == reasons.DECLINED:
                assert day.places[place]["behavior"] in ("closed", "backs_out"), (name, meal)

    assert next(lines, None) is None, section
    return tally


def audit(file, report, log):
    """Counts the people who were fed, those who are in doubt, and each reason."""
    day = Day(file)
    *sections, summary = report.split("\n\n")
    without = sections.pop() if sections and sections[-1].startswith("Without lunch\n") else ""
    orders = [read_order(day, section) for section in sections]
    check_against_kitchens(day, orders, log)

    fed = [name for order in orders if order.is_confirmed for name in order.picks]
    in_doubt = [name for order in orders if not order.is_confirmed for name in order.picks]
    hungry = re.findall(r"^  (P\d+)", without, re.MULTILINE)
    assert sorted(fed + in_doubt + hungry) == sorted(day.people), report

    doubts = f", and in doubt for {len(in_doubt)}" if in_doubt else ""
    assert summary == f"Lunch is confirmed for {len(fed)} of {len(day.people)}{doubts}.\n", summary
    tally = check_reasons(day, orders, hungry, without, log)
    return tally + Counter(fed=len(fed), in_doubt=len(in_doubt))


def command(cutoff_ms):
    return [os.environ["PROGRAM"], "-", "--cutoff", f"{cutoff_ms}ms", "--patience", "300ms"]


def order(file, cutoff_ms):
    start = time.monotonic()
    run = subprocess.run(command(cutoff_ms), input=json.dumps(file), capture_output=True, text=True)
    has_time_left = time.monotonic() - start < cutoff_ms / 1000
    assert run.returncode in (0, 1), run.stderr[-2000:]
    assert "Stopping" not in run.stderr, run.stderr
    tally = audit(file, run.stdout, run.stderr)
    assert run.returncode == (1 if tally["in_doubt"] else 0), run.stdout
    assert not (has_time_left and (tally[reasons.TOO_LATE] or tally["in_doubt"])), run.stdout
    return tally


def unhurried(seed, people=30, restaurants=5):
    tally = order(make_day(random.Random(seed), people, restaurants), 60_000)
    assert not tally["in_doubt"]
    return tally


def with_quiet_kitchens(seed):
    return order(make_day(random.Random(seed), 30, 5, QUIET_BEHAVIORS), 3000)


def hurried(seed):
    rng = random.Random(seed)
    file = make_day(rng, 30, 5, QUIET_BEHAVIORS, max_delay_ms=120)
    return order(file, rng.choice([30, 100, 200, 350, 600]))


def interrupted(seed):
    """A signal gets a true report, and then ends the program."""
    rng = random.Random(seed)
    file = make_day(rng, 30, 5, QUIET_BEHAVIORS, max_delay_ms=120)

    # This order stays in doubt, so the program can't finish before the signal comes.
    menu = [{"dish": "D0", "price": 1}]
    file["restaurants"].append(
        {"name": "R5", "minimum": 0, "delivery_fee": 0, "behavior": "goes_quiet", "menu": menu}
    )
    file["people"].append({"name": "P30", "limit": 1, "choices": [["R5", "D0"]]})

    pipes = dict.fromkeys(["stdin", "stdout", "stderr"], subprocess.PIPE)
    with subprocess.Popen(command(60_000), text=True, **pipes) as run:
        run.stdin.write(json.dumps(file))
        run.stdin.close()
        log = run.stderr.readline()  # By now it's listening for signals.
        time.sleep(rng.choice([0, 0.1, 0.3, 1.5]))
        sent, start = rng.choice(SIGNALS), time.monotonic()
        run.send_signal(sent)
        log += run.stderr.read()
        report = run.stdout.read()

    assert run.returncode == -sent and time.monotonic() - start < 30, log
    assert len(re.findall(reasons.STOPPING, log)) == 1, log
    return audit(file, report, log)


def on_many_days(trial, seeds):
    def run(seed):
        try:
            return trial(seed)
        except AssertionError as error:
            raise AssertionError(f"{trial.__name__}, with seed {seed}") from error

    with ThreadPoolExecutor(20) as pool:
        return sum(pool.map(run, seeds), Counter())


def check_slow_first_plan():
    """Planning for this many people takes many times as long as the cutoff allows."""
    file = make_day(random.Random(0), 20_000, 20, ["reliable"], max_delay_ms=0)
    for item in Day(file).dishes.values():
        item.pop("stock", None)

    run = subprocess.run(command(30), input=json.dumps(file), capture_output=True, text=True)
    assert run.returncode == 0 and run.stdout.endswith("\nLunch is confirmed for 0 of 20000.\n")


def check_signal_while_held_up():
    """A signal that comes while the program can't run still stops the order that's next."""
    def place(name, **more):
        menu = [{"dish": "D0", "price": 1}]
        return {"name": name, "minimum": 0, "delivery_fee": 0, "menu": menu, **more}

    # R0's cart waits for R1 to decline. The moves which that sets off are more than a pipe holds.
    file = {
        "restaurants": [place("R0"), place("R1", behavior="closed", delay_ms=100)],
        "people": [
            {"name": f"P{n:0200}", "limit": 1, "choices": [["R1" if n else "R0", "D0"]]}
            for n in range(6000)
        ],
    }

    pipes = dict.fromkeys(["stdin", "stdout", "stderr"], subprocess.PIPE)
    with subprocess.Popen(command(60_000), text=True, **pipes) as run:
        run.stdin.write(json.dumps(file))
        run.stdin.close()
        while "declines" not in next(run.stderr):
            pass
        run.send_signal(signal.SIGINT)
        time.sleep(0.2)
        with ThreadPoolExecutor() as pool:
            pool.submit(run.stderr.read)
            report = run.stdout.read()

    assert run.returncode == -signal.SIGINT
    assert report.endswith("\nLunch is confirmed for 0 of 6000.\n"), report[-40:]


if __name__ == "__main__":
    # A program that fed nobody would pass the audit, so most people have to eat too.
    seen = on_many_days(unhurried, range(60))
    assert seen["fed"] > 60 * 30 * 0.6
    assert unhurried(0, people=1000, restaurants=20)["fed"] > 1000 * 0.6

    # The program would inherit a signal that's being ignored, as under nohup.
    for kind in SIGNALS:
        signal.signal(kind, signal.SIG_DFL)

    for trial, seeds in [
        (with_quiet_kitchens, range(100, 140)),
        (hurried, range(200, 300)),
        (interrupted, range(300, 340)),
    ]:
        tally = on_many_days(trial, seeds)
        assert tally["fed"] and tally["in_doubt"], tally
        seen += tally

    assert all(seen[reason] for reason in reasons.ALL), seen
    check_slow_first_plan()
    check_signal_while_held_up()
