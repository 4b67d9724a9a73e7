#!/usr/bin/env python3
"""Runs the built program on made-up days, and checks each printed report against its input."""
import json
import os
import random
import re
import signal
import subprocess
import time
from collections import Counter, namedtuple
from concurrent.futures import ThreadPoolExecutor

import reasons

BEHAVIORS = ["reliable"] * 7 + ["closed", "backs_out", "flaky", "silent"]
QUIET_BEHAVIORS = BEHAVIORS + ["goes_quiet"] * 3

SIGNALS = [signal.SIGINT, signal.SIGTERM, signal.SIGHUP]

IN_DOUBT = r"IN DOUBT: (\w+) may be cooking this\. Ask them before you order anything else\."
ADDITION_IN_DOUBT = (
    r"IN DOUBT: (\w+) may have added this to its order\. Ask them before you order anything else\."
)

# The picks give each person's dish. They include those who were added, but not an addition that's
# in doubt, which is an Order of its own.
Order = namedtuple("Order", "place is_confirmed picks added is_addition")


def make_day(rng, people, restaurants, behaviors=BEHAVIORS, max_delay_ms=3):
    def dish(number):
        stock = {"stock": rng.randint(0, people // restaurants // 4)} if rng.random() < 0.4 else {}
        return {"dish": f"D{number}", "price": rng.randint(700, 1600) / 100, **stock}

    meals = [[f"R{r}", f"D{d}"] for r in range(restaurants) for d in range(5)]
    return {
        "restaurants": [
            {
                "name": f"R{number}",
                "minimum": rng.randint(0, 12 * people // restaurants),
                "delivery_fee": rng.randint(0, 200 * people // restaurants) / 100,
                "delay_ms": rng.randint(0, max_delay_ms),
                "behavior": rng.choice(behaviors),
                "menu": [dish(d) for d in range(5)],
            }
            for number in range(restaurants)
        ],
        "people": [
            {"name": f"P{n}", "limit": rng.randint(900, 1900) / 100, "choices": rng.sample(meals, 4)}
            for n in range(people)
        ],
    }


def allow_additions(rng, file, behaviors=("reliable",)):
    """Has the first kitchen back out, and most of the others take its people as additions."""
    first, *others = file["restaurants"]
    first["behavior"] = "backs_out"
    for place in others:
        place["takes_additions"] = rng.random() < 0.8
        if rng.random() < 0.3:
            place["driver_leaves_ms"] = rng.choice([0, 2, 10, 150])
        if place["behavior"] == "reliable":
            place["behavior"] = rng.choice(behaviors)


def cents(amount):
    return round(float(amount) * 100)


class Day:
    """A day's file, to look things up in by name. Amounts come out in cents."""

    def __init__(self, file, tip_percent=0):
        self.tip_percent = tip_percent
        self.people = {person["name"]: person for person in file["people"]}
        self.places = {place["name"]: place for place in file["restaurants"]}
        self.dishes = {
            (name, item["dish"]): item for name, place in self.places.items() for item in place["menu"]
        }

    def limit(self, name):
        return cents(self.people[name]["limit"])

    def price(self, place, dish):
        return cents(self.dishes[place, dish]["price"])

    def stock(self, place, dish):
        return self.dishes[place, dish].get("stock", float("inf"))

    def fee(self, place):
        return cents(self.places[place]["delivery_fee"])

    def minimum(self, place):
        return cents(self.places[place]["minimum"])


def usual_shares(day, place, picks):
    """Splits the fee evenly. The odd cents go to the first in the file who have room for one."""
    share, odd_cents = divmod(day.fee(place), len(picks))
    roomy = [name for name in picks if day.limit(name) - day.price(place, picks[name]) > share]
    return {name: share + (name in roomy[:odd_cents]) for name in picks}


def read_bills(day, place, table):
    """Checks a table's lines and totals, and returns each person's dish and share of the fee."""
    headings, *lines, totals = table
    assert ("Tip" in headings.split()) == (day.tip_percent > 0), headings
    picks, shares, food, tips = {}, {}, 0, 0
    for line in lines:
        name, dish, *amounts = line.split()
        tip = cents(amounts.pop(2)) if day.tip_percent else 0
        price, share, bill, limit = map(cents, amounts)
        assert name not in picks and [place, dish] in day.people[name]["choices"], line
        assert price == day.price(place, dish), line
        assert price + share + tip == bill <= limit == day.limit(name), line
        assert tip == min((price * day.tip_percent + 50) // 100, limit - price - share) >= 0, line
        picks[name], shares[name] = dish, share
        food += price
        tips += tip

    fee = sum(shares.values())
    columns = [food, fee, tips] if day.tip_percent else [food, fee]
    assert [cents(total) for total in totals.split()[1:]] == [*columns, sum(columns)], table
    assert list(picks) == [name for name in day.people if name in picks], table
    return picks, shares


def read_order(day, section):
    """Checks the bills of an order, or of an addition that's in doubt, and returns it."""
    heading, *table = section.split("\n")
    if addition := re.fullmatch(ADDITION_IN_DOUBT, heading):
        picks, shares = read_bills(day, addition[1], table)
        assert not any(shares.values()), section
        return Order(addition[1], False, picks, [], True)

    doubt = re.fullmatch(IN_DOUBT, heading)
    place = (doubt or re.fullmatch(r"Confirmed: (\w+)", heading))[1]
    added = table.pop().split(": ")[1].split(", ") if table[-1].startswith("  Added later: ") else []
    picks, shares = read_bills(day, place, table)
    assert sum(shares.values()) == day.fee(place), section
    assert shares == usual_shares(day, place, picks), section
    assert added == [name for name in picks if name in added] and not (added and doubt), section

    # The order stood on its own before anyone was added, and its people pay no more than they did.
    first = {name: dish for name, dish in picks.items() if name not in added}
    assert sum(day.price(place, dish) for dish in first.values()) >= day.minimum(place), section
    assert all(shares[name] <= was for name, was in usual_shares(day, place, first).items()), section
    return Order(place, not doubt, picks, added, False)


def count_sold(orders):
    return Counter((order.place, dish) for order in orders for dish in order.picks.values())


def check_against_kitchens(day, orders, log):
    """An order is only confirmed if its kitchen said so, and every one that it confirmed is there."""
    said = re.findall(r"s (R\d+) (?:confirms \d|had already confirmed\n)", log)
    assert Counter(said) == Counter(order.place for order in orders if order.is_confirmed), log
    for order in orders:
        behavior = day.places[order.place]["behavior"]
        assert behavior not in ("closed", "silent"), order
        assert not order.is_confirmed or behavior in ("reliable", "flaky", "quiet_on_addition"), order

    for meal, count in count_sold(orders).items():
        assert count <= day.stock(*meal), meal


def check_additions(day, orders, log):
    """Just those are added whom a kitchen said that it had added, and only where that's allowed."""
    held, said, declined = {}, Counter(), Counter()
    for place, answer in re.findall(r"s (R\d+) (.*addition.*)", log):
        assert day.places[place].get("takes_additions"), answer
        if answer.startswith("holds"):
            held[place] = int(re.search(r"\d+", answer)[0])
        elif answer.startswith(("confirms", "had already confirmed")):
            said[place] += held.pop(place)
        elif answer.startswith("declines"):
            declined[place] += 1

    assert said == Counter(order.place for order in orders for _ in order.added), log
    for before, order in zip([None, *orders], orders):
        if order.is_addition:
            assert before and before.is_confirmed and before.place == order.place, order
        if order.added:
            assert day.places[order.place].get("driver_leaves_ms") != 0, order

    # An order is only followed by another once an addition to it has been declined.
    for place, count in Counter(order.place for order in orders if not order.is_addition).items():
        if day.places[place].get("takes_additions"):
            assert count - 1 <= declined[place] <= count, place


def check_reasons(day, orders, hungry, section, log):
    """Checks the reason for each meal of each person without lunch, and counts each kind."""
    ending = reasons.Ending(day, orders, count_sold(orders), hungry, log)
    lines, tally = iter(section.split("\n")[1:]), Counter()
    for name in hungry:
        assert next(lines) == f"  {name}, with a limit of {day.limit(name) / 100:.2f}", name
        for place, dish in day.people[name]["choices"]:
            meal, reason = next(lines).split(": ")
            expected = ending.reasons(name, place, dish)
            assert meal == f"    {dish} from {place}" and reason in expected, (name, meal, expected)
            tally[reason] += 1

            # These don't rest on the commentary.
            if reason == reasons.ALREADY_PLACED:
                assert any(order.place == place for order in orders), (name, meal)
            if reason == reasons.DECLINED:
                assert day.places[place]["behavior"] in ("closed", "backs_out"), (name, meal)

    assert next(lines, None) is None, section
    return tally


def check_scarce_portions(day, orders, hungry):
    """Nobody goes without a dish that a later person has, if they could pay in that one's place."""
    position = {name: at for at, name in enumerate(day.people)}
    for order in orders:
        for name in hungry:
            for later, dish in order.picks.items():
                if position[later] > position[name] and [order.place, dish] in day.people[name]["choices"]:
                    picks = {name if other == later else other: has for other, has in order.picks.items()}
                    assert not reasons.can_pay_fee(day, order.place, picks), (name, later, dish)


def audit(file, report, log, tip_percent=0, has_time_to_spare=False):
    """Counts the people who were fed, those who are in doubt, and each reason."""
    day = Day(file, tip_percent)
    *sections, summary = report.split("\n\n")
    without = sections.pop() if sections and sections[-1].startswith("Without lunch\n") else ""
    orders = [read_order(day, section) for section in sections]
    check_against_kitchens(day, orders, log)
    check_additions(day, orders, log)

    fed = [name for order in orders if order.is_confirmed for name in order.picks]
    in_doubt = [name for order in orders if not order.is_confirmed for name in order.picks]
    hungry = re.findall(r"^  (P\d+)", without, re.MULTILINE)
    assert sorted(fed + in_doubt + hungry) == sorted(day.people), report

    doubts = f", and in doubt for {len(in_doubt)}" if in_doubt else ""
    assert summary == f"Lunch is confirmed for {len(fed)} of {len(day.people)}{doubts}.\n", summary
    if has_time_to_spare and all(place["behavior"] == "reliable" for place in day.places.values()):
        check_scarce_portions(day, orders, hungry)

    tally = check_reasons(day, orders, hungry, without, log)
    tally["added"] = sum(len(order.added) for order in orders)
    tally["additions_in_doubt"] = sum(order.is_addition for order in orders)
    return tally + Counter(fed=len(fed), in_doubt=len(in_doubt))


def command(cutoff_ms):
    return [os.environ["PROGRAM"], "-", "--cutoff", f"{cutoff_ms}ms", "--patience", "300ms"]


def order(file, cutoff_ms, tip_percent=0):
    words = command(cutoff_ms) + (["--tip", str(tip_percent)] if tip_percent else [])
    start = time.monotonic()
    run = subprocess.run(words, input=json.dumps(file), capture_output=True, text=True)
    has_time_left = time.monotonic() - start < cutoff_ms / 1000
    assert run.returncode in (0, 1), run.stderr[-2000:]
    assert "Stopping" not in run.stderr, run.stderr
    tally = audit(file, run.stdout, run.stderr, tip_percent, has_time_to_spare=cutoff_ms >= 60_000)
    assert run.returncode == (1 if tally["in_doubt"] else 0), run.stdout
    assert not (has_time_left and (tally[reasons.TOO_LATE] or tally["in_doubt"])), run.stdout
    return tally


def unhurried(seed, people=30, restaurants=5):
    tally = order(make_day(random.Random(seed), people, restaurants), 60_000)
    assert not tally["in_doubt"]
    return tally


def with_reliable_kitchens(seed, people=30, restaurants=5):
    return order(make_day(random.Random(seed), people, restaurants, ["reliable"]), 60_000)


def with_quiet_kitchens(seed):
    return order(make_day(random.Random(seed), 30, 5, QUIET_BEHAVIORS), 3000)


def hurried(seed):
    rng = random.Random(seed)
    file = make_day(rng, 30, 5, QUIET_BEHAVIORS, max_delay_ms=120)
    return order(file, rng.choice([30, 100, 200, 350, 600]))


def unhurried_with_additions(seed, people=30, restaurants=5, tip_percent=0):
    rng = random.Random(seed)
    file = make_day(rng, people, restaurants)
    allow_additions(rng, file)
    return order(file, 60_000, tip_percent)


def hurried_with_additions(seed):
    rng = random.Random(seed)
    file = make_day(rng, 30, 5, ["reliable"] * 5 + ["backs_out"], max_delay_ms=60)
    allow_additions(rng, file, ["reliable"] * 3 + ["quiet_on_addition"])
    return order(file, rng.choice([150, 200, 250, 300, 400, 2000]))


def with_tips(seed):
    """Limits are close to prices on these days, so some tips are paid in full and some are cut."""
    rng = random.Random(seed)
    file = make_day(rng, 30, 5, QUIET_BEHAVIORS)
    allow_additions(rng, file, ["reliable"] * 3 + ["quiet_on_addition"])
    return order(file, 2000, rng.choice([1, 10, 15, 18, 50, 100]))


def interrupted_with_additions(seed):
    return interrupted(seed, has_additions=True)


def interrupted(seed, has_additions=False):
    """A signal gets a true report, and then ends the program."""
    rng = random.Random(seed)
    file = make_day(rng, 30, 5, QUIET_BEHAVIORS, max_delay_ms=120)
    if has_additions:
        allow_additions(rng, file, ["reliable", "quiet_on_addition"])

    # This order stays in doubt, so the program can't finish before the signal comes.
    menu = [{"dish": "D0", "price": 1}]
    file["restaurants"].append(
        {"name": "R5", "minimum": 0, "delivery_fee": 0, "behavior": "goes_quiet", "menu": menu}
    )
    file["people"].append({"name": "P30", "limit": 1, "choices": [["R5", "D0"]]})

    pipes = dict.fromkeys(["stdin", "stdout", "stderr"], subprocess.PIPE)
    with subprocess.Popen(command(60_000), text=True, **pipes) as run:
        run.stdin.write(json.dumps(file))
        run.stdin.close()
        log = run.stderr.readline()  # By now it's listening for signals.
        time.sleep(rng.choice([0, 0.1, 0.3, 1.5]))
        sent, start = rng.choice(SIGNALS), time.monotonic()
        run.send_signal(sent)
        log += run.stderr.read()
        report = run.stdout.read()

    assert run.returncode == -sent and time.monotonic() - start < 30, log
    assert len(re.findall(reasons.STOPPING, log)) == 1, log
    return audit(file, report, log)


def on_many_days(trial, seeds):
    def run(seed):
        try:
            return trial(seed)
        except AssertionError as error:
            raise AssertionError(f"{trial.__name__}, with seed {seed}") from error

    with ThreadPoolExecutor(20) as pool:
        return sum(pool.map(run, seeds), Counter())


def check_slow_first_plan():
    """Planning for this many people takes many times as long as the cutoff allows."""
    file = make_day(random.Random(0), 20_000, 20, ["reliable"], max_delay_ms=0)
    for item in Day(file).dishes.values():
        item.pop("stock", None)

    run = subprocess.run(command(30), input=json.dumps(file), capture_output=True, text=True)
    assert run.returncode == 0 and run.stdout.endswith("\nLunch is confirmed for 0 of 20000.\n")


if __name__ == "__main__":
    # A program that fed nobody would pass the audit, so most people have to eat too.
    seen = on_many_days(unhurried, range(60))
    assert seen["fed"] > 60 * 30 * 0.6
    assert unhurried(0, people=1000, restaurants=20)["fed"] > 1000 * 0.6

    assert on_many_days(with_reliable_kitchens, range(300))[reasons.SOLD_OUT]
    assert with_reliable_kitchens(0, people=1000, restaurants=20)[reasons.SOLD_OUT]

    tally = on_many_days(unhurried_with_additions, range(400, 460))
    assert tally["added"] > 60 and not tally["in_doubt"], tally
    assert unhurried_with_additions(0, people=1000, restaurants=20)["added"]
    assert unhurried_with_additions(0, people=1000, restaurants=20, tip_percent=15)["added"]

    # The program would inherit a signal that's being ignored, as under nohup.
    for kind in SIGNALS:
        signal.signal(kind, signal.SIG_DFL)

    for trial, seeds in [
        (with_quiet_kitchens, range(100, 140)),
        (hurried, range(200, 300)),
        (interrupted, range(300, 340)),
        (hurried_with_additions, range(500, 600)),
        (interrupted_with_additions, range(600, 640)),
        (with_tips, range(700, 740)),
    ]:
        tally = on_many_days(trial, seeds)
        assert tally["fed"] and tally["in_doubt"], tally
        seen += tally

    assert all(seen[reason] for reason in reasons.ALL), seen
    assert seen["added"] and seen["additions_in_doubt"], seen
    check_slow_first_plan()
