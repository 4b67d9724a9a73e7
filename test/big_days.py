#!/usr/bin/env python3
"""Runs the built program on days for 1,000 people, which have to be planned in time."""
import json
import os
import resource
import subprocess

PEOPLE = 1000


def place(name, minimum, fee, prices):
    menu = [{"dish": f"D{at}", "price": price} for at, price in enumerate(prices)]
    return {"name": name, "minimum": minimum, "delivery_fee": fee, "menu": menu}


def meals(restaurant):
    return [[restaurant["name"], item["dish"]] for item in restaurant["menu"]]


def cpu_seconds():
    usage = resource.getrusage(resource.RUSAGE_CHILDREN)
    return usage.ru_utime + usage.ru_stime


def order(file):
    """Returns the report and the processor time, which a busy machine doesn't add to."""
    before = cpu_seconds()
    command = [os.environ["PROGRAM"], "-"]
    run = subprocess.run(command, input=json.dumps(file), capture_output=True, text=True, timeout=60)
    assert run.returncode == 0, run.stderr[-2000:]
    return run.stdout, cpu_seconds() - before


def check_minimum_out_of_reach():
    grill, deli = place("Grill", 50_000, 5, [8, 9, 10, 11, 12]), place("Deli", 0, 0, [10])
    choices = meals(grill) + meals(deli)
    people = [{"name": f"P{n}", "limit": 15, "choices": choices} for n in range(PEOPLE)]
    report, seconds = order({"restaurants": [grill, deli], "people": people})
    assert report.endswith("\nLunch is confirmed for 1000 of 1000.\n"), report[-40:]
    assert report.startswith("Confirmed: Deli\n") and "Grill" not in report
    assert seconds < 1, seconds


if __name__ == "__main__":
    check_minimum_out_of_reach()
