#!/usr/bin/env python3
"""Runs the built program on days that take far too long to plan in full, with the default cutoff."""
from big_days import day_with_long_lists, order


def check_long_lists(seed):
    report, _ = order(day_with_long_lists(seed))
    assert report.endswith("\nLunch is confirmed for 1000 of 1000.\n"), (seed, report[-40:])


if __name__ == "__main__":
    # These are the heaviest. slow/every_seed.py tries them all.
    for seed in [72, 150, 166]:
        check_long_lists(seed)
