#!/usr/bin/env python3
"""Tries many more heavy days than the gate, for some minutes: PROGRAM=tmp/main slow/every_seed.py"""
import sys
from concurrent.futures import ProcessPoolExecutor
from functools import partial
from pathlib import Path

sys.dont_write_bytecode = True
sys.path.insert(0, str(Path(__file__).parent.parent / "test"))
from slow_to_plan import check_drawn_day, check_long_lists

if __name__ == "__main__":
    with ProcessPoolExecutor(3) as pool:
        list(pool.map(check_long_lists, range(200)))
        for size in [40, 80]:
            list(pool.map(partial(check_drawn_day, longest_list=size), range(100)))
