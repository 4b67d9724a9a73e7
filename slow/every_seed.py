#!/usr/bin/env python3
"""Tries 200 of each kind of heavy day, for some minutes: PROGRAM=tmp/main slow/every_seed.py"""
import sys
from concurrent.futures import ProcessPoolExecutor
from pathlib import Path

sys.dont_write_bytecode = True
sys.path.insert(0, str(Path(__file__).parent.parent / "test"))
from heavy_days import check_drawn_day, check_long_lists

if __name__ == "__main__":
    with ProcessPoolExecutor(3) as pool:
        list(pool.map(check_long_lists, range(200)))
        list(pool.map(check_drawn_day, range(200)))
