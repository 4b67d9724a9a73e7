#!/usr/bin/env python3
"""Checks that README.md's example runs as it's shown."""
import os
import re
import subprocess
from pathlib import Path

TOP = Path(__file__).resolve().parent.parent


def first_block(language):
    return re.search(f"```{language}\n(.*?)```", (TOP / "README.md").read_text(), re.DOTALL)[1]


if __name__ == "__main__":
    _, file = first_block("sh").splitlines()[-1].split()
    assert (TOP / file).read_text() == first_block("json"), f"README.md doesn't show {file} as it is"

    run = subprocess.run([os.environ["PROGRAM"], TOP / file], capture_output=True, text=True)
    assert run.returncode == 0 and run.stdout == first_block("text"), run.stdout + run.stderr
