"""Runs and times the built program, for fast_to_plan.py and slow_to_plan.py."""
import json
import os
import re
import resource
import subprocess

PEOPLE = 1000  # the most that a day is promised to be planned in time for


def cpu_seconds():
    usage = resource.getrusage(resource.RUSAGE_CHILDREN)
    return usage.ru_utime + usage.ru_stime


def order(file, *options):
    """Returns the report and the processor time, which a busy machine doesn't add to."""
    before = cpu_seconds()
    command = [os.environ["PROGRAM"], "-", *options]
    run = subprocess.run(command, input=json.dumps(file), capture_output=True, text=True, timeout=60)
    assert run.returncode == 0, run.stderr[-2000:]

    # Every kitchen on these days answers in time, however long the program takes to look.
    assert "didn't answer" not in run.stderr, re.findall(".*didn't answer.*", run.stderr)
    return run.stdout, cpu_seconds() - before
