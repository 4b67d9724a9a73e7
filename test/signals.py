#!/usr/bin/env python3
"""Sends real signals to the built program while it's waiting, held up or stuck."""
import json
import os
import subprocess
import time
from concurrent.futures import ThreadPoolExecutor
from signal import SIG_DFL, SIGHUP, SIGINT, SIGTERM, signal

from days import meals, person, place

SIGNALS = [SIGINT, SIGTERM, SIGHUP]

# Three times the patience, plus ten seconds.
TIME_LIMIT = 11.5

DELI = place("Deli", [1])
STALL = place("Stall", [1], behavior="goes_quiet")
SHUT = place("Shut", [1], behavior="closed", delay_ms=100)
GRILL = place("Grill", [1] * 5, minimum=1_000_000)
ANN = person("Ann", 1, meals(DELI))

# Ann's order is confirmed at once, and Bo's stays in doubt.
QUIET_DAY = {"restaurants": [DELI, STALL], "people": [ANN, person("Bo", 1, meals(STALL))]}
QUIET_SUMMARY = "\nLunch is confirmed for 1 of 2, and in doubt for 1.\n"


def crowded_day(crowd):
    """Ann's cart waits for Shut to decline, which moves the whole crowd."""
    return {"restaurants": [DELI, SHUT, GRILL], "people": [ANN, *crowd]}


# Its moves, and its report, are more than a pipe holds.
WORDY_DAY = crowded_day(person(f"P{n:0200}", 1, meals(SHUT)) for n in range(6000))

# Its second plan takes minutes, and has to outlast TIME_LIMIT. If planning gets faster than that,
# make this day harder.
HUGE_DAY = crowded_day(person(f"P{n}", 1, meals(SHUT, GRILL)) for n in range(200_000))


def start(day, until, cutoff="5m", ignoring=None):
    """Returns the running program, once its commentary has said `until`."""
    command = [os.environ["PROGRAM"], "-", "--cutoff", cutoff, "--patience", "500ms"]
    if ignoring:
        command = ["sh", "-c", f'trap "" {ignoring.value}; exec "$@"', "sh", *command]

    pipes = dict.fromkeys(["stdin", "stdout", "stderr"], subprocess.PIPE)
    run = subprocess.Popen(command, text=True, **pipes)
    run.stdin.write(json.dumps(day))
    run.stdin.close()
    while until not in next(run.stderr):
        pass
    return run


def keep_pressing(run, seconds):
    """Presses Ctrl-C every millisecond, and returns whether the program ended meanwhile."""
    end = time.monotonic() + seconds
    while run.poll() is None and time.monotonic() < end:
        time.sleep(0.001)
        run.send_signal(SIGINT)
    return run.poll() is not None


def expect_end(run, seconds):
    if not keep_pressing(run, seconds):
        run.kill()
        raise AssertionError(f"it was still running after {seconds} s")


def while_waiting(first):
    run = start(QUIET_DAY, until="Deli confirms")
    run.send_signal(first)
    time.sleep(0.1)
    expect_end(run, TIME_LIMIT)
    assert run.returncode == -first, run.returncode
    assert run.stdout.read().endswith(QUIET_SUMMARY)
    assert run.stderr.read().count("s Stopping: waiting up to 1.5s") == 1


def while_held_up(first, seconds_of_pressing=1):
    """The program can't act on a signal until its commentary is read, but it still orders nothing."""
    run = start(WORDY_DAY, until="declines")
    run.send_signal(first)
    time.sleep(0.2)
    assert not keep_pressing(run, seconds_of_pressing)
    with ThreadPoolExecutor() as pool:
        pool.submit(run.stderr.read)
        report = run.stdout.read()

    assert run.wait() == -first, run.returncode
    assert report.endswith("\nLunch is confirmed for 0 of 6001.\n"), report[-40:]


def just_once_while_held_up(first):
    while_held_up(first, seconds_of_pressing=0)


def while_stuck(first, day, until):
    """The time limit runs from the first signal, and later ones don't shorten or extend it."""
    run = start(day, until)
    time.sleep(1)
    began = time.monotonic()
    run.send_signal(first)
    time.sleep(0.1)
    expect_end(run, TIME_LIMIT + 3)
    assert time.monotonic() - began > TIME_LIMIT - 0.1, (
        "it ended early: either a signal cut it short, or it's now too fast to get stuck on this day"
    )
    assert run.returncode == -first, run.returncode
    return run


def while_nobody_reads(first):
    while_stuck(first, WORDY_DAY, until="declines")


def while_planning(first):
    run = while_stuck(first, HUGE_DAY, until="Deli holds")
    log = run.stderr.read()

    # An answer is only logged once the plan that it sets off has been made.
    assert "Shut declines" not in log, "HUGE_DAY is now planned within the time limit: make it harder"
    assert log.count("s Stopping: ") == 1


def while_ignored(kind):
    run = start(QUIET_DAY, until="Deli confirms", cutoff="2s", ignoring=kind)
    for _ in range(3):
        run.send_signal(kind)
        time.sleep(0.3)

    assert run.stdout.read().endswith(QUIET_SUMMARY)
    assert run.wait() == 1, run.returncode
    assert "Stopping" not in run.stderr.read()


if __name__ == "__main__":
    # The program would inherit a signal that's being ignored, as under nohup.
    for kind in SIGNALS:
        signal(kind, SIG_DFL)

    trials = [
        (trial, kind)
        for trial in [while_waiting, while_held_up, while_nobody_reads, while_ignored]
        for kind in SIGNALS
    ] + [(just_once_while_held_up, SIGINT), (while_planning, SIGINT)]

    with ThreadPoolExecutor(len(trials)) as pool:
        results = [pool.submit(trial, kind) for trial, kind in trials]

    failures = [
        f"{trial.__name__}, with {kind.name}: {result.exception()!r}"
        for (trial, kind), result in zip(trials, results)
        if result.exception()
    ]
    assert not failures, "\n".join(failures)
