#!/usr/bin/env python3
"""Checks the built program's time and memory, even in setups that are made to be hard for it."""
import itertools
import os
import random
import resource
import subprocess
import sys
import tempfile

MAX_SECONDS = 20  # Of CPU time, so that a busy machine doesn't count against the program.


def run(*arguments, typed="", max_megabytes=None):
    """Returns all that the program prints."""
    with tempfile.TemporaryFile("w+") as lines:
        lines.write(typed)
        lines.seek(0)
        with subprocess.Popen(
            [os.environ["PROGRAM"], *arguments],
            stdin=lines,
            stdout=subprocess.PIPE,
            text=True,
            preexec_fn=lambda: resource.setrlimit(resource.RLIMIT_CPU, (MAX_SECONDS, MAX_SECONDS)),
        ) as program:
            output = program.stdout.read()
            _, status, usage = os.wait4(program.pid, 0)
            program.returncode = os.waitstatus_to_exitcode(status)

    assert program.returncode == 0, f"exit {program.returncode}, with {MAX_SECONDS} s for {arguments!r:.200}"
    megabytes = usage.ru_maxrss // (1024 * 1024 if sys.platform == "darwin" else 1024)
    assert max_megabytes is None or megabytes <= max_megabytes, f"{megabytes} MB for {arguments!r:.200}"
    return output


def commas(items):
    return ",".join(map(str, items))


def test_much_water():
    heap = [1] * 16 + [2] * 5 + [3] * 2 + [4] * 3 + [5] * 9
    setup = f"pitchers=1000x1000:987000 heap={commas(heap)} beaks=14,13 lifts=5,6"
    output = run(setup, typed="why 1a\nwhy 5a\n")
    assert "I've solved this setup" in output
    assert "\nAfter drop 1 a:" in output and "\nAfter drop 5 a:" in output


def test_setups_that_are_only_just_small(rng):
    for _ in range(30):
        strong_beak = rng.randint(1, 100)
        long_beak = strong_beak + rng.choice([1, 10])
        widths = rng.choices([1, 30, 1000], k=rng.choice([1, 1, 2, 3, 5]))
        pitchers = [f"{width}x1000:{width * (1000 - rng.choice([0, long_beak]))}" for width in widths]
        sizes = rng.choices(range(1, rng.choice([6, 30, 1000])), k=rng.choice([3, 6, 20]))
        lift, splash = rng.choice([999, *sizes]), rng.choice(["yes", "no"])
        words = f"pitchers={commas(pitchers)} beaks={long_beak},{strong_beak} lifts={lift},1000 splash={splash}"

        # The program decides what's small, so this still finds the limit if that moves.
        heap = rng.choices(sizes, k=60)
        while "I've solved this setup" not in run(f"{words} heap={commas(heap)}"):
            heap.pop()


def test_stones_that_nobody_can_lift():
    """Without them this takes about 60 MB. Solving a setup again for each of their sizes takes minutes."""
    setup = "pitchers=2x200:324 beaks=61,26 lifts=12,30 heap=2,5,9,11,12,12,13,15,17,18,19,24"
    for stones in [commas([32] * 1000), commas([*range(32, 1001)] * 20)]:
        assert "I've solved this setup" in run(f"{setup},26,{stones}", max_megabytes=90)
        assert "handicap 1: " in run(f"{setup},{stones}", typed="handicap\n")


def test_replays_of_a_small_setup():
    """Solving it again each time would take minutes."""
    setup = "pitchers=2x200:324 beaks=61,26 lifts=12,30 heap=2,5,9,11,12,12,13,15,17,18,19,24"
    restarts = ["undo", "retry 1", "new", "play long", "handicap 1", f"new {setup}"]
    output = run(setup, typed="".join(f"12a\n{restart}\n" * 500 for restart in restarts))
    assert output.count("\n1. Long drops 12 in a.") == 500 * len(restarts)


def test_a_player_who_can_lift_nothing():
    pitchers = commas(["1000x1000:5"] * 26)
    output = run(f"pitchers={pitchers} heap={commas(range(4, 804))} lifts=3,1000 splash=no")
    assert "\n800. Strong drops" in output and "Game over" in output


def test_guesses_whoever_is_stuck():
    heap = commas(4 + index % 900 for index in range(3000))
    shapes = ["1000x1000:5", "1000x1000:999000", "1x3:0"]  # Out of reach, in reach and too small.
    for shape, lift, splash in itertools.product(shapes, [3, 500], ["yes", "no"]):
        pitchers = commas([shape] * 24 + ["1000x1000:5"] * 2)
        words = f"pitchers={pitchers} heap={heap} lifts={lift},1000 splash={splash}"
        assert run("--play", "both", words, typed="hint\n" * 200).count("My guess is") == 200


def test_a_long_run_of_splashes():
    output = run(f"pitchers=1000x1000:5 heap={commas([4] * 10_000)}", typed="why 9800\n", max_megabytes=100)
    assert "\n10000. Strong drops 4 in a." in output
    assert "\nMove 9800 (Strong, drop 4 a) was best." in output


def test_long_games_with_a_large_heap():
    """Whoever plays, and whatever's asked afterward, no move leaves a copy of the heap behind."""
    heaps = [[1] * 1000 + [4] * 1000 + [9] * 20_000, [1] * 21_000 + [4] * 1000]
    commands = ["review", "undo", "retry 900", "why\nwhy 900"]
    for heap, side, command in itertools.product(heaps, ["long", "strong", "both"], commands):
        typed = "1a\n" * 1000 + command + "\n"
        setup = f"pitchers=1000x1000:5 heap={commas(heap)} splash=no"

        # The output isn't kept, since a child's peak memory starts at that of this script.
        assert "\n1000. " in run("--play", side, setup, typed=typed, max_megabytes=100)


test_much_water()
test_setups_that_are_only_just_small(random.Random(1))
test_stones_that_nobody_can_lift()
test_replays_of_a_small_setup()
test_a_player_who_can_lift_nothing()
test_guesses_whoever_is_stuck()
test_a_long_run_of_splashes()
test_long_games_with_a_large_heap()
