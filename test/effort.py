#!/usr/bin/env python3
"""Checks the built program's time and memory, even in setups that are made to be hard for it."""
import itertools
import random

from program import output_of
from setups import HARD_HEAP, commas, hard_setup


def test_much_water():
    heap = [1] * 16 + [2] * 5 + [3] * 2 + [4] * 3 + [5] * 9
    setup = f"pitchers=1000x1000:987000 heap={commas(heap)} beaks=14,13 lifts=5,6"
    output = output_of(setup, typed="why 1a\nwhy 5a\n")
    assert "I've solved this setup" in output
    assert "\nAfter drop 1 a:" in output and "\nAfter drop 5 a:" in output


def test_setups_that_are_only_just_small(rng):
    for _ in range(30):
        strong_beak = rng.randint(1, 100)
        long_beak = strong_beak + rng.choice([1, 10])
        widths = rng.choices([1, 30, 1000], k=rng.choice([1, 1, 2, 3, 5]))
        pitchers = [f"{width}x1000:{width * (1000 - rng.choice([0, long_beak]))}" for width in widths]
        sizes = rng.choices(range(1, rng.choice([6, 30, 1000])), k=rng.choice([3, 6, 20]))
        lift, splash = rng.choice([999, *sizes]), rng.choice(["yes", "no"])
        words = f"pitchers={commas(pitchers)} beaks={long_beak},{strong_beak} lifts={lift},1000 splash={splash}"

        # The program decides what's small, so this still finds the limit if that moves.
        heap = rng.choices(sizes, k=60)
        while "I've solved this setup" not in output_of(f"{words} heap={commas(heap)}"):
            heap.pop()


def test_stones_that_nobody_can_lift():
    """Without them this takes about 60 MB. Solving a setup again for each of their sizes takes minutes."""
    for stones in [[32] * 1000, [*range(32, 1001)] * 20]:
        assert "I've solved this setup" in output_of(hard_setup(HARD_HEAP[:13] + stones), max_megabytes=90)
        assert "handicap 1: " in output_of(hard_setup(HARD_HEAP[:12] + stones), typed="handicap\n")


def test_a_player_who_can_lift_nothing():
    pitchers = commas(["1000x1000:5"] * 26)
    output = output_of(f"pitchers={pitchers} heap={commas(range(4, 804))} lifts=3,1000 splash=no")
    assert "\n800. Strong drops" in output and "Game over" in output


def test_guesses_whoever_is_stuck():
    heap = commas(4 + index % 900 for index in range(3000))
    shapes = ["1000x1000:5", "1000x1000:999000", "1x3:0"]  # Out of reach, in reach and too small.
    for shape, lift, splash in itertools.product(shapes, [3, 500], ["yes", "no"]):
        pitchers = commas([shape] * 24 + ["1000x1000:5"] * 2)
        words = f"pitchers={pitchers} heap={heap} lifts={lift},1000 splash={splash}"
        assert output_of(words, typed="hint\n" * 200, side="both").count("My guess is") == 200


def test_a_long_run_of_splashes():
    output = output_of(f"pitchers=1000x1000:5 heap={commas([4] * 10_000)}", typed="why 9800\n", max_megabytes=100)
    assert "\n10000. Strong drops 4 in a." in output
    assert "\nMove 9800 (Strong, drop 4 a) was best." in output


def test_long_games_with_a_large_heap():
    """Whoever plays, and whatever's asked afterward, no move leaves a copy of the heap behind."""
    heaps = [[1] * 1000 + [4] * 1000 + [9] * 20_000, [1] * 21_000 + [4] * 1000]
    commands = ["review", "undo", "retry 900", "why\nwhy 900"]
    for heap, side, command in itertools.product(heaps, ["long", "strong", "both"], commands):
        typed = "1a\n" * 1000 + command + "\n"
        setup = f"pitchers=1000x1000:5 heap={commas(heap)} splash=no"

        # The output isn't kept, since a child's peak memory starts at that of this script.
        assert "\n1000. " in output_of(setup, typed=typed, side=side, max_megabytes=100)


test_much_water()
test_setups_that_are_only_just_small(random.Random(1))
test_stones_that_nobody_can_lift()
test_a_player_who_can_lift_nothing()
test_guesses_whoever_is_stuck()
test_a_long_run_of_splashes()
test_long_games_with_a_large_heap()
