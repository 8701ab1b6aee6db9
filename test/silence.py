#!/usr/bin/env python3
"""Kills the built program during long work, and checks that it had already shown all that it could."""
import random

from program import run
from setups import HARD_HEAP, commas, hard_setup

HARD = hard_setup(HARD_HEAP)


def expect_shown(side, setup, typed, text):
    """The last line in the pipe after a second of work has to have `text` in it."""
    ending = run(side, setup, typed, cpu_seconds=1)
    case = f"as {side} in {setup:.100} after {typed!r:.100}"
    assert ending.exit_code < 0, f"it ended in time, so this needs a harder case: {case}"
    last = ending.output.removesuffix("\n").rpartition("\n")[2]
    assert text in last, f"expected {text!r} but got {last!r:.100}, {case}"


expect_shown("long", HARD, "", f"New game: {HARD}")
expect_shown("both", HARD, "12a\nstop\n", "Game over: it's a draw.")

pitchers = commas(["1000x1000:5"] * 26)
heap = commas([*range(4, 1001)] * 10)
expect_shown("long", f"pitchers={pitchers} heap={heap} lifts=3,1000", "", ". Strong drops")

# Each way to start a game, on each side that the computer solves for.
for side in ["long", "strong"]:
    expect_shown(side, "porch", f"new {HARD}\n", f"New game: {HARD}")
    expect_shown("both", HARD, f"play {side}\n", f"New game: {HARD}")

# A move that makes the game small comes before the prediction, whoever makes it.
larger = hard_setup([1, *HARD_HEAP])
expect_shown("long", larger, "1a\n", "1. Long drops 1 in a.")
expect_shown("long", f"{larger} first=strong", "", "1. Strong drops ")

# A result comes before the review, however the game ends. The moves that are refused do no harm.
rng = random.Random(1)
for ending in ["", "stop\n"] * 2:
    moves = rng.choices([*(f"{size}a\n" for size in HARD_HEAP), "a\n"], k=20 if ending else 2000)
    expect_shown("both", HARD, "".join(["12a\n", *moves, ending]), "Game over: ")
