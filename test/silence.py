#!/usr/bin/env python3
"""Kills the built program during long work, and checks that it had already shown all that it could."""
import os
import random
import resource
import subprocess

HEAP = [2, 5, 9, 11, 12, 12, 13, 15, 17, 18, 19, 24, 26, 28, 29, 30]

# This is small, but takes some 20 seconds to solve.
HARD = f"pitchers=2x200:324 heap={','.join(map(str, HEAP))} beaks=61,26 lifts=12,30"


def expect_shown(side, setup, typed, text):
    """The last line in the pipe after a second of work has to have `text` in it."""
    program = subprocess.run(
        [os.environ["PROGRAM"], "--play", side, setup],
        input=typed,
        stdout=subprocess.PIPE,
        text=True,
        preexec_fn=lambda: resource.setrlimit(resource.RLIMIT_CPU, (1, 1)),
    )
    case = f"as {side} in {setup:.100} after {typed!r:.100}"
    assert program.returncode < 0, f"it ended in time, so this needs a harder case: {case}"
    last = program.stdout.removesuffix("\n").rpartition("\n")[2]
    assert text in last, f"expected {text!r} but got {last!r:.100}, {case}"


expect_shown("long", HARD, "", f"New game: {HARD}")
expect_shown("both", HARD, "12a\nstop\n", "Game over: it's a draw.")

pitchers = ",".join(["1000x1000:5"] * 26)
heap = ",".join(map(str, [*range(4, 1001)] * 10))
expect_shown("long", f"pitchers={pitchers} heap={heap} lifts=3,1000", "", ". Strong drops")

# Each way to start a game, on each side that the computer solves for.
for side in ["long", "strong"]:
    expect_shown(side, "porch", f"new {HARD}\n", f"New game: {HARD}")
    expect_shown("both", HARD, f"play {side}\n", f"New game: {HARD}")

# A move that makes the game small comes before the prediction, whoever makes it.
larger = HARD.replace("heap=", "heap=1,")
expect_shown("long", larger, "1a\n", "1. Long drops 1 in a.")
expect_shown("long", f"{larger} first=strong", "", "1. Strong drops ")

# A result comes before the review, however the game ends. The moves that are refused do no harm.
rng = random.Random(1)
for ending in ["", "stop\n"] * 2:
    moves = rng.choices([*(f"{size}a\n" for size in HEAP), "a\n"], k=20 if ending else 2000)
    expect_shown("both", HARD, "".join(["12a\n", *moves, ending]), "Game over: ")
