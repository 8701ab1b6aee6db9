#!/usr/bin/env python3
"""Checks that going back or starting again doesn't pile up memory, or solve a small setup again."""
import random
import re

from program import Program, output_of
from replies import legal_moves
from setups import HARD_HEAP, hard_setup


def peak_megabytes(program):
    ending = program.finish()
    assert ending.exit_code == 0, ending.exit_code
    return ending.megabytes


def check_memory(side, restart, rng, count=25):
    """Plays market with random moves. `restart` takes the moves so far, and gives the lines to type."""
    games, moves = [], []  # Each move that was typed is kept with its number.
    program = Program(side, "market")
    reply = program.read_reply()
    for _ in range(count):
        while "Game over" not in reply:
            move = rng.choice(legal_moves(reply))
            reply = program.reply_to(move)
            moves.append((int(re.match(r"\d+", reply)[0]), move))

        games.append([move for _, move in moves])
        for line in restart(moves):
            reply = program.reply_to(line)
            back = re.search(r"^Back to move (\d+)", reply, re.M)
            moves = [move for move in moves if back and move[0] < int(back[1])]
    together = peak_megabytes(program)

    alone = 0
    for game in games:
        program = Program(side, "market")
        program.read_reply()
        for move in game:
            program.reply_to(move)
        alone = max(alone, peak_megabytes(program))

    # The same games' peak differs by up to 4 MB from one run to the next.
    assert together <= 1.5 * alone + 4, f"{together} MB as {side} by {line}, but {alone} MB alone"


def test_many_games_take_the_memory_of_the_largest(rng):
    check_memory("long", lambda moves: ["new"], rng)
    check_memory("strong", lambda moves: [rng.choice(["new market", "new market head-start=long:1"])], rng)
    check_memory("strong", lambda moves: ["play strong"], rng)
    check_memory("both", lambda moves: ["retry 1"], rng)
    check_memory("long", lambda moves: [f"retry {rng.randint(1, 9)}"], rng)
    check_memory("strong", lambda moves: ["undo"] * rng.randint(len(moves) // 2, len(moves)), rng)
    check_memory("long", lambda moves: [f"retry {rng.choice(moves)[0]}"], rng)


def test_replays_of_a_small_setup():
    """Solving it again each time would take minutes."""
    setup = hard_setup(HARD_HEAP[:12])
    restarts = ["undo", "retry 1", "new", "play long", "handicap 1", f"new {setup}"]
    output = output_of(setup, typed="".join(f"12a\n{restart}\n" * 500 for restart in restarts))
    assert output.count("\n1. Long drops 12 in a.") == 500 * len(restarts)


# Memory is measured first, since the other test's long output would count toward it.
test_many_games_take_the_memory_of_the_largest(random.Random(1))
test_replays_of_a_small_setup()
