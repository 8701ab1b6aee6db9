#!/usr/bin/env python3
"""Checks that many games of market take about the memory that the largest of them takes alone."""
import os
import random
import re
import signal
import subprocess
import sys

from replies import legal_moves, read_reply

signal.alarm(600)  # A reply that's never flushed would otherwise hang this script.


def start(side):
    command = [os.environ["PROGRAM"], "--play", side, "market"]
    return subprocess.Popen(command, stdin=subprocess.PIPE, stdout=subprocess.PIPE, text=True)


def finish(program):
    """Ends the program's input, and returns the most memory that it took, in megabytes."""
    program.stdin.close()
    program.stdout.read()
    _, status, usage = os.wait4(program.pid, 0)
    assert status == 0, status
    return usage.ru_maxrss // (1024 * 1024 if sys.platform == "darwin" else 1024)


def type_line(program, line):
    print(line, file=program.stdin, flush=True)
    return read_reply(program)


def check(side, restart, rng, count=25):
    """Plays games with random moves. `restart` takes the moves so far, and gives the lines to type."""
    games, moves = [], []  # Each move that was typed is kept with its number.
    with start(side) as program:
        reply = read_reply(program)
        for _ in range(count):
            while "Game over" not in reply:
                crow = "long" if "Long" in reply.splitlines()[-1] else "strong"
                move = rng.choice(legal_moves(reply, crow))
                reply = type_line(program, move)
                moves.append((int(re.match(r"\d+", reply)[0]), move))

            games.append([move for _, move in moves])
            for line in restart(moves):
                reply = type_line(program, line)
                back = re.search(r"^Back to move (\d+)", reply, re.M)
                moves = [move for move in moves if back and move[0] < int(back[1])]
        together = finish(program)

    alone = 0
    for game in games:
        with start(side) as program:
            read_reply(program)
            for move in game:
                type_line(program, move)
            alone = max(alone, finish(program))

    # The same games' peak differs by up to 4 MB from one run to the next.
    assert together <= 1.5 * alone + 4, f"{together} MB as {side} by {line}, but {alone} MB alone"


rng = random.Random(1)
check("long", lambda moves: ["new"], rng)
check("strong", lambda moves: [rng.choice(["new market", "new market head-start=long:1"])], rng)
check("strong", lambda moves: ["play strong"], rng)
check("both", lambda moves: ["retry 1"], rng)
check("long", lambda moves: [f"retry {rng.randint(1, 9)}"], rng)
check("strong", lambda moves: ["undo"] * rng.randint(len(moves) // 2, len(moves)), rng)
check("long", lambda moves: [f"retry {rng.choice(moves)[0]}"], rng)
