#!/usr/bin/env python3
"""Plays whole games with the built program through pipes, and checks the rules from what it prints."""
import os
import random
import re
import signal
import subprocess

signal.alarm(300)  # A reply that's never flushed would otherwise hang this script.


def read_reply(program):
    """Returns the lines up to the next prompt, or to the end of the game."""
    reply = ""
    while True:
        line = program.stdout.readline()
        assert line, f"the program stopped after:\n{reply}"
        reply += line
        if line.startswith(("Your move", "Game over")):
            return reply


def predictions(reply):
    found = re.findall(r"I'll (?:win by at least (\d+)|lose by at most (\d+)|get at least a draw)", reply)
    return [int(win or 0) - int(loss or 0) for win, loss in found]


def legal_moves(reply, side):
    rows = re.findall(r"^([a-z]) +(\d+) +(\d+)  (.+?)  +(.+)$", reply, re.M)
    pebbles = [int(size) for size in re.findall(r"\d+", re.search(r"^Heap: .*", reply, re.M)[0])]
    moves = []
    for letter, _, room, long, strong in rows:
        if "can drink" in (long if side == "long" else strong):
            moves.append(f"drink {letter}")
        most = min(int(room), 3 if side == "long" else 5)
        moves += [f"drop {size} {letter}" for size in pebbles if size <= most]
    return moves


def play(setup, side, rng):
    command = [os.environ["PROGRAM"], "--play", side, setup]
    with subprocess.Popen(command, stdin=subprocess.PIPE, stdout=subprocess.PIPE, text=True) as program:
        reply = read_reply(program)
        shapes = [tuple(map(int, found)) for found in re.findall(r"(\d+)x(\d+):(\d+)", reply)]
        stones = [0] * len(shapes)
        promised = []
        while True:
            promised += predictions(reply)
            levels = [tuple(map(int, row)) for row in re.findall(r"^[a-z] +(\d+) +(\d+)  ", reply, re.M)]
            long, strong = map(int, re.search(r"Sips: Long (\d+), Strong (\d+)", reply).groups())
            assert long + strong + sum(water for water, _ in levels) == sum(s[2] for s in shapes), reply

            for size, letter in re.findall(r"drops (\d+) in ([a-z])", reply):
                stones[ord(letter) - ord("a")] += int(size)
            assert stones == [w * h - water - room for (w, h, _), (water, room) in zip(shapes, levels)], reply

            if "Game over" in reply:
                break
            print(rng.choice(legal_moves(reply, side)), file=program.stdin, flush=True)
            reply = read_reply(program)

        lead = strong - long if side == "long" else long - strong
        assert promised and promised == sorted(promised) and lead >= promised[-1], (promised, reply)
        program.communicate("quit\n")
        assert program.returncode == 0


rng = random.Random(1)
for side in ["long", "strong"]:
    for setup in ["porch", "garden", "orchard"] * 5 + ["market"]:
        play(setup, side, rng)
