#!/usr/bin/env python3
"""Plays whole games with the built program through pipes, and checks the rules from what it prints."""
import itertools
import os
import random
import re
import signal
import subprocess

from replies import legal_moves, read_reply

signal.alarm(300)  # A reply that's never flushed would otherwise hang this script.


def predictions(reply):
    found = re.findall(r"I'll (?:win by at least (\d+)|lose by at most (\d+)|get at least a draw)", reply)
    return [int(win or 0) - int(loss or 0) for win, loss in found]


def play(setup, side, rng, stop_from=None):
    """Tries to stop on each turn from the player's turn `stop_from`. Returns the replies to that."""
    command = [os.environ["PROGRAM"], "--play", side, setup]
    with subprocess.Popen(command, stdin=subprocess.PIPE, stdout=subprocess.PIPE, text=True) as program:
        reply = read_reply(program)
        shapes = [tuple(map(int, found)) for found in re.findall(r"(\d+)x(\d+):(\d+)", reply)]
        stones = [0] * len(shapes)
        promised, stops = [], []
        for turn in itertools.count():
            promised += predictions(reply)
            levels = [tuple(map(int, row)) for row in re.findall(r"^[a-z] +(\d+) +(\d+)  ", reply, re.M)]
            long, strong = map(int, re.search(r"Sips: Long (\d+), Strong (\d+)", reply).groups())
            assert long + strong + sum(water for water, _ in levels) == sum(s[2] for s in shapes), reply

            for size, letter in re.findall(r"drops (\d+) in ([a-z])", reply):
                stones[ord(letter) - ord("a")] += int(size)
            assert stones == [w * h - water - room for (w, h, _), (water, room) in zip(shapes, levels)], reply

            lead = strong - long if side == "long" else long - strong
            if "Game over" in reply:
                break
            if stop_from is not None and turn >= stop_from:
                print("stop", file=program.stdin, flush=True)
                stops.append(read_reply(program))
                if promised and lead < promised[-1]:
                    assert predictions(stops[-1]) == promised[-1:], (stops, reply)
                else:
                    board = reply[reply.index("\nPitcher") : reply.index("Your move")]
                    assert stops[-1].startswith("Stopped") and board in stops[-1], (stops, reply)
                    reply = stops[-1]
                    continue
            print(rng.choice(legal_moves(reply, side)), file=program.stdin, flush=True)
            reply = read_reply(program)

        winner = "Long" if long > strong else "Strong"
        result = f"{winner} wins by {abs(lead)}" if lead else "it's a draw"
        assert reply.endswith(f"Game over: {result}.\n"), reply

        # Only a game that's stopped while it's still too large ends with no prediction.
        assert promised or (setup == "market" and reply.startswith("Stopped")), reply
        assert promised == sorted(promised) and all(lead >= least for least in promised), (promised, reply)
        program.communicate("quit\n")
        assert program.returncode == 0
        return stops


rng = random.Random(1)
for side in ["long", "strong"]:
    for setup in ["porch", "garden", "orchard"] * 5 + ["market"]:
        play(setup, side, rng)

replies = []
for side, setup, turn in itertools.product(["long", "strong"], ["porch", "garden", "market"], [0, 2, 4]):
    replies += play(setup, side, rng, stop_from=turn)
assert {reply.split()[0] for reply in replies} == {"Stopped", "We"}
