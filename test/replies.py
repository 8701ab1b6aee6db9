"""Reads what the built program prints, for the scripts that play it."""
import re


def read_reply(program):
    """Returns the lines up to the next prompt or refused stop, or to the end of the game."""
    reply = ""
    while True:
        line = program.stdout.readline()
        assert line, f"the program stopped after:\n{reply}"
        reply += line
        if line.startswith(("Your move", "We can't stop", "Game over", "Long to move", "Strong to move")):
            return reply


def legal_moves(reply, side):
    rows = re.findall(r"^([a-z]) +(\d+) +(\d+)  (.+?)  +(.+)$", reply, re.M)
    pebbles = [int(size) for size in re.findall(r"\d+", re.search(r"^Heap: .*", reply, re.M)[0])]
    moves = []
    for letter, _, room, long, strong in rows:
        if "can drink" in (long if side == "long" else strong):
            moves.append(f"drink {letter}")
        most = min(int(room), 3 if side == "long" else 5)
        moves += [f"drop {size} {letter}" for size in pebbles if size <= most]
    return moves
