"""Reads what the built program prints, for the scripts that play it."""
import re


def legal_moves(reply):
    """Lists the moves that the board allows the crow that's prompted."""
    is_long = "Long" in reply.splitlines()[-1]
    pebbles = []
    for group in re.search(r"^Heap: (.*)", reply, re.M)[1].split(" and "):
        if not ("too heavy" in group or is_long and "Strong only" in group):
            pebbles += map(int, re.findall(r"\d+", group))

    moves = []
    for letter, room, long, strong in re.findall(r"^([a-z]) +\d+ +(\d+)  (.+?)  +(.+)$", reply, re.M):
        if "can drink" in (long if is_long else strong):
            moves.append(f"drink {letter}")
        moves += [f"drop {size} {letter}" for size in pebbles if size <= int(room)]
    return moves


def predictions(reply):
    """Lists the leads that the computer promises."""
    found = re.findall(r"I'll (?:win by at least (\d+)|lose by at most (\d+)|get at least a draw)", reply)
    return [int(win or 0) - int(loss or 0) for win, loss in found]
