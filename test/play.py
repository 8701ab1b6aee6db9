#!/usr/bin/env python3
"""Plays games with the built program through pipes, and checks the rules from what it prints."""
import itertools
import random
import re

from program import Program
from replies import legal_moves, predictions


class Game:
    """A game against the computer, in which each board is checked as it's shown."""

    def __init__(self, setup, side):
        self.setup, self.side = setup, side
        self.program = Program(side, setup)
        opening = self.program.read_reply()
        self.shapes = [tuple(map(int, found)) for found in re.findall(r"(\d+)x(\d+):(\d+)", opening)]
        self.stones = [0] * len(self.shapes)
        self.promised = []
        self.take_in(opening)

    def take_in(self, reply):
        """Checks that no water or stone has gone missing, and notes the score and the predictions."""
        levels = [tuple(map(int, row)) for row in re.findall(r"^[a-z] +(\d+) +(\d+)  ", reply, re.M)]
        long, strong = map(int, re.search(r"Sips: Long (\d+), Strong (\d+)", reply).groups())
        assert long + strong + sum(water for water, _ in levels) == sum(s[2] for s in self.shapes), reply

        for size, letter in re.findall(r"drops (\d+) in ([a-z])", reply):
            self.stones[ord(letter) - ord("a")] += int(size)
        shown = [w * h - water - room for (w, h, _), (water, room) in zip(self.shapes, levels)]
        assert self.stones == shown, reply

        self.reply = reply
        self.promised += predictions(reply)
        self.long_lead = long - strong

    def computers_lead(self):
        return -self.long_lead if self.side == "long" else self.long_lead

    def is_over(self):
        return "Game over" in self.reply

    def move(self, rng):
        self.take_in(self.program.reply_to(rng.choice(legal_moves(self.reply))))

    def try_to_stop(self):
        """Checks that it's refused just when the computer is short of its prediction. Returns the reply."""
        reply = self.program.reply_to("stop")
        if self.promised and self.computers_lead() < self.promised[-1]:
            assert predictions(reply) == self.promised[-1:], (reply, self.reply)
        else:
            board = self.reply[self.reply.index("\nPitcher") : self.reply.index("Your move")]
            assert reply.startswith("Stopped") and board in reply, (reply, self.reply)
            self.take_in(reply)
        return reply

    def finish(self):
        """Checks the result against the sips and the predictions."""
        winner = "Long" if self.long_lead > 0 else "Strong"
        result = f"{winner} wins by {abs(self.long_lead)}" if self.long_lead else "it's a draw"
        assert self.reply.endswith(f"Game over: {result}.\n"), self.reply

        # Only a game that's stopped while it's still too large ends with no prediction.
        assert self.promised or (self.setup == "market" and self.reply.startswith("Stopped")), self.reply
        assert self.promised == sorted(self.promised), (self.promised, self.reply)
        assert all(self.computers_lead() >= least for least in self.promised), (self.promised, self.reply)

        self.program.type("quit")
        assert self.program.finish().exit_code == 0


def test_whole_games(rng):
    for side, setup in itertools.product(["long", "strong"], ["porch", "garden", "orchard"] * 5 + ["market"]):
        game = Game(setup, side)
        while not game.is_over():
            game.move(rng)
        game.finish()


def test_stops(rng):
    """After a few moves, the player tries to stop on every turn."""
    replies = []
    for side, setup, count in itertools.product(["long", "strong"], ["porch", "garden", "market"], [0, 2, 4]):
        game = Game(setup, side)
        for turn in itertools.count():
            if turn >= count and not game.is_over():
                replies.append(game.try_to_stop())
            if game.is_over():
                break
            game.move(rng)
        game.finish()

    assert {reply.split()[0] for reply in replies} == {"Stopped", "We"}


rng = random.Random(1)
test_whole_games(rng)
test_stops(rng)
