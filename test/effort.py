#!/usr/bin/env python3
"""Checks that the built program answers soon, even in setups that are made to be hard for it."""
import os
import resource
import subprocess

MAX_SECONDS = 10  # Of CPU time, so that a busy machine doesn't count against the program.


def run(setup):
    """Returns what the program prints for a setup, up to the player's first move."""
    done = subprocess.run(
        [os.environ["PROGRAM"], setup],
        stdin=subprocess.DEVNULL,
        stdout=subprocess.PIPE,
        text=True,
        preexec_fn=lambda: resource.setrlimit(resource.RLIMIT_CPU, (MAX_SECONDS, MAX_SECONDS)),
    )
    assert done.returncode == 0, f"exit {done.returncode}, with {MAX_SECONDS} s for {setup[:200]}"
    return done.stdout


def commas(items):
    return ",".join(map(str, items))


def test_much_water():
    heap = [1] * 16 + [2] * 5 + [3] * 2 + [4] * 3 + [5] * 9
    output = run(f"pitchers=1000x1000:987000 heap={commas(heap)} beaks=14,13 lifts=5,6")
    assert "I've solved this setup" in output


test_much_water()
