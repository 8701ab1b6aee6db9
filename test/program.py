"""Runs the built program, for the scripts in this folder."""
import collections
import os
import resource
import signal
import subprocess
import sys
import tempfile

# `megabytes` is the peak memory. It starts at that of the script, which shouldn't keep much output.
Ending = collections.namedtuple("Ending", "exit_code output megabytes")

LAST_LINES = ("Your move", "We can't stop", "Game over", "Long to move", "Strong to move")


class Program:
    """The running program. `cpu_seconds` is a limit that a busy machine doesn't count against."""

    def __init__(self, side, setup, stdin=subprocess.PIPE, cpu_seconds=None):
        def limit_time():
            resource.setrlimit(resource.RLIMIT_CPU, (cpu_seconds, cpu_seconds))

        self.process = subprocess.Popen(
            [os.environ["PROGRAM"], "--play", side, setup],
            stdin=stdin,
            stdout=subprocess.PIPE,
            text=True,
            preexec_fn=limit_time if cpu_seconds else None,
        )

    def read_reply(self):
        """Returns the lines up to the next prompt or refused stop, or to the end of the game."""
        signal.alarm(300)  # A reply that's never flushed would otherwise hang the script.
        reply = line = ""
        while not line.startswith(LAST_LINES):
            line = self.process.stdout.readline()
            assert line, f"the program stopped after:\n{reply}"
            reply += line
        return reply

    def type(self, line):
        print(line, file=self.process.stdin, flush=True)

    def reply_to(self, line):
        self.type(line)
        return self.read_reply()

    def finish(self):
        """Ends the program's input, and waits for it. The output is what hadn't been read yet."""
        with self.process as process:
            if process.stdin:
                process.stdin.close()
            output = process.stdout.read()
            _, status, usage = os.wait4(process.pid, 0)
            process.returncode = os.waitstatus_to_exitcode(status)

        signal.alarm(0)
        megabytes = usage.ru_maxrss // (1024 * 1024 if sys.platform == "darwin" else 1024)
        return Ending(process.returncode, output, megabytes)


def run(side, setup, typed, cpu_seconds):
    """Gives the program all of its input at once, and returns how it ended."""
    with tempfile.TemporaryFile("w+") as lines:
        lines.write(typed)
        lines.seek(0)
        return Program(side, setup, lines, cpu_seconds).finish()


def output_of(setup, typed="", side="long", max_megabytes=None):
    """Returns all that the program prints, which has to take it less than 20 seconds."""
    ending = run(side, setup, typed, cpu_seconds=20)
    assert ending.exit_code == 0, f"exit {ending.exit_code}, for {setup:.200}"
    assert max_megabytes is None or ending.megabytes <= max_megabytes, f"{ending.megabytes} MB for {setup:.200}"
    return ending.output
