#!/usr/bin/env python3
"""Ends the built program, $PROGRAM, while it's planning, and checks that no change is lost.

The slowest seasons have 100 bands, or as many as the argument says. slow/closing.sh passes 1000.
"""
import fcntl
import json
import os
import pty
import re
import select
import signal
import struct
import subprocess
import sys
import termios
import time

MOST_BANDS = int(sys.argv[1]) if sys.argv[1:] else 100

# A plan takes about eight times this long.
A_WHILE = MOST_BANDS / 1000

PRICES = [20 + 7 * i % 30 for i in range(156)]
PASTE = b"\x1b[200~" + "\n".join(map(str, PRICES)).encode() + b"\x1b[201~"
UP, DOWN = b"\x1b[A", b"\x1b[B"

# Far longer than any plan here takes, even on a slow machine.
PATIENCE = 120


class Run:
    """The program on a terminal of its own, with a large season of this many bands, or else the last file."""

    def __init__(self, bands=None, waits_for_plan=True):
        if bands:
            step = 1000 // bands
            limits = [
                {"from": 100 * i, "max_added": 60000 - 59 * i, "max_withdrawn": 3000 + 60 * i}
                for i in range(0, 1000, step)
            ]
            cavern = {"capacity": 100_000, "bands": limits}
            with open("plan.json", "w") as file:
                json.dump({"season": {"first_day": "2027-03-29", "cavern": cavern, "weeks": [{}] * 156}}, file)

        self.output = b""
        self.keyboard, terminal = pty.openpty()
        fcntl.ioctl(terminal, termios.TIOCSWINSZ, struct.pack("4H", 24, 80, 0, 0))
        self.program = subprocess.Popen(
            [os.environ["PROGRAM"], "plan.json"],
            stdin=terminal,
            stdout=terminal,
            stderr=terminal,
            start_new_session=True,
            preexec_fn=lambda: fcntl.ioctl(0, termios.TIOCSCTTY, 0),
        )
        os.close(terminal)
        self.read_until(lambda: self.output)
        if waits_for_plan:
            self.read_until(lambda: b"quit" in self.output and has_schedule())

    def pause(self, seconds):
        deadline = time.monotonic() + seconds
        while (left := deadline - time.monotonic()) > 0:
            if self.keyboard is None:
                time.sleep(left)
            elif select.select([self.keyboard], [], [], left)[0]:
                try:
                    self.output += os.read(self.keyboard, 65536)
                except OSError:  # On Linux, this is how a read says that the program has ended.
                    self.close()

    def read_until(self, is_done):
        deadline = time.monotonic() + PATIENCE
        while not is_done():
            if time.monotonic() > deadline:
                self.program.kill()
                raise TimeoutError(self.output[-500:])
            self.pause(0.02)

    def press(self, keys, pause=0.1):
        os.write(self.keyboard, keys)
        self.pause(pause)

    def close(self):
        os.close(self.keyboard)
        self.keyboard = None

    def terminate(self):
        self.program.terminate()

    def wait(self):
        self.read_until(lambda: self.program.poll() is not None and self.keyboard is None)
        return self.program.returncode

    def end(self, way):
        way(self)
        assert self.wait() == -(signal.SIGHUP if way == Run.close else signal.SIGTERM), self.output[-500:]


def saved():
    with open("plan.json") as file:
        return json.load(file)


def has_schedule():
    return os.path.exists("plan.json") and "schedule" in saved()


def prices_in(file):
    return [week["price"] for week in file["season"]["weeks"]]


def check_saved(prices):
    """The file has these prices, and either no schedule or one whose profit is at these prices."""
    assert prices_in(saved()) == prices, prices_in(saved())
    if schedule := saved().get("schedule"):
        rows = zip(prices, schedule["weeks"])
        assert schedule["profit"] == sum(price * (row["withdrawn"] - row["added"]) for price, row in rows)
        assert schedule["profit"] > 0


for way in [Run.close, Run.terminate]:
    run = Run(bands=MOST_BANDS)
    run.press(PASTE, pause=A_WHILE)
    run.output = b""
    run.press(b"\x0c")  # Only what has changed is drawn, until Ctrl-L asks for the whole screen.
    run.read_until(lambda: b"saved" in run.output)
    assert b"not saved yet" in re.sub(rb"\x1b\[1;\d+H", b" ", run.output)  # Spaces are jumped over.
    run.end(way)
    check_saved(PRICES)

    for keys, first_price in [([b"3", b"5", b"\r"], 35), ([b"3", b"5"], 20), ([b"l"], 20)]:
        run = Run(bands=100, waits_for_plan=MOST_BANDS > 100)
        for key in [PASTE] + keys:
            run.press(key)
        run.end(way)
        check_saved([first_price] + PRICES[1:])
        assert saved()["season"]["weeks"][0].get("trial") == (59999 if keys == [b"l"] else None)

    for presses in [15, 60]:
        os.remove("plan.json")
        run = Run()
        run.press(b"\t" + DOWN + b"156\r100000\r\t30\r" + UP)
        run.read_until(lambda: has_schedule() and prices_in(saved())[0] == 30)
        for _ in range(presses):
            run.press(b"d", pause=1 / 30)
        run.pause(0.3)
        run.end(way)
        assert prices_in(saved()) == [30] * (presses + 1) + [0] * (155 - presses)

# These keys come before the first plan, and l needs one that outlasts any number of signals.
run = Run(bands=MOST_BANDS, waits_for_plan=False)
run.press(PASTE + b"l" + DOWN + b"35\r")
run.terminate()
run.pause(0.5)
run.close()
for sent in [signal.SIGINT, signal.SIGINT, signal.SIGHUP, signal.SIGQUIT, signal.SIGTERM]:
    run.pause(0.3)
    run.program.send_signal(sent)
run.wait()
check_saved([20, 35] + PRICES[2:])
assert saved()["season"]["weeks"][0]["trial"] > 0

# Quitting waits for the schedule, but the figures don't wait for that.
for way in [None, Run.close, Run.terminate]:
    run = Run(bands=100, waits_for_plan=False)
    run.press(PASTE + b"q")
    if way:
        way(run)
    run.wait()
    check_saved(PRICES)
    if way:
        reopened = Run()
        reopened.press(b"q")
        assert reopened.wait() == 0 and saved() == after_quitting
    else:
        after_quitting = saved()
        assert has_schedule()

# A paste that's cut short isn't finished, and a file that was only opened is left as it is.
run = Run(bands=MOST_BANDS, waits_for_plan=False)
before = saved()
run.press(PASTE[:10])
run.end(Run.terminate)
assert saved() == before

# Under "NOT SAVED" the file is left alone, and the prices are printed.
run = Run(bands=MOST_BANDS, waits_for_plan=False)
run.press(UP)
with open("plan.json", "a+") as file:
    file.write("\n")
    file.seek(0)
    theirs = file.read()
run.read_until(lambda: b"NOT SAVED" in run.output)
run.press(PASTE, pause=A_WHILE)
run.end(Run.terminate)
with open("plan.json") as file:
    assert file.read() == theirs
assert prices_in(json.loads(run.output.rpartition(b"\x1b[?1049l")[2].splitlines()[0])) == PRICES
