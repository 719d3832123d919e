#!/usr/bin/env python3
"""Ends the built program, $PROGRAM, in every way, and checks how it leaves the terminal and the file."""
import fcntl
import json
import os
import pty
import re
import resource
import select
import signal
import struct
import subprocess
import termios
import time

# The modes that a shell expects to be on, by their numbers: wrapping and the cursor.
SHELL_MODES = {b"7", b"25"}
ALTERNATE_SCREEN = b"1049"

resource.setrlimit(resource.RLIMIT_CORE, (0, 0))  # SIGQUIT would dump one.


class Run:
    """The program on a terminal of its own, once it has drawn a new season and saved it."""

    def __init__(self, path):
        self.path, self.output = path, b""
        self.keyboard, self.terminal = pty.openpty()
        fcntl.ioctl(self.terminal, termios.TIOCSWINSZ, struct.pack("4H", 24, 80, 0, 0))

        # With a setting that's unusual, going back to the defaults won't pass.
        settings = termios.tcgetattr(self.terminal)
        settings[6][termios.VERASE] = b"\x08"
        termios.tcsetattr(self.terminal, termios.TCSANOW, settings)
        self.settings = termios.tcgetattr(self.terminal)

        self.program = subprocess.Popen(
            [os.environ["PROGRAM"], path], stdin=self.terminal, stdout=self.terminal, stderr=self.terminal
        )
        self.read_until(lambda: b"quit" in self.output and os.path.exists(path))
        assert not termios.tcgetattr(self.terminal)[3] & (termios.ICANON | termios.ECHO)
        assert ALTERNATE_SCREEN in self.modes()

    def read(self):
        is_ready = select.select([self.keyboard], [], [], 0.02)[0]
        if is_ready:
            self.output += os.read(self.keyboard, 65536)
        return is_ready

    def read_until(self, is_done):
        deadline = time.monotonic() + 30
        while not is_done():
            if time.monotonic() > deadline:
                self.program.kill()
                raise TimeoutError(self.output[-500:])
            self.read()

    def modes(self):
        modes = set(SHELL_MODES)
        for mode, change in re.findall(rb"\x1b\[\?(\d+)([hl])", self.output):
            (modes.add if change == b"h" else modes.discard)(mode)
        return modes

    def enter_price(self):
        os.write(self.keyboard, b"7\r")
        self.read_until(lambda: b"7.00" in self.output)

    def saved_price(self):
        with open(self.path) as file:
            return json.load(file)["season"]["weeks"][0]["price"]

    def check_exit(self, code):
        self.read_until(lambda: self.program.poll() is not None)
        while self.read():
            pass
        assert self.program.returncode == code, (self.path, self.program.returncode)
        assert termios.tcgetattr(self.terminal) == self.settings, self.path
        assert self.modes() == SHELL_MODES, (self.path, self.modes())


for key, code in [(b"q", 0), (b"\x03", 130)]:
    run = Run(f"key-{code}.json")
    run.enter_price()
    os.write(run.keyboard, key)
    run.check_exit(code)
    assert run.saved_price() == 7

for sent in [signal.SIGTERM, signal.SIGINT, signal.SIGHUP, signal.SIGQUIT]:
    run = Run(f"{sent.name}.json")
    run.enter_price()
    run.program.send_signal(sent)
    run.check_exit(-sent)
    assert run.saved_price() == 7

# Figures that can't be saved have to be printed where they stay, and not on the alternate screen.
run = Run("taken.json")
with open("other.json", "w") as file:
    file.write("someone else's")
os.replace("other.json", run.path)
run.enter_price()
os.write(run.keyboard, b"q")
run.check_exit(1)
printed = run.output.rpartition(b"\x1b[?" + ALTERNATE_SCREEN + b"l")[2].splitlines()
assert json.loads(printed[0])["season"]["weeks"][0]["price"] == 7 and b"not saved" in printed[1]

# If the window is closed, there's no terminal to put back, but there's still work to save.
run = Run("closed.json")
run.enter_price()
os.close(run.keyboard)
run.program.wait(30)
assert run.saved_price() == 7
