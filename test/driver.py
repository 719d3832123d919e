"""Runs the built program, $PROGRAM, on a terminal of its own. The scripts in this folder share it."""
import atexit
import fcntl
import json
import os
import pty
import re
import resource
import select
import struct
import subprocess
import termios
import time

UP, DOWN, RIGHT, END = b"\x1b[A", b"\x1b[B", b"\x1b[C", b"\x1b[F"
CTRL_C, CTRL_L = b"\x03", b"\x0c"

# The modes that a shell expects to be on, by their numbers: wrapping and the cursor.
SHELL_MODES = {b"7", b"25"}
ALTERNATE_SCREEN = b"1049"

FILE = "plan.json"


def pasted(lines):
    return b"\x1b[200~" + "\n".join(map(str, lines)).encode() + b"\x1b[201~"


def write_season(season):
    with open(FILE, "w") as file:
        json.dump({"season": season}, file)


def remove_file():
    if os.path.exists(FILE):
        os.remove(FILE)


def saved(parse_float=float):
    with open(FILE) as file:
        return json.load(file, parse_float=parse_float)


def prices_in(file):
    return [week["price"] for week in file["season"]["weeks"]]


class Run:
    """The program, opening FILE in a window of 80 by 24.

    If `sends_signals` is set, the terminal sends SIGHUP when it's closed, and SIGINT for a Ctrl-C
    that comes after the screen has ended. Every wait fails after `patience` seconds.
    """

    def __init__(self, sends_signals=True, patience=120, cpu_seconds=None):
        self.output, self.patience = b"", patience
        self.keyboard, self.terminal = pty.openpty()
        fcntl.ioctl(self.terminal, termios.TIOCSWINSZ, struct.pack("4H", 24, 80, 0, 0))

        # With a setting that's unusual, going back to the defaults won't count as putting it back.
        settings = termios.tcgetattr(self.terminal)
        settings[6][termios.VERASE] = b"\x08"
        termios.tcsetattr(self.terminal, termios.TCSANOW, settings)
        self.first_settings = termios.tcgetattr(self.terminal)

        def prepare():
            resource.setrlimit(resource.RLIMIT_CORE, (0, 0))  # SIGQUIT would dump one.
            if cpu_seconds:
                resource.setrlimit(resource.RLIMIT_CPU, (cpu_seconds, cpu_seconds))
            if sends_signals:
                fcntl.ioctl(0, termios.TIOCSCTTY, 0)

        self.program = subprocess.Popen(
            [os.environ["PROGRAM"], FILE],
            stdin=self.terminal,
            stdout=self.terminal,
            stderr=self.terminal,
            start_new_session=sends_signals,
            preexec_fn=prepare,
        )
        atexit.register(self.program.kill)
        self.wait_until("the screen", lambda: self.output)

    def read(self, seconds):
        """Reads once, and returns whether there was any output within that time."""
        if self.keyboard is None:
            time.sleep(seconds)
            return False
        if not select.select([self.keyboard], [], [], seconds)[0]:
            return False
        output = os.read(self.keyboard, 65536)
        self.output += output
        return bool(output)

    def pause(self, seconds):
        deadline = time.monotonic() + seconds
        while (left := deadline - time.monotonic()) > 0:
            self.read(left)

    def wait_until(self, what, is_done):
        deadline = time.monotonic() + self.patience
        while not is_done():
            assert time.monotonic() < deadline, f"gave up waiting for {what}: {self.output[-500:]}"
            had_ended = self.has_ended()
            if not self.read(0.02) and had_ended:
                assert is_done(), f"it ended with {self.program.returncode} before {what}: {self.output[-500:]}"

    def wait_to_see(self, text):
        self.wait_until(repr(text), lambda: text.encode() in self.output)

    def wait_for_end(self):
        """Reads the rest of the output. Returns the exit code, or the signal's number negated."""
        self.wait_until("its end", self.has_ended)
        while self.read(0.02):
            pass
        return self.program.returncode

    def has_ended(self):
        return self.program.poll() is not None

    def press(self, keys, pause=0):
        os.write(self.keyboard, keys)
        self.pause(pause)

    def send(self, signal):
        self.program.send_signal(signal)

    def close_window(self):
        os.close(self.keyboard)
        self.keyboard = None

    def modes(self):
        modes = set(SHELL_MODES)
        for mode, change in re.findall(rb"\x1b\[\?(\d+)([hl])", self.output):
            (modes.add if change == b"h" else modes.discard)(mode)
        return modes

    def has_taken_terminal(self):
        is_raw = not termios.tcgetattr(self.terminal)[3] & (termios.ICANON | termios.ECHO)
        return is_raw and ALTERNATE_SCREEN in self.modes()

    def has_put_terminal_back(self):
        return termios.tcgetattr(self.terminal) == self.first_settings and self.modes() == SHELL_MODES

    def printed_lines(self):
        """Returns what was printed after the screen had ended, where it stays to be read."""
        return self.output.rpartition(b"\x1b[?" + ALTERNATE_SCREEN + b"l")[2].splitlines()
