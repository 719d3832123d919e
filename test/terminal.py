#!/usr/bin/env python3
"""Ends the built program, $PROGRAM, in every way, and checks how it leaves the terminal and the file."""
import json
import os
import signal

from driver import CTRL_C, FILE, Run, prices_in, remove_file, saved


def open_new_season():
    remove_file()
    run = Run(sends_signals=False, patience=30)
    run.wait_until("a new season, drawn and saved", lambda: b"quit" in run.output and os.path.exists(FILE))
    assert run.has_taken_terminal(), "the screen hasn't taken over the terminal"
    return run


def enter_price(run):
    run.press(b"7\r")
    run.wait_to_see("7.00")


def check_exit(run, code):
    assert run.wait_for_end() == code, f"it ended with {run.program.returncode}, and not {code}"
    assert run.has_put_terminal_back(), f"ending with {code} didn't put the terminal back: {run.modes()}"


for key, code in [(b"q", 0), (CTRL_C, 130)]:
    run = open_new_season()
    enter_price(run)
    run.press(key)
    check_exit(run, code)
    assert prices_in(saved())[0] == 7, f"{key} lost the price"

for sent in [signal.SIGTERM, signal.SIGINT, signal.SIGHUP, signal.SIGQUIT]:
    run = open_new_season()
    enter_price(run)
    run.send(sent)
    check_exit(run, -sent)
    assert prices_in(saved())[0] == 7, f"{sent.name} lost the price"

# Figures that can't be saved have to be printed where they stay, and not on the alternate screen.
run = open_new_season()
with open("other.json", "w") as file:
    file.write("someone else's")
os.replace("other.json", FILE)
enter_price(run)
run.press(b"q")
check_exit(run, 1)
printed = run.printed_lines()
assert prices_in(json.loads(printed[0]))[0] == 7 and b"not saved" in printed[1], printed

# If the window is closed, there's no terminal to put back, but there's still work to save.
run = open_new_season()
enter_price(run)
run.close_window()
run.wait_for_end()
assert prices_in(saved())[0] == 7, "closing the window lost the price"
