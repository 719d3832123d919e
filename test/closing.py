#!/usr/bin/env python3
"""Ends the built program, $PROGRAM, while it's planning, and checks that no change is lost.

The slowest seasons have 100 bands, or as many as the argument says. slow/closing.sh passes 1000.
"""
import json
import os
import re
import signal
import sys
import time

from driver import CTRL_C, CTRL_L, DOWN, FILE, UP, Run, pasted, prices_in, remove_file, saved, write_season

MOST_BANDS = int(sys.argv[1]) if sys.argv[1:] else 100

# A plan takes at least eight times this long.
A_WHILE = MOST_BANDS / 1000

# The time from one key to the next.
A_MOMENT = 0.1

PRICES = [20 + 7 * i % 30 for i in range(156)]
PASTE = pasted(PRICES)


def open_large_season(bands):
    """Doesn't wait for the plan. The limits change smoothly, which makes that slow."""
    limits = [
        {"from": 100 * i, "max_added": 60000 - 59 * i, "max_withdrawn": 3000 + 60 * i}
        for i in range(0, 1000, 1000 // bands)
    ]
    cavern = {"capacity": 100_000, "bands": limits}
    write_season({"first_day": "2027-03-29", "cavern": cavern, "weeks": [{}] * 156})
    return Run()


def has_schedule():
    return os.path.exists(FILE) and "schedule" in saved()


def wait_for_plan(run):
    run.wait_until("the first plan", lambda: b"quit" in run.output and has_schedule())


def stop(run, way):
    """SIGHUP stands for closing the window, which sends that."""
    if way == signal.SIGHUP:
        run.close_window()
    else:
        run.send(way)


def end(run, way):
    stop(run, way)
    assert run.wait_for_end() == -way, f"it ended with {run.program.returncode}: {run.output[-500:]}"


def expect_prices(prices):
    found = prices_in(saved())
    assert len(found) == len(prices), f"the file has {len(found)} weeks, and not {len(prices)}"
    lost = [week for week, price in enumerate(prices) if found[week] != price]
    assert not lost, f"{len(lost)} prices are wrong: week {lost[0] + 1} has {found[lost[0]]}, not {prices[lost[0]]}"


def expect_saved(prices):
    """The file has these prices, and either no schedule or one whose profit is at these prices."""
    expect_prices(prices)
    if schedule := saved().get("schedule"):
        profit = sum(price * (row["withdrawn"] - row["added"]) for price, row in zip(prices, schedule["weeks"]))
        assert schedule["profit"] == profit > 0, "the schedule is for other prices"


def first_trial():
    return saved()["season"]["weeks"][0].get("trial")


def a_paste_is_kept_and_not_yet_called_saved(way):
    run = open_large_season(MOST_BANDS)
    wait_for_plan(run)
    run.press(PASTE, pause=A_WHILE)
    run.output = b""
    run.press(CTRL_L, pause=A_MOMENT)  # Only what has changed is drawn, until this asks for the whole screen.
    run.wait_to_see("saved")
    title = re.sub(rb"\x1b\[1;\d+H", b" ", run.output)  # Spaces are jumped over.
    assert b"not saved yet" in title, "the title says saved during planning"
    end(run, way)
    expect_saved(PRICES)


def end_after_paste_and(keys, way):
    run = open_large_season(100)
    if MOST_BANDS > 100:
        wait_for_plan(run)
    for key in [PASTE] + keys:
        run.press(key, pause=A_MOMENT)
    end(run, way)


def a_finished_entry_is_kept(way):
    end_after_paste_and([b"3", b"5", b"\r"], way)
    expect_saved([35] + PRICES[1:])
    assert first_trial() is None, "week 1 was locked"


def an_unfinished_entry_is_dropped(way):
    end_after_paste_and([b"3", b"5"], way)
    expect_saved(PRICES)
    assert first_trial() is None, "week 1 was locked"


def a_waiting_lock_is_kept(way):
    end_after_paste_and([b"l"], way)
    expect_saved(PRICES)
    assert first_trial() == 59999, f"week 1 is locked at {first_trial()}"


def every_press_of_a_held_key_is_kept(way, presses):
    remove_file()
    run = Run()
    wait_for_plan(run)
    run.press(b"\t" + DOWN + b"156\r100000\r\t30\r" + UP, pause=A_MOMENT)
    run.wait_until("the first price", lambda: has_schedule() and prices_in(saved())[0] == 30)
    for _ in range(presses):
        run.press(b"d", pause=1 / 30)
    run.pause(0.3)
    end(run, way)
    expect_prices([30] * (presses + 1) + [0] * (155 - presses))


def a_lock_and_the_keys_behind_it_outlast_any_number_of_signals():
    run = open_large_season(MOST_BANDS)
    run.press(PASTE + b"l" + DOWN + b"35\r", pause=A_MOMENT)
    run.send(signal.SIGTERM)
    run.pause(0.5)
    run.close_window()
    for sent in [signal.SIGINT, signal.SIGINT, signal.SIGHUP, signal.SIGQUIT, signal.SIGTERM]:
        run.pause(0.3)
        run.send(sent)
    run.wait_for_end()
    expect_saved([20, 35] + PRICES[2:])
    assert (first_trial() or 0) > 0, "the lock was lost"


def paste_and_quit():
    run = open_large_season(100)
    run.press(PASTE + b"q", pause=A_MOMENT)
    return run


def quitting_waits_for_the_schedule():
    """Returns the file that it leaves."""
    paste_and_quit().wait_for_end()
    expect_saved(PRICES)
    assert has_schedule(), "the schedule is missing"
    return saved()


def ending_that_wait_keeps_the_figures_and_reopening_adds_the_schedule(way, whole_file):
    run = paste_and_quit()
    stop(run, way)
    run.wait_for_end()
    expect_saved(PRICES)

    reopened = Run()
    wait_for_plan(reopened)
    reopened.press(b"q")
    assert reopened.wait_for_end() == 0, "it didn't end cleanly"
    assert saved() == whole_file, "the file isn't what waiting would have left"


def ctrl_c_after_quitting_ends_it_at_once_and_keeps_the_figures():
    run = open_large_season(1000)  # This never waits for the plan, so the gate can afford it too.
    run.press(b"35\rq")
    run.wait_until("the terminal to be put back", run.has_put_terminal_back)
    run.pause(1)
    assert not run.has_ended(), "it didn't wait for the schedule"

    pressed = time.monotonic()
    run.press(CTRL_C)
    assert run.wait_for_end() == -signal.SIGINT, f"it ended with {run.program.returncode}"
    assert time.monotonic() - pressed < 3, "it went on planning"
    assert run.has_put_terminal_back(), "the terminal wasn't put back"
    expect_prices([35] + [0] * 155)
    assert not has_schedule(), "it waited for the schedule"


def a_paste_that_is_cut_short_leaves_the_file_as_it_was():
    run = open_large_season(MOST_BANDS)
    before = saved()
    run.press(PASTE[:10], pause=A_MOMENT)
    end(run, signal.SIGTERM)
    assert saved() == before, "the file was changed"


def under_not_saved_the_file_is_left_alone_and_the_prices_are_printed():
    run = open_large_season(MOST_BANDS)
    run.press(UP, pause=A_MOMENT)
    with open(FILE, "a+") as file:
        file.write("\n")
        file.seek(0)
        theirs = file.read()
    run.wait_to_see("NOT SAVED")
    run.press(PASTE, pause=A_WHILE)
    end(run, signal.SIGTERM)
    with open(FILE) as file:
        assert file.read() == theirs, "the other program's file was overwritten"
    assert prices_in(json.loads(run.printed_lines()[0])) == PRICES, "the printed figures lack the prices"


def check(rule, way=None, **arguments):
    """Names the rule and the way of ending first, so that a failure comes straight after them."""
    print(rule.__name__.replace("_", " ") + (f", with {way.name}" if way else ""), flush=True)
    return rule(way, **arguments) if way else rule(**arguments)


whole_file = check(quitting_waits_for_the_schedule)
for way in [signal.SIGHUP, signal.SIGTERM]:
    check(ending_that_wait_keeps_the_figures_and_reopening_adds_the_schedule, way, whole_file=whole_file)
    check(a_paste_is_kept_and_not_yet_called_saved, way)
    check(a_finished_entry_is_kept, way)
    check(an_unfinished_entry_is_dropped, way)
    check(a_waiting_lock_is_kept, way)
    check(every_press_of_a_held_key_is_kept, way, presses=15)
    check(every_press_of_a_held_key_is_kept, way, presses=60)

check(a_lock_and_the_keys_behind_it_outlast_any_number_of_signals)
check(ctrl_c_after_quitting_ends_it_at_once_and_keeps_the_figures)
check(a_paste_that_is_cut_short_leaves_the_file_as_it_was)
check(under_not_saved_the_file_is_left_alone_and_the_prices_are_printed)
