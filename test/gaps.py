#!/usr/bin/env python3
"""Opens large seasons whose ranges have thousands of gaps in the built program, $PROGRAM.

Keys aren't read while a plan is worked out, so a slow one looks like a hang.
"""
import fcntl
import json
import os
import pty
import random
import resource
import struct
import subprocess
import termios

CAPACITY = 100_000
WEEKS = 156

# Each season takes about a second, so this leaves room for a slow machine.
CPU_SECONDS = 15


def check(name, bands, weeks):
    season = {"first_day": "2027-03-29", "cavern": {"capacity": CAPACITY, "bands": bands}, "weeks": weeks}
    check_season(name, season)
    check_season(f"{name}, with a fee", {**season, "injection_fee": 0.4})


def check_season(name, season):
    with open("gaps.json", "w") as file:
        json.dump({"season": season}, file)

    keyboard, terminal = pty.openpty()
    fcntl.ioctl(terminal, termios.TIOCSWINSZ, struct.pack("4H", 24, 80, 0, 0))
    program = subprocess.Popen(
        [os.environ["PROGRAM"], "gaps.json"],
        stdin=terminal,
        stdout=terminal,
        preexec_fn=lambda: resource.setrlimit(resource.RLIMIT_CPU, (CPU_SECONDS, CPU_SECONDS)),
    )
    os.close(terminal)

    screen = b""
    try:
        while b"quit" not in screen and (output := os.read(keyboard, 4096)):
            screen += output
        os.write(keyboard, b"q")
        while os.read(keyboard, 4096):
            pass
    except OSError:
        pass  # On Linux, this is how a read says that the program has closed the terminal.
    os.close(keyboard)
    assert program.wait() == 0, f"{name}: no plan within {CPU_SECONDS} s"
    assert b"Every promise is kept" in screen and b"Close" in screen, name


def bands_with_stalls(count, width, max_withdrawn):
    """Every other band is `width` stocks wide, and can't withdraw."""
    bands = []
    for start in range(0, CAPACITY, 2 * CAPACITY // count):
        bands.append({"from": start, "max_added": CAPACITY, "max_withdrawn": 0})
        bands.append({"from": start + width, "max_added": CAPACITY, "max_withdrawn": max_withdrawn})
    return bands


def after_a_free_week(week):
    return [{}] + [week] * (WEEKS - 1)


check("promises at the limit", bands_with_stalls(100, 1, 7), after_a_free_week({"promise": 7}))

# Gaps come from the limits, from promises and from trials, and each reaches other code.
draw = random.Random(2027)
for count in [20, 100, 2_000]:
    flow = draw.randrange(2, 14)
    narrow = bands_with_stalls(count, draw.randrange(1, flow), flow)
    wide = bands_with_stalls(count, draw.randrange(1, flow), CAPACITY // 2)
    if count <= 100:
        check(f"{count} bands, promises", narrow, after_a_free_week({"promise": flow}))
        check(f"{count} bands, trials", wide, after_a_free_week({"trial": -flow}))

    rough = [
        {"from": start, "max_added": draw.randrange(9_000), "max_withdrawn": draw.choice([0, 3_000])}
        for start in range(0, CAPACITY, CAPACITY // count)
    ]
    weeks = [{"price": draw.randrange(50), "promise": 10 * (n % 4 == 3 and n > 20)} for n in range(WEEKS)]
    check(f"{count} bands, drawn limits", rough, weeks)
