#!/usr/bin/env python3
"""Opens large seasons whose ranges have thousands of gaps in the built program, $PROGRAM.

Each has to get its plan within a limit on processor time.
"""
import random

from driver import Run, write_season

CAPACITY = 100_000
WEEKS = 156

# Each season takes about a second, so this leaves room for a slow machine.
CPU_SECONDS = 15


def check(name, bands, weeks):
    season = {"first_day": "2027-03-29", "cavern": {"capacity": CAPACITY, "bands": bands}, "weeks": weeks}
    check_season(name, season)
    check_season(f"{name}, with a fee", {**season, "injection_fee": 0.4})


def check_season(name, season):
    write_season(season)
    run = Run(cpu_seconds=CPU_SECONDS)
    run.wait_until(f"a plan for {name}, within {CPU_SECONDS} s", lambda: b"quit" in run.output)
    assert b"Every promise is kept" in run.output and b"Close" in run.output, name
    run.press(b"q")
    assert run.wait_for_end() == 0, f"{name}: it didn't end cleanly within {CPU_SECONDS} s"


def bands_with_stalls(count, width, max_withdrawn):
    """Every other band is `width` stocks wide, and can't withdraw."""
    bands = []
    for start in range(0, CAPACITY, 2 * CAPACITY // count):
        bands.append({"from": start, "max_added": CAPACITY, "max_withdrawn": 0})
        bands.append({"from": start + width, "max_added": CAPACITY, "max_withdrawn": max_withdrawn})
    return bands


def after_a_free_week(week):
    return [{}] + [week] * (WEEKS - 1)


check("promises at the limit", bands_with_stalls(100, 1, 7), after_a_free_week({"promise": 7}))

# Gaps come from the limits, from promises and from trials, and each reaches other code.
draw = random.Random(2027)
for count in [20, 100, 2_000]:
    flow = draw.randrange(2, 14)
    narrow = bands_with_stalls(count, draw.randrange(1, flow), flow)
    wide = bands_with_stalls(count, draw.randrange(1, flow), CAPACITY // 2)
    if count <= 100:
        check(f"{count} bands, promises", narrow, after_a_free_week({"promise": flow}))
        check(f"{count} bands, trials", wide, after_a_free_week({"trial": -flow}))

    rough = [
        {"from": start, "max_added": draw.randrange(9_000), "max_withdrawn": draw.choice([0, 3_000])}
        for start in range(0, CAPACITY, CAPACITY // count)
    ]
    weeks = [{"price": draw.randrange(50), "promise": 10 * (n % 4 == 3 and n > 20)} for n in range(WEEKS)]
    check(f"{count} bands, drawn limits", rough, weeks)
