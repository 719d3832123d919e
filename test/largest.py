#!/usr/bin/env python3
"""Opens the largest season in the built program, $PROGRAM, and checks the schedule that it saves."""
import time
from decimal import Decimal

from driver import DOWN, END, RIGHT, Run, pasted, saved, write_season

CAPACITY = 100_000
WEEKS = 156
BANDS = 100

bands = [
    {"from": n * CAPACITY // BANDS, "max_added": 12_000 - n * 9_000 // BANDS, "max_withdrawn": 3_000 + n * 12_000 // BANDS}
    for n in range(BANDS)
]
weeks = [
    {
        "price": (-999_999.99, 999_999.99)[n // 26 % 2] if n % 5 else n * 7919 % 1500,
        "closure": "both" if n % 52 == 10 else "open",
        "promise": 2_000 if n % 52 > 35 else 0,
    }
    for n in range(WEEKS)
]
season = {
    "first_day": "2027-03-29",
    "cavern": {"capacity": CAPACITY, "bands": bands},
    "opening_stock": 10_000,
    "final_stock": 10_000,
    "weeks": weeks,
}


def schedule_after(keys):
    """Opens the file, types the keys, quits, and returns the schedule that was saved."""
    started = time.monotonic()
    run = Run()
    run.wait_to_see("quit")
    assert b"Close" in run.output and "…".encode() not in run.output, "the table doesn't fit 80 columns"

    run.press(keys + b"q")
    assert run.wait_for_end() == 0
    print(f"opened, planned and saved in {time.monotonic() - started:.1f} s")
    return saved(parse_float=Decimal)["schedule"]


def check_plan(schedule, fee):
    assert schedule["status"] == "planned" and len(schedule["weeks"]) == WEEKS
    stock, profit = season["opening_stock"], 0
    for week, row in zip(weeks, schedule["weeks"]):
        band = [band for band in bands if band["from"] <= stock][-1]
        assert row["opening"] == stock, row
        assert 0 <= row["added"] <= band["max_added"], row
        assert week["promise"] <= row["withdrawn"] <= band["max_withdrawn"], row
        assert week["closure"] == "open" or row["added"] == row["withdrawn"] == 0, row
        stock += row["added"] - row["withdrawn"]
        assert row["closing"] == stock and 0 <= stock <= CAPACITY, row
        profit += Decimal(str(week["price"])) * (row["withdrawn"] - row["added"]) - fee * row["added"]
    assert stock >= season["final_stock"] and profit == schedule["profit"] > 0


# Lock the first week at a withdrawal of 1234.
LOCK = RIGHT * 3 + b"-1234\r"
write_season(season)
schedule = schedule_after(LOCK)
check_plan(schedule, 0)
assert schedule["weeks"][0]["withdrawn"] == 1234

# Recording every week at the plan's flows changes no quantity.
recorded = schedule_after(END + b"r")
assert recorded["weeks"] == [{**row, "recorded": True} for row in schedule["weeks"]]
assert recorded["earned"] == recorded["profit"] == schedule["profit"] and recorded["short"] == 0

# Replace the records with the largest there can be, which fill and empty the cavern by turns.
flows = [CAPACITY - season["opening_stock"]] + [CAPACITY * (-1) ** n for n in range(1, WEEKS)]
emptied = schedule_after(RIGHT * 4 + pasted(flows))
assert emptied["status"] == "no_plan" and "at most 0 can be left" in emptied["reason"]
assert emptied["earned"] == -sum(Decimal(str(week["price"])) * flow for week, flow in zip(weeks, flows))
assert emptied["short"] == sum(week["promise"] for week, flow in zip(weeks, flows) if flow > 0)
assert schedule_after(b"") == emptied

# The largest fee comes off each unit that those records add.
FEE = Decimal("999999.99")
ENTER_FEE = b"\t" + DOWN * 5 + f"{FEE}\r".encode()
charged = schedule_after(ENTER_FEE)
assert charged == {**emptied, "earned": emptied["earned"] - FEE * sum(flow for flow in flows if flow > 0)}

# With no records, the whole season is planned for that fee, which beats paying it on the first plan.
write_season(season)
planned = schedule_after(LOCK + ENTER_FEE)
check_plan(planned, FEE)
assert planned["profit"] > schedule["profit"] - FEE * sum(row["added"] for row in schedule["weeks"])
