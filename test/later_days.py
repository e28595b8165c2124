#!/usr/bin/env python3
"""Runs the built program, $PROGRAM, on drawn days with and without leave_later, and compares them."""

import random
import re
import sys

sys.dont_write_bytecode = True

from drawn import WINTER, add_times, book, make_day, make_roads
from plain_model import Model
from program import follow_timetable, run


def without_times(output):
    """Returns all that setting off later has to leave alone, which includes the arrival."""
    return re.sub(r"^\S{5} +Set off .*\n|^\S{11}  (Wait .*\n)?", "", output, flags=re.M)


def compare(roads, day):
    """Returns what the whole sum of the waits would have done."""
    later_day = {**day, "leave_later": True}
    usual, later = run(roads, day), run(roads, later_day)
    model = Model(roads, later_day)
    stops, _ = follow_timetable(later, model)
    assert without_times(later) == without_times(usual)
    assert "Set off" in later or later == usual

    waits, arrival = model.timing(stops, 0)
    if waits == 0:
        return "nothing"
    whole = model.timing(stops, waits)
    return "lost a stop" if whole is None else "arrived later" if whole[1] > arrival else "fitted"


def main():
    rng, outcomes = random.Random(1), set()
    for _ in range(50):
        roads = make_roads(rng, 3, 30)
        day = make_day(rng, 3, rng.randint(1, 5), 60, WINTER)
        add_times(rng, day, 8)
        outcomes.add(compare(roads, day))
    assert outcomes == {"nothing", "fitted", "lost a stop", "arrived later"}, outcomes

    roads = make_roads(rng, 50, 6)
    day = make_day(rng, 50, 500, 90, ("00:00", "23:00", "30:00", "31:00"))
    for sight in day["sights"]:
        sight["outdoor"] = True  # Indoor sights would fill the night, and leave no wait.
    assert compare(roads, day) == "fitted"

    roads = make_roads(rng, 12, 4)
    day = make_day(rng, 12, 200, 10, ("02:00", "08:00", "24:04", "25:00"))
    add_times(rng, day, 50)
    book(rng, roads, day, 10)
    assert compare(roads, day) != "nothing"


if __name__ == "__main__":
    main()
