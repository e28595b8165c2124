#!/usr/bin/env python3
"""Runs the built program, $PROGRAM, on large and drawn days, and checks all that it prints."""

import random
import sys
import time

sys.dont_write_bytecode = True

from drawn import SUMMER, WINTER, add_times, book, make_day, make_roads
from plain_model import Model, clock, minute_of
from program import follow, run

OBSTACLES = [
    "isn't in the road table",
    "no road in the table leads there",
    "every way there is closed",
    "even as the only stop",
    "at best, as the first stop",
    "at best, after",
]


def follow_small_days(rng):
    """The large days have few kinds of obstacle, so these have an island and an unknown place."""
    printed = ""
    for _ in range(40):
        roads = make_roads(rng, 3, 90)
        roads["Ferry"] = (("Isle", "Cape"), 5, "")
        roads["Track"] = (("P2-2", "Hut"), 5, "car")
        day = make_day(rng, 3, 10, 200, rng.choice([WINTER, SUMMER]))
        day["sights"][0]["place"] = rng.choice(["Isle", "Hut", "Nowhere"])
        output = run(roads, day)
        follow(output, roads, day)
        printed += output
    assert all(words in printed for words in OBSTACLES)


TIMED_WORDS = [
    " opens\n",
    " starts\n",
    ", booked)",
    "it's shut today",
    "fits its times.",
    "fits its times in daylight.",
    "even as the only stop, you would reach it ",
    "as the first stop, you would reach S",
    "can't be kept: every way there is closed",
    "can't be kept: no visit",
    "can't be kept: you would reach it ",
    "can't be kept: you would reach the lodging",
]


def follow_small_days_with_times(rng):
    """These have bookings at any time, so many have no plan."""
    printed = ""
    for _ in range(80):
        roads = make_roads(rng, 3, 60)
        roads["Track"] = (("P2-2", "Hut"), 5, "car")
        day = make_day(rng, 3, 10, 120, rng.choice([WINTER, SUMMER]))
        day["sights"][0]["place"] = "Hut"
        add_times(rng, day, 3)
        for sight in rng.sample(day["sights"], rng.randint(0, 2)):
            sight["booked"] = clock(rng.randint(minute_of(day["leave"]), minute_of(day["arrive_by"])))
        if missed := Model(roads, day).missed_booking():
            output = run(roads, day, exit_code=1)
            assert output == f"daylight: {missed}\n", (output, missed)
        else:
            output = run(roads, day)
            follow(output, roads, day)
        printed += output
    assert [words for words in TIMED_WORDS if words not in printed] == []


def follow_large_day(roads, day):
    began = time.monotonic()
    output = run(roads, day)
    seconds = time.monotonic() - began
    new, old = follow(output, roads, day)
    print(f"{len(day['sights'])} sights, {len(roads)} roads: {new} against {old}, in {seconds:.1f} s")
    assert new > old


def main():
    rng = random.Random(1)
    for side, longest_road, count, longest_visit, hours in [
        (8, 40, 30, 90, WINTER),
        (50, 6, 500, 90, WINTER),
        (20, 4, 200, 10, SUMMER),
    ]:
        roads = make_roads(rng, side, longest_road)
        follow_large_day(roads, make_day(rng, side, count, longest_visit, hours))
    follow_small_days(rng)

    for count, longest_visit, hours, most_times, bookings in [(30, 90, WINTER, 3, 2), (200, 10, SUMMER, 50, 10)]:
        roads = make_roads(rng, 12, 4)
        day = make_day(rng, 12, count, longest_visit, hours)
        add_times(rng, day, most_times)
        book(rng, roads, day, bookings)
        follow_large_day(roads, day)
    follow_small_days_with_times(rng)


if __name__ == "__main__":
    main()
