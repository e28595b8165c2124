#!/usr/bin/env python3
"""Times the built program, $PROGRAM, on the days that give the exact search the most work."""

import os
import random
import sys

sys.dont_write_bytecode = True

from drawn import WINTER, make_day, make_roads
from plain_model import clock
from program import follow, run


def misleading_day(rng):
    """Returns 20 sights that all fit, but only with two more long drives than it seems at first.

    The best sight is at the start, with one tour partway through the day. The others are far off, with
    tours of their own, so many of their orders trade waiting against driving.
    """
    roads = {"Long": (("P0", "P1"), 66, "")}
    for one in range(1, 21):
        for other in range(1, one):
            roads[f"R{len(roads)}"] = ((f"P{one}", f"P{other}"), rng.randint(15, 23), "")
    sights = [{"name": "S0", "place": "P0", "minutes": 1, "rating": 50, "outdoor": False, "starts": ["18:03"]}]
    for number in range(1, 20):
        starts = [clock(start) for start in sorted(rng.sample(range(2625), 35))]
        place = f"P{number}"
        sights.append({**sights[0], "name": f"S{number}", "place": place, "minutes": 49, "rating": 1, "starts": starts})
    day = {
        "vehicle": "car", "start": "P0", "lodging": "P20", "sights": sights,
        "leave": "00:00", "sunrise": "11:10", "sunset": "15:55", "arrive_by": "43:45",
    }
    return roads, day


def busy_day(rng, count):
    """Returns an ordinary day in town, where the top 20 only just fit and the others add little."""
    day = make_day(rng, 4, count, 50, WINTER)
    for number, sight in enumerate(day["sights"]):
        sight.update({"rating": 10, "outdoor": number % 4 == 0} if number < 20 else {"rating": 1, "minutes": 60})
    return make_roads(rng, 4, 8), day


def expect_within(limit, roads, day):
    """Counts processor time, which other work on the machine changes less than the clock's."""
    before = os.times()
    output = run(roads, day)
    after = os.times()
    seconds = after.children_user + after.children_system - before.children_user - before.children_system
    new, _ = follow(output, roads, day)
    print(f"{len(day['sights'])} sights: {new}, in {seconds:.1f} s")
    assert seconds < limit


def main():
    rng = random.Random(246)
    expect_within(10, *misleading_day(rng))
    for count in [20, 21, 80]:
        expect_within(2, *busy_day(rng, count))


if __name__ == "__main__":
    main()
