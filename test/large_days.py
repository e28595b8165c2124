#!/usr/bin/env python3
"""Runs the built program, $PROGRAM, on large and drawn days, and checks all that it prints."""

import json
import os
import random
import re
import subprocess
import sys
import time

sys.dont_write_bytecode = True

from plain_model import Model, clock, keeps_times, minute_of


def make_roads(rng, side, longest):
    """Returns a square grid as {name: (ends, minutes, closed_to)}, with the first row open."""
    roads = {}
    for y in range(side):
        for x in range(side):
            for to_x, to_y in [(x + 1, y), (x, y + 1)]:
                if to_x < side and to_y < side:
                    closed_to = rng.choice(["car", "all", "bus"] + [""] * 7) if to_y else ""
                    ends = (f"P{x}-{y}", f"P{to_x}-{to_y}")
                    roads[f"R{len(roads)}"] = (ends, rng.randint(1, longest), closed_to)
    return roads


def make_day(rng, side, count, longest, hours):
    leave, sunrise, sunset, arrive_by = hours
    sights = [
        {
            "name": f"S{number}",
            "place": f"P{rng.randrange(side)}-{rng.randrange(side)}",
            "minutes": rng.randint(longest // 4 + 1, longest),
            "rating": rng.randint(1, 10),
            "outdoor": rng.random() < 0.7,
        }
        for number in range(count)
    ]
    return {
        "vehicle": "car", "start": "P0-0", "lodging": f"P{side - 1}-0", "sights": sights,
        "leave": leave, "sunrise": sunrise, "sunset": sunset, "arrive_by": arrive_by,
    }


def add_times(rng, day, most):
    """Gives about half of the sights up to this many opening hours or start times."""
    minutes = range(minute_of(day["leave"]) - 60, minute_of(day["arrive_by"]))
    for sight in day["sights"]:
        if rng.random() < 0.35:
            ends = [clock(end) for end in sorted(rng.sample(minutes, 2 * rng.randint(0, most)))]
            sight["open"] = [f"{opens}-{closes}" for opens, closes in zip(ends[::2], ends[1::2])]
        if rng.random() < 0.25:
            sight["starts"] = [clock(start) for start in sorted(rng.sample(minutes, rng.randint(0, most)))]


def book(rng, roads, day, count):
    """Books this many sights, at times that can all be kept."""
    model = Model(roads, day)
    for sight in day["sights"]:
        if len(model.bookings) < count and not model.ruling_out(sight):
            trial = {**sight, "booked": clock(rng.choice(model.possible_starts(sight)))}
            if Model(roads, {**day, "sights": model.bookings + [trial]}).missed_booking() is None:
                sight.update(trial)
                model.bookings.append(sight)
    assert len(model.bookings) == count


def run(roads, day, exit_code=0):
    """Returns the plan, or the message if there's to be none."""
    with open("roads.csv", "w") as file:
        file.write("road,from,to,minutes,closed_to\n")
        for name, (ends, minutes, closed_to) in roads.items():
            file.write(f"{name},{ends[0]},{ends[1]},{minutes},{closed_to}\n")
    with open("day.json", "w") as file:
        json.dump(day, file)
    done = subprocess.run([os.environ["PROGRAM"], "roads.csv", "day.json"], capture_output=True, text=True)
    assert done.returncode == exit_code and not (exit_code and done.stdout), done
    return done.stderr if exit_code else done.stdout


def summary(stops):
    names = ", ".join(sight["name"] for sight in stops) or "no stops"
    return f"{sum(sight['rating'] for sight in stops)} ({names})"


def wait_for(sight, start, day):
    if sight["outdoor"] and start == day["sunrise"]:
        return "for daylight"
    return f"until {sight['name']} {'starts' if 'starts' in sight or 'booked' in sight else 'opens'}"


def follow_timetable(output, model):
    """Checks the rules against the printed timetable, and returns its stops and the other sights."""
    roads, day, stops = model.roads, model.day, []
    unvisited = {sight["name"]: sight for sight in day["sights"]}
    here, now = day["start"], day["leave"]
    set_off = re.match(r".*\n\n(\S{5})        Set off from (\S+), ([1-9]\d*) min later than (\S{5})\n", output)
    if set_off:
        assert set_off[2] == here and set_off[4] == now
        now = set_off[1]
        assert minute_of(now) == model.leave + int(set_off[3])
    delay, wait = minute_of(now) - model.leave, None
    for start, end, verb, rest in re.findall(r"^(\S{5})-(\S{5})  (\w+) (.*)$", output, re.M):
        assert start == now
        now, minutes = end, minute_of(end) - minute_of(start)
        if verb == "Drive":
            assert wait is None
            _, name, _, there = rest.split()
            ends, length, closed_to = roads[name]
            assert {here, there} == set(ends) and minutes == length and closed_to in ("", "bus")
            here = there
        elif verb == "Visit":
            sight = unvisited.pop(rest.split()[0])
            assert here == sight["place"] and minutes == sight["minutes"]
            assert not sight["outdoor"] or day["sunrise"] <= start < end <= day["sunset"]
            assert keeps_times(sight, minute_of(start))
            assert rest.endswith(", booked)") == ("booked" in sight)
            arrival, words = wait or (start, None)
            assert model.visit(sight, minute_of(arrival))[0] == minute_of(start)
            assert wait is None or words == wait_for(sight, start, day)
            wait = None
            stops.append(sight)
        else:
            assert verb == "Wait" and wait is None and minutes > 0
            wait = (start, rest)
    assert wait is None and not any("booked" in sight for sight in unvisited.values())
    assert here == day["lodging"] and now <= day["arrive_by"]
    assert delay == model.delay(stops)
    assert f"\n{now}        At the lodging in {here}," in output
    return stops, unvisited


def follow(output, roads, day):
    """Checks all the printed words, and returns the new and the old total."""
    model = Model(roads, day)
    stops, unvisited = follow_timetable(output, model)
    assert sorted(re.findall(r"^- (\w+) ", output, re.M)) == sorted(unvisited)
    new, old = map(int, re.findall(r"(?:this plan|planner): (\d+)", output))
    assert sum(sight["rating"] for sight in stops) == new >= old
    assert f"\nEnjoyment with this plan: {summary(stops)}\n" in output
    assert f"\nWith the old nearest-next planner: {summary(model.nearest_next())}\n" in output
    left_out = sorted(unvisited.values(), key=lambda sight: -sight["rating"])
    for line, sight in zip(re.findall(r"^- .*", output, re.M), left_out, strict=True):
        expected = f"- {sight['name']} (rated {sight['rating']}): {model.obstacle(stops, sight)}."
        assert line == expected, (line, expected)
    return new, old


WINTER = ("08:00", "11:10", "15:55", "20:00")
SUMMER = ("06:00", "02:55", "24:04", "25:00")


OBSTACLES = [
    "isn't in the road table",
    "no road in the table leads there",
    "every way there is closed",
    "even as the only stop",
    "at best, as the first stop",
    "at best, after",
]


def follow_small_days(rng):
    """The large days have few kinds of obstacle, so these have an island and an unknown place."""
    printed = ""
    for _ in range(40):
        roads = make_roads(rng, 3, 90)
        roads["Ferry"] = (("Isle", "Cape"), 5, "")
        roads["Track"] = (("P2-2", "Hut"), 5, "car")
        day = make_day(rng, 3, 10, 200, rng.choice([WINTER, SUMMER]))
        day["sights"][0]["place"] = rng.choice(["Isle", "Hut", "Nowhere"])
        output = run(roads, day)
        follow(output, roads, day)
        printed += output
    assert all(words in printed for words in OBSTACLES)


TIMED_WORDS = [
    " opens\n",
    " starts\n",
    ", booked)",
    "it's shut today",
    "fits its times.",
    "fits its times in daylight.",
    "even as the only stop, you would reach it ",
    "as the first stop, you would reach S",
    "can't be kept: every way there is closed",
    "can't be kept: no visit",
    "can't be kept: you would reach it ",
    "can't be kept: you would reach the lodging",
]


def follow_small_days_with_times(rng):
    """These have bookings at any time, so many have no plan."""
    printed = ""
    for _ in range(80):
        roads = make_roads(rng, 3, 60)
        roads["Track"] = (("P2-2", "Hut"), 5, "car")
        day = make_day(rng, 3, 10, 120, rng.choice([WINTER, SUMMER]))
        day["sights"][0]["place"] = "Hut"
        add_times(rng, day, 3)
        for sight in rng.sample(day["sights"], rng.randint(0, 2)):
            sight["booked"] = clock(rng.randint(minute_of(day["leave"]), minute_of(day["arrive_by"])))
        if missed := Model(roads, day).missed_booking():
            output = run(roads, day, exit_code=1)
            assert output == f"daylight: {missed}\n", (output, missed)
        else:
            output = run(roads, day)
            follow(output, roads, day)
        printed += output
    assert [words for words in TIMED_WORDS if words not in printed] == []


def follow_large_day(roads, day):
    began = time.monotonic()
    output = run(roads, day)
    seconds = time.monotonic() - began
    new, old = follow(output, roads, day)
    print(f"{len(day['sights'])} sights, {len(roads)} roads: {new} against {old}, in {seconds:.1f} s")
    assert new > old


def main():
    rng = random.Random(1)
    for side, longest_road, count, longest_visit, hours in [
        (8, 40, 30, 90, WINTER),
        (50, 6, 500, 90, WINTER),
        (20, 4, 200, 10, SUMMER),
    ]:
        roads = make_roads(rng, side, longest_road)
        follow_large_day(roads, make_day(rng, side, count, longest_visit, hours))
    follow_small_days(rng)

    for count, longest_visit, hours, most_times, bookings in [(30, 90, WINTER, 3, 2), (200, 10, SUMMER, 50, 10)]:
        roads = make_roads(rng, 12, 4)
        day = make_day(rng, 12, count, longest_visit, hours)
        add_times(rng, day, most_times)
        book(rng, roads, day, bookings)
        follow_large_day(roads, day)
    follow_small_days_with_times(rng)


if __name__ == "__main__":
    main()
