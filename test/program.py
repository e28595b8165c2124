"""Runs the built program, $PROGRAM, for the scripts here, and checks what it prints by the plain model."""

import json
import os
import re
import subprocess

from plain_model import Model, keeps_times, minute_of


def run(roads, day, exit_code=0):
    """Returns the plan, or the message if there's to be none."""
    with open("roads.csv", "w") as file:
        file.write("road,from,to,minutes,closed_to\n")
        for name, (ends, minutes, closed_to) in roads.items():
            file.write(f"{name},{ends[0]},{ends[1]},{minutes},{closed_to}\n")
    with open("day.json", "w") as file:
        json.dump(day, file)
    done = subprocess.run([os.environ["PROGRAM"], "roads.csv", "day.json"], capture_output=True, text=True)
    assert done.returncode == exit_code and not (exit_code and done.stdout), done
    return done.stderr if exit_code else done.stdout


def summary(stops):
    names = ", ".join(sight["name"] for sight in stops) or "no stops"
    return f"{sum(sight['rating'] for sight in stops)} ({names})"


def wait_for(sight, start, day):
    if sight["outdoor"] and start == day["sunrise"]:
        return "for daylight"
    return f"until {sight['name']} {'starts' if 'starts' in sight or 'booked' in sight else 'opens'}"


def follow_timetable(output, model):
    """Checks the rules against the printed timetable, and returns its stops and the other sights."""
    roads, day, stops = model.roads, model.day, []
    unvisited = {sight["name"]: sight for sight in day["sights"]}
    here, now = day["start"], day["leave"]
    set_off = re.match(r".*\n\n(\S{5})        Set off from (\S+), ([1-9]\d*) min later than (\S{5})\n", output)
    if set_off:
        assert set_off[2] == here and set_off[4] == now
        now = set_off[1]
        assert minute_of(now) == model.leave + int(set_off[3])
    delay, wait = minute_of(now) - model.leave, None
    for start, end, verb, rest in re.findall(r"^(\S{5})-(\S{5})  (\w+) (.*)$", output, re.M):
        assert start == now
        now, minutes = end, minute_of(end) - minute_of(start)
        if verb == "Drive":
            assert wait is None
            _, name, _, there = rest.split()
            ends, length, closed_to = roads[name]
            assert {here, there} == set(ends) and minutes == length and closed_to in ("", "bus")
            here = there
        elif verb == "Visit":
            sight = unvisited.pop(rest.split()[0])
            assert here == sight["place"] and minutes == sight["minutes"]
            assert not sight["outdoor"] or day["sunrise"] <= start < end <= day["sunset"]
            assert keeps_times(sight, minute_of(start))
            assert rest.endswith(", booked)") == ("booked" in sight)
            arrival, words = wait or (start, None)
            assert model.visit(sight, minute_of(arrival))[0] == minute_of(start)
            assert wait is None or words == wait_for(sight, start, day)
            wait = None
            stops.append(sight)
        else:
            assert verb == "Wait" and wait is None and minutes > 0
            wait = (start, rest)
    assert wait is None and not any("booked" in sight for sight in unvisited.values())
    assert here == day["lodging"] and now <= day["arrive_by"]
    assert delay == model.delay(stops)
    assert f"\n{now}        At the lodging in {here}," in output
    return stops, unvisited


def follow(output, roads, day):
    """Checks all the printed words, and returns the new and the old total."""
    model = Model(roads, day)
    stops, unvisited = follow_timetable(output, model)
    assert sorted(re.findall(r"^- (\w+) ", output, re.M)) == sorted(unvisited)
    new, old = map(int, re.findall(r"(?:this plan|planner): (\d+)", output))
    assert sum(sight["rating"] for sight in stops) == new >= old
    assert f"\nEnjoyment with this plan: {summary(stops)}\n" in output
    assert f"\nWith the old nearest-next planner: {summary(model.nearest_next())}\n" in output
    left_out = sorted(unvisited.values(), key=lambda sight: -sight["rating"])
    for line, sight in zip(re.findall(r"^- .*", output, re.M), left_out, strict=True):
        expected = f"- {sight['name']} (rated {sight['rating']}): {model.obstacle(stops, sight)}."
        assert line == expected, (line, expected)
    return new, old
