"""Draws roads and days for the scripts here."""

from plain_model import Model, clock, minute_of

# The hours of a day: leave, sunrise, sunset and arrive_by.
WINTER = ("08:00", "11:10", "15:55", "20:00")
SUMMER = ("06:00", "02:55", "24:04", "25:00")


def make_roads(rng, side, longest):
    """Returns a square grid as {name: (ends, minutes, closed_to)}, with the first row open."""
    roads = {}
    for y in range(side):
        for x in range(side):
            for to_x, to_y in [(x + 1, y), (x, y + 1)]:
                if to_x < side and to_y < side:
                    closed_to = rng.choice(["car", "all", "bus"] + [""] * 7) if to_y else ""
                    ends = (f"P{x}-{y}", f"P{to_x}-{to_y}")
                    roads[f"R{len(roads)}"] = (ends, rng.randint(1, longest), closed_to)
    return roads


def make_day(rng, side, count, longest, hours):
    leave, sunrise, sunset, arrive_by = hours
    sights = [
        {
            "name": f"S{number}",
            "place": f"P{rng.randrange(side)}-{rng.randrange(side)}",
            "minutes": rng.randint(longest // 4 + 1, longest),
            "rating": rng.randint(1, 10),
            "outdoor": rng.random() < 0.7,
        }
        for number in range(count)
    ]
    return {
        "vehicle": "car", "start": "P0-0", "lodging": f"P{side - 1}-0", "sights": sights,
        "leave": leave, "sunrise": sunrise, "sunset": sunset, "arrive_by": arrive_by,
    }


def add_times(rng, day, most):
    """Gives about half of the sights up to this many opening hours or start times."""
    minutes = range(minute_of(day["leave"]) - 60, minute_of(day["arrive_by"]))
    for sight in day["sights"]:
        if rng.random() < 0.35:
            ends = [clock(end) for end in sorted(rng.sample(minutes, 2 * rng.randint(0, most)))]
            sight["open"] = [f"{opens}-{closes}" for opens, closes in zip(ends[::2], ends[1::2])]
        if rng.random() < 0.25:
            sight["starts"] = [clock(start) for start in sorted(rng.sample(minutes, rng.randint(0, most)))]


def book(rng, roads, day, count):
    """Books this many sights, at times that can all be kept."""
    model = Model(roads, day)
    for sight in day["sights"]:
        if len(model.bookings) < count and not model.ruling_out(sight):
            trial = {**sight, "booked": clock(rng.choice(model.possible_starts(sight)))}
            if Model(roads, {**day, "sights": model.bookings + [trial]}).missed_booking() is None:
                sight.update(trial)
                model.bookings.append(sight)
    assert len(model.bookings) == count
