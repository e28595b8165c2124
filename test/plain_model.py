"""What the program should say of a day by car. It shares no code with Stet or the old planner."""

from bisect import bisect_left
from collections import defaultdict, deque


def minute_of(text):
    return int(text[:2]) * 60 + int(text[3:])


def clock(minute):
    return f"{minute // 60:02}:{minute % 60:02}"


def has_times(sight):
    return not sight.keys().isdisjoint(["open", "starts", "booked"])


def keeps_times(sight, minute):
    start, end = clock(minute), clock(minute + sight["minutes"])
    return (
        start == sight.get("booked", start)
        and start in sight.get("starts", [start])
        and ("open" not in sight or any(span[:5] <= start and end <= span[6:] for span in sight["open"]))
    )


def exits_of(roads):
    exits = defaultdict(list)
    for (one, other), minutes, _ in roads:
        exits[one].append((other, minutes))
        exits[other].append((one, minutes))
    return exits


def quickest_from(origin, exits):
    best, changed = {origin: 0}, deque([origin])
    while changed:
        here = changed.popleft()
        for there, minutes in exits[here]:
            if there not in best or best[here] + minutes < best[there]:
                best[there] = best[here] + minutes
                changed.append(there)
    return best


class Model:
    def __init__(self, roads, day):
        self.roads, self.day = roads, day
        self.leave, self.sunrise, self.sunset, self.arrive_by = (
            minute_of(day[field]) for field in ("leave", "sunrise", "sunset", "arrive_by")
        )
        self.exits = exits_of(road for road in roads.values() if road[2] not in ("car", "all"))
        self.drives = {}
        self.starts = {sight["name"]: self.possible_starts(sight) for sight in day["sights"] if has_times(sight)}
        booked = [sight for sight in day["sights"] if "booked" in sight]
        self.bookings = sorted(booked, key=lambda sight: sight["booked"])

    def possible_starts(self, sight):
        return [
            start
            for start in range(48 * 60)
            if keeps_times(sight, start)
            and (not sight["outdoor"] or self.sunrise <= start <= self.sunset - sight["minutes"])
        ]

    def visit(self, sight, arrival):
        """Returns when a visit begins, and by how much it overruns."""
        if (starts := self.starts.get(sight["name"])) is not None:
            if arrival > starts[-1]:
                return arrival, arrival - starts[-1]
            return starts[bisect_left(starts, arrival)], 0
        if sight["outdoor"]:
            start = max(arrival, self.sunrise)
            return start, start + sight["minutes"] - self.sunset
        return arrival, 0

    def drives_from(self, place):
        if place not in self.drives:
            self.drives[place] = quickest_from(place, self.exits)
        return self.drives[place]

    def overrun(self, stops):
        """Returns the most that a stop overruns, the first that does so, and the minutes late."""
        here, now, most, worst = self.day["start"], self.leave, 0, None
        for sight in stops:
            start, over = self.visit(sight, now + self.drive(here, sight["place"]))
            here, now = sight["place"], start + sight["minutes"]
            if over > most:
                most, worst = over, sight
        return most, worst, max(now + self.drive(self.day["lodging"], here) - self.arrive_by, 0)

    def drive(self, one, other):
        """A road takes as long either way, so this uses a search from either end if there is one."""
        return self.drives[other][one] if other in self.drives else self.drives_from(one)[other]

    def minutes_over(self, stops):
        most, _, late = self.overrun(stops)
        return max(most, late)

    def timing(self, stops, delay):
        """Returns the minutes of waiting and the arrival at the lodging, or none if a stop is lost."""
        here, now, waits = self.day["start"], self.leave + delay, 0
        for sight in stops:
            arrival = now + self.drive(here, sight["place"])
            start, over = self.visit(sight, arrival)
            if over > 0:
                return None
            here, now, waits = sight["place"], start + sight["minutes"], waits + start - arrival
        return waits, now + self.drive(self.day["lodging"], here)

    def delay(self, stops):
        """Tries the sum of the waits, and then a minute less each time."""
        if not self.day.get("leave_later"):
            return 0
        waits, arrival = self.timing(stops, 0)
        return next(
            delay for delay in range(waits, -1, -1) if (later := self.timing(stops, delay)) and later[1] <= arrival
        )

    def fits_with_bookings(self, stops):
        names = {sight["name"] for sight in stops}
        return self.minutes_over(stops + [sight for sight in self.bookings if sight["name"] not in names]) == 0

    def missed_booking(self):
        for at, sight in enumerate(self.bookings):
            obstacle, stops = self.ruling_out(sight), self.bookings[: at + 1]
            if obstacle or self.minutes_over(stops) > 0:
                obstacle = obstacle or self.consequence(stops, sight)
                return f"the booking for {sight['name']} at {sight['booked']} can't be kept: {obstacle}"
        return None

    def nearest_next(self):
        stops, here = [], self.day["start"]
        left = [sight for sight in self.day["sights"] if not self.ruling_out(sight)]
        while fitting := [sight for sight in left if self.fits_with_bookings(stops + [sight])]:
            nearest = min(fitting, key=lambda sight: self.drives_from(here)[sight["place"]])
            left.remove(nearest)
            stops.append(nearest)
            here = nearest["place"]
        return stops

    def ruling_out(self, sight):
        if sight["place"] not in self.drives_from(self.day["start"]):
            return self.road_obstacle(sight["place"])
        if sight.get("open") == [] or sight.get("starts") == []:
            return "it's shut today"
        if self.starts.get(sight["name"]) == []:
            light = " in daylight" if self.possible_starts({**sight, "outdoor": False}) else ""
            return f"no visit of {sight['minutes']} min fits its times{light}"
        return None

    def obstacle(self, stops, sight):
        if obstacle := self.ruling_out(sight):
            return obstacle
        if self.minutes_over([sight]) > 0:
            return f"even as the only stop, {self.consequence([sight], sight)}"
        orders = [stops[:at] + [sight] + stops[at:] for at in range(len(stops) + 1)]
        at = min(range(len(orders)), key=lambda at: self.minutes_over(orders[at]))
        position = f"after {stops[at - 1]['name']}" if at else "as the first stop"
        consequence = self.consequence(orders[at], sight)
        return f"with the other stops in the same order, at best, {position}, {consequence}"

    def consequence(self, stops, added):
        most, worst, late = self.overrun(stops)
        assert most or late, f"{added['name']} would fit"
        effects = []
        if most:
            visit = "it" if worst is added else worst["name"]
            if has_times(worst):
                last = clock(self.starts[worst["name"]][-1])
                effects.append(f"you would reach {visit} {most} min after its last possible start ({last})")
            else:
                effects.append(f"{visit} would end {most} min after sunset")
        if late:
            effects.append(f"you would reach the lodging {late} min late")
        return ", and ".join(effects)

    def road_obstacle(self, place):
        start, roads = self.day["start"], self.roads.values()
        if not any(place in ends for ends, _, _ in roads):
            return f"{place} isn't in the road table"
        if place not in quickest_from(start, exits_of(roads)):
            return f"no road in the table leads there from {start}"
        near = self.drives_from(start).keys()
        far = quickest_from(place, exits_of(road for road in roads if near.isdisjoint(road[0]))).keys()
        return "every way there is closed to a car: " + ", ".join(
            f"road {name} between {ends[0]} and {ends[1]}"
            for name, (ends, _, _) in self.roads.items()
            if not near.isdisjoint(ends) and not far.isdisjoint(ends)
        )
