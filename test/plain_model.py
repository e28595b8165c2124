"""What the program should say of a day by car. It shares no code with Stet or the old planner."""

from collections import defaultdict, deque


def minute_of(text):
    return int(text[:2]) * 60 + int(text[3:])


def exits_of(roads):
    exits = defaultdict(list)
    for (one, other), minutes, _ in roads:
        exits[one].append((other, minutes))
        exits[other].append((one, minutes))
    return exits


def quickest_from(origin, exits):
    best, changed = {origin: 0}, deque([origin])
    while changed:
        here = changed.popleft()
        for there, minutes in exits[here]:
            if there not in best or best[here] + minutes < best[there]:
                best[there] = best[here] + minutes
                changed.append(there)
    return best


class Model:
    def __init__(self, roads, day):
        self.roads, self.day = roads, day
        self.leave, self.sunrise, self.sunset, self.arrive_by = (
            minute_of(day[field]) for field in ("leave", "sunrise", "sunset", "arrive_by")
        )
        self.exits = exits_of(road for road in roads.values() if road[2] not in ("car", "all"))
        self.drives = {}

    def drives_from(self, place):
        if place not in self.drives:
            self.drives[place] = quickest_from(place, self.exits)
        return self.drives[place]

    def overrun(self, stops):
        """Returns the minutes past sunset, the sight that runs that late, and the minutes late."""
        here, now, dark, darkest = self.day["start"], self.leave, 0, None
        for sight in stops:
            now += self.drive(here, sight["place"])
            if sight["outdoor"]:
                now = max(now, self.sunrise)
            here, now = sight["place"], now + sight["minutes"]
            if sight["outdoor"] and now - self.sunset > dark:
                dark, darkest = now - self.sunset, sight
        return dark, darkest, max(now + self.drive(self.day["lodging"], here) - self.arrive_by, 0)

    def drive(self, one, other):
        """A road takes as long either way, so this uses a search from either end if there is one."""
        return self.drives[other][one] if other in self.drives else self.drives_from(one)[other]

    def minutes_over(self, stops):
        dark, _, late = self.overrun(stops)
        return max(dark, late)

    def nearest_next(self):
        stops, here = [], self.day["start"]
        left = [sight for sight in self.day["sights"] if sight["place"] in self.drives_from(here)]
        while fitting := [sight for sight in left if self.minutes_over(stops + [sight]) == 0]:
            nearest = min(fitting, key=lambda sight: self.drives_from(here)[sight["place"]])
            left.remove(nearest)
            stops.append(nearest)
            here = nearest["place"]
        return stops

    def obstacle(self, stops, sight):
        if sight["place"] not in self.drives_from(self.day["start"]):
            return self.road_obstacle(sight["place"])
        if self.minutes_over([sight]) > 0:
            return f"even as the only stop, {self.consequence([sight], sight)}"
        orders = [stops[:at] + [sight] + stops[at:] for at in range(len(stops) + 1)]
        at = min(range(len(orders)), key=lambda at: self.minutes_over(orders[at]))
        position = f"after {stops[at - 1]['name']}" if at else "as the first stop"
        consequence = self.consequence(orders[at], sight)
        return f"with the other stops in the same order, at best, {position}, {consequence}"

    def consequence(self, stops, added):
        dark, darkest, late = self.overrun(stops)
        assert dark or late, f"{added['name']} would fit"
        effects = []
        if dark:
            visit = "it" if darkest is added else darkest["name"]
            effects.append(f"{visit} would end {dark} min after sunset")
        if late:
            effects.append(f"you would reach the lodging {late} min late")
        return ", and ".join(effects)

    def road_obstacle(self, place):
        start, roads = self.day["start"], self.roads.values()
        if not any(place in ends for ends, _, _ in roads):
            return f"{place} isn't in the road table"
        if place not in quickest_from(start, exits_of(roads)):
            return f"no road in the table leads there from {start}"
        near = self.drives_from(start).keys()
        far = quickest_from(place, exits_of(road for road in roads if near.isdisjoint(road[0]))).keys()
        return "every way there is closed to a car: " + ", ".join(
            f"road {name} between {ends[0]} and {ends[1]}"
            for name, (ends, _, _) in self.roads.items()
            if not near.isdisjoint(ends) and not far.isdisjoint(ends)
        )
