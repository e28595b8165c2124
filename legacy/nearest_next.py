"""The information desk's old planner, which always visits the nearest sight next.

Times are in minutes after midnight. Every road can be driven both ways.
"""

import heapq
from collections import defaultdict, namedtuple

Road = namedtuple("Road", "ends minutes closed_to")
Sight = namedtuple("Sight", "place minutes outdoor")
Day = namedtuple("Day", "start leave lodging arrive_by sunrise sunset sights")


class RoadMap:
    """The roads that are open to one vehicle."""

    def __init__(self, roads, vehicle):
        self.exits = defaultdict(list)
        for index, road in enumerate(roads):
            if vehicle not in road.closed_to:
                one, other = road.ends
                self.exits[one].append((other, road.minutes, index))
                self.exits[other].append((one, road.minutes, index))

    def _search(self, origin):
        """Returns the minutes to each place that can be reached, and the last hop to get there."""
        minutes, last_hop, queue = {origin: 0}, {}, [(0, origin)]
        while queue:
            so_far, place = heapq.heappop(queue)
            if so_far > minutes[place]:
                continue
            for neighbor, length, index in self.exits[place]:
                if neighbor not in minutes or so_far + length < minutes[neighbor]:
                    minutes[neighbor] = so_far + length
                    last_hop[neighbor] = (place, index)
                    heapq.heappush(queue, (so_far + length, neighbor))
        return minutes, last_hop

    def drive_times(self, places):
        """Returns times[origin][destination] between these places, or None where there's no way."""
        times = {}
        for origin in set(places):
            minutes, _ = self._search(origin)
            times[origin] = {place: minutes.get(place) for place in places}
        return times

    def route(self, origin, destination):
        """Returns the quickest drive as indexes into the road table, or None if there's no way."""
        minutes, last_hop = self._search(origin)
        if destination not in minutes:
            return None
        indexes, place = [], destination
        while place != origin:
            place, index = last_hop[place]
            indexes.append(index)
        return indexes[::-1]


def _end_of_visit(day, times, here, now, sight):
    """Returns when a visit would end if the visitor drove there now, or None if it doesn't fit."""
    there, onward = times[here][sight.place], times[sight.place][day.lodging]
    if there is None or onward is None:
        return None
    start = max(now + there, day.sunrise) if sight.outdoor else now + there
    end = start + sight.minutes
    if (sight.outdoor and end > day.sunset) or end + onward > day.arrive_by:
        return None
    return end


def plan(day, times):
    """Returns the indexes of the sights to visit, in order. A tie goes to the one listed first."""
    order, left = [], dict(enumerate(day.sights))
    here, now = day.start, day.leave
    while True:
        choices = [
            (times[here][sight.place], index, end)
            for index, sight in left.items()
            if (end := _end_of_visit(day, times, here, now, sight)) is not None
        ]
        if not choices:
            return order
        _, nearest, now = min(choices)
        here = left.pop(nearest).place
        order.append(nearest)
