"""The information desk's old planner, which always visits the nearest sight next.

Times are in minutes after midnight. Every road can be driven both ways.
"""

import heapq
from bisect import bisect_left
from collections import defaultdict, namedtuple

Road = namedtuple("Road", "ends minutes closed_to")
# `open` has pairs of an opening and a closing time. None in the last three fields allows any time.
Sight = namedtuple("Sight", "place minutes outdoor open starts booked", defaults=[None] * 3)
Day = namedtuple("Day", "start leave lodging arrive_by sunrise sunset sights")


class RoadMap:
    """The roads that are open to one vehicle."""

    def __init__(self, roads, vehicle):
        self.exits = defaultdict(list)
        for index, road in enumerate(roads):
            if vehicle not in road.closed_to:
                one, other = road.ends
                self.exits[one].append((other, road.minutes, index))
                self.exits[other].append((one, road.minutes, index))

    def _search(self, origin):
        """Returns the minutes to each place that can be reached, and the last hop to get there."""
        minutes, last_hop, queue = {origin: 0}, {}, [(0, origin)]
        while queue:
            so_far, place = heapq.heappop(queue)
            if so_far > minutes[place]:
                continue
            for neighbor, length, index in self.exits[place]:
                if neighbor not in minutes or so_far + length < minutes[neighbor]:
                    minutes[neighbor] = so_far + length
                    last_hop[neighbor] = (place, index)
                    heapq.heappush(queue, (so_far + length, neighbor))
        return minutes, last_hop

    def drive_times(self, places):
        """Returns times[origin][destination] between these places, or None where there's no way."""
        times = {}
        for origin in set(places):
            minutes, _ = self._search(origin)
            times[origin] = {place: minutes.get(place) for place in places}
        return times

    def route(self, origin, destination):
        """Returns the quickest drive as indexes into the road table, or None if there's no way."""
        minutes, last_hop = self._search(origin)
        if destination not in minutes:
            return None
        indexes, place = [], destination
        while place != origin:
            place, index = last_hop[place]
            indexes.append(index)
        return indexes[::-1]


def _possible_starts(day, sight):
    """Returns, in order, the minutes at which a visit could begin."""
    first, last = (day.sunrise, day.sunset) if sight.outdoor else (day.leave, day.arrive_by)
    starts = set(range(first, last - sight.minutes + 1))
    if sight.open is not None:
        spans = (range(opens, closes - sight.minutes + 1) for opens, closes in sight.open)
        starts &= set().union(*spans)
    if sight.starts is not None:
        starts &= set(sight.starts)
    if sight.booked is not None:
        starts &= {sight.booked}
    return sorted(starts)


def _end_of_visit(day, times, here, now, sight, starts):
    """Returns when a visit would end if the visitor drove there now, or None if it doesn't fit."""
    there, onward = times[here][sight.place], times[sight.place][day.lodging]
    if there is None or onward is None or not starts or now + there > starts[-1]:
        return None
    end = starts[bisect_left(starts, now + there)] + sight.minutes
    return end if end + onward <= day.arrive_by else None


def _keeps_bookings(day, times, starts, last, now, bookings):
    """Says whether all the other bookings, and the lodging, can be kept after a visit ends now."""
    here = day.sights[last].place
    for index in bookings:
        if index != last:
            now = _end_of_visit(day, times, here, now, day.sights[index], starts[index])
            if now is None:
                return False
            here = day.sights[index].place
    return True


def plan(day, times):
    """Returns the indexes of the sights to visit, in order. A tie goes to the one listed first."""
    order, left = [], dict(enumerate(day.sights))
    here, now = day.start, day.leave
    starts = [_possible_starts(day, sight) for sight in day.sights]
    while True:
        choices = [
            (times[here][sight.place], index, end)
            for index, sight in left.items()
            if (end := _end_of_visit(day, times, here, now, sight, starts[index])) is not None
        ]
        bookings = [index for index, sight in left.items() if sight.booked is not None]
        bookings.sort(key=lambda index: left[index].booked)
        for _, nearest, end in sorted(choices):
            if _keeps_bookings(day, times, starts, nearest, end, bookings):
                break
        else:
            return order
        here, now = left.pop(nearest).place, end
        order.append(nearest)
