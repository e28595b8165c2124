"""The Python side of old_planner.stet, which translates to and from the old planner's records."""

import nearest_next
from stet import Answer


def road_map(roads, vehicle):
    table = [nearest_next.Road((road.from_, road.to), road.minutes, road.closed_to) for road in roads]
    return nearest_next.RoadMap(table, vehicle)


def old_sight(sight):
    spans = None if sight.open is None else [(span.opens, span.closes) for span in sight.open]
    return nearest_next.Sight(sight.place, sight.minutes, sight.outdoor, spans, sight.starts, sight.booked)


def plan(roads, day):
    points = [sight.place for sight in day.sights] + [day.start, day.lodging]
    times = road_map(roads, day.vehicle).drive_times(points)
    old_day = nearest_next.Day(
        start=day.start,
        leave=day.leave,
        lodging=day.lodging,
        arrive_by=day.arrive_by,
        sunrise=day.sunrise,
        sunset=day.sunset,
        sights=[old_sight(sight) for sight in day.sights],
    )
    return Answer(
        drive_minutes=[[times[origin][destination] for destination in points] for origin in points],
        order=nearest_next.plan(old_day, times),
    )


def routes(roads, vehicle, legs):
    open_roads = road_map(roads, vehicle)
    return [open_roads.route(origin, destination) for origin, destination in legs]
