// Says what keeps a sight out of a tour.
import ./clock { Minute, minute_count }
import ./days { Day, Sight }
import ./roads { Road, open_roads }
import ./routes { Route, is_linked, linked_to }
import ./starts { is_last_start, is_possible_start }
import ./trips { Trip, place_of }

pub type Obstacle =
  | not_in_table                // No road touches its place.
  | not_linked                  // No road would lead there even if all were open.
  | closed(List<Road>)          // Every way there uses one of these roads.
  | shut                        // Its opening hours or its start times are empty.
  | no_start                    // No visit fits its times, even in the dark.
  | no_start_in_daylight        // Each visit that fits its times is partly in the dark.
  | out_of_reach(Overrun)       // It doesn't fit even as the only stop.
  | no_room(at: Size, Overrun)  // It comes closest to fitting as this stop of the tour.
  | after_bookings(Overrun)     // It's booked, and doesn't fit after the earlier bookings.

// How far an order of stops is from fitting the day.
pub data Overrun {
  // The visit that overruns most, if any does, and the earliest of those that tie.
  visit: LateVisit?,
  minutes_late: Int,
}

// The minutes are past `last_start` for a sight that has times, and past sunset for any other.
pub data LateVisit { sight: Size, minutes: Int, last_start: Minute? = none }

fn Overrun.worst(self) -> Int { max(@visit?.minutes else 0, @minutes_late) }

// This is what the obstacle has to mean, if it's given for leaving the sight out of these stops.
pub spec fn Obstacle.is_true_of(self, trip: Trip, stops: [Size], sight: Size) -> Bool {
  match self {
    :not_in_table | :not_linked | :closed(_) | :shut | :no_start | :no_start_in_daylight =>
      @rules_out(trip, sight)
    :out_of_reach(overrun) => could_visit(trip, sight)
      and trip.minutes_over([sight]) > 0
      and overrun.is_true_of(trip, [sight])
    :no_room(at, overrun) => could_visit(trip, sight)
      and trip.minutes_over([sight]) == 0
      and at <= stops.size
      and overrun.is_true_of(trip, inserted(stops, sight, at))
      and every other in 0..=stops.size {
        0
          < trip.minutes_over(inserted(stops, sight, at))
          <= trip.minutes_over(inserted(stops, sight, other))
      }
    :after_bookings(_) => false
  }
}

// This is what it has to mean, if it's given for a booking that can't follow these stops.
pub spec fn Obstacle.keeps_from_following(self, trip: Trip, stops: [Size], sight: Size) -> Bool {
  match self {
    :after_bookings(overrun) => could_visit(trip, sight)
      and trip.minutes_over(stops + [sight]) > 0
      and overrun.is_true_of(trip, stops + [sight])
    else => @rules_out(trip, sight)
  }
}

// Neither the roads nor its own times rule the sight out.
spec fn could_visit(trip: Trip, sight: Size) -> Bool {
  trip.minutes(trip.day.sights.size, sight) is not none
    and trip.day.sights.get(sight) is some(listed)
    and not has_no_start(trip.day, listed)
}

spec fn Obstacle.rules_out(self, trip: Trip, sight: Size) -> Bool {
  listed = trip.day.sights.get(sight) else return false
  if trip.minutes(trip.day.sights.size, sight) is none {
    return @is_true_of_roads(trip.roads, trip.day, place_of(trip.day, sight))
  }

  has_no_start(trip.day, listed) and @is_true_of_times(listed)
}

spec fn Obstacle.is_true_of_roads(self, roads: [Road], day: Day, place: Str) -> Bool {
  is_in_table = any road in roads { road.from == place or road.to == place }
  open = open_roads(roads, day.vehicle)
  match self {
    :not_in_table => not is_in_table
    :not_linked => is_in_table and not is_linked(roads, day.start, place)
    :closed(barriers) => is_linked(roads, day.start, place)
      and (every route: Route {
        if route.leads(roads, day.start, place) {
          any road in route.roads { barriers.has(road) }
        }
      })
      and every road in barriers {
        roads.has(road)
          and road.closed_to.has(day.vehicle)
          and is_linked(open, day.start, road.from) != is_linked(open, day.start, road.to)
      }
    else => false
  }
}

spec fn has_no_start(day: Day, sight: Sight) -> Bool {
  sight.has_times() and every start in 0..minute_count { not is_possible_start(day, sight, start) }
}

spec fn Obstacle.is_true_of_times(self, sight: Sight) -> Bool {
  is_shut = (sight.open is some(spans) and spans.size == 0)
    or (sight.starts is some(times) and times.size == 0)
  fits_in_the_dark = any start in 0..minute_count { sight.is_within_times(start) }
  match self {
    :shut => is_shut
    :no_start => not is_shut and not fits_in_the_dark
    :no_start_in_daylight => fits_in_the_dark
    else => false
  }
}

spec fn Overrun.is_true_of(self, trip: Trip, stops: [Size]) -> Bool {
  @minutes_late == trip.minutes_late(stops) and is_worst(@visit, trip, stops)
}

spec fn is_worst(visit: LateVisit?, trip: Trip, stops: [Size]) -> Bool {
  late = visit else return trip.worst_overrun(stops) == 0
  0 < late.minutes == trip.worst_overrun(stops)
    and trip.day.sights.get(late.sight) is some(sight)
    and is_last_start(trip.day, sight, late.last_start)
    and any at, stop in stops {
      stop == late.sight
        and trip.worst_overrun(stops[..at]) < late.minutes == trip.last_overrun(stops[..at + 1])
    }
}

pub spec fn inserted(stops: [Size], sight: Size, at: Int) -> [Size] {
  if 0 <= at <= stops.size { stops[..at] + [sight] + stops[at..] } else { stops }
}

// Returns none if nothing keeps the sight from being inserted among these stops.
pub fn find(trip: Trip, stops: [Size], sight: Size) -> Obstacle? {
  claim if result is some(obstacle) { obstacle.is_true_of(trip, stops, sight) }
  claim if result is none {
    any at in 0..=stops.size { trip.minutes_over(inserted(stops, sight, at)) == 0 }
  }

  if ruling_out(trip, sight) is some(obstacle) { return obstacle }
  alone = overrun(trip, [sight])
  if alone.worst() > 0 { return :out_of_reach(alone) }

  var tries = List<Overrun>()
  for at in 0..=stops.size {
    invariant tries.size == at
    invariant every done, tried in tries { tried.is_true_of(trip, inserted(stops, sight, done)) }

    tries.push(overrun(trip, stops[..at] + [sight] + stops[at..]))
  }

  closest = tries.find_min_by(tried => tried.worst()) else panic("there's at least one position")
  if tries[closest].worst() == 0 { none } else { :no_room(closest, tries[closest]) }
}

// Returns none if a booked sight can follow the earlier ones, and the lodging be reached after it.
pub fn find_as_last(trip: Trip, stops: [Size], sight: Size) -> Obstacle? {
  claim if result is some(obstacle) {
    obstacle.keeps_from_following(trip, stops, sight)
  } else {
    could_visit(trip, sight) and trip.minutes_over(stops + [sight]) == 0
  }

  if ruling_out(trip, sight) is some(obstacle) { return obstacle }
  found = overrun(trip, stops + [sight])
  if found.worst() == 0 { none } else { :after_bookings(found) }
}

// Returns what would keep the sight out wherever the visitor was, and whenever they set off.
fn ruling_out(trip: Trip, sight: Size) -> Obstacle? {
  require sight < trip.day.sights.size
  claim if result is some(obstacle) {
    obstacle.rules_out(trip, sight)
  } else {
    could_visit(trip, sight)
  }

  if not trip.can_reach(sight) {
    return road_obstacle(trip.roads, trip.day, trip.place(sight))
  }

  listed = trip.day.sights[sight]
  if not listed.has_times() or trip.last_start(sight) is not none { return none }
  if listed.open == some([]) or listed.starts == some([]) { return :shut }
  for start in 0..minute_count {
    if listed.times_allow(start) { return :no_start_in_daylight }
  }

  :no_start
}

fn overrun(trip: Trip, stops: [Size]) -> Overrun {
  claim result.is_true_of(trip, stops)

  var here = trip.start(), now: Int = trip.day.leave, visit: LateVisit? = none
  for at, stop in stops {
    invariant here == trip.last_point(stops[..at]) and now == trip.end_of(stops[..at])
    invariant is_worst(visit, trip, stops[..at])

    start = trip.visit_start(stop, now + trip.drive(here, stop))
    minutes = trip.overrun_at(stop, start)
    if minutes > (visit?.minutes else 0) {
      visit = LateVisit { sight: stop, minutes, last_start: trip.last_start(stop) }
    }

    now = start + trip.day.sights[stop].minutes
    here = stop
  }

  arrival = now + trip.drive(here, trip.lodging())
  Overrun { visit, minutes_late: max(arrival - trip.day.arrive_by, 0) }
}

// Blames only the roads that lead from where the vehicle can go toward the place, and not a closed
// road that it could drive around.
fn road_obstacle(roads: [Road], day: Day, place: Str) -> Obstacle {
  spec open = open_roads(roads, day.vehicle)
  proved require not is_linked(open, day.start, place)
  claim result.is_true_of_roads(roads, day, place)

  if not roads.any(road => road.touches(place)) { return :not_in_table }
  near = linked_to(roads.filter(road => not road.closed_to.has(day.vehicle)), day.start)
  beyond = roads.filter(road => not near.has(road.from) and not near.has(road.to))
  far = linked_to(beyond, place)
  barriers = roads.filter(road => far.has(road.from) != far.has(road.to))

  // The start is near, the place is far, and nothing is both.
  proof routes.links_to_itself(open, day.start)
  proof routes.links_to_itself(beyond, place)
  prove every other in far { not near.has(other) } by {
    routes.ends_on_a_road(beyond, place, other)
  }

  // So a barrier has just one end near, and if it were open, the other end would be near too.
  prove every road in barriers { near.has(road.from) != near.has(road.to) }
  prove every road in barriers { road.closed_to.has(day.vehicle) } by {
    if open.has(road) { routes.links_both_ends(open, day.start, road) }
  }

  // Any one barrier would complete a way there.
  prove every road in barriers { is_linked(roads, day.start, place) } by {
    routes.links_to_itself(roads, day.start)
    routes.links_together(
      roads,
      day.start,
      open,
      day.start,
      if near.has(road.from) { road.from } else { road.to },
    )
    routes.links_both_ends(roads, day.start, road)
    routes.links_together(
      roads,
      day.start,
      beyond,
      place,
      if far.has(road.from) { road.from } else { road.to },
    )
  }

  // And no way there avoids them all.
  prove every route: Route {
    if route.leads(roads, day.start, place) {
      any road in route.roads { barriers.has(road) }
    }
  } by {
    routes.crosses_the_border(roads, far, route, day.start, place)
  }

  if barriers.is_empty() { :not_linked } else { :closed(barriers) }
}
