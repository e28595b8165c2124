// Says what rules a sight out of the day, whatever the other stops are: the roads or its own times.
import ./clock { minute_count }
import ./days { Day, Sight }
import ./roads { Road, open_roads }
import ./routes { Route, is_linked, linked_to }
import ./starts { is_possible_start }
import ./trips { Trip, place_of }

pub type Exclusion =
  | not_in_table          // No road touches its place.
  | not_linked            // No road would lead there even if all were open.
  | closed(List<Road>)    // Every way there uses one of these roads.
  | shut                  // Its opening hours or its start times are empty.
  | no_start              // No visit fits its times, even in the dark.
  | no_start_in_daylight  // Each visit that fits its times is partly in the dark.

// Neither the roads nor its own times rule the sight out.
pub spec fn could_visit(trip: Trip, sight: Size) -> Bool {
  trip.minutes(trip.day.sights.size, sight) is not none
    and trip.day.sights.get(sight) is some(listed)
    and not has_no_start(trip.day, listed)
}

pub spec fn Exclusion.is_true_of(self, trip: Trip, sight: Size) -> Bool {
  listed = trip.day.sights.get(sight) else return false
  if trip.minutes(trip.day.sights.size, sight) is none {
    return @is_true_of_roads(trip.roads, trip.day, place_of(trip.day, sight))
  }

  has_no_start(trip.day, listed) and @is_true_of_times(listed)
}

spec fn Exclusion.is_true_of_roads(self, roads: [Road], day: Day, place: Str) -> Bool {
  is_in_table = any road in roads { road.from == place or road.to == place }
  open = open_roads(roads, day.vehicle)
  match self {
    :not_in_table => not is_in_table
    :not_linked => is_in_table and not is_linked(roads, day.start, place)
    :closed(barriers) => is_linked(roads, day.start, place)
      and (every route: Route {
        if route.leads(roads, day.start, place) {
          any road in route.roads { barriers.has(road) }
        }
      })
      and every road in barriers {
        roads.has(road)
          and road.closed_to.has(day.vehicle)
          and is_linked(open, day.start, road.from) != is_linked(open, day.start, road.to)
      }
    else => false
  }
}

spec fn has_no_start(day: Day, sight: Sight) -> Bool {
  sight.has_times() and every start in 0..minute_count { not is_possible_start(day, sight, start) }
}

spec fn Exclusion.is_true_of_times(self, sight: Sight) -> Bool {
  is_shut = (sight.open is some(spans) and spans.size == 0)
    or (sight.starts is some(times) and times.size == 0)
  fits_in_the_dark = any start in 0..minute_count { sight.is_within_times(start) }
  match self {
    :shut => is_shut
    :no_start => not is_shut and not fits_in_the_dark
    :no_start_in_daylight => fits_in_the_dark
    else => false
  }
}

// Returns what would keep the sight out wherever the visitor was, and whenever they set off.
pub fn find(trip: Trip, sight: Size) -> Exclusion? {
  require sight < trip.day.sights.size
  claim if result is some(exclusion) {
    exclusion.is_true_of(trip, sight)
  } else {
    could_visit(trip, sight)
  }

  if not trip.can_reach(sight) {
    return road_exclusion(trip.roads, trip.day, trip.place(sight))
  }

  listed = trip.day.sights[sight]
  if not listed.has_times() or trip.last_start(sight) is not none { return none }
  if listed.open == some([]) or listed.starts == some([]) { return :shut }
  for start in 0..minute_count {
    if listed.times_allow(start) { return :no_start_in_daylight }
  }

  :no_start
}

// Blames only the roads that lead from where the vehicle can go toward the place, and not a closed
// road that it could drive around.
fn road_exclusion(roads: [Road], day: Day, place: Str) -> Exclusion {
  spec open = open_roads(roads, day.vehicle)
  proved require not is_linked(open, day.start, place)
  claim result.is_true_of_roads(roads, day, place)

  if not roads.any(road => road.touches(place)) { return :not_in_table }
  near = linked_to(roads.filter(road => not road.closed_to.has(day.vehicle)), day.start)
  beyond = roads.filter(road => not near.has(road.from) and not near.has(road.to))
  far = linked_to(beyond, place)
  barriers = roads.filter(road => far.has(road.from) != far.has(road.to))

  // The start is near, the place is far, and nothing is both.
  proof routes.links_to_itself(open, day.start)
  proof routes.links_to_itself(beyond, place)
  prove every other in far { not near.has(other) } by {
    routes.ends_on_a_road(beyond, place, other)
  }

  // So a barrier has just one end near, and if it were open, the other end would be near too.
  prove every road in barriers { near.has(road.from) != near.has(road.to) }
  prove every road in barriers { road.closed_to.has(day.vehicle) } by {
    if open.has(road) { routes.links_both_ends(open, day.start, road) }
  }

  // Any one barrier would complete a way there.
  prove every road in barriers { is_linked(roads, day.start, place) } by {
    routes.links_to_itself(roads, day.start)
    routes.links_together(
      roads,
      day.start,
      open,
      day.start,
      if near.has(road.from) { road.from } else { road.to },
    )
    routes.links_both_ends(roads, day.start, road)
    routes.links_together(
      roads,
      day.start,
      beyond,
      place,
      if far.has(road.from) { road.from } else { road.to },
    )
  }

  // And no way there avoids them all.
  prove every route: Route {
    if route.leads(roads, day.start, place) {
      any road in route.roads { barriers.has(road) }
    }
  } by {
    routes.crosses_the_border(roads, far, route, day.start, place)
  }

  if barriers.is_empty() { :not_linked } else { :closed(barriers) }
}
