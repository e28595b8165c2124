// Says what keeps a sight out of a tour.
import ./roads { Road }
import ./trips { Trip }

pub type Obstacle =
  | not_in_table                // No road touches its place.
  | not_linked                  // No road would lead there even if all were open.
  | closed(List<Road>)          // Every way there uses one of these roads.
  | out_of_reach(Overrun)       // It doesn't fit even as the only stop.
  | no_room(at: Size, Overrun)  // It comes closest to fitting as this stop of the tour.

// How far an order of stops is from fitting the day.
pub data Overrun {
  // The last outdoor visit, if it ends after sunset.
  in_the_dark: DarkVisit?,
  minutes_late: Int,
}

pub data DarkVisit { sight: Size, minutes: Int }

fn Overrun.worst(self) -> Int { max(@in_the_dark?.minutes else 0, @minutes_late) }

// This is what the obstacle has to mean, if it's given for leaving the sight out of these stops.
pub spec fn Obstacle.is_true_of(self, trip: Trip, stops: [Size], sight: Size) -> Bool {
  is_reached = trip.minutes(trip.day.sights.size, sight) is not none
  match self {
    :not_in_table | :not_linked | :closed(_) => not is_reached
    :out_of_reach(overrun) =>
      is_reached and trip.minutes_over([sight]) > 0 and overrun.is_true_of(trip, [sight])
    :no_room(at, overrun) => is_reached
      and trip.minutes_over([sight]) == 0
      and at <= stops.size
      and overrun.is_true_of(trip, inserted(stops, sight, at))
      and every other in 0..=stops.size {
        0
          < trip.minutes_over(inserted(stops, sight, at))
          <= trip.minutes_over(inserted(stops, sight, other))
      }
  }
}

spec fn Overrun.is_true_of(self, trip: Trip, stops: [Size]) -> Bool {
  @minutes_late == trip.minutes_late(stops) and is_darkest(@in_the_dark, trip, stops)
}

spec fn is_darkest(visit: DarkVisit?, trip: Trip, stops: [Size]) -> Bool {
  dark = visit else return trip.minutes_in_the_dark(stops) == 0
  0 < dark.minutes == trip.minutes_in_the_dark(stops)
    and trip.is_outdoors(dark.sight)
    and any at, stop in stops {
      stop == dark.sight and trip.end_of(stops[..at + 1]) == trip.day.sunset + dark.minutes
    }
}

pub spec fn inserted(stops: [Size], sight: Size, at: Int) -> [Size] {
  if 0 <= at <= stops.size { stops[..at] + [sight] + stops[at..] } else { stops }
}

// Returns none if nothing keeps the sight from being inserted among these stops.
pub fn find(trip: Trip, stops: [Size], sight: Size) -> Obstacle? {
  claim if result is some(obstacle) { obstacle.is_true_of(trip, stops, sight) }
  claim if result is none {
    any at in 0..=stops.size { trip.minutes_over(inserted(stops, sight, at)) == 0 }
  }

  if not trip.can_reach(sight) { return road_obstacle(trip, trip.place(sight)) }
  alone = overrun(trip, [sight])
  if alone.worst() > 0 { return :out_of_reach(alone) }

  var tries = List<Overrun>()
  for at in 0..=stops.size {
    invariant tries.size == at
    invariant every done, tried in tries { tried.is_true_of(trip, inserted(stops, sight, done)) }

    tries.push(overrun(trip, stops[..at] + [sight] + stops[at..]))
  }

  closest = tries.find_min_by(tried => tried.worst()) else panic("there's at least one position")
  if tries[closest].worst() == 0 { none } else { :no_room(closest, tries[closest]) }
}

fn overrun(trip: Trip, stops: [Size]) -> Overrun {
  claim result.is_true_of(trip, stops)

  var here = trip.start(), now: Int = trip.day.leave, in_the_dark: DarkVisit? = none
  for at, stop in stops {
    invariant here == trip.last_point(stops[..at]) and now == trip.end_of(stops[..at])
    invariant is_darkest(in_the_dark, trip, stops[..at])
    invariant in_the_dark is none or trip.day.sunset + trip.minutes_in_the_dark(stops[..at]) <= now

    prove stops[..at + 1][..at] == stops[..at]
    sight = trip.day.sights[stop]
    now = trip.visit_start(stop, now + trip.drive(here, stop)) + sight.minutes
    if sight.outdoor and now > trip.day.sunset {
      in_the_dark = DarkVisit { sight: stop, minutes: now - trip.day.sunset }
    }

    here = stop
  }

  arrival = now + trip.drive(here, trip.lodging())
  Overrun { in_the_dark, minutes_late: max(arrival - trip.day.arrive_by, 0) }
}

// Blames only the roads that lead from where the vehicle can go toward the place, and not a closed
// road that it could drive around.
fn road_obstacle(trip: Trip, place: Str) -> Obstacle {
  claim result is :not_in_table | :not_linked | :closed(_)

  roads = trip.roads
  if not roads.any(road => road.touches(place)) { return :not_in_table }
  near = linked_to(trip.day.start, roads, road => not road.closed_to.has(trip.day.vehicle))
  if near.has(place) {
    panic("the old planner finds a drive wherever open roads lead")
  }

  far = linked_to(place, roads, road => not near.has(road.from) and not near.has(road.to))
  barriers = roads.filter(road => far.has(road.from) != far.has(road.to))
  if barriers.is_empty() { :not_linked } else { :closed(barriers) }
}

fn linked_to(origin: Str, roads: [Road], is_usable: fn(Road) -> Bool) -> Set<Text> {
  var neighbors = Map<Text, List<Text>>()
  for road in roads {
    if not is_usable(road) { continue }
    neighbors.get_or_insert(road.from, []).push(road.to)
    neighbors.get_or_insert(road.to, []).push(road.from)
  }

  var found = Set<Text>(), waiting: List<Text> = [origin]
  while waiting.pop() is some(place) {
    if found.add(place) and neighbors.get(place) is some(next) { waiting.extend(next) }
  }

  found
}
