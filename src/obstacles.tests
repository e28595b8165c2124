import ./clock { Minute, minute_count }
import ./days { Day, Sight, Span }
import ./drawn { drawn_trip, shuffled_sights }
import ./models { can_start, fits, is_timed, minutes_short, quickest_drive }
import ./overruns { LateVisit }
import ./roads { Road }
import ./samples { coast, museum, outdoors, trip_on, winter_day }

// Finds the obstacle to adding the last sight, when the others are visited in the order given.
fn obstacle_to_last(sights: List<Sight>, roads: List<Road> = coast()) -> Obstacle? {
  stops = List.filled_by(sights.size - 1, index => Size(index))
  find(trip_on(roads, winter_day(sights)), stops, stops.size)
}

fn dark(sight: Size, minutes: Int) -> Overrun {
  Overrun { worst_visit: LateVisit { sight, minutes }, lodging: 0 }
}

test "a place may be unknown, or on an island" {
  expect obstacle_to_last([outdoors("Fals", 10, 1)]) == :excluded(:not_in_table)
  roads = coast() + [Road { name: "9", from: "Isle", to: "Cape", minutes: 5, closed_to: [:car] }]
  expect obstacle_to_last([outdoors("Isle", 10, 1)], roads) == :excluded(:not_linked)
}

test "a closed road is blamed only if there's no way around it" {
  expect obstacle_to_last([outdoors("Hut", 10, 1)]) == :excluded(:closed([coast()[3]]))
}

test "a sight may not fit even by itself" {
  expect obstacle_to_last([outdoors("Falls", 240, 1)]) is none
  expect obstacle_to_last([outdoors("Falls", 241, 1)]) == :out_of_reach(dark(0, 1))
  expect obstacle_to_last([museum("Beach", 441, 1)])
    == :out_of_reach(Overrun { worst_visit: none, lodging: 1 })
}

test "a sight may push another one into the dark" {
  sights = [outdoors("Falls", 100, 1), outdoors("Beach", 100, 1), outdoors("Town", 30, 1)]
  expect obstacle_to_last(sights) == :no_room(0, dark(1, 40))
}

test "the closest fit is the one that's reported" {
  sights = [outdoors("Falls", 240, 1), museum("Falls", 170, 1)]
  expect obstacle_to_last(sights) == :no_room(1, Overrun { worst_visit: none, lodging: 10 })
}

fn tour(place: Str, minutes: u16, starts: List<Minute>) -> Sight {
  Sight { ..museum(place, minutes, 1), starts }
}

test "a sight with no possible start gets the first reason that applies, after the roads'" {
  night = Sight { ..outdoors("Falls", 60, 1), open: [Span { opens: 841, closes: 1000 }] }
  expect obstacle_to_last([night]) == :excluded(:no_start_in_daylight)
  expect obstacle_to_last([Sight { ..night, starts: [941] }]) == :excluded(:no_start)
  expect obstacle_to_last([each(Sight { ..night, starts: [] }, Sight { ..night, open: [] })])
    == :excluded(:shut)
  expect obstacle_to_last([tour("Hut", 10, [])]) == :excluded(:closed([coast()[3]]))
}

test "a stop that's reached after its last possible start is timed from its arrival" {
  expect obstacle_to_last([tour("Beach", 441, [500, 580])]) == :out_of_reach(Overrun {
    worst_visit: LateVisit { sight: 0, minutes: 10, last_start: 580 },
    lodging: 1,
  })
}

test "of two stops that overrun by as much, the earlier is named" {
  sights = [tour("Town", 60, [540]), tour("Town", 60, [600]), tour("Town", 5, [540])]
  expect obstacle_to_last(sights) == :no_room(0, Overrun {
    worst_visit: LateVisit { sight: 0, minutes: 5, last_start: 540 },
    lodging: 0,
  })
}

// Says whether the stops fit once the day is longer by the overrun, less these minutes.
fn fits_with(roads: [Road], day: Day, stops: [Size], overrun: Overrun, less: (Int, Int)) -> Bool {
  longer = Day {
    ..day,
    sunset: day.sunset + (overrun.worst_visit?.minutes else 0) - less.0,
    arrive_by: day.arrive_by + overrun.lodging - less.1,
  }

  fits(trip_on(roads, longer), stops)
}

fn expect_exact(roads: [Road], day: Day, stops: [Size], overrun: Overrun) {
  expect fits_with(roads, day, stops, overrun, (0, 0))
  expect overrun.worst_visit is none or not fits_with(roads, day, stops, overrun, (1, 0))
  expect overrun.lodging == 0 or not fits_with(roads, day, stops, overrun, (0, 1))
}

test "each obstacle is real, to the minute and to the road" (seed: u64) {
  trip = drawn_trip(:plain, seed, 6)
  (roads, day) = (trip.roads, trip.day)
  var stops = List<Size>()
  for index, sight in day.sights {
    orders = List.filled_by(stops.size + 1, at => stops[..at] + [index] + stops[at..])
    match find(trip, stops, index) {
      none => stops = orders.first_where(order => fits(trip, order)) else panic("one fits")
      some(:excluded(:not_in_table)) =>
        expect roads.all(road => not [road.from, road.to].has(sight.place))
      some(:excluded(:not_linked)) =>
        expect quickest_drive(roads, none, day.start, sight.place) is none
      some(:excluded(:closed(barriers))) => {
        expect barriers.all(road => road.closed_to.has(day.vehicle))
        expect quickest_drive(roads, none, day.start, sight.place) is not none
        others = roads.filter(road => not barriers.has(road))
        expect quickest_drive(others, none, day.start, sight.place) is none
        expect barriers.all(road => {
          quickest_drive(others + [road], none, day.start, sight.place) is not none
        })
      }
      some(:excluded(:shut | :no_start | :no_start_in_daylight)) =>
        panic("these sights have no times")
      some(:out_of_reach(overrun)) => {
        expect not orders.any(order => fits(trip, order))
        expect_exact(roads, day, [index], overrun)
      }
      some(:no_room(at, overrun)) => {
        expect fits(trip, [index]) and not orders.any(order => fits(trip, order))
        expect_exact(roads, day, orders[at], overrun)
        expect orders.find_min_by(order => minutes_short(trip, order)) == at
      }
    }
  }
}

fn possible_starts(day: Day, sight: Sight) -> List<Minute> {
  List.filled_by(minute_count, start => Minute(start)).filter(start => can_start(day, sight, start))
}

// A plain model of an overrun. A stop with times overruns by how long after its last possible start
// it's reached, and any other outdoor stop by how long after sunset it ends.
fn modeled_overrun(trip: Trip, stops: [Size]) -> Overrun {
  var here = trip.start(), now: Int = trip.day.leave, visits = List<LateVisit>()
  for stop in stops {
    sight = trip.day.sights[stop]
    now += trip.drive(here, stop)
    if is_timed(sight) {
      possible = possible_starts(trip.day, sight)
      last = possible.last() else panic("each stop has a possible start")
      visits.push(LateVisit { sight: stop, minutes: now - last, last_start: last })
      if possible.first_where(start => start >= now) is some(start) { now = start }
    } else if sight.outdoor {
      now = max(now, trip.day.sunrise)
      visits.push(LateVisit { sight: stop, minutes: now + sight.minutes - trip.day.sunset })
    }

    now += sight.minutes
    here = stop
  }

  Overrun {
    worst_visit: visits
      .filter(visit => visit.minutes > 0)
      .sorted_by(visit => -visit.minutes)
      .first(),
    lodging: max(now + trip.drive(here, trip.lodging()) - trip.day.arrive_by, 0),
  }
}

fn modeled_obstacle(trip: Trip, stops: [Size], index: Size) -> Obstacle? {
  sight = trip.day.sights[index]
  if sight.open?.size == 0 or sight.starts?.size == 0 { return :excluded(:shut) }
  if is_timed(sight) and possible_starts(trip.day, sight).is_empty() {
    in_the_dark = possible_starts(trip.day, Sight { ..sight, outdoor: false })
    return :excluded(if in_the_dark.is_empty() { :no_start } else { :no_start_in_daylight })
  }

  if not fits(trip, [index]) { return :out_of_reach(modeled_overrun(trip, [index])) }
  orders = List.filled_by(stops.size + 1, at => stops[..at] + [index] + stops[at..])
  if orders.any(order => fits(trip, order)) { return none }
  overruns = orders.map(order => modeled_overrun(trip, order))
  at = try overruns.find_min_by(each => max(each.worst_visit?.minutes else 0, each.lodging))
  :no_room(at, overruns[at])
}

test "on a day with times, each obstacle is the plain model's" (seed: u64) {
  trip = drawn_trip(:timed, seed, 8)
  var stops = List<Size>()
  for sight in shuffled_sights(trip, seed) {
    expect find(trip, stops, sight) == modeled_obstacle(trip, stops, sight)
    orders = List.filled_by(stops.size + 1, at => stops[..at] + [sight] + stops[at..])
    stops = orders.first_where(order => fits(trip, order)) else continue
  }
}
