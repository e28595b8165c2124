// Slow, plain models of the rules, which the tests of several modules compare the code with.
import ./clock { Minute }
import ./days { Day, Sight }
import ./roads { Road, Vehicle }
import ./trips { Trip }

// A plain model of the drive times, which shares nothing with the Python.
pub fn quickest_drive(roads: [Road], vehicle: Vehicle?, from: Str, to: Str) -> Int? {
  var best = Map<Text, Int>()
  best[from] = 0
  for _ in roads {
    for road in roads {
      if vehicle is some(driven) and road.closed_to.has(driven) { continue }
      for (one, other) in [(road.from, road.to), (road.to, road.from)] {
        minutes = (best.get(one) else continue) + road.minutes
        edit known = best.get_or_insert(other, minutes)
        known = min(known, minutes)
      }
    }
  }

  best.get(to)
}

pub fn modeled_drives(roads: [Road], day: Day) -> List<List<Size?>> {
  points = day.sights.map(sight => sight.place) + [day.start, day.lodging]
  points.map(
    from => points.map(to => quickest_drive(roads, day.vehicle, from, to).map(n => Size(n)))
  )
}

pub fn is_timed(sight: Sight) -> Bool {
  (sight.open, sight.starts, sight.booked) != (none, none, none)
}

// A plain model of a possible start.
pub fn can_start(day: Day, sight: Sight, start: Int) -> Bool {
  end = start + sight.minutes
  if sight.outdoor and not (day.sunrise <= start and end <= day.sunset) { return false }
  if sight.open is some(spans) and spans.all(span => start < span.opens or end > span.closes) {
    return false
  }

  if sight.starts is some(times) and times.all(time => time != start) { return false }
  sight.booked is none or sight.booked == Minute.of(start)
}

// A plain model of the rules for an order of stops, which waits a minute at a time.
pub fn fits(trip: Trip, stops: [Size], grace: Int = 0) -> Bool {
  var here = trip.start(), now: Int = trip.day.leave
  for stop in stops {
    sight = trip.day.sights[stop]
    now += trip.drive(here, stop)
    if is_timed(sight) {
      while not can_start(trip.day, sight, now) {
        if now > trip.day.arrive_by { return false }
        now += 1
      }
    } else {
      while sight.outdoor and now < trip.day.sunrise { now += 1 }
      if sight.outdoor and now + sight.minutes > trip.day.sunset + grace { return false }
    }

    now += sight.minutes
    here = stop
  }

  now + trip.drive(here, trip.lodging()) <= trip.day.arrive_by + grace
}

// The fewest minutes by which both the sunset and the lodging's hour would have to be put back for
// the stops to fit.
pub fn minutes_short(trip: Trip, stops: [Size]) -> Int {
  var minutes = 0
  while not fits(trip, stops, minutes) { minutes += 1 }
  minutes
}

// Returns the booked sights that aren't among these stops, by time and then as they're listed.
pub fn bookings_left(day: Day, stops: [Size]) -> List<Size> {
  var left = List<(Int, Size)>()
  for index, sight in day.sights {
    if sight.booked is some(time) and not stops.has(index) { left.push((time, index)) }
  }

  left.sorted().map(((_, index)) => index)
}

// Says whether the stops fit the day when every other booking follows them.
pub fn fits_with_bookings(trip: Trip, stops: [Size]) -> Bool {
  all = stops + bookings_left(trip.day, stops)
  all.all(stop => trip.can_reach(stop)) and fits(trip, all)
}

// The nearest-next rule as NOTES.md words it, on the plain model's drive times.
pub fn nearest_next(roads: [Road], day: Day) -> List<Size> {
  trip = Trip.of(roads, day, modeled_drives(roads, day)) else panic("the drive times are right")
  var order = List<Size>()
  if not trip.can_reach(trip.lodging()) { return order }
  loop {
    here = order.last() else trip.start()
    var nearest: Size? = none
    for sight in 0..day.sights.size {
      if order.has(sight) or not fits_with_bookings(trip, order + [sight]) { continue }
      if nearest is some(other) and trip.drive(here, other) <= trip.drive(here, sight) { continue }
      nearest = sight
    }

    order.push(nearest else return order)
  }
}

// Sights that differ only in name can stand in for each other.
fn are_twins(one: Sight, other: Sight) -> Bool { Sight { ..one, name: other.name } == other }

// Tries every order that begins with these stops, and returns the best (enjoyment, -driving) of
// those that have every booking. If none has, the enjoyment is -1.
pub fn best_possible(trip: Trip, stops: [Size], sights: [Size]) -> (Int, Int) {
  points = [trip.start()] + stops + [trip.lodging()]
  var driving = 0
  for at in 1..points.size { driving += trip.drive(points[at - 1], points[at]) }
  var best = (stops.sum(stop => Int(trip.day.sights[stop].rating)), -driving)
  if not bookings_left(trip.day, stops).is_empty() { best = (-1, 0) }
  left = sights.filter(sight => not stops.has(sight))
  for at, sight in left {
    if left[..at].any(tried => are_twins(trip.day.sights[tried], trip.day.sights[sight])) {
      continue
    }

    if not fits(trip, stops + [sight]) { continue }
    found = best_possible(trip, stops + [sight], sights)
    if found > best { best = found }
  }

  best
}
