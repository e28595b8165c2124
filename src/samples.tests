// Roads and days for the tests of several modules.
import random
import ./clock { Minute }
import ./days { Day, Sight, Span }
import ./old_planner { OldPlanner }
import ./roads { Road, Vehicle }
import ./trips { Trip }

pub const example_roads: [u8] = embed "../examples/roads.csv"
pub const example_day: [u8] = embed "../examples/day.json"
pub const example_plan: [u8] = embed "../examples/plan.txt"

// From Town, a car has to go round by Falls to reach Beach, and can't reach Hut at all.
pub fn coast() -> List<Road> {
  [
    Road { name: "1", from: "Town", to: "Falls", minutes: 20 },
    Road { name: "2", from: "Falls", to: "Beach", minutes: 30 },
    Road { name: "F3", from: "Beach", to: "Town", minutes: 25, closed_to: [:car] },
    Road { name: "F4", from: "Beach", to: "Hut", minutes: 10, closed_to: [:car, :bus] },
  ]
}

// Returns the lines of a road table: the headings, and then a row for each road.
pub fn csv_lines(roads: [Road], column_order: [Size] = [0, 1, 2, 3, 4]) -> List<Text> {
  var rows: List<List<Text>> = [["road", "from", "to", "minutes", "closed_to"]]
  for road in roads {
    closed_to = road.closed_to.map(vehicle => vehicle.word).join(" ")
    rows.push([road.name, road.from, road.to, "{road.minutes}", closed_to])
  }

  rows.map(cells => column_order.map(column => cells[column]).join(","))
}

// A day by car from Town and back, from 09:00 to 18:00, which is light from 11:00 to 15:00.
pub fn winter_day(take sights: List<Sight>) -> Day {
  Day {
    vehicle: :car,
    start: "Town",
    leave: 540,
    lodging: "Town",
    arrive_by: 1080,
    sunrise: 660,
    sunset: 900,
    sights,
  }
}

pub fn outdoors(place: Str, minutes: u16, rating: u16) -> Sight {
  Sight { name: place, place, minutes, rating, outdoor: true }
}

pub fn museum(place: Str, minutes: u16, rating: u16) -> Sight {
  Sight { name: "{place} museum", place, minutes, rating, outdoor: false }
}

// Has closures, parallel roads, loops, ties, places that are cut off and days too short to use.
pub fn random_trip(seed: u64, sight_count: Size) -> (List<Road>, Day) {
  var rng = random.new(seed)
  last_place = rng.between(0, 7)
  var roads = List<Road>(), sights = List<Sight>()
  for number in 0..rng.between(1, 3 * last_place + 1) {
    roads.push(Road {
      name: "{number}",
      from: "P{rng.between(0, last_place)}",
      to: "P{rng.between(0, last_place)}",
      minutes: u16(5 * rng.below(16)),
      closed_to: rng.sample(Vehicle.all, rng.below(3)),
    })
  }

  for number in 0..sight_count {
    sights.push(Sight {
      name: "S{number}",
      place: "P{rng.between(0, last_place)}",
      minutes: u16(5 * rng.between(1, 24)),
      rating: u16(rng.between(1, 10)),
      outdoor: rng.chance(0.7),
    })
  }

  leave = 5 * rng.between(84, 144)
  sunrise = 5 * rng.between(96, 144)
  day = Day {
    vehicle: Vehicle.all[rng.below(Vehicle.all.size)],
    start: "P0",
    leave,
    lodging: "P{rng.between(0, last_place)}",
    arrive_by: leave + 5 * rng.below(130),
    sunrise,
    sunset: sunrise + 5 * rng.below(80),
    sights,
  }

  (roads, day)
}

// Returns rising times from 08:00 on. Most are a multiple of five minutes, so that they often tie
// with an arrival, and the others just miss.
fn random_times(count: Int, edit rng: random.Rng) -> List<Minute> {
  var times = List<Minute>(), now = 475
  for _ in 0..count {
    now += 5 * rng.between(1, 40)
    times.push(now + if rng.chance(0.1) { rng.between(-1, 1) } else { 0 })
  }

  times
}

// The same, but about half of the sights have opening hours, start times or both.
pub fn timed_trip(seed: u64, sight_count: Size) -> (List<Road>, Day) {
  (roads, plain) = random_trip(seed, sight_count)
  var day = plain, rng = random.new(~seed)
  for edit sight in day.sights {
    if rng.chance(0.4) {
      ends = random_times(2 * rng.below(4), edit rng)
      sight.open = List.filled_by(ends.size / 2, at => {
        Span { opens: ends[2 * at], closes: ends[2 * at + 1] }
      })
    }

    if rng.chance(0.3) { sight.starts = random_times(rng.below(7), edit rng) }
  }

  (roads, day)
}

// The same, with up to three bookings. Most are at a time that would suit the sight by itself.
pub fn booked_trip(seed: u64, sight_count: Size) -> (List<Road>, Day) {
  (roads, timed) = timed_trip(seed, sight_count)
  var day = timed, rng = random.new(seed +% 1)
  for _ in 0..rng.between(1, 3) {
    sight = rng.below(sight_count)
    for _ in 0..10 {
      time = Minute(day.leave + 5 * rng.between(0, (day.arrive_by - day.leave) / 5))
      if can_start(day, day.sights[sight], time) or rng.chance(0.02) {
        day.sights[sight].booked = time
        break
      }
    }
  }

  (roads, day)
}

// Many small sights fill the day in town, and four good ones are far away, so no small change leads
// from one good plan to another. Two more are rated highest, and are out of reach.
pub fn town_and_country(seed: u64, town_sights: Size) -> (List<Road>, Day) {
  var rng = random.new(seed), roads = coast()
  var sights = List.filled_by(town_sights, at => Sight { ..museum("Town", 30, 1), name: "T{at}" })
  if rng.chance(0.3) { sights[0].booked = 540 }
  for at in 0..4 {
    from: Text = if at == 0 { "Beach" } else { "P{rng.below(at)}" }
    roads.push(Road { name: "5", from, to: "P{at}", minutes: u16(rng.between(15, 70)) })
    var sight = museum("P{at}", u16(30 * rng.between(2, 8)), u16(rng.choice([10, 10, 20]) else 10))
    sight.outdoor = rng.chance(0.3)
    if rng.chance(0.3) { sight.starts = random_times(5, edit rng) }
    sights.push(sight)
  }

  sights.extend([museum("Hut", 5, 30), museum("Town", 541, 30)])
  rng.shuffle(edit sights)
  (roads, winter_day(sights))
}

// Has a test run on each kind of day.
pub fn each_trip(seed: u64, sight_count: Size) -> (List<Road>, Day) {
  each(
    random_trip(seed, sight_count),
    timed_trip(seed, sight_count),
    booked_trip(seed, sight_count),
  )
}

// A plain model of the drive times, which shares nothing with the Python.
pub fn quickest_drive(roads: [Road], vehicle: Vehicle?, from: Str, to: Str) -> Int? {
  var best = Map<Text, Int>()
  best[from] = 0
  for _ in roads {
    for road in roads {
      if vehicle is some(driven) and road.closed_to.has(driven) { continue }
      for (one, other) in [(road.from, road.to), (road.to, road.from)] {
        minutes = (best.get(one) else continue) + road.minutes
        edit known = best.get_or_insert(other, minutes)
        known = min(known, minutes)
      }
    }
  }

  best.get(to)
}

pub fn modeled_drives(roads: [Road], day: Day) -> List<List<Size?>> {
  points = day.sights.map(sight => sight.place) + [day.start, day.lodging]
  points.map(
    from => points.map(to => quickest_drive(roads, day.vehicle, from, to).map(n => Size(n)))
  )
}

pub fn trip_on(roads: [Road], day: Day) -> Trip {
  Trip.of(roads, day, OldPlanner.plan(roads, day).drive_minutes)
    else panic("the drive times are right")
}

// Returns the sights that can be reached, in a random order.
pub fn shuffled_sights(trip: Trip, seed: u64) -> List<Size> {
  var sights = List<Size>(), rng = random.new(seed)
  for sight in 0..trip.day.sights.size {
    if trip.can_reach(sight) { sights.push(sight) }
  }

  rng.shuffle(edit sights)
  sights
}

pub fn is_timed(sight: Sight) -> Bool {
  (sight.open, sight.starts, sight.booked) != (none, none, none)
}

// A plain model of a possible start.
pub fn can_start(day: Day, sight: Sight, start: Int) -> Bool {
  end = start + sight.minutes
  if sight.outdoor and not (day.sunrise <= start and end <= day.sunset) { return false }
  if sight.open is some(spans) and spans.all(span => start < span.opens or end > span.closes) {
    return false
  }

  if sight.starts is some(times) and times.all(time => time != start) { return false }
  sight.booked is none or sight.booked == Minute.of(start)
}

// A plain model of the rules for an order of stops, which waits a minute at a time.
pub fn fits(trip: Trip, stops: [Size], grace: Int = 0) -> Bool {
  var here = trip.start(), now: Int = trip.day.leave
  for stop in stops {
    sight = trip.day.sights[stop]
    now += trip.drive(here, stop)
    if is_timed(sight) {
      while not can_start(trip.day, sight, now) {
        if now > trip.day.arrive_by { return false }
        now += 1
      }
    } else {
      while sight.outdoor and now < trip.day.sunrise { now += 1 }
      if sight.outdoor and now + sight.minutes > trip.day.sunset + grace { return false }
    }

    now += sight.minutes
    here = stop
  }

  now + trip.drive(here, trip.lodging()) <= trip.day.arrive_by + grace
}

// The fewest minutes by which both the sunset and the lodging's hour would have to be put back for
// the stops to fit.
pub fn minutes_short(trip: Trip, stops: [Size]) -> Int {
  var minutes = 0
  while not fits(trip, stops, minutes) { minutes += 1 }
  minutes
}

// Returns the booked sights that aren't among these stops, by time and then as they're listed.
pub fn bookings_left(day: Day, stops: [Size]) -> List<Size> {
  var left = List<(Int, Size)>()
  for index, sight in day.sights {
    if sight.booked is some(time) and not stops.has(index) { left.push((time, index)) }
  }

  left.sorted().map(((_, index)) => index)
}

// Says whether the stops fit the day when every other booking follows them.
pub fn fits_with_bookings(trip: Trip, stops: [Size]) -> Bool {
  all = stops + bookings_left(trip.day, stops)
  all.all(stop => trip.can_reach(stop)) and fits(trip, all)
}

// The nearest-next rule as NOTES.md words it, on the plain model's drive times.
pub fn nearest_next(roads: [Road], day: Day) -> List<Size> {
  trip = Trip.of(roads, day, modeled_drives(roads, day)) else panic("the drive times are right")
  var order = List<Size>()
  if not trip.can_reach(trip.lodging()) { return order }
  loop {
    here = order.last() else trip.start()
    var nearest: Size? = none
    for sight in 0..day.sights.size {
      if order.has(sight) or not fits_with_bookings(trip, order + [sight]) { continue }
      if nearest is some(other) and trip.drive(here, other) <= trip.drive(here, sight) { continue }
      nearest = sight
    }

    order.push(nearest else return order)
  }
}

// Sights that differ only in name can stand in for each other.
fn are_twins(one: Sight, other: Sight) -> Bool { Sight { ..one, name: other.name } == other }

// Tries every order that begins with these stops, and returns the best (enjoyment, -driving) of
// those that have every booking. If none has, the enjoyment is -1.
pub fn best_possible(trip: Trip, stops: [Size], sights: [Size]) -> (Int, Int) {
  points = [trip.start()] + stops + [trip.lodging()]
  var driving = 0
  for at in 1..points.size { driving += trip.drive(points[at - 1], points[at]) }
  var best = (stops.sum(stop => Int(trip.day.sights[stop].rating)), -driving)
  if not bookings_left(trip.day, stops).is_empty() { best = (-1, 0) }
  left = sights.filter(sight => not stops.has(sight))
  for at, sight in left {
    if left[..at].any(tried => are_twins(trip.day.sights[tried], trip.day.sights[sight])) {
      continue
    }

    if not fits(trip, stops + [sight]) { continue }
    found = best_possible(trip, stops + [sight], sights)
    if found > best { best = found }
  }

  best
}
