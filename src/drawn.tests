// Roads and days that are drawn from a seed, for the tests of several modules.
import random
import ./clock { Minute }
import ./days { Day, Sight, Span }
import ./models { can_start }
import ./roads { Road, Vehicle }
import ./samples { coast, museum, trip_on, winter_day }
import ./trips { Trip }

// Has closures, parallel roads, loops, ties, places that are cut off and days too short to use.
pub fn random_day(seed: u64, sight_count: Size) -> (List<Road>, Day) {
  var rng = random.new(seed)
  last_place = rng.between(0, 7)
  var roads = List<Road>(), sights = List<Sight>()
  for number in 0..rng.between(1, 3 * last_place + 1) {
    roads.push(Road {
      name: "{number}",
      from: "P{rng.between(0, last_place)}",
      to: "P{rng.between(0, last_place)}",
      minutes: u16(5 * rng.below(16)),
      closed_to: rng.sample(Vehicle.all, rng.below(3)),
    })
  }

  for number in 0..sight_count {
    sights.push(Sight {
      name: "S{number}",
      place: "P{rng.between(0, last_place)}",
      minutes: u16(5 * rng.between(1, 24)),
      rating: u16(rng.between(1, 10)),
      outdoor: rng.chance(0.7),
    })
  }

  leave = 5 * rng.between(84, 144)
  sunrise = 5 * rng.between(96, 144)
  day = Day {
    vehicle: Vehicle.all[rng.below(Vehicle.all.size)],
    start: "P0",
    leave,
    lodging: "P{rng.between(0, last_place)}",
    arrive_by: leave + 5 * rng.below(130),
    sunrise,
    sunset: sunrise + 5 * rng.below(80),
    sights,
  }

  (roads, day)
}

// Returns rising times from 08:00 on. Most are a multiple of five minutes, so that they often tie
// with an arrival, and the others just miss.
fn random_times(count: Int, edit rng: random.Rng) -> List<Minute> {
  var times = List<Minute>(), now = 475
  for _ in 0..count {
    now += 5 * rng.between(1, 40)
    times.push(now + if rng.chance(0.1) { rng.between(-1, 1) } else { 0 })
  }

  times
}

// The same, but about half of the sights have opening hours, start times or both.
pub fn timed_day(seed: u64, sight_count: Size) -> (List<Road>, Day) {
  (roads, plain) = random_day(seed, sight_count)
  var day = plain, rng = random.new(~seed)
  for edit sight in day.sights {
    if rng.chance(0.4) {
      ends = random_times(2 * rng.below(4), edit rng)
      sight.open = List.filled_by(ends.size / 2, at => {
        Span { opens: ends[2 * at], closes: ends[2 * at + 1] }
      })
    }

    if rng.chance(0.3) { sight.starts = random_times(rng.below(7), edit rng) }
  }

  (roads, day)
}

// The same, with up to three bookings. Most are at a time that would suit the sight by itself.
pub fn booked_day(seed: u64, sight_count: Size) -> (List<Road>, Day) {
  (roads, timed) = timed_day(seed, sight_count)
  var day = timed, rng = random.new(seed +% 1)
  for _ in 0..rng.between(1, 3) {
    sight = rng.below(sight_count)
    for _ in 0..10 {
      time = Minute(day.leave + 5 * rng.between(0, (day.arrive_by - day.leave) / 5))
      if can_start(day, day.sights[sight], time) or rng.chance(0.02) {
        day.sights[sight].booked = time
        break
      }
    }
  }

  (roads, day)
}

// Many small sights fill the day in town, and four good ones are far away, so no small change leads
// from one good plan to another. Two more are rated highest, and are out of reach.
pub fn town_and_country(seed: u64, town_sights: Size) -> (List<Road>, Day) {
  var rng = random.new(seed), roads = coast()
  var sights = List.filled_by(town_sights, at => Sight { ..museum("Town", 30, 1), name: "T{at}" })
  if rng.chance(0.3) { sights[0].booked = 540 }
  for at in 0..4 {
    from: Text = if at == 0 { "Beach" } else { "P{rng.below(at)}" }
    roads.push(Road { name: "5", from, to: "P{at}", minutes: u16(rng.between(15, 70)) })
    var sight = museum("P{at}", u16(30 * rng.between(2, 8)), u16(rng.choice([10, 10, 20]) else 10))
    sight.outdoor = rng.chance(0.3)
    if rng.chance(0.3) { sight.starts = random_times(5, edit rng) }
    sights.push(sight)
  }

  sights.extend([museum("Hut", 5, 30), museum("Town", 541, 30)])
  rng.shuffle(edit sights)
  (roads, winter_day(sights))
}

pub type Kind = plain | timed | booked

fn day_of(kind: Kind, seed: u64, sight_count: Size) -> (List<Road>, Day) {
  match kind {
    :plain => random_day(seed, sight_count)
    :timed => timed_day(seed, sight_count)
    :booked => booked_day(seed, sight_count)
  }
}

// Has a test run on each kind of day.
pub fn each_day(seed: u64, sight_count: Size) -> (List<Road>, Day) {
  day_of(each(Kind.all), seed, sight_count)
}

// Returns none if the lodging is cut off, since no order of stops can be timed then.
pub fn trip_if_linked(kind: Kind, seed: u64, sight_count: Size) -> Trip? {
  (roads, day) = day_of(kind, seed, sight_count)
  trip = trip_on(roads, day)
  if trip.can_reach(trip.lodging()) { trip } else { none }
}

// Returns the first trip, from this seed on, whose lodging isn't cut off.
pub fn drawn_trip(kind: Kind, seed: u64, sight_count: Size) -> Trip {
  trip_if_linked(kind, seed, sight_count) else drawn_trip(kind, seed +% 1, sight_count)
}

// Has a test run on each kind of trip.
pub fn each_trip(seed: u64, sight_count: Size) -> Trip {
  drawn_trip(each(Kind.all), seed, sight_count)
}

// Returns the sights that can be reached, in a random order.
pub fn shuffled_sights(trip: Trip, seed: u64) -> List<Size> {
  var sights = List<Size>(), rng = random.new(seed)
  for sight in 0..trip.day.sights.size {
    if trip.can_reach(sight) { sights.push(sight) }
  }

  rng.shuffle(edit sights)
  sights
}
