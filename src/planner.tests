import random
import ./days { Sight }
import ./drawn { drawn_trip, each_trip, random_day, shuffled_sights, town_and_country }
import ./models { best_possible, fits, modeled_drives, quickest_drive }
import ./old_planner { Answer }
import ./samples { coast, museum, outdoors, trip_on, winter_day }

fn beach_day() -> Day {
  winter_day([outdoors("Beach", 60, 5), outdoors("Hut", 10, 9)])
}

test "the old planner's stops become steps, road by road" {
  expect plan(coast(), beach_day()).nearest_next.steps == [
    Step { action: :drive(0), from: "Town", to: "Falls", start: 540, end: 560 },
    Step { action: :drive(1), from: "Falls", to: "Beach", start: 560, end: 590 },
    Step { action: :visit(0), from: "Beach", to: "Beach", start: 660, end: 720 },
    Step { action: :drive(1), from: "Beach", to: "Falls", start: 720, end: 750 },
    Step { action: :drive(0), from: "Falls", to: "Town", start: 750, end: 770 },
  ]
}

test "there's no plan if the lodging is cut off or too far" {
  expect plan(coast(), Day { ..beach_day(), lodging: "Hut" }) fails NoPlan.cut_off
  expect plan(coast(), Day {
    ..beach_day(),
    lodging: "Beach",
    arrive_by: 589,
  }) fails NoPlan.too_far(590)

  expect plan(coast(), Day {
    ..beach_day(),
    lodging: "Beach",
    arrive_by: 590,
  }).nearest_next.steps.size == 2
}

test "Python can't add a stop that is repeated, cut off or unknown" {
  honest = OldPlanner.plan(coast(), beach_day())
  order = each<List<Size>>([0, 0], [1], [2], [99])
  OldPlanner.plan.answer_next(Answer { ..honest, order })
  expect plan(coast(), beach_day()) fails FailedCheck {}
}

test "Python can't skip a booking, or add a stop that makes the visitor late for it" {
  day = winter_day([Sight { ..outdoors("Beach", 60, 5), booked: 700 }, outdoors("Falls", 11, 1)])
  honest = OldPlanner.plan(coast(), day)
  expect honest.order == [0, 1]
  OldPlanner.plan.answer_next(Answer { ..honest, order: each<List<Size>>([], [1], [1, 0]) })
  expect plan(coast(), day) fails FailedCheck {}
}

test "Python can't take a closed road, even with drive times to match" {
  OldPlanner.plan.answer_next(Answer {
    ..OldPlanner.plan(coast(), Day { ..beach_day(), vehicle: :bus }),
    order: [0],
  })

  expect plan(coast(), beach_day()) fails FailedCheck {}
}

test "Python can't take a closed road that's just as quick as the open ones" {
  roads = coast() + [Road { name: "F5", from: "Town", to: "Beach", minutes: 50, closed_to: [:car] }]
  OldPlanner.routes.answer_next([some([4]), some([4])])
  expect plan(roads, beach_day()) fails FailedCheck {}
}

test "drive times that are wrong or missing are refused" {
  var answer = OldPlanner.plan(coast(), beach_day())
  match each(0..4) {
    0 => answer.drive_minutes[2][0] = 49
    1 => answer.drive_minutes[0][3] = none
    2 => answer.drive_minutes[1].clear()
    else => answer.drive_minutes.clear()
  }

  OldPlanner.plan.answer_next(answer)
  expect plan(coast(), beach_day()) fails FailedCheck {}
}

// Has Python give this time for the drive between two points, in both directions.
fn misreport(roads: [Road], day: Day, one: Size, other: Size, minutes: Size?) {
  var answer = OldPlanner.plan(roads, day)
  answer.drive_minutes[one][other] = minutes
  answer.drive_minutes[other][one] = minutes
  OldPlanner.plan.answer_next(Answer { ..answer, order: [] })
}

test "Python's word isn't enough to say that there's no plan" {
  day = Day { ..winter_day([]), lodging: "Beach" }
  misreport(coast(), day, 0, 1, each<Size?>(none, 600))
  expect plan(coast(), day) fails FailedCheck {}
}

test "a wrong time for a drive that no plan takes can't become an obstacle" {
  day = winter_day([outdoors("Beach", 60, 5)])
  misreport(coast(), day, 0, 1, each<Size?>(600, none, 1 << 56))
  expect plan(coast(), day) fails FailedCheck {}
}

test "any one drive time that's wrong is refused" (seed: u64, one: u8, other: u8, minutes: Size?) {
  (roads, day) = random_day(seed, 4)
  (from, to) = (Size(one % 6), Size(other % 6))
  if modeled_drives(roads, day)[from][to] == minutes { return }
  misreport(roads, day, from, to, minutes)
  expect plan(roads, day) fails FailedCheck {}
}

type SmallIndex = Size where it <= 4

test "whatever stops Python gives, they're refused just if they can't be followed" (
  seed: u64,
  order: List<SmallIndex>,
) {
  trip = drawn_trip(:plain, seed, 4)
  (roads, day) = (trip.roads, trip.day)
  if not fits(trip, []) { return }
  stops = order.first_items(3).map(stop => Size(stop))
  OldPlanner.plan.answer_next(Answer { ..OldPlanner.plan(roads, day), order: stops })
  if stops.all(
    stop => stop < 4 and stops.count(other => other == stop) == 1 and trip.can_reach(stop)
  ) and fits(trip, stops) {
    expect plan(roads, day).nearest_next.stops() == stops
  } else {
    expect plan(roads, day) fails FailedCheck {}
  }
}

test "a route that's missing, broken or too slow is refused" {
  there =
    each<List<Size>?>(none, some([]), some([0]), some([1, 0]), some([0, 99]), some([0, 0, 0, 1]))
  OldPlanner.routes.answer_next(each<List<List<Size>?>>([there, some([1, 0])], [some([0, 1])]))
  expect plan(coast(), beach_day()) fails FailedCheck {}
}

test "there's a plan whenever the lodging can be reached on time" (seed: u64) {
  (roads, day) = random_day(seed, 6)
  match quickest_drive(roads, day.vehicle, day.start, day.lodging) {
    none => expect plan(roads, day) fails NoPlan.cut_off
    some(minutes) if day.leave + minutes > day.arrive_by =>
      expect plan(roads, day) fails NoPlan.too_far(day.leave + minutes)
    some(_) => {
      made = plan(roads, day)
      expect made.nearest_next.stops() == models.nearest_next(roads, day)
      listed = made.chosen.stops() + made.omissions.map(omission => omission.sight)
      expect listed.sorted() == [0, 1, 2, 3, 4, 5]
    }
  }
}

// Is greater for a better plan, as `best_possible` is.
fn merit(plan: Itinerary) -> (Int, Int) {
  drives = plan.steps.filter(step => step.action is :drive(_))
  (plan.enjoyment(), -drives.sum(step => step.end - step.start))
}

test "there's a plan just if some order keeps every booking, and it's the best of those" (
  seed: u64,
) {
  trip = each_trip(seed, 7)
  (roads, day) = (trip.roads, trip.day)
  if not fits(trip, []) { return }
  best = best_possible(trip, [], shuffled_sights(trip, seed))
  if best.0 < 0 {
    expect plan(roads, day) fails NoPlan.booking(_)
    return
  }

  made = plan(roads, day)
  expect merit(made.chosen) == best
  expect made.nearest_next.stops() == models.nearest_next(roads, day)
}

test "the lodging's reasons for no plan come before a booking's" {
  day = winter_day([Sight { ..outdoors("Hut", 10, 1), booked: 700 }])
  expect plan(coast(), Day { ..day, lodging: "Hut" }) fails NoPlan.cut_off
  expect plan(coast(), Day { ..day, lodging: "Beach", arrive_by: 589 }) fails NoPlan.too_far(590)
}

test "a sight isn't left out when another order has room for it" {
  stretches = [
    (1, 0, 8),
    (2, 1, 6),
    (3, 2, 12),
    (4, 3, 11),
    (6, 2, 6),
    (7, 6, 15),
    (8, 7, 5),
    (9, 8, 6),
    (16, 15, 2),
    (17, 8, 15),
    (18, 16, 10),
    (19, 17, 7),
    (6, 14, 6),
    (15, 6, 11),
    (14, 17, 14),
    (9, 1, 4),
  ]
  roads = stretches.map(((from, to, minutes)) => {
    Road { name: "1", from: "P{from}", to: "P{to}", minutes: u16(minutes) }
  })

  day = Day {
    vehicle: :car,
    start: "P0",
    leave: 450,
    lodging: "P2",
    arrive_by: 1245,
    sunrise: 570,
    sunset: 910,
    sights: [
      outdoors("P15", 10, 3),
      outdoors("P14", 20, 1),
      outdoors("P9", 20, 8),
      outdoors("P2", 10, 6),
      outdoors("P1", 30, 3),
      outdoors("P9", 25, 8),
      outdoors("P18", 10, 7),
      outdoors("P19", 10, 5),
      outdoors("P4", 15, 10),
      museum("P19", 20, 9),
      outdoors("P0", 30, 2),
      outdoors("P8", 20, 7),
    ],
  }

  expect plan(roads, day).omissions == []
}

type Spot = (Int, Int)

fn minutes_between(one: Spot, other: Spot) -> Int {
  (one.0 - other.0).abs() + (one.1 - other.1).abs()
}

// Returns the minutes that it takes to drive to every spot, always to the nearest next.
fn minutes_through(spots: [Spot], first: Spot) -> Int {
  var left = copy spots, here = first, minutes = 0
  while left.find_min_by(spot => minutes_between(here, spot)) is some(nearest) {
    minutes += minutes_between(here, left[nearest])
    here = left.remove(nearest)
  }

  minutes
}

// Returns a day of 12 to 16 sights, and the total of a tour that the day was built around. That
// tour drives little by daylight and fills it to the minute, so few others are as good.
fn day_around_a_tour(seed: u64) -> (List<Road>, Day, Int) {
  var rng = random.new(seed)
  spots = List.filled_by(rng.between(12, 14), _ => (rng.below(40), rng.below(40)))
  var roads = List<Road>()
  for at, from in spots {
    for to in spots[..at] {
      minutes = u16(minutes_between(from, to))
      roads.push(Road { name: "1", from: "{from}", to: "{to}", minutes })
    }
  }

  sights = spots.map(spot => outdoors("{spot}", u16(rng.between(10, 40)), u16(rng.between(2, 10))))
  driving = spots.map(first => minutes_through(spots, first)).min() else panic("there are spots")
  sunset = 660 + driving + sights.sum(sight => Int(sight.minutes))
  town = "{spots[0]}"
  var day = Day { ..winter_day(sights), start: town, lodging: town, sunset, arrive_by: sunset + 90 }
  for _ in 0..rng.below(3) {
    day.sights.push(Sight {
      ..outdoors(town, u16(rng.between(30, 600)), 1),
      outdoor: rng.chance(0.5),
    })
  }

  rng.shuffle(edit day.sights)
  (roads, day, sights.sum(sight => Int(sight.rating)))
}

test "the plan is as enjoyable as a tour that's known to fit" (seed: u64) {
  set_time_limit(120s)
  (roads, day, total) = day_around_a_tour(seed)
  expect plan(roads, day).chosen.enjoyment() >= total
}

// Of the sights that could be the only stop: the booked ones, and then the highest rated.
fn top_20(trip: Trip) -> List<Size> {
  var ranked = List<(Bool, Int, Size)>()
  for index, sight in trip.day.sights {
    if trip.can_reach(index) and fits(trip, [index]) {
      ranked.push((sight.booked is none, -Int(sight.rating), index))
    }
  }

  ranked.sorted().first_items(20).map(((_, _, index)) => index)
}

test "no plan from the top 20 sights is better, however many small ones are listed" {
  set_time_limit(120s)
  for seed in 0..40 {
    (roads, day) = town_and_country(u64(seed), if seed < 20 { 17 + seed } else { 16 })
    trip = trip_on(roads, day)
    best = best_possible(trip, [], top_20(trip))
    expect (seed, merit(plan(roads, day).chosen)) >= (seed, best)
  }
}
