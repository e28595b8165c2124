import ./days { Sight }
import ./samples {
  coast, fits, minutes_short, museum, outdoors, quickest_drive, random_trip, trip_on, winter_day,
}

// Finds the obstacle to adding the last sight, when the others are visited in the order given.
fn obstacle_to_last(sights: List<Sight>, roads: List<Road> = coast()) -> Obstacle? {
  stops = List.filled_by(sights.size - 1, index => Size(index))
  find(trip_on(roads, winter_day(sights)), stops, stops.size)
}

fn dark(sight: Size, minutes: Int) -> Overrun {
  Overrun { in_the_dark: DarkVisit { sight, minutes }, minutes_late: 0 }
}

test "a place may be unknown, or on an island" {
  expect obstacle_to_last([outdoors("Fals", 10, 1)]) == :not_in_table
  roads = coast() + [Road { name: "9", from: "Isle", to: "Cape", minutes: 5, closed_to: [:car] }]
  expect obstacle_to_last([outdoors("Isle", 10, 1)], roads) == :not_linked
}

test "a closed road is blamed only if there's no way around it" {
  expect obstacle_to_last([outdoors("Hut", 10, 1)]) == :closed([coast()[3]])
}

test "a sight may not fit even by itself" {
  expect obstacle_to_last([outdoors("Falls", 240, 1)]) is none
  expect obstacle_to_last([outdoors("Falls", 241, 1)]) == :out_of_reach(dark(0, 1))
  expect obstacle_to_last([museum("Beach", 441, 1)])
    == :out_of_reach(Overrun { in_the_dark: none, minutes_late: 1 })
}

test "a sight may push another one into the dark" {
  sights = [outdoors("Falls", 100, 1), outdoors("Beach", 100, 1), outdoors("Town", 30, 1)]
  expect obstacle_to_last(sights) == :no_room(0, dark(1, 40))
}

test "the closest fit is the one that's reported" {
  sights = [outdoors("Falls", 240, 1), museum("Falls", 170, 1)]
  expect obstacle_to_last(sights) == :no_room(1, Overrun { in_the_dark: none, minutes_late: 10 })
}

// Says whether the stops fit once the day is longer by the overrun, less these minutes.
fn fits_with(roads: [Road], day: Day, stops: [Size], overrun: Overrun, less: (Int, Int)) -> Bool {
  longer = Day {
    ..day,
    sunset: day.sunset + (overrun.in_the_dark?.minutes else 0) - less.0,
    arrive_by: day.arrive_by + overrun.minutes_late - less.1,
  }

  fits(trip_on(roads, longer), stops)
}

fn expect_exact(roads: [Road], day: Day, stops: [Size], overrun: Overrun) {
  expect fits_with(roads, day, stops, overrun, (0, 0))
  expect overrun.in_the_dark is none or not fits_with(roads, day, stops, overrun, (1, 0))
  expect overrun.minutes_late == 0 or not fits_with(roads, day, stops, overrun, (0, 1))
}

test "each obstacle is real, to the minute and to the road" (seed: u64) {
  (roads, day) = random_trip(seed, 6)
  trip = trip_on(roads, day)
  if not trip.can_reach(trip.lodging()) { return }
  var stops = List<Size>()
  for index, sight in day.sights {
    orders = List.filled_by(stops.size + 1, at => stops[..at] + [index] + stops[at..])
    match find(trip, stops, index) {
      none => stops = orders.first_where(order => fits(trip, order)) else panic("one fits")
      some(:not_in_table) => expect roads.all(road => not [road.from, road.to].has(sight.place))
      some(:not_linked) => expect quickest_drive(roads, none, day.start, sight.place) is none
      some(:closed(barriers)) => {
        expect barriers.all(road => road.closed_to.has(day.vehicle))
        expect quickest_drive(roads, none, day.start, sight.place) is not none
        others = roads.filter(road => not barriers.has(road))
        expect quickest_drive(others, none, day.start, sight.place) is none
        expect barriers.all(road => {
          quickest_drive(others + [road], none, day.start, sight.place) is not none
        })
      }
      some(:out_of_reach(overrun)) => {
        expect not orders.any(order => fits(trip, order))
        expect_exact(roads, day, [index], overrun)
      }
      some(:no_room(at, overrun)) => {
        expect fits(trip, [index]) and not orders.any(order => fits(trip, order))
        expect_exact(roads, day, orders[at], overrun)
        expect orders.find_min_by(order => minutes_short(trip, order)) == at
      }
    }
  }
}
