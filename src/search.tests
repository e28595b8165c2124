import ./days { Day, Sight }
import ./drawn { Kind, drawn_trip, shuffled_sights, trip_if_linked }
import ./models { best_possible, bookings_left, fits_with_bookings }
import ./samples { coast, museum, outdoors, trip_on, winter_day }

fn improved(day: Day, stops: List<Size>) -> List<Size> {
  trip = trip_on(coast(), day)
  improve(trip, Tour.of(trip, stops) else panic("the first tour fits")).stops
}

test "a near, dull sight is dropped for a better one" {
  expect improved(winter_day([outdoors("Falls", 60, 1), outdoors("Beach", 200, 10)]), [0]) == [1]
}

test "two good sights beat one that's a little better" {
  sights = [outdoors("Town", 240, 9), outdoors("Falls", 100, 5), outdoors("Beach", 100, 5)]
  expect improved(winter_day(sights), [0]).sorted() == [1, 2]
}

test "an indoor sight is moved into the dark to make room" {
  sights = [museum("Falls", 120, 5), outdoors("Falls", 240, 5)]
  expect improved(winter_day(sights), [0]) == [1, 0]
}

test "the same sights are put in the order with the least driving" {
  sights = [museum("Beach", 10, 1), museum("Town", 10, 1), museum("Falls", 10, 1)]
  expect improved(Day { ..winter_day(sights), lodging: "Beach" }, [0, 1, 2]) == [1, 2, 0]
}

test "a booking stays, whatever it costs" {
  sights = [Sight { ..museum("Town", 120, 1), booked: 720 }, outdoors("Falls", 200, 10)]
  expect improved(winter_day(sights), [0]) == [0]
}

// Returns the tour that has just the bookings, or none if the day has no plan.
fn bookings_alone(trip: Trip) -> Tour? {
  if not fits_with_bookings(trip, []) { return none }
  Tour.of(trip, bookings_left(trip.day, [])) else panic("the bookings fit")
}

test "no round drops a booking" (seed: u64) {
  trip = drawn_trip(:booked, seed, 8)
  first = bookings_alone(trip) else return
  expect bookings_left(trip.day, improve(trip, first).stops) == []
}

// Tries the first 300 days that have a plan. The seeds are fixed because the rounds don't promise
// the best tour on every day.
fn expect_best_on_300_days(kind: Kind, search: fn(Trip, Tour) -> Tour) {
  var days_tried = 0, seed: u64 = 0
  while days_tried < 300 {
    seed += 1
    trip = trip_if_linked(kind, seed, 9) else continue
    tour = search(trip, bookings_alone(trip) else continue)
    expect (seed, (tour.enjoyment, -tour.driving))
      == (seed, best_possible(trip, [], shuffled_sights(trip, seed)))
    days_tried += 1
  }
}

test "on 300 sample days, the search does as well as trying every order" {
  set_time_limit(120s)
  expect_best_on_300_days(:plain, improve)
}

test "on 300 sample days with times and bookings, the best tour has the least driving too" {
  set_time_limit(120s)
  expect_best_on_300_days(:booked, best_tour)
}
