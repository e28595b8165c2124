import ./days { Day, Sight }
import ./drawn { booked_trip, random_trip, shuffled_sights }
import ./models { best_possible, bookings_left, fits_with_bookings }
import ./samples { coast, museum, outdoors, trip_on, winter_day }

fn improved(day: Day, stops: List<Size>) -> List<Size> {
  trip = trip_on(coast(), day)
  improve(trip, Tour.of(trip, stops) else panic("the first tour fits")).stops
}

test "a near, dull sight is dropped for a better one" {
  expect improved(winter_day([outdoors("Falls", 60, 1), outdoors("Beach", 200, 10)]), [0]) == [1]
}

test "two good sights beat one that's a little better" {
  sights = [outdoors("Town", 240, 9), outdoors("Falls", 100, 5), outdoors("Beach", 100, 5)]
  expect improved(winter_day(sights), [0]).sorted() == [1, 2]
}

test "an indoor sight is moved into the dark to make room" {
  sights = [museum("Falls", 120, 5), outdoors("Falls", 240, 5)]
  expect improved(winter_day(sights), [0]) == [1, 0]
}

test "the same sights are put in the order with the least driving" {
  sights = [museum("Beach", 10, 1), museum("Town", 10, 1), museum("Falls", 10, 1)]
  expect improved(Day { ..winter_day(sights), lodging: "Beach" }, [0, 1, 2]) == [1, 2, 0]
}

test "a booking stays, whatever it costs" {
  sights = [Sight { ..museum("Town", 120, 1), booked: 720 }, outdoors("Falls", 200, 10)]
  expect improved(winter_day(sights), [0]) == [0]
}

test "no round drops a booking" (seed: u64) {
  (roads, day) = booked_trip(seed, 8)
  trip = trip_on(roads, day)
  if not trip.can_reach(trip.lodging()) or not fits_with_bookings(trip, []) { return }
  first = Tour.of(trip, bookings_left(day, [])) else panic("the bookings fit")
  expect bookings_left(day, improve(trip, first).stops) == []
}

// The seeds are fixed because the search doesn't promise the best tour on every day.
test "on 300 sample days, the search does as well as trying every order" {
  set_time_limit(120s)
  var days_tried = 0, seed: u64 = 0
  while days_tried < 300 {
    seed += 1
    (roads, day) = random_trip(seed, 9)
    trip = trip_on(roads, day)
    if not trip.can_reach(trip.lodging()) { continue }
    tour = improve(trip, Tour.of(trip, []) else continue)
    expect (seed, (tour.enjoyment, -tour.driving))
      == (seed, best_possible(trip, [], shuffled_sights(trip, seed)))
    days_tried += 1
  }
}

test "on 300 sample days with times and bookings, the best tour has the least driving too" {
  set_time_limit(120s)
  var days_tried = 0, seed: u64 = 0
  while days_tried < 300 {
    seed += 1
    (roads, day) = booked_trip(seed, 9)
    trip = trip_on(roads, day)
    if not trip.can_reach(trip.lodging()) or not fits_with_bookings(trip, []) { continue }
    first = Tour.of(trip, bookings_left(day, [])) else panic("the bookings fit")
    tour = best_tour(trip, first)
    expect (seed, (tour.enjoyment, -tour.driving))
      == (seed, best_possible(trip, [], shuffled_sights(trip, seed)))
    days_tried += 1
  }
}
