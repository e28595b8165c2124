import ./days { Sight }
import ./samples { best_possible, coast, museum, each_trip, shuffled_sights, trip_on, winter_day }

test "it does as well as trying every order" (seed: u64) {
  (roads, day) = each_trip(seed, 8)
  trip = trip_on(roads, day)
  if not trip.can_reach(trip.lodging()) { return }
  (most, _) = best_possible(trip, [], shuffled_sights(trip, seed))
  expect best_above(trip, most) is none
  expect (best_above(trip, 0)?.enjoyment else 0) == max(most, 0)
}

test "it takes up to 20 sights, not counting those that can't be visited at all" {
  sights = List.filled(each(20, 21), museum("Town", 200, 1))
  trip = trip_on(coast(), winter_day([museum("Hut", 5, 9), museum("Town", 541, 9)] + sights))
  expect shortlist(trip) == List.filled_by(20, at => Size(at + 2))
  expect best_above(trip, 0)?.enjoyment == 2
}

test "the shortlist has the bookings, then the highest rated, then the first listed" {
  booking = Sight { ..museum("Town", 10, 1), booked: 600 }
  sights = List.filled(20, museum("Town", 10, 2)) + [booking, museum("Town", 10, 3)]
  expect shortlist(trip_on(coast(), winter_day(sights)))
    == List.filled_by(18, at => Size(at)) + [20, 21]
}

test "there's no shortlist for more than 20 bookings" {
  count = each(20, 21)
  sights = List.filled_by(count, at => Sight { ..museum("Town", 10, 1), booked: 600 + 10 * at })
  expect (shortlist(trip_on(coast(), winter_day(sights))) is none) == (count > 20)
}
