import ./samples { best_possible, coast, museum, each_trip, shuffled_sights, trip_on, winter_day }

test "it does as well as trying every order" (seed: u64) {
  (roads, day) = each_trip(seed, 8)
  trip = trip_on(roads, day)
  if not trip.can_reach(trip.lodging()) { return }
  (most, _) = best_possible(trip, [], shuffled_sights(trip, seed))
  expect best_above(trip, most) is none
  expect (best_above(trip, 0)?.enjoyment else 0) == max(most, 0)
}

test "it takes up to 20 sights, not counting those that can't be visited at all" {
  (count, most) = each<(Size, Int?)>((20, 2), (21, none))
  sights =
    List.filled(count, museum("Town", 200, 1)) + [museum("Hut", 5, 9), museum("Town", 541, 9)]
  expect best_above(trip_on(coast(), winter_day(sights)), 0)?.enjoyment == most
}
