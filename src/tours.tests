import ./drawn { each_trip, shuffled_sights }
import ./models { fits }

test "a tour fits just when the plain model says so" (seed: u64) {
  trip = each_trip(seed, 5)
  order = shuffled_sights(trip, seed)
  for count in 0..=order.size {
    expect (Tour.of(trip, order[..count]) is not none) == fits(trip, order[..count])
  }
}

test "the quick test of an insertion agrees with the plain model" (seed: u64) {
  trip = each_trip(seed, 8)
  var tour = Tour.of(trip, []) else return
  for sight in shuffled_sights(trip, seed) {
    for at in 0..=tour.stops.size {
      stops = tour.stops[..at] + [sight] + tour.stops[at..]
      expect (tour.cost_of_adding(trip, sight, at) is not none) == fits(trip, stops)
    }

    tour = tour.adding(trip, sight, sight % (tour.stops.size + 1)) else continue
  }
}
