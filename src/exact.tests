import random
import ./clock { Minute }
import ./days { Day, Sight }
import ./drawn { each_trip, shuffled_sights }
import ./models { best_possible }
import ./roads { Road }
import ./samples { coast, museum, trip_on, winter_day }

fn more_than(trip: Trip, enjoyment: Int) -> Tour? {
  Orders.of(trip, try Shortlist.of(trip)).most_enjoyable_above(trip, enjoyment)
}

test "it does as well as trying every order" (seed: u64) {
  trip = each_trip(seed, 8)
  (most, _) = best_possible(trip, [], shuffled_sights(trip, seed))
  expect more_than(trip, most) is none
  expect (more_than(trip, 0)?.enjoyment else 0) == max(most, 0)
}

// Returns what the two exact steps make of a trip, with no rounds to help.
fn exact_merit(trip: Trip) -> (Int, Int)? {
  orders = Orders.of(trip, try Shortlist.of(trip))
  richest = try orders.most_enjoyable_above(trip, 0)
  best = orders.least_driving_for(trip, richest) else richest
  expect orders.least_driving_for(trip, best) is none
  (best.enjoyment, -best.driving)
}

test "it drives as little as any order with the most enjoyment" (seed: u64) {
  trip = each_trip(seed, 8)
  best = best_possible(trip, [], shuffled_sights(trip, seed))
  expect exact_merit(trip) == if best.0 > 0 { some(best) } else { none }
}

// Every sight has a tour each hour, so the order that ends soonest is seldom the shortest.
fn trip_with_hourly_tours(seed: u64) -> Trip {
  var rng = random.new(seed), roads = List<Road>(), sights = List<Sight>()
  places: List<Text> = ["Town", "A", "B", "C", "D", "E", "F"]
  for at in 1..places.size {
    for from in places[..at] {
      roads.push(Road { name: "1", from, to: places[at], minutes: u16(rng.between(10, 30)) })
    }

    first = 540 + rng.below(60)
    starts = List.filled_by(9, tour => Minute(first + 60 * tour))
    sights.push(Sight { ..museum(places[at], 10, 1), starts })
  }

  trip_on(roads, Day { ..winter_day(sights), arrive_by: rng.between(820, 920) })
}

test "it drives as little as any order, on days when waiting can save driving" {
  set_time_limit(120s)

  // On these rare days, the best tour needs an ending that drives further but can be begun later.
  rare: List<u64> = [2022, 2931, 5798, 6525, 14734]
  for seed in rare + List.filled_by(500, seed => u64(seed)) {
    trip = trip_with_hourly_tours(seed)
    expect (seed, exact_merit(trip)) == (seed, some(best_possible(trip, [], [0, 1, 2, 3, 4, 5])))
  }
}

test "it takes up to 20 sights, not counting those that can't be visited at all" {
  sights = List.filled(each(20, 21), museum("Town", 200, 1))
  trip = trip_on(coast(), winter_day([museum("Hut", 5, 9), museum("Town", 541, 9)] + sights))
  expect Shortlist.of(trip)?.sights == List.filled_by(20, at => Size(at + 2))
  expect more_than(trip, 0)?.enjoyment == 2
}

test "the shortlist has the bookings, then the highest rated, then the first listed" {
  booking = Sight { ..museum("Town", 10, 1), booked: 600 }
  sights = List.filled(20, museum("Town", 10, 2)) + [booking, museum("Town", 10, 3)]
  shortlist = Shortlist.of(trip_on(coast(), winter_day(sights)))
  expect shortlist?.sights == List.filled_by(18, at => Size(at)) + [20, 21]
  expect shortlist?.total_rating == 18 * 2 + 1 + 3
}

test "there's no shortlist for more than 20 bookings" {
  count = each(20, 21)
  sights = List.filled_by(count, at => Sight { ..museum("Town", 10, 1), booked: 600 + 10 * at })
  expect (Shortlist.of(trip_on(coast(), winter_day(sights))) is none) == (count > 20)
}
