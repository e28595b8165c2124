// Improves a tour by the visitor's ratings. Each round drops a few stops, reorders the rest to save
// driving, and inserts sights until no more fit. The rounds can miss the best tour there is, so
// exact.stet has the last word on the top 20 sights. The first tour has to have every booking.
import random
import ./exact { Orders, Shortlist }
import ./tours { Tour }
import ./trips { Trip }

const rounds = 3000
const most_dropped_at_once = 8

// The search goes on from a tour that's this close to the best, to get out of a dead end.
const acceptable_percent = 85

pub fn best_tour(trip: Trip, first: Tour) -> Tour {
  proved require first.is_rated_for(trip)
  claim result.is_rated_for(trip) and not is_better(first, result)

  var best = improve(trip, first)

  // With more than 20 bookings, there's no shortlist to search.
  shortlist = Shortlist.of(trip) else return best

  // If the rounds have already beaten the whole shortlist, a search of it would be wasted.
  if shortlist.total_rating < best.enjoyment { return best }
  orders = Orders.of(trip, shortlist)

  // After each exact step, the rounds may save driving, or add a sight from outside the top 20. The
  // less driving there is to beat, the quicker the second step is.
  if orders.most_enjoyable_above(trip, best.enjoyment) is some(richer) {
    best = improve(trip, richer)
  }

  if orders.least_driving_for(trip, best) is some(shorter) { best = improve(trip, shorter) }
  best
}

fn improve(trip: Trip, first: Tour) -> Tour {
  proved require first.is_rated_for(trip)
  claim result.is_rated_for(trip) and not is_better(first, result)

  // The seed is fixed, so that the same request always gets the same plan.
  var rng = random.new(1)
  var best = filled(trip, first, edit rng)
  var current = best
  for _ in 0..rounds {
    candidate = filled(trip, with_stops_dropped(trip, current, edit rng), edit rng)
    if is_better(candidate, best) { best = candidate }
    if candidate.enjoyment * 100 >= best.enjoyment * acceptable_percent { current = candidate }
  }

  best
}

fn is_better(tour: Tour, other: Tour) -> Bool {
  tour.enjoyment > other.enjoyment
    or (tour.enjoyment == other.enjoyment and tour.driving < other.driving)
}

// Drops either a run of stops, which frees a part of the day, or scattered ones. Bookings stay.
fn with_stops_dropped(trip: Trip, tour: Tour, edit rng: random.Rng) -> Tour {
  proved require tour.is_rated_for(trip)
  claim result.is_rated_for(trip)

  var unbooked = tour.stops.filter(stop => not trip.day.sights[stop].is_booked())
  if unbooked.is_empty() { return tour }
  count = rng.between(1, min(unbooked.size, most_dropped_at_once))
  var dropped = List<Size>()
  if rng.chance(0.5) {
    from = rng.between(0, unbooked.size - count)
    dropped.extend(unbooked[from..from + count])
  } else {
    for _ in 0..count { dropped.push(unbooked.remove(rng.below(unbooked.size))) }
  }

  stops = tour.stops.filter(stop => not dropped.has(stop))
  Tour.of(trip, stops) else panic("each drive is the quickest, so skipping a stop loses no time")
}

// Inserts and reorders until neither helps.
fn filled(trip: Trip, first: Tour, edit rng: random.Rng) -> Tour {
  proved require first.is_rated_for(trip)
  claim result.is_rated_for(trip) and not is_better(first, result)

  // Starting with any sight at all lets the search reach a group of them that's far away.
  var tour = first, pick = if rng.chance(0.5) { Pick.at_random } else { Pick.by_value }
  loop {
    tour = with_one_more(trip, tour, pick, edit rng) else reordered(trip, tour) else return tour
    pick = :by_value
  }
}

type Pick = by_value | at_random

// Returns none if no sight fits anywhere. A sight's value is its rating for the time that it takes,
// blurred so that each round tries something new.
fn with_one_more(trip: Trip, tour: Tour, pick: Pick, edit rng: random.Rng) -> Tour? {
  proved require tour.is_rated_for(trip)
  claim if result is some(longer) { longer.is_rated_for(trip) and is_better(longer, tour) }

  var is_visited = List.filled(trip.day.sights.size, false)
  for stop in tour.stops { is_visited[stop] = true }

  var choice: (Size, Size)? = none, highest = 0.0
  for index, sight in trip.day.sights {
    if is_visited[index] or not trip.can_reach(index) { continue }
    for at in 0..=tour.stops.size {
      minutes = tour.cost_of_adding(trip, index, at) else continue
      value = match pick {
        :by_value => F64(sight.rating) / F64(minutes) * (1.0 + rng.float())
        :at_random => rng.float()
      }

      if choice is none or value > highest {
        choice = (index, at)
        highest = value
      }
    }
  }

  (sight, position) = try choice
  tour.adding(trip, sight, position) else panic("a sight that has a cost fits")
}

// Returns the same stops with less driving, by moving one of them or turning a run of them around,
// or none if no such change fits the day.
fn reordered(trip: Trip, tour: Tour) -> Tour? {
  claim if result is some(shorter) { shorter.is_rated_for(trip) and is_better(shorter, tour) }

  points = [trip.start()] + tour.stops + [trip.lodging()]
  for first in 1..points.size - 1 {
    for last in first + 1..points.size - 1 {
      for change in Reordering.all {
        if driving_saved(trip, points, change, first, last) <= 0 { continue }
        var stops = tour.stops
        match change {
          :turn_around => stops[first - 1..last].reverse()
          :first_to_end => stops.insert(last - 1, stops.remove(first - 1))
          :last_to_front => stops.insert(first - 1, stops.remove(last - 1))
        }

        if Tour.of(trip, stops) is some(shorter) and is_better(shorter, tour) { return shorter }
      }
    }
  }

  none
}

// What can be done to a run of two or more stops.
type Reordering = turn_around | first_to_end | last_to_front

// Only the drives at the ends of the run change, since a road takes as long in either direction.
fn driving_saved(trip: Trip, points: [Size], change: Reordering, first: Size, last: Size) -> Int {
  (before, head, tail, after) = (points[first - 1], points[first], points[last], points[last + 1])
  old_ends = trip.drive(before, head) + trip.drive(tail, after)
  match change {
    :turn_around => old_ends - trip.drive(before, tail) - trip.drive(head, after)
    :first_to_end => old_ends
      + trip.drive(head, points[first + 1])
      - trip.drive(before, points[first + 1])
      - trip.drive(tail, head)
      - trip.drive(head, after)
    :last_to_front => old_ends
      + trip.drive(points[last - 1], tail)
      - trip.drive(before, tail)
      - trip.drive(tail, head)
      - trip.drive(points[last - 1], after)
  }
}
