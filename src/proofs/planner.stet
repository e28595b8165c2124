part of planner

// Between two points, an itinerary takes at least the trip's drive time.
proof fn takes_the_drive(trip: Trip, steps: [Step], first: Int, last: Int, from: Int, to: Int) {
  require is_sound(trip.roads, trip.day, steps), 0 <= first <= last <= steps.size
  require 0 <= from < trip.day.sights.size + 2, 0 <= to < trip.day.sights.size + 2
  require place_after(trip.day, steps, first) == place_of(trip.day, from)
  require place_after(trip.day, steps, last) == place_of(trip.day, to)
  claim trip.minutes(from, to) is some(least)
    and time_after(trip.day, steps, first) + least <= time_after(trip.day, steps, last)

  itinerary.takes_at_least(trip.roads, trip.day, steps, first, last, trip.minutes(from, to))
}

proof fn visit_fits_alone(trip: Trip, steps: [Step], at: Int, sight: Size) {
  require is_sound(trip.roads, trip.day, steps), 0 <= at < steps.size
  require steps[at].action == :visit(sight)

  spec start = trip.day.sights.size
  claim trip.minutes(start, sight) is not none and trip.overall_overrun([sight]) == 0

  takes_the_drive(trip, steps, 0, at, start, sight)
  takes_the_drive(trip, steps, at + 1, steps.size, sight, start + 1)
}

// The number of steps up to and including the last visit among the first `count`.
spec fn through_last_visit(steps: [Step], count: Int) -> Int {
  claim 0 <= result <= max(count, 0)
  decreases count

  step = steps.get(count - 1) else return 0
  if step.action is :visit(_) { count } else { through_last_visit(steps, count - 1) }
}

proof fn visits_end_no_sooner(trip: Trip, steps: [Step], count: Int) {
  require is_sound(trip.roads, trip.day, steps), 0 <= count <= steps.size

  spec stops = stops_in(steps[..count])
  spec done = through_last_visit(steps, count)
  claim 0 <= trip.last_point(stops) <= trip.day.sights.size
  claim place_after(trip.day, steps, done) == place_of(trip.day, trip.last_point(stops))
  claim trip.end_of(stops) <= time_after(trip.day, steps, done)
  claim trip.worst_visit_overrun(stops) == 0

  decreases count

  if count > 0 {
    visits_end_no_sooner(trip, steps, count - 1)
    earlier = stops_in(steps[..count - 1])
    if steps[count - 1].action is :visit(sight) {
      takes_the_drive(
        trip,
        steps,
        through_last_visit(steps, count - 1),
        count - 1,
        trip.last_point(earlier),
        sight,
      )
    }
  }
}

proof fn stops_fit(trip: Trip, steps: [Step]) {
  require is_sound(trip.roads, trip.day, steps)
  claim trip.overall_overrun(stops_in(steps)) == 0

  visits_end_no_sooner(trip, steps, steps.size)
  takes_the_drive(
    trip,
    steps,
    through_last_visit(steps, steps.size),
    steps.size,
    trip.last_point(stops_in(steps)),
    trip.day.sights.size + 1,
  )
}

// Where the visit to a booked sight is among the steps.
spec fn step_of(steps: [Step], sight: Size) -> Int {
  steps.find_where(step => step.action == :visit(sight)) else 0
}

proof fn booking_is_visited(trip: Trip, steps: [Step], sight: Size) {
  require is_sound(trip.roads, trip.day, steps)
  require sight < trip.day.sights.size, trip.day.sights[sight].is_booked()

  spec at = step_of(steps, sight)
  claim 0 <= at < steps.size and steps[at].action == :visit(sight)
  claim steps[at].start == time_of(trip.day, sight)
}

// An itinerary visits the bookings in order of time, so going straight from each to the next
// would keep them too.
proof fn bookings_fit(trip: Trip, steps: [Step], order: [Size]) {
  require is_sound(trip.roads, trip.day, steps), are_in_order(trip.day, order)

  spec done = if order.last() is some(last) { step_of(steps, last) + 1 } else { 0 }
  claim 0 <= done <= steps.size and 0 <= trip.last_point(order) <= trip.day.sights.size
  claim place_after(trip.day, steps, done) == place_of(trip.day, trip.last_point(order))
  claim trip.end_of(order) <= time_after(trip.day, steps, done)
  claim trip.overall_overrun(order) == 0

  decreases order.size

  if order.last() is some(sight) {
    earlier = order[..order.size - 1]
    bookings_fit(trip, steps, earlier)
    booking_is_visited(trip, steps, sight)
    at = step_of(steps, sight)
    if earlier.last() is some(previous) {
      booking_is_visited(trip, steps, previous)
      before = step_of(steps, previous)
      if at < before {
        takes_the_drive(trip, steps, at + 1, before, sight, previous)
      }

      // In the other order, this visit would have to end before a booking that's no later.
      prove before < at
      takes_the_drive(trip, steps, before + 1, at, previous, sight)
    } else {
      takes_the_drive(trip, steps, 0, at, trip.day.sights.size, sight)
    }
  }

  takes_the_drive(trip, steps, done, steps.size, trip.last_point(order), trip.day.sights.size + 1)
}

proof fn none_is_missed(trip: Trip, steps: [Step], missed: Missed) {
  require is_sound(trip.roads, trip.day, steps)
  claim not missed.is_true_of(trip)

  order = bookings.in_order(trip.day)
  prove every at, sight in order {
    not missed.cause.keeps_from_following(trip, order[..at], sight)
  } by {
    bookings_fit(trip, steps, order[..at] + [sight])
    visit_fits_alone(trip, steps, step_of(steps, sight), sight)
  }
}
