// Plans a day: asks the old planner, improves on its stops, and checks both itineraries.
part proofs/planner

import ./bookings { Missed, are_in_order, time_of }
import ./clock { Minute }
import ./days { Day }
import ./departures { costs_nothing }
import ./itinerary { Itinerary, Step, is_sound, place_after, stops_in, time_after }
import ./obstacles { Obstacle }
import ./old_planner { OldPlanner }
import ./roads { Road, open_roads }
import ./routes { is_quickest }
import ./search
import ./tours { Tour }
import ./trips { Trip, place_of }

// The report only takes a Plan, so it starts from these claims. Its words are only tested.
pub type Plan {
  pub readonly chosen: Itinerary,
  pub readonly nearest_next: Itinerary,
  pub readonly omissions: List<Omission>,
  trip: ProofOnly<Trip>,
}
  claim @chosen.roads == @trip.roads and @chosen.day == @trip.day
  claim @nearest_next.roads == @trip.roads and @nearest_next.day == @trip.day
  // The new plan is never less enjoyable than the old planner's.
  claim @trip.day.total_rating(stops_in(@chosen.steps))
    >= @trip.day.total_rating(stops_in(@nearest_next.steps))
  claim every omission in @omissions { omission.is_true_of(@trip, stops_in(@chosen.steps)) }

pub data Omission { sight: Size, obstacle: Obstacle }

spec fn Omission.is_true_of(self, trip: Trip, stops: [Size]) -> Bool {
  @sight < trip.day.sights.size and @obstacle.is_true_of(trip, stops, @sight)
}

// Even with no stops, the day can't end at the lodging on time, or else a booking can't be kept.
pub type NoPlan = cut_off | too_far(arrival: Int) | booking(Missed)

// The Python's drive times, routes or stops don't agree with the road table and the day.
pub data FailedCheck {}

pub fn plan(roads: [Road], day: Day) -> Plan {
  claim if succeeds { result.chosen.roads == roads and result.chosen.day == day }
  claim if succeeds {
    result.nearest_next.roads == roads and result.nearest_next.day == day
  }

  // The plan that it's compared with is the one that the old planner gave for this day.
  claim if succeeds {
    any OldPlanner.plan(asked_roads, asked_day) returned given {
      asked_roads == roads
        and asked_day == day
        and given.order == stops_in(result.nearest_next.steps)
    }
  }

  // Only a visitor who asks sets off later, and it costs nothing against the timing from `leave`.
  claim if succeeds {
    any itinerary_for(_, _) returned from_leave {
      costs_nothing(result.chosen.steps, from_leave.steps)
        and (day.leave_later or result.chosen.steps == from_leave.steps)
    }
  }

  claim if succeeds {
    every sight in 0..day.sights.size {
      result.chosen.visits(sight) != result.omissions.any(omission => omission.sight == sight)
    }
  }

  spec open = open_roads(roads, day.vehicle)
  claim if fails NoPlan.cut_off { is_quickest(open, day.start, day.lodging, none) }
  claim if fails NoPlan.too_far(arrival) {
    arrival > day.arrive_by and any minutes: Size {
      arrival == day.leave + minutes and is_quickest(open, day.start, day.lodging, minutes)
    }
  }

  claim if fails NoPlan.booking(missed) {
    any timed: Trip {
      timed.roads == roads
        and timed.day == day
        and timed.minutes(day.sights.size, day.sights.size + 1) is not none
        and timed.overall_overrun([]) == 0
        and missed.is_true_of(timed)
    }
  }

  // Nobody is turned away who could have had a day, by any steps at all.
  claim if fails NoPlan(_) {
    every steps: List<Step> { not is_sound(roads, day, steps) }
  }

  answer = OldPlanner.plan(roads, day)
  trip = Trip.of(roads, day, answer.drive_minutes) else fail FailedCheck {}
  spec direct = trip.minutes(trip.start(), trip.lodging())
  prove every steps: List<Step> {
    if is_sound(roads, day, steps) { direct is some(least) and day.leave + least <= day.arrive_by }
  } by {
    itinerary.takes_at_least(roads, day, steps, 0, steps.size, direct)
  }

  if not trip.can_reach(trip.lodging()) { fail NoPlan.cut_off }
  arrival = day.leave + trip.drive(trip.start(), trip.lodging())
  if arrival > day.arrive_by { fail NoPlan.too_far(arrival) }
  if bookings.first_missed(trip) is some(missed) {
    prove every steps: List<Step> { not is_sound(roads, day, steps) } by {
      if is_sound(roads, day, steps) { none_is_missed(trip, steps, missed) }
    }

    fail NoPlan.booking(missed)
  }

  nearest_next = itinerary_for(trip, answer.order)
  first = Tour.of(trip, answer.order) else panic("the stops of a checked itinerary fit the day")
  tour = search.best_tour(trip, first)
  planned = itinerary_for(trip, tour.stops)
  chosen = if day.leave_later { departures.put_off(trip, planned) } else { planned }

  Plan { chosen, nearest_next, omissions: omissions_from(chosen, trip), trip: proof_only(trip) }
}

fn omissions_from(chosen: Itinerary, trip: Trip) -> List<Omission> {
  claim every sight in 0..trip.day.sights.size {
    chosen.visits(sight) != result.any(omission => omission.sight == sight)
  }

  claim every omission in result { omission.is_true_of(trip, stops_in(chosen.steps)) }

  stops = chosen.stops()
  var omissions = List<Omission>()
  for sight in 0..trip.day.sights.size {
    if chosen.visits(sight) { continue }
    obstacle =
      obstacles.find(trip, stops, sight) else panic("the search inserts every sight that fits")
    omissions.push(Omission { sight, obstacle })
  }

  omissions
}

fn itinerary_for(trip: Trip, stops: [Size]) -> Itinerary {
  claim if succeeds { result.roads == trip.roads and result.day == trip.day }
  claim if succeeds { stops_in(result.steps) == stops }

  if stops.any(stop => stop >= trip.day.sights.size or not trip.can_reach(stop)) {
    fail FailedCheck {}
  }

  points = [trip.start()] + stops + [trip.lodging()]
  var legs = List<(Text, Text)>()
  for at in 1..points.size {
    legs.push((trip.place(points[at - 1]), trip.place(points[at])))
  }

  drives = OldPlanner.routes(trip.roads, trip.day.vehicle, legs)
  steps = steps_along(trip, points, drives) else fail FailedCheck {}
  Itinerary.checked(trip.roads, trip.day, steps) else fail FailedCheck {}
}

// Times each road and each visit. Returns none if a route is missing, or doesn't take the time that
// the stops were chosen by.
fn steps_along(trip: Trip, points: [Size], drives: [List<Size>?]) -> List<Step>? {
  proved require points.size >= 2
  proved require every at in 1..points.size {
    (points[at] == trip.lodging()) == (at == points.size - 1)
  }

  claim if result is some(made) { stops_in(made) == points[1..points.size - 1] }

  var steps = List<Step>(), here: Text = trip.day.start, now: Minute = trip.day.leave
  for leg, point in points[1..] {
    invariant leg < points.size - 1 and stops_in(steps) == points[1..leg + 1]

    route = try try drives.get(leg)
    due = now + trip.drive(points[leg], point)
    for index in route {
      invariant stops_in(steps) == points[1..leg + 1]

      road = try trip.roads.get(index)
      to = road.other_end(here)
      end = try Minute.of(now + road.minutes)
      steps.push(Step { action: :drive(index), from: here, to, start: now, end })
      here = to
      now = end
    }

    if now != due { return none }
    if point == trip.lodging() { break }
    start = try Minute.of(trip.visit_start(point, now))
    now = try Minute.of(start + trip.day.sights[point].minutes)
    steps.push(Step { action: :visit(point), from: here, to: here, start, end: now })
  }

  steps
}

// Nobody is talked out of a sight that they could have seen, by any roads and at any times. If it's
// said to have no room, no itinerary adds it to the plan's stops. Otherwise none visits it at all.
pub proof fn gives_no_false_excuse(made: Plan, omission: Omission, other: Itinerary) {
  require made.omissions.has(omission)
  require other.roads == made.chosen.roads and other.day == made.chosen.day

  spec stops = stops_in(made.chosen.steps)
  claim if omission.obstacle is :no_room(_, _) {
    every at in 0..=stops.size {
      stops_in(other.steps) != stops[..at] + [omission.sight] + stops[at..]
    }
  } else {
    every step in other.steps { step.action != :visit(omission.sight) }
  }

  prove omission.is_true_of(made.trip, stops)
  stops_fit(made.trip, other.steps)
  if other.steps.find_where(step => step.action == :visit(omission.sight)) is some(at) {
    visit_fits_alone(made.trip, other.steps, at, omission.sight)
  }
}
