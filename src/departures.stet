// Sets off later instead of waiting, with the same stops and roads.
part proofs/departures

import ./clock { Minute, minute_count }
import ./days { Day }
import ./itinerary { Itinerary, Step, is_sound, stops_in, time_after }
import ./roads { Road }
import ./starts { is_possible_start }
import ./trips { Trip }

// Times the same steps from the latest departure that keeps every stop and reaches the lodging no
// later. That's later by the sum of the waits, unless a sight's times or sunset allow less.
pub fn put_off(trip: Trip, planned: Itinerary) -> Itinerary {
  proved require planned.roads == trip.roads and planned.day == trip.day
  claim result.roads == trip.roads and result.day == trip.day

  // Setting off later never costs a stop, and never gets anyone to the lodging later.
  claim stops_in(result.steps) == stops_in(planned.steps)
  claim costs_nothing(result.steps, planned.steps)

  // Nobody could set off later still at no cost, by any timing at all.
  claim every other: List<Step> {
    if other.size > 0
        and is_sound(trip.roads, trip.day, other)
        and costs_nothing(other, planned.steps) {
      other[0].start <= result.steps[0].start
    }
  }

  claim every at in 1..result.steps.size { is_prompt(trip.day, result.steps, at) }

  latest = as_late_as_possible(trip, planned.steps)
  prove every other: List<Step> {
    if other.size > 0
        and is_sound(trip.roads, trip.day, other)
        and costs_nothing(other, planned.steps) {
      other[0].start <= latest[0].start
    }
  } by {
    if other.size > 0
        and is_sound(trip.roads, trip.day, other)
        and costs_nothing(other, planned.steps) {
      none_is_later(trip.roads, trip.day, latest, other, 0)
    }
  }

  steps = as_early_as_possible(trip, latest)
  proof stops_are_kept(steps, planned.steps)

  // So asking to leave later can't lose the visitor their plan.
  prove is_sound(trip.roads, trip.day, steps)
  Itinerary.checked(trip.roads, trip.day, steps) else panic("it's proved that the steps are sound")
}

// The same roads and visits, in the same order, and the last one ends no later.
pub spec fn costs_nothing(steps: [Step], planned: [Step]) -> Bool {
  are_alike(steps, planned)
    and (steps.size == 0 or steps[steps.size - 1].end <= planned[steps.size - 1].end)
}

spec fn are_alike(steps: [Step], others: [Step]) -> Bool {
  steps.size == others.size and every at in 0..steps.size {
    steps[at].action == others[at].action
      and steps[at].from == others[at].from
      and steps[at].to == others[at].to
      and steps[at].end - steps[at].start == others[at].end - others[at].start
  }
}

spec fn can_begin(day: Day, step: Step, start: Int) -> Bool {
  match step.action {
    :drive(_) => true
    :visit(index) => day.sights.get(index) is some(sight) and is_possible_start(day, sight, start)
  }
}

// The step couldn't have begun at any minute of the wait before it.
spec fn is_prompt(day: Day, steps: [Step], at: Int) -> Bool {
  0 < at < steps.size and every start in Int(steps[at - 1].end)..steps[at].start {
    not can_begin(day, steps[at], start)
  }
}

// Works back from the arrival at the lodging.
fn as_late_as_possible(trip: Trip, planned: [Step]) -> List<Step> {
  proved require is_sound(trip.roads, trip.day, planned)
  claim is_sound(trip.roads, trip.day, result) and are_alike(result, planned)
  claim result.size == 0 or result[result.size - 1].end == planned[planned.size - 1].end
  claim every at in 0..result.size { is_tight(trip.day, result, at) }

  var steps = copy planned
  for at in reverse 0..planned.size {
    invariant is_sound(trip.roads, trip.day, steps) and are_alike(steps, planned)
    invariant steps.size == 0 or steps[steps.size - 1].end == planned[planned.size - 1].end

    step = steps[at]
    end_by = steps.get(at + 1)?.start else step.end
    start = match step.action {
      :drive(_) => end_by - step.minutes()
      :visit(sight) => {
        proof trip.latest_arrival_is_last_start(sight, end_by, step.start)
        trip.latest_arrival(sight, end_by)
      }
    }

    steps[at].move_to(start)
  }

  steps
}

// Keeps the first step's time, and begins each other as soon as it can.
fn as_early_as_possible(trip: Trip, latest: [Step]) -> List<Step> {
  proved require is_sound(trip.roads, trip.day, latest)
  claim is_sound(trip.roads, trip.day, result) and costs_nothing(result, latest)
  claim result.size == 0 or result[0].start == latest[0].start
  claim every at in 1..result.size { is_prompt(trip.day, result, at) }

  var steps = copy latest
  for at in 1..latest.size {
    invariant is_sound(trip.roads, trip.day, steps) and costs_nothing(steps, latest)

    arrival = steps[at - 1].end
    start = match steps[at].action {
      :drive(_) => Int(arrival)
      :visit(sight) => {
        proof trip.visit_start_is_first(sight, arrival, steps[at].start)
        trip.visit_start(sight, arrival)
      }
    }

    steps[at].move_to(start)
  }

  steps
}
