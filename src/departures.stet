// Sets off later instead of waiting, with the same stops and roads.
import ./clock { Minute }
import ./itinerary { Itinerary, Step }
import ./trips { Trip }

// Times the same steps from the latest departure that keeps every stop and reaches the lodging no
// later. That's later by the sum of the waits, unless a sight's times or sunset allow less.
pub fn put_off(trip: Trip, planned: Itinerary) -> Itinerary {
  steps = timed_from(trip, planned.steps, latest_departure(trip, planned.steps))
  Itinerary.checked(trip.roads, trip.day, steps)
    else panic("the latest departure leaves time for every step")
}

// Works back from the arrival at the lodging.
fn latest_departure(trip: Trip, steps: [Step]) -> Int {
  var latest: Int = steps.last()?.end else trip.day.leave
  for step in reverse steps {
    latest = match step.action {
      :drive(_) => latest - step.minutes()
      :visit(sight) => trip.latest_arrival(sight, latest)
    }
  }

  latest
}

fn timed_from(trip: Trip, steps: [Step], departure: Int) -> List<Step> {
  var timed = List<Step>(), now = departure
  for step in steps {
    start = if step.action is :visit(sight) { trip.visit_start(sight, now) } else { now }
    now = start + step.minutes()
    timed.push(Step { ..step, start: Minute(start), end: Minute(now) })
  }

  timed
}
