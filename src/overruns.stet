// Says how far an order of stops is from fitting the day. An overrun is a number of minutes too
// late: a visit has one, so does the lodging, and the overall one is the largest of them all.
import ./clock { Minute }
import ./starts { is_last_start }
import ./trips { Trip }

pub data Overrun {
  // The visit that overruns most, if any does, and the earliest of those that tie.
  worst_visit: LateVisit?,
  // The minutes after `arrive_by` that the lodging is reached, or 0 if it's on time.
  lodging: Int,
}

// The minutes are past `last_start` for a sight that has times, and past sunset for any other.
pub data LateVisit { sight: Size, minutes: Int, last_start: Minute? = none }

// It's 0 just if the stops fit the day.
pub fn Overrun.overall(self) -> Int { max(@worst_visit?.minutes else 0, @lodging) }

pub spec fn Overrun.is_true_of(self, trip: Trip, stops: [Size]) -> Bool {
  @lodging == trip.lodging_overrun(stops) and is_worst_visit(@worst_visit, trip, stops)
}

spec fn is_worst_visit(visit: LateVisit?, trip: Trip, stops: [Size]) -> Bool {
  late = visit else return trip.worst_visit_overrun(stops) == 0
  0 < late.minutes == trip.worst_visit_overrun(stops)
    and trip.day.sights.get(late.sight) is some(sight)
    and is_last_start(trip.day, sight, late.last_start)
    and any at, stop in stops {
      stop == late.sight
        and trip.worst_visit_overrun(stops[..at])
          < late.minutes
          == trip.last_visit_overrun(stops[..at + 1])
    }
}

pub fn Overrun.of(trip: Trip, stops: [Size]) -> Overrun {
  claim result.is_true_of(trip, stops)

  var here = trip.start(), now: Int = trip.day.leave, visit: LateVisit? = none
  for at, stop in stops {
    invariant here == trip.last_point(stops[..at]) and now == trip.end_of(stops[..at])
    invariant is_worst_visit(visit, trip, stops[..at])

    start = trip.visit_start(stop, now + trip.drive(here, stop))
    minutes = trip.visit_overrun(stop, start)
    if minutes > (visit?.minutes else 0) {
      visit = LateVisit { sight: stop, minutes, last_start: trip.last_start(stop) }
    }

    now = start + trip.day.sights[stop].minutes
    here = stop
  }

  arrival = now + trip.drive(here, trip.lodging())
  Overrun { worst_visit: visit, lodging: max(arrival - trip.day.arrive_by, 0) }
}
