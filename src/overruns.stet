// Says by how much an order of stops is too long for the day.
import ./clock { Minute }
import ./starts { is_last_start }
import ./trips { Trip }

// How far an order of stops is from fitting the day.
pub data Overrun {
  // The visit that overruns most, if any does, and the earliest of those that tie.
  visit: LateVisit?,
  minutes_late: Int,
}

// The minutes are past `last_start` for a sight that has times, and past sunset for any other.
pub data LateVisit { sight: Size, minutes: Int, last_start: Minute? = none }

pub fn Overrun.worst(self) -> Int { max(@visit?.minutes else 0, @minutes_late) }

pub spec fn Overrun.is_true_of(self, trip: Trip, stops: [Size]) -> Bool {
  @minutes_late == trip.minutes_late(stops) and is_worst(@visit, trip, stops)
}

spec fn is_worst(visit: LateVisit?, trip: Trip, stops: [Size]) -> Bool {
  late = visit else return trip.worst_overrun(stops) == 0
  0 < late.minutes == trip.worst_overrun(stops)
    and trip.day.sights.get(late.sight) is some(sight)
    and is_last_start(trip.day, sight, late.last_start)
    and any at, stop in stops {
      stop == late.sight
        and trip.worst_overrun(stops[..at]) < late.minutes == trip.last_overrun(stops[..at + 1])
    }
}

pub fn Overrun.of(trip: Trip, stops: [Size]) -> Overrun {
  claim result.is_true_of(trip, stops)

  var here = trip.start(), now: Int = trip.day.leave, visit: LateVisit? = none
  for at, stop in stops {
    invariant here == trip.last_point(stops[..at]) and now == trip.end_of(stops[..at])
    invariant is_worst(visit, trip, stops[..at])

    start = trip.visit_start(stop, now + trip.drive(here, stop))
    minutes = trip.overrun_at(stop, start)
    if minutes > (visit?.minutes else 0) {
      visit = LateVisit { sight: stop, minutes, last_start: trip.last_start(stop) }
    }

    now = start + trip.day.sights[stop].minutes
    here = stop
  }

  arrival = now + trip.drive(here, trip.lodging())
  Overrun { visit, minutes_late: max(arrival - trip.day.arrive_by, 0) }
}
