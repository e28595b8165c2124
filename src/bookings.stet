// Finds the booking to blame if they can't all be kept. No other stop could help to keep one, since
// each drive is the quickest, so the booked sights are tried alone.
import ./days { Day }
import ./exclusions { Exclusion, could_visit }
import ./overruns { Overrun }
import ./trips { Trip }

pub data Missed { sight: Size, cause: Cause }

pub type Cause =
  | excluded(Exclusion)  // The roads or its own times rule it out.
  | too_late(Overrun)    // It doesn't fit after the earlier bookings.

// The bookings before this one can be kept, and the cause keeps it from following them.
pub spec fn Missed.is_true_of(self, trip: Trip) -> Bool {
  order = in_order(trip.day)
  any at, sight in order {
    sight == @sight
      and (at == 0 or trip.overall_overrun(order[..at]) == 0)
      and @cause.keeps_from_following(trip, order[..at], sight)
  }
}

pub spec fn Cause.keeps_from_following(self, trip: Trip, stops: [Size], sight: Size) -> Bool {
  match self {
    :excluded(exclusion) => exclusion.is_true_of(trip, sight)
    :too_late(overrun) => could_visit(trip, sight)
      and trip.overall_overrun(stops + [sight]) > 0
      and overrun.is_true_of(trip, stops + [sight])
  }
}

// These are booked sights, in order of time, and as they're listed on a tie.
pub spec fn are_in_order(day: Day, order: [Size]) -> Bool {
  (every sight in order { sight < day.sights.size and day.sights[sight].is_booked() })
    and every later in 0..order.size {
      every earlier in 0..later {
        (one, other) = (order[earlier], order[later])
        time_of(day, one) < time_of(day, other)
          or (time_of(day, one) == time_of(day, other) and one < other)
      }
    }
}

pub spec fn time_of(day: Day, sight: Int) -> Int {
  if day.sights.get(sight) is some(listed) and listed.booked is some(time) { Int(time) } else { 0 }
}

pub fn in_order(day: Day) -> List<Size> {
  claim are_in_order(day, result)
  claim every index, sight in day.sights { result.has(index) == sight.is_booked() }

  var booked = List<(Int, Size)>()
  for index, sight in day.sights {
    invariant every (time, done) in booked {
      done < index and day.sights[done].is_booked() and time == time_of(day, done)
    }

    invariant every later in 0..booked.size {
      every earlier in 0..later { booked[earlier].1 != booked[later].1 }
    }

    invariant every done in 0..index {
      if day.sights[done].is_booked() {
        any entry in booked { entry.1 == done }
      }
    }

    if sight.booked is some(time) { booked.push((time, index)) }
  }

  booked.sort()
  booked.map(((_, index)) => index)
}

// Returns none if every booking can be kept.
pub fn first_missed(trip: Trip) -> Missed? {
  claim if result is some(missed) { missed.is_true_of(trip) }
  claim if result is none and in_order(trip.day).size > 0 {
    trip.overall_overrun(in_order(trip.day)) == 0
  }

  order = in_order(trip.day)
  for at, sight in order {
    if cause_after(trip, order[..at], sight) is some(cause) { return Missed { sight, cause } }
  }

  none
}

// Returns none if a booked sight can follow the earlier ones, and the lodging be reached after it.
fn cause_after(trip: Trip, stops: [Size], sight: Size) -> Cause? {
  claim if result is some(cause) {
    cause.keeps_from_following(trip, stops, sight)
  } else {
    could_visit(trip, sight) and trip.overall_overrun(stops + [sight]) == 0
  }

  if exclusions.find(trip, sight) is some(exclusion) { return :excluded(exclusion) }
  overrun = Overrun.of(trip, stops + [sight])
  if overrun.overall() == 0 { none } else { :too_late(overrun) }
}
