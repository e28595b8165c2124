// Finds the booking to blame if they can't all be kept. No other stop could help to keep one, since
// each drive is the quickest, so the booked sights are tried alone.
import ./days { Day }
import ./obstacles { Obstacle }
import ./trips { Trip }

pub data Missed { sight: Size, obstacle: Obstacle }

// The bookings before this one can be kept, and the obstacle keeps it from following them.
pub spec fn Missed.is_true_of(self, trip: Trip) -> Bool {
  order = in_order(trip.day)
  any at, sight in order {
    sight == @sight
      and (at == 0 or trip.minutes_over(order[..at]) == 0)
      and @obstacle.keeps_from_following(trip, order[..at], sight)
  }
}

// These are booked sights, in order of time, and as they're listed on a tie.
pub spec fn are_in_order(day: Day, order: [Size]) -> Bool {
  (every sight in order { sight < day.sights.size and day.sights[sight].is_booked() })
    and every later in 0..order.size {
      every earlier in 0..later {
        (one, other) = (order[earlier], order[later])
        time_of(day, one) < time_of(day, other)
          or (time_of(day, one) == time_of(day, other) and one < other)
      }
    }
}

pub spec fn time_of(day: Day, sight: Int) -> Int {
  if day.sights.get(sight) is some(listed) and listed.booked is some(time) { Int(time) } else { 0 }
}

pub fn in_order(day: Day) -> List<Size> {
  claim are_in_order(day, result)
  claim every index, sight in day.sights { result.has(index) == sight.is_booked() }

  var booked = List<(Int, Size)>()
  for index, sight in day.sights {
    invariant every (time, done) in booked {
      done < index and day.sights[done].is_booked() and time == time_of(day, done)
    }

    invariant every later in 0..booked.size {
      every earlier in 0..later { booked[earlier].1 != booked[later].1 }
    }

    invariant every done in 0..index {
      if day.sights[done].is_booked() {
        any entry in booked { entry.1 == done }
      }
    }

    if sight.booked is some(time) { booked.push((time, index)) }
  }

  booked.sort()
  booked.map(((_, index)) => index)
}

// Returns none if every booking can be kept.
pub fn first_missed(trip: Trip) -> Missed? {
  claim if result is some(missed) { missed.is_true_of(trip) }
  claim if result is none and in_order(trip.day).size > 0 {
    trip.minutes_over(in_order(trip.day)) == 0
  }

  order = in_order(trip.day)
  for at, sight in order {
    if obstacles.find_as_last(trip, order[..at], sight) is some(obstacle) {
      return Missed { sight, obstacle }
    }
  }

  none
}
