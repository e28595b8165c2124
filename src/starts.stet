// When a visit can begin at a sight that has times. The searches ask that millions of times, so
// it's worked out once for each minute of arrival.
import ./clock { Minute, minute_count }
import ./days { Day, Sight }

pub spec fn is_possible_start(day: Day, sight: Sight, start: Int) -> Bool {
  sight.is_within_times(start)
    and (not sight.outdoor or (day.sunrise <= start and start + sight.minutes <= day.sunset))
}

// It's none just if the sight has no times, or no possible start.
pub spec fn is_last_start(day: Day, sight: Sight, last: Minute?) -> Bool {
  if not sight.has_times() { return last is none }
  (if last is some(start) { is_possible_start(day, sight, start) })
    and every other in 0..minute_count {
      if is_possible_start(day, sight, other) { last is some(start) and other <= start }
    }
}

// Each minute of arrival has the first possible start from then on, and the list ends with the
// last.
pub spec fn are_first_starts(day: Day, sight: Sight, firsts: [Minute]) -> Bool {
  (every arrival, start in firsts { arrival <= start < firsts.size })
    and (every start in firsts { is_possible_start(day, sight, start) })
    and every start in 0..minute_count {
      if is_possible_start(day, sight, start) {
        start < firsts.size and every arrival in 0..=start { firsts[arrival] <= start }
      }
    }
}

pub fn first_starts(day: Day, sight: Sight) -> List<Minute> {
  claim are_first_starts(day, sight, result)

  var firsts = List<Minute>()
  for start in 0..minute_count {
    if sight.outdoor and (start < day.sunrise or start > day.sunset - sight.minutes) { continue }
    if sight.times_allow(start) { firsts.grow_to(start + 1, start) }
  }

  firsts
}
