// Finds the least driving for a given enjoyment. The order that ends soonest may drive further than
// one that waits, so this works back from the lodging, and keeps every way to end the day unless
// another can be begun as late with no more driving. The bounds rule most of them out.
part of exact

// A way to end the day. It begins at `next`, which is a member, or none for the lodging. It has to
// be reached by `arrive_by`, and then takes this much driving.
data Ending { next: u8?, arrive_by: u16, driving: u16 }

// Returns the tour of the shortlist that has as much enjoyment as this one and the least driving,
// or none if that's no less.
pub fn Orders.least_driving_for(self, trip: Trip, tour: Tour) -> Tour? {
  claim if result is some(shorter) {
    shorter.is_rated_for(trip)
      and shorter.enjoyment == tour.enjoyment
      and shorter.driving < tour.driving
  }

  endings = @endings_to_beat(trip, tour)
  if endings[0].is_empty() { return none }
  if Tour.of(trip, @stops_along(trip, endings)) is some(shorter)
      and shorter.enjoyment == tour.enjoyment
      and shorter.driving < tour.driving {
    return shorter
  }

  panic("each ending that's kept for the start beats the tour")
}

// Returns, for each set, the endings that could follow it in a tour like this one with less
// driving.
fn Orders.endings_to_beat(self, trip: Trip, tour: Tour) -> List<List<Ending>> {
  // For each member and each time to leave it by. A hard day asks this 100 million times.
  latest_arrivals = @sights.map(sight => {
    List.filled_by(trip.day.arrive_by + 1, leave_by => i32(trip.latest_arrival(sight, leave_by)))
  })

  var endings = List.filled(@by_set.size, List<Ending>()), kept = List<Ending>()
  for set in reverse 1..@by_set.size {
    if @enjoyment_of(set) == tour.enjoyment {
      endings[set].push(Ending { next: none, arrive_by: u16(trip.day.arrive_by), driving: 0 })
    }

    if endings[set].is_empty() { continue }
    bounds = @by_set[set]
    for last, here in @sights {
      if bounds.soonest_end[last] == no_order { continue }
      kept.clear()
      for ending in endings[set] {
        drive = trip.drive(here, @point_of(trip, ending))
        (leave_by, driving) = (ending.arrive_by - drive, ending.driving + drive)
        if leave_by < bounds.soonest_end[last]
            or bounds.driving_floor[last] + driving >= tour.driving {
          continue
        }

        arrive_by = u16(latest_arrivals[last][leave_by])
        keep_unless_beaten(edit kept, Ending { next: u8(last), arrive_by, driving: u16(driving) })
      }

      endings[set ^ (1 << last)].extend(kept)
    }
  }

  endings
}

fn Orders.point_of(self, trip: Trip, ending: Ending) -> Size {
  if ending.next is some(member) { @sights[member] } else { trip.lodging() }
}

fn Ending.is_as_good_as(self, other: Ending) -> Bool {
  @arrive_by >= other.arrive_by and @driving <= other.driving
}

fn keep_unless_beaten(edit kept: List<Ending>, ending: Ending) {
  if kept.any(other => other.is_as_good_as(ending)) { return }
  kept.retain(other => not ending.is_as_good_as(other))
  kept.push(ending)
}

// From the start on, takes the ending with the least driving that there's still time for.
fn Orders.stops_along(self, trip: Trip, endings: [List<Ending>]) -> List<Size> {
  var stops = List<Size>(), set = 0, here = trip.start(), now: Int = trip.day.leave
  loop {
    in_time = endings[set].filter(
      ending => now + trip.drive(here, @point_of(trip, ending)) <= ending.arrive_by
    )
    best = in_time.min_by(ending => trip.drive(here, @point_of(trip, ending)) + ending.driving)
      else panic("each ending that's kept leads to another")
    next = Int(best.next else return stops)
    now = @end_in_time_for_lodging(trip, next, now + trip.drive(here, @sights[next]))
      else panic("an ending leaves time for its first visit")
    here = @sights[next]
    set |= 1 << next
    stops.push(here)
  }
}
