// Finds the most enjoyable tour there is of a shortlist of the sights within reach. Of all the
// orders that visit one set of sights and end at the same one, it keeps only the one that ends
// soonest, since whatever could follow the others could follow that.
import arrays
import ./tours { Tour, end_of_visit }
import ./trips { Trip }

// Each sight more doubles the time and the memory, which is 40 MB for these.
const most_sights = 20

const no_order: u16 = 65535

// A member is a position in the shortlist, and a set has a bit for each member. A row has some
// minutes for each member, and its size is fixed so that they're all worked on at once.
type Row = [u16; most_sights]

type Orders {
  sights: List<Size>,
  // For each set and each member, when that member's visit ends if it's the last.
  ends: List<Row>,
}

// Of the sights that could be the only stop, takes the booked ones and then the highest rated, as
// they're listed on a tie. Returns none if that would leave a booking out.
fn shortlist(trip: Trip) -> List<Size>? {
  listed = trip.day.sights
  var sights = List<Size>()
  for sight in 0..listed.size {
    if trip.can_reach(sight) and Tour.of(trip, [sight]) is not none { sights.push(sight) }
  }

  sights.sort_by(sight => (not listed[sight].is_booked(), -Int(listed[sight].rating)))
  sights.truncate(most_sights)
  if sights.count(sight => listed[sight].is_booked()) < listed.count(sight => sight.is_booked()) {
    return none
  }

  sights.sorted()
}

// Returns none if no tour of the shortlist with every booking has more enjoyment than this.
pub fn best_above(trip: Trip, enjoyment: Int) -> Tour? {
  claim if result is some(tour) { tour.is_rated_for(trip) and tour.enjoyment > enjoyment }

  sights = try shortlist(trip)
  ratings = sights.map(sight => Int(trip.day.sights[sight].rating))
  if ratings.sum() <= enjoyment { return none }

  var booked = 0
  for member, sight in sights {
    if trip.day.sights[sight].is_booked() { booked |= 1 << member }
  }

  orders = Orders.of(trip, sights)
  var best: (Int, Int)? = none, highest = enjoyment
  for set in 1..1 << sights.size {
    if (set & booked) != booked { continue }
    last = orders.ends[set].find_where(end => end != no_order) else continue
    var total = 0
    for member, rating in ratings {
      if has_member(set, member) { total += rating }
    }

    if total > highest {
      best = (set, last)
      highest = total
    }
  }

  (set, last) = try best
  if Tour.of(trip, orders.stops(trip, set, last)) is some(tour) and tour.enjoyment == highest {
    return tour
  }

  panic("each order that's kept fits the day")
}

fn has_member(set: Int, member: Int) -> Bool { (set & (1 << member)) != 0 }

// Returns when a visit that's added to the end of a tour would end, or none if it doesn't fit.
fn end_of_last(trip: Trip, sight: Size, arrival: Int) -> u16? {
  end = try end_of_visit(trip, sight, arrival)
  if end + trip.drive(sight, trip.lodging()) > trip.day.arrive_by { none } else { u16(end) }
}

fn drives_from(trip: Trip, here: Size, sights: [Size]) -> Row {
  var drives: Row = [0; most_sights]
  for member, sight in sights { drives[member] = u16(trip.drive(here, sight)) }
  drives
}

simd fn Orders.of(trip: Trip, sights: [Size]) -> Orders {
  drives = sights.map(sight => drives_from(trip, sight, sights))
  var orders = Orders { sights, ends: List.filled(1 << sights.size, [no_order; most_sights]) }
  first_drives = drives_from(trip, trip.start(), sights)
  orders.extend(trip, 0, arrays.map(first_drives, drive => u16(trip.day.leave) + drive))
  for set in 1..1 << sights.size {
    ends = orders.ends[set]
    if ends == [no_order; most_sights] { continue }
    var arrivals = [no_order; most_sights]
    for last, onward in drives {
      for next in 0..most_sights {
        arrivals[next] = min(arrivals[next], ends[last].saturating_add(onward[next]))
      }
    }

    orders.extend(trip, set, arrivals)
  }

  orders
}

// Tries each other sight after this set, from the soonest that any of its orders could get there.
fn Orders.extend(edit self, trip: Trip, set: Int, arrivals: Row) {
  for next, sight in @sights {
    if has_member(set, next) { continue }
    @ends[set | (1 << next)][next] = end_of_last(trip, sight, arrivals[next]) else continue
  }
}

// Returns the order that was kept for this set and last member.
fn Orders.stops(self, trip: Trip, set: Int, last: Int) -> List<Size> {
  earlier = set ^ (1 << last)
  if earlier == 0 { return [@sights[last]] }
  for before, now in @ends[earlier] {
    if now == no_order { continue }
    arrival = now + trip.drive(@sights[before], @sights[last])
    if end_of_last(trip, @sights[last], arrival) == @ends[set][last] {
      return @stops(trip, earlier, before) + [@sights[last]]
    }
  }

  panic("each order that's kept extends another")
}
