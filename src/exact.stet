// Finds the most enjoyable tour there is of a shortlist of the sights within reach. Of all the
// orders that visit one set of sights and end at the same one, it keeps only the one that ends
// soonest, since whatever could follow the others could follow that.
import ./tours { Tour, end_of_visit }
import ./trips { Trip }

// Each sight more doubles the time and the memory, which is 40 MB for these.
const most_sights = 20

const no_order: u16 = 65535

// A member is a position in `sights`, and a set has a bit for each member.
type Orders {
  sights: List<Size>,
  // For each set and each member, when that member's visit ends if it's the last.
  ends: List<u16>,
}

// Of the sights that could be the only stop, takes the booked ones and then the highest rated, as
// they're listed on a tie. Returns none if that would leave a booking out.
fn shortlist(trip: Trip) -> List<Size>? {
  listed = trip.day.sights
  var sights = List<Size>()
  for sight in 0..listed.size {
    if trip.can_reach(sight) and Tour.of(trip, [sight]) is not none { sights.push(sight) }
  }

  sights.sort_by(sight => (not listed[sight].is_booked(), -Int(listed[sight].rating)))
  sights.truncate(most_sights)
  if sights.count(sight => listed[sight].is_booked()) < listed.count(sight => sight.is_booked()) {
    return none
  }

  sights.sorted()
}

// Returns none if no tour of the shortlist with every booking has more enjoyment than this.
pub fn best_above(trip: Trip, enjoyment: Int) -> Tour? {
  claim if result is some(tour) { tour.is_rated_for(trip) and tour.enjoyment > enjoyment }

  sights = try shortlist(trip)
  ratings = sights.map(sight => Int(trip.day.sights[sight].rating))
  if ratings.sum() <= enjoyment { return none }

  var booked = 0
  for member, sight in sights {
    if trip.day.sights[sight].is_booked() { booked |= 1 << member }
  }

  orders = Orders.of(trip, sights)
  var best: (Int, Int)? = none, highest = enjoyment
  for set in 1..1 << sights.size {
    if (set & booked) != booked { continue }
    last = orders.ends_for(set).find_where(end => end != no_order) else continue
    var total = 0
    for member, rating in ratings {
      if has_member(set, member) { total += rating }
    }

    if total > highest {
      best = (set, last)
      highest = total
    }
  }

  (set, last) = try best
  if Tour.of(trip, orders.stops(trip, set, last)) is some(tour) and tour.enjoyment == highest {
    return tour
  }

  panic("each order that's kept fits the day")
}

fn has_member(set: Int, member: Int) -> Bool { (set & (1 << member)) != 0 }

// Returns when a visit that's added to the end of a tour would end, or none if it doesn't fit.
fn end_of_next(trip: Trip, here: Size, now: Int, sight: Size) -> u16? {
  end = try end_of_visit(trip, sight, now + trip.drive(here, sight))
  if end + trip.drive(sight, trip.lodging()) > trip.day.arrive_by { none } else { u16(end) }
}

fn Orders.of(trip: Trip, sights: [Size]) -> Orders {
  var orders = Orders { sights, ends: List.filled(sights.size << sights.size, no_order) }
  orders.extend(trip, 0, trip.start(), trip.day.leave)
  for set in 1..1 << sights.size {
    for last, here in sights {
      now = orders.ends_for(set)[last]
      if now != no_order { orders.extend(trip, set, here, now) }
    }
  }

  orders
}

fn Orders.ends_for(self, set: Int) -> [u16] { @ends[set * @sights.size..(set + 1) * @sights.size] }

// Tries each other sight after an order of this set.
fn Orders.extend(edit self, trip: Trip, set: Int, here: Size, now: Int) {
  for next in 0..@sights.size {
    if has_member(set, next) { continue }
    end = end_of_next(trip, here, now, @sights[next]) else continue
    edit soonest = @ends[(set | (1 << next)) * @sights.size + next]
    soonest = min(soonest, end)
  }
}

// Returns the order that was kept for this set and last member.
fn Orders.stops(self, trip: Trip, set: Int, last: Int) -> List<Size> {
  earlier = set ^ (1 << last)
  if earlier == 0 { return [@sights[last]] }
  for before, now in @ends_for(earlier) {
    if now != no_order
        and end_of_next(trip, @sights[before], now, @sights[last]) == @ends_for(set)[last] {
      return @stops(trip, earlier, before) + [@sights[last]]
    }
  }

  panic("each order that's kept extends another")
}
