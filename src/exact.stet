// Finds the best tour there is of a shortlist of the sights within reach. `Orders.of` times every
// set of them, and two steps then read what it found: `most_enjoyable_above` here, and
// `least_driving_for` in endings.stet.
//
// Of all the orders that visit one set of sights and end at the same one, only the one that ends
// soonest matters for enjoyment, since whatever could follow the others could follow that.
part endings

import ./tours { Tour }
import ./trips { Trip }

// Each sight more doubles the time and the memory, which is 80 MB for these.
const most_sights = 20

const no_order: u16 = 65535

// A member is a position in the shortlist, and a set has a bit for each member. A row has some
// minutes for each member, and its size is fixed so that they're all worked on at once.
//
// The minutes fit 16 bits because a day has at most 2,880. The time and the driving of an order
// that fits the day are less than that. So is the drive from the start to a member, which could be
// the only stop, and a drive between two members is no slower than going by way of the start. So
// even with one more drive, an order takes less than three days' minutes, far short of no_order.
type Row = [u16; most_sights]

// What's known of the orders that visit one set and fit the day. Each row has an entry for each
// member that could be visited last, which is no_order if no such order ends there.
data Bounds {
  // The soonest that the last visit can end. This is exact: some order does end then.
  soonest_end: Row,
  // No order has less driving than this. It's only a lower bound, since the order that would drive
  // so little may be too slow to fit the day.
  driving_floor: Row,
}

const no_orders = Bounds {
  soonest_end: [no_order; most_sights],
  driving_floor: [no_order; most_sights],
}

pub type Orders {
  sights: List<Size>,
  ratings: List<Int>,
  booked: Int,
  drives: List<Row>,
  // The latest arrival that leaves time for the visit and the drive to the lodging.
  latest: Row,
  by_set: List<Bounds>,
}

// The sights that the search chooses from, as they're listed. Each could be the only stop.
pub type Shortlist {
  sights: List<Size>,
  // No tour of these sights has more enjoyment than this.
  pub readonly total_rating: Int,
}

// Of the sights that could be the only stop, takes the booked ones and then the highest rated, as
// they're listed on a tie. Returns none if that would leave a booking out.
pub fn Shortlist.of(trip: Trip) -> Shortlist? {
  listed = trip.day.sights
  var sights = List<Size>()
  for sight in 0..listed.size {
    if trip.can_reach(sight) and Tour.of(trip, [sight]) is not none { sights.push(sight) }
  }

  sights.sort_by(sight => (not listed[sight].is_booked(), -Int(listed[sight].rating)))
  sights.truncate(most_sights)
  if sights.count(sight => listed[sight].is_booked()) < listed.count(sight => sight.is_booked()) {
    return none
  }

  total_rating = sights.sum(sight => Int(listed[sight].rating))
  Shortlist { sights: sights.sorted(), total_rating }
}

pub fn Orders.of(trip: Trip, shortlist: Shortlist) -> Orders {
  sights = shortlist.sights
  var booked = 0
  for member, sight in sights {
    if trip.day.sights[sight].is_booked() { booked |= 1 << member }
  }

  var orders = Orders {
    sights,
    ratings: sights.map(sight => Int(trip.day.sights[sight].rating)),
    booked,
    drives: sights.map(here => row_of(sights, sight => trip.drive(here, sight))),
    latest: row_of(sights, sight => {
      trip.latest_arrival(sight, trip.day.arrive_by - trip.drive(sight, trip.lodging()))
    }),
    by_set: List.filled(1 << sights.size, no_orders),
  }

  orders.fill(trip)
  orders
}

fn row_of(sights: [Size], minutes: fn(Size) -> Int) -> Row {
  var row: Row = [0; most_sights]
  for member, sight in sights { row[member] = u16(minutes(sight)) }
  row
}

fn has_member(set: Int, member: Int) -> Bool { (set & (1 << member)) != 0 }

simd fn Orders.fill(edit self, trip: Trip) {
  first_drives = row_of(@sights, sight => trip.drive(trip.start(), sight))
  first_arrivals = row_of(@sights, sight => trip.day.leave + trip.drive(trip.start(), sight))
  @extend(trip, 0, first_arrivals, first_drives)
  latest = @latest
  for set in 1..@by_set.size {
    bounds = @by_set[set]
    if bounds.soonest_end == no_orders.soonest_end { continue }

    // The sums saturate, so that what follows no_order is no_order.
    var arrivals = no_orders.soonest_end, driving = no_orders.driving_floor
    for last, drives in @drives {
      for next in 0..most_sights {
        arrival = bounds.soonest_end[last].saturating_add(drives[next])
        driven = bounds.driving_floor[last].saturating_add(drives[next])
        arrivals[next] = min(arrivals[next], arrival)
        driving[next] = min(driving[next], if arrival <= latest[next] { driven } else { no_order })
      }
    }

    @extend(trip, set, arrivals, driving)
  }
}

// Tries each other sight after this set, from the soonest that any of its orders could get there.
fn Orders.extend(edit self, trip: Trip, set: Int, arrivals: Row, driving: Row) {
  for next in 0..@sights.size {
    if has_member(set, next) { continue }
    end = @end_in_time_for_lodging(trip, next, arrivals[next]) else continue
    edit bounds = @by_set[set | (1 << next)]
    bounds.soonest_end[next] = end
    bounds.driving_floor[next] = driving[next]
  }
}

// Returns when the visit would end, or none unless it fits and leaves time to reach the lodging.
fn Orders.end_in_time_for_lodging(self, trip: Trip, member: Int, arrival: Int) -> u16? {
  if arrival > @latest[member] { return none }
  u16(trip.visit_start(@sights[member], arrival) + trip.day.sights[@sights[member]].minutes)
}

// Returns none unless the set has every booking, and fits the day in some order.
fn Orders.enjoyment_of(self, set: Int) -> Int? {
  if (set & @booked) != @booked or @by_set[set].soonest_end == no_orders.soonest_end { return none }
  var total = 0
  for member, rating in @ratings {
    if has_member(set, member) { total += rating }
  }

  total
}

// Returns the most enjoyable tour of the shortlist that has every booking, or none if that has no
// more enjoyment than this.
pub simd fn Orders.most_enjoyable_above(self, trip: Trip, enjoyment: Int) -> Tour? {
  claim if result is some(tour) { tour.is_rated_for(trip) and tour.enjoyment > enjoyment }

  var best: Int? = none, highest = enjoyment
  for set in 1..@by_set.size {
    if @enjoyment_of(set) is some(total) and total > highest {
      best = set
      highest = total
    }
  }

  set = try best
  if @by_set[set].soonest_end.find_where(end => end != no_order) is some(last)
      and Tour.of(trip, @stops(trip, set, last)) is some(tour)
      and tour.enjoyment == highest {
    return tour
  }

  panic("each order that's kept fits the day")
}

// Returns the order that ends soonest, for this set and last member.
fn Orders.stops(self, trip: Trip, set: Int, last: Int) -> List<Size> {
  earlier = set ^ (1 << last)
  if earlier == 0 { return [@sights[last]] }
  for before, now in @by_set[earlier].soonest_end {
    if now != no_order
        and @end_in_time_for_lodging(trip, last, now + @drives[before][last])
          == @by_set[set].soonest_end[last] {
      return @stops(trip, earlier, before) + [@sights[last]]
    }
  }

  panic("each order that's kept extends another")
}
