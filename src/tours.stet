// An order of stops that fits the day. It keeps enough of its timing to say in constant time
// whether one more sight would fit. A gap is the drive to a stop, or the last one to the lodging.
import ./trips { Trip }

pub type Tour {
  pub readonly stops: List<Size>,
  pub readonly enjoyment: Int,
  pub readonly driving: Int,
  gaps: List<Gap>,
}

// Arriving by `latest_arrival` leaves time for the rest of the tour.
data Gap { from: Size, to: Size, departure: Int, latest_arrival: Int }

// The search compares tours by `enjoyment`, so it has to be the total that would be printed.
pub spec fn Tour.is_rated_for(self, trip: Trip) -> Bool {
  @enjoyment == trip.day.total_rating(@stops)
}

// Returns none if these stops don't fit the day in this order.
pub fn Tour.of(trip: Trip, take stops: List<Size>) -> Tour? {
  claim if result is some(tour) { tour.stops == old stops and tour.is_rated_for(trip) }

  day = trip.day
  var gaps = List<Gap>(), here = trip.start(), now: Int = day.leave, driving = 0
  for stop in stops {
    gaps.push(Gap { from: here, to: stop, departure: now, latest_arrival: day.arrive_by })
    driving += trip.drive(here, stop)
    now = try end_of_visit(trip, stop, now + trip.drive(here, stop))
    here = stop
  }

  gaps.push(Gap { from: here, to: trip.lodging(), departure: now, latest_arrival: day.arrive_by })
  driving += trip.drive(here, trip.lodging())
  if now + trip.drive(here, trip.lodging()) > day.arrive_by { return none }

  for at, stop in reverse stops {
    leave_by = gaps[at + 1].latest_arrival - trip.drive(stop, gaps[at + 1].to)
    gaps[at].latest_arrival = trip.latest_arrival(stop, leave_by)
  }

  enjoyment = stops.sum(stop => Int(day.sights[stop].rating))
  Tour { stops, enjoyment, driving, gaps }
}

// Returns none if the visit would run into the dark, or it's too late for any start.
fn end_of_visit(trip: Trip, stop: Size, arrival: Int) -> Int? {
  start = trip.visit_start(stop, arrival)
  if trip.visit_overrun(stop, start) > 0 { none } else { start + trip.day.sights[stop].minutes }
}

// Returns the minutes of driving and visiting that the sight would add as stop number `at`, or none
// if it doesn't fit there.
pub fn Tour.cost_of_adding(self, trip: Trip, sight: Size, at: Size) -> Int? {
  gap = @gaps[at]
  there = trip.drive(gap.from, sight)
  onward = trip.drive(sight, gap.to)
  minutes = there + trip.day.sights[sight].minutes + onward

  // Most tries don't fit even with no wait, which is quicker to see than when the visit begins.
  if gap.departure + minutes > gap.latest_arrival { return none }
  end = try end_of_visit(trip, sight, gap.departure + there)
  if end + onward > gap.latest_arrival { return none }
  minutes - trip.drive(gap.from, gap.to)
}

pub fn Tour.adding(self, trip: Trip, sight: Size, at: Size) -> Tour? {
  claim if result is some(longer) {
    longer.is_rated_for(trip) and longer.enjoyment > trip.day.total_rating(@stops)
  }

  Tour.of(trip, @stops[..at] + [sight] + @stops[at..])
}
