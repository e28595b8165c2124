// A day together with the old planner's drive times, which is all that it takes to time an order of
// stops. A point is an index: first the day's sights, then its start, then its lodging.
import ./clock { Minute }
import ./days { Day }
import ./roads { Road, open_roads }
import ./routes { Network, is_quickest }
import ./starts { are_first_starts, is_last_start, is_possible_start }

pub type Trip {
  pub readonly roads: List<Road>,
  pub readonly day: Day,
  drive_minutes: List<List<Size?>>,
  // For each sight, the first possible start for each minute of arrival, or none if it has no
  // times. A list stops at the last possible start, so that minute is also its last index.
  first_starts: List<List<Minute>?>,
}
  claim are_quickest(@roads, @day, @drive_minutes)
  claim @first_starts.size == @day.sights.size and every at, sight in @day.sights {
    if @first_starts[at] is some(firsts) {
      sight.has_times() and are_first_starts(@day, sight, firsts)
    } else {
      not sight.has_times()
    }
  }

pub spec fn are_quickest(roads: [Road], day: Day, drive_minutes: [List<Size?>]) -> Bool {
  drive_minutes.size == day.sights.size + 2
    and every from, row in drive_minutes { is_quickest_from(roads, day, from, row) }
}

spec fn is_quickest_from(roads: [Road], day: Day, from: Int, row: [Size?]) -> Bool {
  row.size == day.sights.size + 2 and every to, minutes in row {
    is_quickest(open_roads(roads, day.vehicle), place_of(day, from), place_of(day, to), minutes)
  }
}

pub spec fn place_of(day: Day, point: Int) -> Str {
  if day.sights.get(point) is some(sight) { return sight.place }
  if point == day.sights.size { day.start } else { day.lodging }
}

// Returns none unless every drive time is the quickest by open roads. Even a drive that no plan
// takes matters, since it may be given as the reason for leaving a sight out.
pub fn Trip.of(roads: [Road], day: Day, take drive_minutes: List<List<Size?>>) -> Trip? {
  claim (result is not none) == are_quickest(roads, day, old drive_minutes)
  claim if result is some(trip) { trip.roads == roads and trip.day == day }

  network = Network.of(roads.filter(road => not road.closed_to.has(day.vehicle)))
  places = day.sights.map(sight => sight.place) + [day.start, day.lodging]
  if drive_minutes.size != places.size { return none }
  for from, row in drive_minutes {
    quickest = network.quickest_drives(places[from], places)
    proof one_row_is_quickest(roads, day, from, row, quickest)
    if row != quickest { return none }
  }

  first_starts = day.sights.map(sight => {
    if sight.has_times() { some(starts.first_starts(day, sight)) } else { none }
  })

  Trip { roads, day, drive_minutes, first_starts }
}

// There's only one right answer, so a row that differs from a right one is wrong.
proof fn one_row_is_quickest(roads: [Road], day: Day, from: Int, row: [Size?], other: [Size?]) {
  require is_quickest_from(roads, day, from, other)
  claim if is_quickest_from(roads, day, from, row) { row == other }
}

pub fn Trip.start(self) -> Size { @day.sights.size }
pub fn Trip.lodging(self) -> Size { @day.sights.size + 1 }

pub fn Trip.place(self, point: Size) -> Str {
  claim result == place_of(@day, point)

  if point == @start() { return @day.start }
  if point == @lodging() { return @day.lodging }
  @day.sights[point].place
}

pub spec fn Trip.minutes(self, from: Int, to: Int) -> Size? {
  try (try @drive_minutes.get(from)).get(to)
}

pub fn Trip.can_reach(self, point: Size) -> Bool { @drive_minutes[@start()][point] is not none }

pub fn Trip.drive(self, from: Size, to: Size) -> Size {
  @drive_minutes[from][to] else panic("only points that can be reached are driven between")
}

// Someone who's early waits, for sunrise or the first possible start. A visit that's too late for
// any is timed from the arrival.
pub fn Trip.visit_start(self, sight: Size, arrival: Int) -> Int {
  if @first_starts[sight] is some(firsts) { return firsts.get(arrival) else arrival }
  if @day.sights[sight].outdoor { max(arrival, @day.sunrise) } else { arrival }
}

// Returns none if the sight has no times, or no possible start.
pub fn Trip.last_start(self, sight: Size) -> Minute? {
  claim is_last_start(@day, @day.sights[sight], result)

  (try @first_starts[sight]).last()
}

// Returns the minutes by which a visit that begins then is after the sight's last possible start,
// or runs past sunset if it has no times. It's 0 or less just if the visit is in time.
pub fn Trip.visit_overrun(self, sight: Size, start: Int) -> Int {
  if @first_starts[sight] is some(firsts) {
    last_possible_start = firsts.size - 1
    return start - last_possible_start
  }

  if @day.sights[sight].outdoor { start + @day.sights[sight].minutes - @day.sunset } else { 0 }
}

// Returns the latest arrival for a visit that has to end by then, supposing that one can.
pub fn Trip.latest_arrival(self, stop: Size, leave_by: Int) -> Int {
  sight = @day.sights[stop]
  if @first_starts[stop] is some(firsts) {
    return firsts.partition_point(start => start + sight.minutes <= leave_by) - 1
  }

  (if sight.outdoor { min(leave_by, @day.sunset) } else { leave_by }) - sight.minutes
}

// The rest is for claims. It times an order of stops in which nobody loses a minute.

pub spec fn Trip.last_point(self, stops: [Size]) -> Int {
  if stops.last() is some(last) { Int(last) } else { @day.sights.size }
}

pub spec fn Trip.first_starts_of(self, stop: Int) -> [Minute]? {
  if @first_starts.get(stop) is some(some(firsts)) { firsts[..] } else { none }
}

// When the last of these visits ends.
pub spec fn Trip.end_of(self, stops: [Size]) -> Int {
  stop = stops.last() else return @day.leave
  earlier = stops[..stops.size - 1]
  arrival = @end_of(earlier) + (@minutes(@last_point(earlier), stop) else 0)
  sight = @day.sights.get(stop) else return arrival
  if @first_starts_of(stop) is some(firsts) {
    return (if firsts.get(arrival) is some(start) { Int(start) } else { arrival }) + sight.minutes
  }

  (if sight.outdoor and arrival < @day.sunrise { Int(@day.sunrise) } else { arrival })
    + sight.minutes
}

// How far the last of these visits is past its last possible start, or else past sunset.
pub spec fn Trip.last_visit_overrun(self, stops: [Size]) -> Int {
  stop = stops.last() else return 0
  sight = @day.sights.get(stop) else return 0
  if @first_starts_of(stop) is some(firsts) {
    last_possible_start = firsts.size - 1
    return @end_of(stops) - sight.minutes - last_possible_start
  }

  if sight.outdoor { @end_of(stops) - @day.sunset } else { 0 }
}

// The most that any of these visits overruns. The lodging doesn't count here.
pub spec fn Trip.worst_visit_overrun(self, stops: [Size]) -> Int {
  claim result >= 0

  if stops.size == 0 { return 0 }
  max(@worst_visit_overrun(stops[..stops.size - 1]), @last_visit_overrun(stops))
}

// How long after `arrive_by` the lodging is reached, or 0 if it's on time.
pub spec fn Trip.lodging_overrun(self, stops: [Size]) -> Int {
  last_drive = @minutes(@last_point(stops), @day.sights.size + 1) else 0
  max(@end_of(stops) + last_drive - @day.arrive_by, 0)
}

// Counts both the visits and the lodging, so it's 0 just if the stops fit the day.
pub spec fn Trip.overall_overrun(self, stops: [Size]) -> Int {
  max(@worst_visit_overrun(stops), @lodging_overrun(stops))
}

// If a visit can begin at `possible`, someone who's there by then waits for the first such start.
pub proof fn Trip.visit_start_is_first(self, stop: Size, arrival: Minute, possible: Minute) {
  require stop < @day.sights.size
  require arrival <= possible and is_possible_start(@day, @day.sights[stop], possible)

  spec first = @visit_start(stop, arrival)
  claim arrival <= first <= possible and is_possible_start(@day, @day.sights[stop], first)
  claim every start in Int(arrival)..first { not is_possible_start(@day, @day.sights[stop], start) }
}

// If a visit that begins at `possible` ends in time, the latest arrival is the last such start.
pub proof fn Trip.latest_arrival_is_last_start(
  self,
  stop: Size,
  leave_by: Minute,
  possible: Minute,
) {
  require stop < @day.sights.size

  spec sight = @day.sights[stop]

  require possible + sight.minutes <= leave_by and is_possible_start(@day, sight, possible)

  spec last = @latest_arrival(stop, leave_by)
  claim possible <= last <= leave_by - sight.minutes and is_possible_start(@day, sight, last)
  claim every start in last + 1..=leave_by - sight.minutes {
    not is_possible_start(@day, sight, start)
  }
}
