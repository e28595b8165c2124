// A day together with the old planner's drive times, which is all that it takes to time an order of
// stops. A point is an index: first the day's sights, then its start, then its lodging.
import ./days { Day }

pub type Trip { pub readonly day: Day, drive_minutes: List<List<Size?>> }

// Returns none unless there's a drive between every two points that can be reached from the start.
pub fn Trip.of(take day: Day, take drive_minutes: List<List<Size?>>) -> Trip? {
  claim if result is some(trip) { trip.day == old day }

  count = day.sights.size + 2
  if drive_minutes.size != count or drive_minutes.any(row => row.size != count) { return none }
  trip = Trip { day, drive_minutes }
  for from, row in trip.drive_minutes {
    for to, minutes in row {
      if minutes is none and trip.can_reach(from) and trip.can_reach(to) { return none }
    }
  }

  if not trip.can_reach(trip.start()) { return none }
  trip
}

pub fn Trip.start(self) -> Size { @day.sights.size }
pub fn Trip.lodging(self) -> Size { @day.sights.size + 1 }

pub fn Trip.place(self, point: Size) -> Str {
  if point == @start() { return @day.start }
  if point == @lodging() { return @day.lodging }
  @day.sights[point].place
}

pub fn Trip.can_reach(self, point: Size) -> Bool { @drive_minutes[@start()][point] is not none }

pub fn Trip.drive(self, from: Size, to: Size) -> Size {
  @drive_minutes[from][to] else panic("only points that can be reached are driven between")
}

// Someone who reaches an outdoor sight before sunrise waits for it.
pub fn Trip.visit_start(self, sight: Size, arrival: Int) -> Int {
  if @day.sights[sight].outdoor { max(arrival, @day.sunrise) } else { arrival }
}
