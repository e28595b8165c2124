// Fixed roads and days for the tests of several modules.
import ./days { Day, Sight }
import ./old_planner { OldPlanner }
import ./roads { Road }
import ./trips { Trip }

pub const example_roads: [u8] = embed "../examples/roads.csv"
pub const example_day: [u8] = embed "../examples/day.json"
pub const example_plan: [u8] = embed "../examples/plan.txt"

// From Town, a car has to go round by Falls to reach Beach, and can't reach Hut at all.
pub fn coast() -> List<Road> {
  [
    Road { name: "1", from: "Town", to: "Falls", minutes: 20 },
    Road { name: "2", from: "Falls", to: "Beach", minutes: 30 },
    Road { name: "F3", from: "Beach", to: "Town", minutes: 25, closed_to: [:car] },
    Road { name: "F4", from: "Beach", to: "Hut", minutes: 10, closed_to: [:car, :bus] },
  ]
}

// Returns the lines of a road table: the headings, and then a row for each road.
pub fn csv_lines(roads: [Road], column_order: [Size] = [0, 1, 2, 3, 4]) -> List<Text> {
  var rows: List<List<Text>> = [["road", "from", "to", "minutes", "closed_to"]]
  for road in roads {
    closed_to = road.closed_to.map(vehicle => vehicle.word).join(" ")
    rows.push([road.name, road.from, road.to, "{road.minutes}", closed_to])
  }

  rows.map(cells => column_order.map(column => cells[column]).join(","))
}

// A day by car from Town and back, from 09:00 to 18:00, which is light from 11:00 to 15:00.
pub fn winter_day(take sights: List<Sight>) -> Day {
  Day {
    vehicle: :car,
    start: "Town",
    leave: 540,
    lodging: "Town",
    arrive_by: 1080,
    sunrise: 660,
    sunset: 900,
    sights,
  }
}

pub fn outdoors(place: Str, minutes: u16, rating: u16) -> Sight {
  Sight { name: place, place, minutes, rating, outdoor: true }
}

pub fn museum(place: Str, minutes: u16, rating: u16) -> Sight {
  Sight { name: "{place} museum", place, minutes, rating, outdoor: false }
}

pub fn trip_on(roads: [Road], day: Day) -> Trip {
  Trip.of(roads, day, OldPlanner.plan(roads, day).drive_minutes)
    else panic("the drive times are right")
}
