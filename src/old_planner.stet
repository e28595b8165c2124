// Calls the old Python planner, legacy/nearest_next.py, through the glue in old_planner.py.
import glue
import ./days { Day }
import ./roads { Road, Vehicle }

pub data Answer {
  // The minutes from each point to each other, or none if no open roads join them. The points are
  // the day's sights, then its start, then its lodging.
  drive_minutes: List<List<Size?>>,
  // The sights that the nearest-next rule visits, as indexes into the day's list.
  order: List<Size>,
}

pub port OldPlanner {
  plan(roads: [Road], day: Day) readonly -> Answer fails glue.LibraryError

  // Returns the quickest drive between each pair of places, as indexes into `roads`, or none if
  // there's no way.
  routes(roads: [Road], vehicle: Vehicle, legs: [(Text, Text)]) readonly -> List<List<Size>?>
    fails glue.LibraryError
}
