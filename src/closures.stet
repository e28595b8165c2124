// A closure might not take if other rows of the same road join the ends of the closed row. They may
// be the same stretch of road, and a plan could drive it by them.
part proofs/closures

import ./names
import ./roads { Road }
import ./routes { Route }

// The other way round the Ring Road takes longer than this, so a stretch of it can be closed.
const max_minutes = 600

spec fn is_same_road(one: Road, other: Road) -> Bool {
  names.key(one.name) == names.key(other.name)
}

// The other rows of this row's road, whether they're closed or not.
spec fn other_rows(roads: [Road], row: Int) -> [Road] {
  road = roads.get(row) else return []
  (roads[..row] + roads[row + 1..]).filter(other => is_same_road(other, road))
}

spec fn is_way_round(roads: [Road], row: Int, route: Route) -> Bool {
  roads.get(row) is some(road) and route.leads(other_rows(roads, row), road.from, road.to)
}

pub spec fn may_overlap(roads: [Road], row: Int) -> Bool {
  roads.get(row) is some(road)
    and not road.closed_to.is_empty()
    and road.from != road.to
    and any route: Route { is_way_round(roads, row, route) and route.minutes() <= 600 }
}

// A closed row, and a quickest way round it, as indexes into the table.
pub data Overlap { row: Size, way: List<Size> }

pub fn first_overlap(roads: [Road]) -> Overlap? {
  claim every row in 0..(result?.row else roads.size) { not may_overlap(roads, row) }
  claim if result is some(found) {
    may_overlap(roads, found.row) and is_quickest_way_round(roads, found.row, found.way)
  }

  rows_at = rows_by_end(roads)
  for row, road in roads {
    if road.closed_to.is_empty() or road.from == road.to { continue }
    if way_round(roads, rows_at, row) is some(way) { return Overlap { row, way } }
  }

  none
}

spec fn is_quickest_way_round(roads: [Road], row: Int, way: [Size]) -> Bool {
  is_way_round(roads, row, route_by(roads, way)) and every other: Route {
    if is_way_round(roads, row, other) { route_by(roads, way).minutes() <= other.minutes() }
  }
}

spec fn route_by(roads: [Road], rows: [Size]) -> Route {
  Route { roads: rows.filter_map(row => roads.get(row)) }
}

// The rows that end at each place, by their road's key and that place.
type RowsAt = Map<(Text, Text), List<Size>>

fn rows_by_end(roads: [Road]) -> RowsAt {
  claim lists_ends(roads, roads.size, result)

  var rows_at = RowsAt()
  for row, road in roads {
    invariant lists_ends(roads, row, rows_at)

    key = names.key(road.name)
    rows_at.get_or_insert((key, road.from), []).push(row)
    rows_at.get_or_insert((key, road.to), []).push(row)
  }

  rows_at
}

// Returns the rows of a quickest way round, unless it takes too long.
fn way_round(roads: [Road], rows_at: RowsAt, closed: Size) -> List<Size>? {
  proved require closed < roads.size and lists_ends(roads, roads.size, rows_at)
  claim if result is some(way) {
    is_quickest_way_round(roads, closed, way) and route_by(roads, way).minutes() <= max_minutes
  } else {
    every route: Route {
      if is_way_round(roads, closed, route) { route.minutes() > max_minutes }
    }
  }

  hops = search(roads, rows_at, closed)
  (from, to) = (roads[closed].from, roads[closed].to)
  proof no_way_is_quicker(roads, closed, hops)
  if not hops.has(from) { return none }

  var way = List<Size>(), here: Text = from
  while here != to {
    invariant hops.has(here) and route_by(roads, way).leads(other_rows(roads, closed), from, here)
    invariant route_by(roads, way).minutes() + hops[here].minutes <= hops[from].minutes

    row = hops[here].row
    proof taking_row(roads, closed, way, here, row)
    way.push(row)
    here = roads[row].other_end(here)
  }

  way
}

// How long it takes from a place to the closed row's `to`, and which row to leave by.
data Hop { minutes: Size, row: Size }

// Dijkstra's algorithm. There's a search for each closed row, so unlike the one in routes.stet, it
// touches only the places that are within max_minutes.
fn search(roads: [Road], rows_at: RowsAt, closed: Size) -> Map<Text, Hop> {
  proved require closed < roads.size and lists_ends(roads, roads.size, rows_at)
  claim can_follow(roads, closed, result)
  claim every place, _ in result { is_settled(roads, closed, result, place) }

  (key, to) = (names.key(roads[closed].name), roads[closed].to)
  var hops = Map<Text, Hop>(), waiting = Heap<(Size, Text)>()
  hops[to] = Hop { minutes: 0, row: closed }
  waiting.push((0, to), is_sooner)
  while waiting.pop(is_sooner) is some((so_far, here)) {
    invariant can_follow(roads, closed, hops)
    invariant every place, hop in hops {
      is_settled(roads, closed, hops, place) or is_waiting(waiting.items(), place, hop)
    }

    if hops[here].minutes != so_far { continue }
    rows = rows_at[(key, here)]
    for at, row in rows {
      invariant can_follow(roads, closed, hops) and hops.get(here)?.minutes == so_far
      invariant every done in rows[..at] {
        done == closed or is_no_shortcut(hops, here, roads[done])
      }

      invariant every place, hop in hops {
        place == here
          or is_settled(roads, closed, hops, place)
          or is_waiting(waiting.items(), place, hop)
      }

      (there, minutes) = (roads[row].other_end(here), so_far + roads[row].minutes)
      if row == closed or minutes > max_minutes { continue }
      if hops.get(there) is some(known) and known.minutes <= minutes { continue }
      hops[there] = Hop { minutes, row }
      waiting.push((minutes, there), is_sooner)
    }
  }

  hops
}

fn is_sooner(one: (Size, Text), other: (Size, Text)) -> Bool { one.0 < other.0 }
