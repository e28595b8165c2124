part of closures

spec fn is_listed(rows_at: RowsAt, key: Text, place: Text, row: Int) -> Bool {
  rows_at.get((key, place)) is some(rows) and any listed in rows { listed == row }
}

// Each of the first rows is listed at both of its ends, and no row is listed anywhere else.
spec fn lists_ends(roads: [Road], count: Int, rows_at: RowsAt) -> Bool {
  (every row, road in roads {
    row >= count
      or (is_listed(rows_at, names.key(road.name), road.from, row)
        and is_listed(rows_at, names.key(road.name), road.to, row))
  })
    and every end, rows in rows_at {
      every row in rows {
        row < roads.size and names.key(roads[row].name) == end.0 and roads[row].touches(end.1)
      }
    }
}

spec fn is_other_row(roads: [Road], closed: Int, row: Int) -> Bool {
  0 <= closed < roads.size
    and 0 <= row < roads.size
    and row != closed
    and is_same_road(roads[row], roads[closed])
}

// Each hop leads to a place that's nearer by at least its row's minutes.
spec fn can_follow(roads: [Road], closed: Int, hops: Map<Text, Hop>) -> Bool {
  roads.get(closed) is some(road) and hops.get(road.to)?.minutes == 0 and every place, hop in hops {
    hop.minutes <= max_minutes
      and (place == road.to
        or (is_other_row(roads, closed, hop.row)
          and roads[hop.row].touches(place)
          and hops.get(far_end(roads[hop.row], place)) is some(next)
          and next.minutes + roads[hop.row].minutes <= hop.minutes))
  }
}

spec fn far_end(road: Road, place: Str) -> Str {
  if place == road.from { road.to } else { road.from }
}

spec fn is_no_shortcut(hops: Map<Text, Hop>, place: Str, road: Road) -> Bool {
  hop = hops.get(place) else return true
  minutes = hop.minutes + road.minutes
  minutes > max_minutes
    or (hops.get(far_end(road, place)) is some(known) and known.minutes <= minutes)
}

spec fn is_settled(roads: [Road], closed: Int, hops: Map<Text, Hop>, place: Str) -> Bool {
  every row, road in roads {
    if is_other_row(roads, closed, row) and road.touches(place) {
      is_no_shortcut(hops, place, road)
    }
  }
}

spec fn is_waiting(waiting: [(Size, Text)], place: Str, hop: Hop) -> Bool {
  any entry in waiting { entry.0 == hop.minutes and entry.1 == place }
}

proof fn taking_row(roads: [Road], closed: Size, way: [Size], here: Str, row: Size) {
  require is_other_row(roads, closed, row), roads[row].touches(here)
  require route_by(roads, way).leads(other_rows(roads, closed), roads[closed].from, here)

  spec longer = route_by(roads, way + [row])
  claim longer.leads(other_rows(roads, closed), roads[closed].from, far_end(roads[row], here))
  claim longer.minutes() == route_by(roads, way).minutes() + roads[row].minutes

  prove longer.roads[..longer.roads.size - 1] == route_by(roads, way).roads
}

proof fn no_way_is_quicker(roads: [Road], closed: Size, hops: Map<Text, Hop>) {
  require can_follow(roads, closed, hops)
  require every place, _ in hops { is_settled(roads, closed, hops, place) }
  claim every route: Route {
    if is_way_round(roads, closed, route) and route.minutes() <= max_minutes {
      hops.get(roads[closed].from) is some(hop) and hop.minutes <= route.minutes()
    }
  } by {
    no_route_is_quicker(roads, closed, hops, route, roads[closed].to)
  }
}

// Works back along the route from its end, where each place is settled in turn.
proof fn no_route_is_quicker(
  roads: [Road],
  closed: Size,
  hops: Map<Text, Hop>,
  route: Route,
  to: Str,
) {
  require closed < roads.size, hops.has(to)
  require every place, _ in hops { is_settled(roads, closed, hops, place) }
  require route.leads(other_rows(roads, closed), roads[closed].from, to)
  require route.minutes() + hops[to].minutes <= max_minutes
  claim hops.get(roads[closed].from) is some(hop)
    and hop.minutes <= route.minutes() + hops[to].minutes
  decreases route.roads.size

  if route.roads.last() is some(last) {
    earlier = Route { roads: route.roads[..route.roads.size - 1] }
    prove is_no_shortcut(hops, to, last)
    no_route_is_quicker(roads, closed, hops, earlier, far_end(last, to))
  }
}
