// A closure might not take if other rows of the same road join the ends of the closed row. They may
// be the same stretch of road, and a plan could drive it by them.
import ./names
import ./roads { Road }
import ./routes { Route }

spec fn is_same_road(one: Road, other: Road) -> Bool {
  names.key(one.name) == names.key(other.name)
}

// The other rows of this row's road, whether they're closed or not.
spec fn other_rows(roads: [Road], row: Int) -> [Road] {
  road = roads.get(row) else return []
  (roads[..row] + roads[row + 1..]).filter(other => is_same_road(other, road))
}

spec fn is_way_round(roads: [Road], row: Int, route: Route) -> Bool {
  roads.get(row) is some(road) and route.leads(other_rows(roads, row), road.from, road.to)
}

pub spec fn may_overlap(roads: [Road], row: Int) -> Bool {
  roads.get(row) is some(road)
    and not road.closed_to.is_empty()
    and road.from != road.to
    and any route: Route { is_way_round(roads, row, route) and route.minutes() <= 600 }
}
