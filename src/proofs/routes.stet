part of routes

spec fn is_numbered(numbers: Map<Text, Size>, names: [Text]) -> Bool {
  every name, number in numbers { number < names.size and names[number] == name }
}

spec fn joins(road: Road, one: Str, other: Str) -> Bool {
  (road.from == one and road.to == other) or (road.to == one and road.from == other)
}

spec fn is_road(roads: [Road], one: Str, other: Str, minutes: Int) -> Bool {
  any road in roads { joins(road, one, other) and road.minutes == minutes }
}

spec fn exits_are_roads(roads: [Road], names: [Text], exits: [List<Exit>]) -> Bool {
  every place in 0..exits.size {
    every exit in exits[place] {
      place < names.size
        and exit.to < names.size
        and is_road(roads, names[place], names[exit.to], exit.minutes)
    }
  }
}

spec fn is_among_exits(road: Road, numbers: Map<Text, Size>, exits: [List<Exit>]) -> Bool {
  numbers.get(road.from) is some(from)
    and numbers.get(road.to) is some(to)
    and from < exits.size
    and to < exits.size
    and exits[from].has(Exit { to, minutes: road.minutes })
    and exits[to].has(Exit { to: from, minutes: road.minutes })
}

// Each time that has been found is that of a real route.
spec fn Network.is_drivable(self, start: Int, minutes: [Size?]) -> Bool {
  minutes.size == @names.size and 0 <= start < @names.size and every place in 0..minutes.size {
    if minutes[place] is some(found) { can_drive_in(@roads, @names[start], @names[place], found) }
  }
}

spec fn is_no_shortcut(minutes: [Size?], so_far: Int, exit: Exit) -> Bool {
  exit.to < minutes.size and minutes[exit.to] is some(known) and known <= so_far + exit.minutes
}

// No exit from this place leads anywhere sooner than has been found.
spec fn Network.is_settled(self, minutes: [Size?], place: Int) -> Bool {
  if 0 <= place < min(minutes.size, @exits.size) and minutes[place] is some(so_far) {
    every exit in @exits[place] { is_no_shortcut(minutes, so_far, exit) }
  } else {
    true
  }
}

spec fn is_waiting(waiting: [(Size, Size)], minutes: [Size?], place: Int) -> Bool {
  0 <= place < minutes.size
    and any entry in waiting { entry.1 == place and minutes[place] == entry.0 }
}

pub proof fn staying_put(roads: [Road], place: Str) { claim can_drive_in(roads, place, place, 0) }

pub proof fn driving_on(roads: [Road], from: Str, here: Str, to: Str, minutes: Int, road: Road) {
  require can_drive_in(roads, from, here, minutes), roads.has(road)
  require (road.from == here and road.to == to) or (road.to == here and road.from == to)
  claim can_drive_in(roads, from, to, minutes + road.minutes)

  prove every route: Route {
    if route.leads(roads, from, here) and route.minutes() == minutes {
      can_drive_in(roads, from, to, minutes + road.minutes)
    }
  } by {
    longer = Route { roads: route.roads + [road] }
    prove longer.roads[..longer.roads.size - 1] == route.roads
    prove longer.leads(roads, from, to) and longer.minutes() == minutes + road.minutes
  }
}

proof fn taking_exit(network: Network, start: Size, here: Size, so_far: Size, exit: Exit) {
  require start < network.names.size, here < network.names.size, network.exits[here].has(exit)
  require can_drive_in(network.roads, network.names[start], network.names[here], so_far)
  claim exit.to < network.names.size
  claim can_drive_in(
    network.roads,
    network.names[start],
    network.names[exit.to],
    so_far + exit.minutes,
  )

  (from, to) = (network.names[here], network.names[exit.to])
  if network.roads.first_where(road => joins(road, from, to) and road.minutes == exit.minutes)
      is some(road) {
    driving_on(network.roads, network.names[start], from, to, so_far, road)
  }
}

proof fn no_route_is_quicker(
  network: Network,
  start: Size,
  minutes: [Size?],
  route: Route,
  to: Str,
) {
  require network.is_drivable(start, minutes), minutes[start] == 0
  require network.numbers.get(network.names[start]) == start
  require every place in 0..minutes.size { network.is_settled(minutes, place) }
  require route.leads(network.roads, network.names[start], to)
  claim network.numbers.get(to) is some(number)
    and minutes[number] is some(found)
    and found <= route.minutes()
  decreases route.roads.size

  if route.roads.last() is some(last) {
    earlier = Route { roads: route.roads[..route.roads.size - 1] }
    here = if last.to == to and earlier.leads(network.roads, network.names[start], last.from) {
      last.from
    } else {
      last.to
    }

    no_route_is_quicker(network, start, minutes, earlier, here)
  }
}

proof fn settled_is_quickest(network: Network, start: Size, minutes: [Size?], to: Str) {
  require network.is_drivable(start, minutes), minutes[start] == 0
  require network.numbers.get(network.names[start]) == start
  require every place in 0..minutes.size { network.is_settled(minutes, place) }
  claim is_quickest(
    network.roads,
    network.names[start],
    to,
    if network.numbers.get(to) is some(number) { minutes[number] } else { none },
  )

  prove every route: Route {
    if route.leads(network.roads, network.names[start], to) {
      network.numbers.get(to) is some(number)
        and minutes[number] is some(found)
        and found <= route.minutes()
    }
  } by {
    no_route_is_quicker(network, start, minutes, route, to)
  }
}

proof fn stays_at(roads: [Road], origin: Str, route: Route, to: Str) {
  require every road in roads { road.from != origin and road.to != origin }
  claim if route.leads(roads, origin, to) { to == origin and route.roads.size == 0 }
  decreases route.roads.size

  if route.roads.last() is some(last) {
    earlier = Route { roads: route.roads[..route.roads.size - 1] }
    stays_at(roads, origin, earlier, last.from)
    stays_at(roads, origin, earlier, last.to)
  }
}

proof fn no_road_leaves(roads: [Road], origin: Str, to: Str) {
  require every road in roads { road.from != origin and road.to != origin }
  claim is_quickest(roads, origin, to, if to == origin { some(0) } else { none })

  prove every route: Route {
    if route.leads(roads, origin, to) { to == origin and route.roads.size == 0 }
  } by {
    stays_at(roads, origin, route, to)
  }
}

proof fn quickest_is_linked(roads: [Road], from: Str, to: Str, minutes: Size?) {
  require is_quickest(roads, from, to, minutes)
  claim is_linked(roads, from, to) == (minutes is not none)
}

pub proof fn ends_on_a_road(roads: [Road], from: Str, to: Str) {
  claim if is_linked(roads, from, to) {
    from == to or any road in roads { road.from == to or road.to == to }
  }
}

pub proof fn links_to_itself(roads: [Road], place: Str) { claim is_linked(roads, place, place) }

pub proof fn links_both_ends(roads: [Road], origin: Str, road: Road) {
  require roads.has(road)
  claim is_linked(roads, origin, road.from) == is_linked(roads, origin, road.to)

  prove every route: Route {
    if route.leads(roads, origin, road.from) or route.leads(roads, origin, road.to) {
      is_linked(roads, origin, road.from) and is_linked(roads, origin, road.to)
    }
  } by {
    longer = Route { roads: route.roads + [road] }
    prove longer.roads[..longer.roads.size - 1] == route.roads
    prove longer.leads(roads, origin, road.from) or longer.leads(roads, origin, road.to)
  }
}

// Two places that some of the roads link are either both linked to the origin, or neither is.
pub proof fn links_together(roads: [Road], origin: Str, some_roads: [Road], from: Str, to: Str) {
  require every road in some_roads { roads.has(road) }
  require is_linked(some_roads, from, to)
  claim is_linked(roads, origin, from) == is_linked(roads, origin, to)

  prove every route: Route {
    if route.leads(some_roads, from, to) {
      is_linked(roads, origin, from) == is_linked(roads, origin, to)
    }
  } by {
    links_along(roads, origin, some_roads, route, from, to)
  }
}

proof fn links_along(
  roads: [Road],
  origin: Str,
  some_roads: [Road],
  route: Route,
  from: Str,
  to: Str,
) {
  require every road in some_roads { roads.has(road) }
  require route.leads(some_roads, from, to)
  claim is_linked(roads, origin, from) == is_linked(roads, origin, to)
  decreases route.roads.size

  if route.roads.last() is some(last) {
    earlier = Route { roads: route.roads[..route.roads.size - 1] }
    links_along(
      roads,
      origin,
      some_roads,
      earlier,
      from,
      if last.to == to and earlier.leads(some_roads, from, last.from) {
        last.from
      } else {
        last.to
      },
    )
    links_both_ends(roads, origin, last)
  }
}

// A route into an area has to cross its border.
pub proof fn crosses_the_border(roads: [Road], area: Set<Text>, route: Route, from: Str, to: Str) {
  require route.leads(roads, from, to), not area.has(from), area.has(to)
  claim any road in route.roads { roads.has(road) and area.has(road.from) != area.has(road.to) }
  decreases route.roads.size

  if route.roads.last() is some(last) and area.has(last.from) == area.has(last.to) {
    earlier = Route { roads: route.roads[..route.roads.size - 1] }
    crosses_the_border(
      roads,
      area,
      earlier,
      from,
      if last.to == to and earlier.leads(roads, from, last.from) { last.from } else { last.to },
    )
  }
}
