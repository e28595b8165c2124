// Says what the quickest drive between two places is, from the road table alone. The old planner's
// drive times are checked against this.
part proofs/routes

import ./roads { Road }

// Roads, in the order that they're driven.
pub spec data Route { roads: List<Road> }

pub spec fn Route.minutes(self) -> Int { @roads.sum(road => Int(road.minutes)) }

// The route leads from one place to the other, and keeps to these roads.
pub spec fn Route.leads(self, roads: [Road], from: Str, to: Str) -> Bool {
  decreases @roads.size

  last = @roads.last() else return from == to
  earlier = Route { roads: @roads[..@roads.size - 1] }
  roads.has(last)
    and ((last.to == to and earlier.leads(roads, from, last.from))
      or (last.from == to and earlier.leads(roads, from, last.to)))
}

pub spec fn can_drive_in(roads: [Road], from: Str, to: Str, minutes: Int) -> Bool {
  opaque
  any route: Route { route.leads(roads, from, to) and route.minutes() == minutes }
}

pub spec fn is_linked(roads: [Road], from: Str, to: Str) -> Bool {
  opaque
  any route: Route { route.leads(roads, from, to) }
}

// Some route takes this long, and none is quicker. It's none just if there's no route at all.
pub spec fn is_quickest(roads: [Road], from: Str, to: Str, minutes: Size?) -> Bool {
  opaque
  (if minutes is some(least) { can_drive_in(roads, from, to, least) } else { true })
    and every route: Route {
      if route.leads(roads, from, to) { minutes is some(least) and least <= route.minutes() }
    }
}

// Roads with their places numbered, so that a search doesn't have to look up any names.
pub type Network {
  pub readonly roads: ProofOnly<List<Road>>,
  numbers: Map<Text, Size>,
  names: List<Text>,
  exits: List<List<Exit>>,
}
  claim is_numbered(@numbers, @names) and @exits.size == @names.size
  claim exits_are_roads(@roads, @names, @exits)
  claim every road in @roads { is_among_exits(road, @numbers, @exits) }

data Exit { to: Size, minutes: u16 }

pub fn Network.of(roads: [Road]) -> Network {
  claim result.roads == roads

  var numbers = Map<Text, Size>(), names = List<Text>()
  for road in roads {
    add_place(edit numbers, edit names, road.from)
    add_place(edit numbers, edit names, road.to)
  }

  var exits = List.filled(names.size, List<Exit>())
  for at, road in roads {
    invariant every done in roads[..at] { is_among_exits(done, numbers, exits) }

    (from, to) = (numbers[road.from], numbers[road.to])
    exits[from].push(Exit { to, minutes: road.minutes })
    exits[to].push(Exit { to: from, minutes: road.minutes })
  }

  Network { roads: proof_only(roads), numbers, names, exits }
}

fn add_place(edit numbers: Map<Text, Size>, edit names: List<Text>, name: Str) {
  proved require is_numbered(numbers, names)
  claim is_numbered(numbers, names) and numbers.has(name)
  claim every other, _ in old numbers { numbers.has(other) }

  if numbers.has(name) { return }
  numbers[name] = names.size
  names.push(name)
}

// Returns the minutes to each destination, or none where no route leads.
pub fn Network.quickest_drives(self, origin: Str, destinations: [Text]) -> List<Size?> {
  claim result.size == destinations.size
  claim every at, place in destinations { is_quickest(@roads, origin, place, result[at]) }

  var drives = List<Size?>()
  if @numbers.get(origin) is some(start) {
    minutes = @search(start)
    for at, place in destinations {
      invariant drives.size == at
      invariant every done in 0..at {
        is_quickest(@roads, origin, destinations[done], drives[done])
      }

      proof settled_is_quickest(self, start, minutes, place)
      drives.push(if @numbers.get(place) is some(number) { minutes[number] } else { none })
    }
  } else {
    for place in destinations {
      proof no_road_leaves(@roads, origin, place)
      drives.push(if place == origin { some(0) } else { none })
    }
  }

  drives
}

// Returns every place that these roads lead to.
pub fn linked_to(roads: [Road], origin: Str) -> Set<Text> {
  claim every place: Text { result.has(place) == is_linked(roads, origin, place) }

  network = Network.of(roads)
  places = network.names + [origin]
  var found = Set<Text>()
  drives = network.quickest_drives(origin, places)
  for at, minutes in drives {
    invariant every place in found { is_linked(roads, origin, place) }
    invariant every done in places[..at] { found.has(done) or not is_linked(roads, origin, done) }

    proof quickest_is_linked(roads, origin, places[at], minutes)
    if minutes is not none { found.add(places[at]) }
  }

  prove every place: Text {
    if is_linked(roads, origin, place) { places.has(place) }
  } by {
    ends_on_a_road(roads, origin, place)
  }

  found
}

// Dijkstra's algorithm, which returns the minutes to each place by its number.
fn Network.search(self, start: Size) -> List<Size?> {
  proved require start < @names.size
  claim @is_drivable(start, result) and result[start] == 0
  claim every place in 0..@names.size { @is_settled(result, place) }

  var minutes = List<Size?>.filled(@names.size, none), waiting = Heap<(Size, Size)>()
  minutes[start] = 0
  waiting.push((0, start), is_sooner)
  proof staying_put(@roads, @names[start])
  while waiting.pop(is_sooner) is some((so_far, here)) {
    // A place that might still offer a shortcut is waiting, so none does once the heap is empty.
    invariant every place in 0..minutes.size {
      @is_settled(minutes, place) or is_waiting(waiting.items(), minutes, place)
    }

    if minutes[here] != so_far { continue }
    for at, exit in @exits[here] {
      invariant @is_drivable(start, minutes) and minutes[start] == 0 and minutes[here] == so_far
      invariant every done in @exits[here][..at] { is_no_shortcut(minutes, so_far, done) }
      invariant every place in 0..minutes.size {
        place == here or @is_settled(minutes, place) or is_waiting(waiting.items(), minutes, place)
      }

      arrival: Size = so_far + exit.minutes
      if minutes[exit.to] is some(known) and known <= arrival { continue }
      proof taking_exit(self, start, here, so_far, exit)
      minutes[exit.to] = arrival
      waiting.push((arrival, exit.to), is_sooner)
    }
  }

  minutes
}

fn is_sooner(one: (Size, Size), other: (Size, Size)) -> Bool { one.0 < other.0 }
