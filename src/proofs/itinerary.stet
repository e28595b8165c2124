part of itinerary

proof fn stops_are_the_visits(roads: [Road], day: Day, steps: [Step]) {
  require every step in steps { is_allowed(roads, day, step) }
  require visits_each_once(steps)
  claim every sight: Size {
    stops_in(steps).has(sight) == any step in steps { step.action == :visit(sight) }
  }

  claim every stop in stops_in(steps) {
    stop < day.sights.size and stops_in(steps).count_of(stop) == 1
  }

  if steps.size > 0 { stops_are_the_visits(roads, day, steps[..steps.size - 1]) }
}

proof fn rating_up_to(day: Day, stops: [Size], sight: Size) {
  require sight < day.sights.size
  claim day.total_rating(stops.filter(stop => stop < sight + 1))
    == day.total_rating(stops.filter(stop => stop < sight))
      + stops.count_of(sight) * day.sights[sight].rating
}

// Where the visitor is after the first `count` steps.
pub spec fn place_after(day: Day, steps: [Step], count: Int) -> Str {
  if steps.get(count - 1) is some(step) { step.to } else { day.start }
}

pub spec fn time_after(day: Day, steps: [Step], count: Int) -> Int {
  if steps.get(count - 1) is some(step) { step.end } else { day.leave }
}

spec fn driving(steps: [Step], first: Int, last: Int) -> Int {
  decreases last - first

  if not (0 <= first < last <= steps.size) { return 0 }
  step = steps[last - 1]
  driving(steps, first, last - 1) + if step.action is :drive(_) { step.end - step.start } else { 0 }
}

proof fn steps_make_a_route(roads: [Road], day: Day, steps: [Step], first: Int, last: Int) {
  require is_sound(roads, day, steps), 0 <= first <= last <= steps.size

  spec open = open_roads(roads, day.vehicle)
  spec from = place_after(day, steps, first)
  claim can_drive_in(open, from, place_after(day, steps, last), driving(steps, first, last))
  claim time_after(day, steps, first) + driving(steps, first, last) <= time_after(day, steps, last)

  decreases last - first

  if first == last {
    routes.staying_put(open, from)
  } else {
    steps_make_a_route(roads, day, steps, first, last - 1)
    step = steps[last - 1]
    if step.action is :drive(index) {
      routes.driving_on(
        open,
        from,
        step.from,
        step.to,
        driving(steps, first, last - 1),
        roads[index],
      )
    }
  }
}

// No part of an itinerary gets from one place to another sooner than the quickest drive does.
pub proof fn takes_at_least(
  roads: [Road],
  day: Day,
  steps: [Step],
  first: Int,
  last: Int,
  quickest: Size?,
) {
  require is_sound(roads, day, steps), 0 <= first <= last <= steps.size
  require is_quickest(
    open_roads(roads, day.vehicle),
    place_after(day, steps, first),
    place_after(day, steps, last),
    quickest,
  )
  claim quickest is some(least)
    and time_after(day, steps, first) + least <= time_after(day, steps, last)

  steps_make_a_route(roads, day, steps, first, last)
}
