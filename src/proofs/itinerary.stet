part of itinerary

proof fn stops_are_the_visits(roads: [Road], day: Day, steps: [Step]) {
  require every step in steps { is_allowed(roads, day, step) }
  require visits_each_once(steps)
  claim every sight: Size {
    stops_in(steps).has(sight) == any step in steps { step.action == :visit(sight) }
  }

  claim every stop in stops_in(steps) {
    stop < day.sights.size and stops_in(steps).count_of(stop) == 1
  }

  if steps.size > 0 { stops_are_the_visits(roads, day, steps[..steps.size - 1]) }
}

proof fn rating_up_to(day: Day, stops: [Size], sight: Size) {
  require sight < day.sights.size
  claim day.total_rating(stops.filter(stop => stop < sight + 1))
    == day.total_rating(stops.filter(stop => stop < sight))
      + stops.count_of(sight) * day.sights[sight].rating
}
