part of departures

// The step couldn't begin later, and still end before the next one, or the last step, does now.
spec fn is_tight(day: Day, steps: [Step], at: Int) -> Bool {
  step = steps.get(at) else return false
  end_by = if steps.get(at + 1) is some(next) { next.start } else { step.end }
  every start in step.start + 1..=end_by - (step.end - step.start) {
    not can_begin(day, step, start)
  }
}

proof fn none_is_later(roads: [Road], day: Day, latest: [Step], other: [Step], at: Int) {
  require is_sound(roads, day, other), costs_nothing(other, latest), 0 <= at < latest.size
  require every each in 0..latest.size { is_tight(day, latest, each) }
  claim other[at].start <= latest[at].start

  decreases latest.size - at

  if at + 1 < latest.size { none_is_later(roads, day, latest, other, at + 1) }
}

proof fn stops_are_kept(steps: [Step], planned: [Step]) {
  require are_alike(steps, planned)
  claim stops_in(steps) == stops_in(planned)

  if steps.size > 0 {
    stops_are_kept(steps[..steps.size - 1], planned[..steps.size - 1])
  }
}
