// A day's plan, step by step. Whoever proposes the steps, they become an Itinerary only by passing
// the check here, which reads the road table and the day and trusts nothing else.
part proofs/itinerary

import ./clock { Minute }
import ./days { Day }
import ./roads { Road, open_roads }
import ./routes { can_drive_in, is_quickest }

// Each holds an index, into the road table or the day's sights.
pub type Action = drive(Size) | visit(Size)

// Any time between two steps is spent waiting.
pub data Step { action: Action, from: Text, to: Text, start: Minute, end: Minute }

pub fn Step.minutes(self) -> Int { @end - @start }

pub fn Step.move_to(edit self, start: Int) {
  self = Step { ..self, start: Minute(start), end: Minute(start + @minutes()) }
}

pub type Itinerary {
  pub readonly roads: List<Road>,
  pub readonly day: Day,
  pub readonly steps: List<Step>,
}
  claim is_sound(@roads, @day, @steps)

pub spec fn is_sound(roads: [Road], day: Day, steps: [Step]) -> Bool {
  (every step in steps { is_allowed(roads, day, step) })
    and joins_up(day, steps)
    and visits_each_once(steps)
    and keeps_bookings(day, steps)
}

spec fn is_allowed(roads: [Road], day: Day, step: Step) -> Bool {
  match step.action {
    :drive(index) => roads.get(index) is some(road)
      and not road.closed_to.has(day.vehicle)
      and ((step.from == road.from and step.to == road.to)
        or (step.from == road.to and step.to == road.from))
      and step.end - step.start == road.minutes
    :visit(index) => day.sights.get(index) is some(sight)
      and step.from == sight.place
      and step.to == sight.place
      and step.end - step.start == sight.minutes
      and (not sight.outdoor or (day.sunrise <= step.start and step.end <= day.sunset))
      and sight.is_within_times(step.start)
  }
}

// The steps lead from the start to the lodging, one after another, within the day's hours.
spec fn joins_up(day: Day, steps: [Step]) -> Bool {
  if steps.size == 0 {
    return day.start == day.lodging and day.leave <= day.arrive_by
  }

  steps[0].from == day.start
    and steps[0].start >= day.leave
    and (every i in 1..steps.size {
      steps[i].from == steps[i - 1].to and steps[i].start >= steps[i - 1].end
    })
    and steps[steps.size - 1].to == day.lodging
    and steps[steps.size - 1].end <= day.arrive_by
}

spec fn visits_each_once(steps: [Step]) -> Bool {
  every i in 0..steps.size {
    every j in 0..i {
      steps[i].action is :drive(_) or steps[i].action != steps[j].action
    }
  }
}

spec fn keeps_bookings(day: Day, steps: [Step]) -> Bool {
  every index, sight in day.sights {
    if sight.booked is some(time) {
      any step in steps {
        step.action is :visit(visited) and visited == index and step.start == time
      }
    }
  }
}

fn step_passes(roads: [Road], day: Day, step: Step) -> Bool {
  claim result == is_allowed(roads, day, step)

  minutes = step.end - step.start
  match step.action {
    :drive(index) => {
      road = roads.get(index) else return false
      if road.closed_to.has(day.vehicle) or minutes != road.minutes { return false }
      (step.from == road.from or step.from == road.to) and step.to == road.other_end(step.from)
    }
    :visit(index) => {
      sight = day.sights.get(index) else return false
      if sight.outdoor and (step.start < day.sunrise or step.end > day.sunset) { return false }
      if not sight.times_allow(step.start) { return false }
      step.from == sight.place and step.to == sight.place and minutes == sight.minutes
    }
  }
}

fn passes(roads: [Road], day: Day, steps: [Step]) -> Bool {
  claim result == is_sound(roads, day, steps)

  for at, step in steps {
    (here, now) = position_after(day, steps, at)
    if step.from != here or step.start < now or not step_passes(roads, day, step) { return false }
    if step.action is :visit(_) and steps[..at].any(earlier => earlier.action == step.action) {
      return false
    }
  }

  for index, sight in day.sights {
    if sight.is_booked() and not steps.any(step => step.action == :visit(index)) { return false }
  }

  (here, now) = position_after(day, steps, steps.size)
  here == day.lodging and now <= day.arrive_by
}

// Returns the place and the time after the first `count` steps.
fn position_after(day: Day, steps: [Step], count: Size) -> (Str, Minute) {
  if count == 0 { (day.start, day.leave) } else { (steps[count - 1].to, steps[count - 1].end) }
}

pub fn Itinerary.checked(roads: [Road], day: Day, steps: [Step]) -> Itinerary? {
  claim (result is not none) == is_sound(roads, day, steps)
  claim if result is some(made) {
    made.roads == roads and made.day == day and made.steps == steps
  }

  if not passes(roads, day, steps) { return none }
  Itinerary { roads, day, steps }
}

pub fn Itinerary.visits(self, sight: Int) -> Bool {
  claim result == any step in @steps { step.action is :visit(visited) and visited == sight }

  @steps.any(step => step.action is :visit(visited) and visited == sight)
}

pub spec fn stops_in(steps: [Step]) -> [Size] {
  last = steps.last() else return []
  earlier = stops_in(steps[..steps.size - 1])
  if last.action is :visit(sight) { earlier + [sight] } else { earlier }
}

// Returns the sights that are visited, in order.
pub fn Itinerary.stops(self) -> List<Size> {
  claim result == stops_in(@steps)
  claim every sight in 0..@day.sights.size { result.has(sight) == @visits(sight) }
  claim every stop in result { stop < @day.sights.size and result.count_of(stop) == 1 }

  proof stops_are_the_visits(@roads, @day, @steps)
  var stops = List<Size>()
  for step in @steps {
    if step.action is :visit(sight) { stops.push(sight) }
  }

  stops
}

// Adds up by sight and not by step, so no rating can count twice.
pub fn Itinerary.enjoyment(self) -> Int {
  claim result == range_list(0, @day.sights.size).sum(index => {
    if @visits(index) { Int(@day.sights[index].rating) } else { 0 }
  })

  // The total that's printed is that of the names beside it.
  claim result == @day.total_rating(stops_in(@steps))

  proof stops_are_the_visits(@roads, @day, @steps)
  spec stops = stops_in(@steps)
  var total = 0
  for index, sight in @day.sights {
    invariant total == @day.total_rating(stops.filter(stop => stop < index))

    proof rating_up_to(@day, stops, index)
    if @visits(index) { total += sight.rating }
  }

  total
}

// Nobody is outdoors at any minute of darkness, on the road after the lodging expects them, or in
// two places at once.
pub proof fn does_no_harm(itinerary: Itinerary, minute: Int) {
  claim every step in itinerary.steps {
    if step.action is :visit(index)
        and itinerary.day.sights[index].outdoor
        and step.start <= minute < step.end {
      itinerary.day.sunrise <= minute < itinerary.day.sunset
    }
  }

  claim every step in itinerary.steps { step.end <= itinerary.day.arrive_by }
  claim every later in 0..itinerary.steps.size {
    every earlier in 0..later { itinerary.steps[earlier].end <= itinerary.steps[later].start }
  }
}

// Nobody is at a sight at any minute when it's shut, or turns up for a tour that doesn't run then.
pub proof fn meets_no_locked_door(itinerary: Itinerary, step: Step, sight: Size, minute: Int) {
  require itinerary.steps.has(step), step.action == :visit(sight)
  claim if itinerary.day.sights[sight].open is some(spans) and step.start <= minute < step.end {
    any span in spans { span.opens <= minute < span.closes }
  }

  claim if itinerary.day.sights[sight].starts is some(times) { times.has(step.start) }
}
