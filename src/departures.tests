import ./days { Day, Sight, Span }
import ./drawn { each_day }
import ./models { can_start }
import ./planner
import ./samples { coast, museum, outdoors, trip_on, winter_day }

// Plans a day that leaves at 09:00, and returns when it sets off and when each visit then begins.
fn times_of(sights: [Sight]) -> (Int, List<Minute>) {
  day = winter_day(sights)
  steps = put_off(trip_on(coast(), day), planner.plan(coast(), day).chosen).steps
  (steps[0].start, steps.filter(step => step.action is :visit(_)).map(step => step.start))
}

fn open_between(opens: Minute, closes: Minute, place: Str) -> Sight {
  Sight { ..museum(place, 60, 1), open: [Span { opens, closes }] }
}

test "a wait for daylight is spent before setting off" {
  expect times_of([outdoors("Falls", 60, 1)]) == (640, [660])
  expect times_of([outdoors("Town", 60, 1)]) == (660, [660])
}

test "a day with no wait isn't put off, however much time it has to spare" {
  expect times_of([museum("Falls", 60, 1)]) == (540, [560])
}

// In each of these, the wait for 16:40 would make up the time, so the lodging is no guide.
test "setting off later doesn't miss a booking, a last tour, a closing time or sunset" {
  falls = museum("Falls", 60, 1)
  (first, start) = each<(Sight, Minute)>(
    (Sight { ..falls, booked: 560 }, 560),
    (Sight { ..falls, booked: 600 }, 600),
    (Sight { ..falls, starts: [600, 700] }, 700),
    (open_between(600, 750, "Falls"), 690),
    (outdoors("Falls", 60, 1), 840),
  )
  expect times_of([first, open_between(1000, 1080, "Town")]) == (start - 20, [start, 1000])
}

test "a later tour is taken only if the lodging is reached no later" {
  (later, start) = each<(Minute, Minute)>((720, 720), (721, 600))
  tours = Sight { ..museum("Falls", 60, 1), starts: [600, later] }
  expect times_of([tours, open_between(800, 870, "Town")]) == (start - 20, [start, 800])
}

test "a visit that's put off still begins as soon as it can, and the wait comes after it" {
  sights = [
    Sight { ..museum("Town", 60, 1), booked: 560 },
    open_between(630, 900, "Falls"),
    Sight { ..museum("Town", 60, 1), name: "Show", booked: 1000 },
  ]
  expect times_of(sights) == (560, [560, 640, 1000])
}

fn end_of(day: Day, steps: [Step]) -> Int { steps.last()?.end else day.leave }

// A plain model of following the steps from another time, which waits a minute at a time. Returns
// none if that loses a stop, or reaches the lodging later.
fn followed_from(day: Day, steps: [Step], departure: Int) -> List<Step>? {
  var followed = List<Step>(), now = departure
  for step in steps {
    while step.action is :visit(sight) and not can_start(day, day.sights[sight], now) {
      if now > day.arrive_by { return none }
      now += 1
    }

    end = now + step.end - step.start
    if end > end_of(day, steps) { return none }
    followed.push(Step { ..step, start: Minute(now), end: Minute(end) })
    now = end
  }

  followed
}

// Tries the sum of the waits, and then a minute less each time.
fn modeled(day: Day, steps: [Step]) -> List<Step> {
  var waits = 0
  for at, step in steps { waits += step.start - end_of(day, steps[..at]) }
  for delay in reverse 0..=waits {
    if followed_from(day, steps, day.leave + delay) is some(followed) { return followed }
  }

  panic("the plan itself can be followed")
}

test "the delay is the sum of the waits, or the most minutes that cost nothing" (seed: u64) {
  (roads, day) = each_day(seed, 7)
  made = planner.plan(roads, day) catch planner.NoPlan(_) { return }
  for planned in [made.chosen, made.nearest_next] {
    expect put_off(trip_on(roads, day), planned).steps == modeled(day, planned.steps)
  }
}
