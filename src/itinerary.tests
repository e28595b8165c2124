import ./days { Sight, Span }
import ./samples { coast, outdoors, winter_day }

fn falls_day() -> Day {
  winter_day([outdoors("Falls", 60, 7), outdoors("Beach", 30, 2)])
}

fn drive(road: Size, from: Str, to: Str, start: Minute, end: Minute) -> Step {
  Step { action: :drive(road), from, to, start, end }
}

fn see_falls(start: Minute, end: Minute) -> Step {
  Step { action: :visit(0), from: "Falls", to: "Falls", start, end }
}

// Drives to Falls at 09:00, takes these steps, and is back at 18:00 exactly.
fn outing(middle: [Step]) -> List<Step> {
  [drive(0, "Town", "Falls", 540, 560)] + middle + [drive(0, "Falls", "Town", 1060, 1080)]
}

fn is_accepted(steps: [Step], day: Day = falls_day()) -> Bool {
  Itinerary.checked(coast(), day, steps) is not none
}

test "an outdoor visit may touch sunrise or sunset, but not cross them" {
  expect is_accepted(outing([see_falls(660, 720)])) and is_accepted(outing([see_falls(840, 900)]))
  expect not is_accepted(outing([each(see_falls(659, 719), see_falls(841, 901))]))
}

test "an indoor visit may be in the dark" {
  expect is_accepted(outing([see_falls(560, 620)]), winter_day([samples.museum("Falls", 60, 1)]))
}

fn falls_hall() -> Sight { samples.museum("Falls", 60, 1) }

fn accepts_visit(sight: Sight, start: Minute) -> Bool {
  is_accepted(outing([see_falls(start, start + 60)]), winter_day([sight]))
}

test "a visit lies within one span of the opening hours, ends included" {
  open = [Span { opens: 600, closes: 700 }, Span { opens: 701, closes: 800 }]
  expect accepts_visit(Sight { ..falls_hall(), open }, each(600, 640, 701, 740))
  expect not accepts_visit(Sight { ..falls_hall(), open }, each(599, 641, 700, 741))
}

test "a visit begins exactly at a start time, or when it's booked" {
  sight = each(Sight { ..falls_hall(), starts: [600, 700] }, Sight { ..falls_hall(), booked: 700 })
  expect accepts_visit(sight, 700)
  expect not accepts_visit(sight, each(699, 701))
}

test "a visit keeps to all of a sight's times, and to daylight" {
  open = [Span { opens: 600, closes: 800 }]
  sight = Sight { ..falls_hall(), outdoor: true, open, starts: [600, 700, 780] }
  expect accepts_visit(sight, 700)
  expect not accepts_visit(sight, each(600, 780))
  expect not accepts_visit(Sight { ..sight, booked: 710 }, each(700, 710))
}

test "an empty list of times allows no visit" {
  sight = each(Sight { ..falls_hall(), open: [] }, Sight { ..falls_hall(), starts: [] })
  expect not accepts_visit(sight, 700)
}

test "a booked sight can't be left out" {
  expect is_accepted(outing([]), winter_day([Sight { ..falls_hall(), starts: [700] }]))
  day = winter_day([Sight { ..falls_hall(), booked: 700 }])
  expect not is_accepted(each(outing([]), List<Step>()), day)
}

test "the day starts no earlier than asked, and ends at the lodging on time" {
  expect is_accepted(each(outing([]), List<Step>()))
  expect not is_accepted(outing([]), Day { ..falls_day(), leave: 541 })
  expect not is_accepted(outing([]), Day { ..falls_day(), arrive_by: 1079 })
  expect not is_accepted(each(outing([]), List<Step>()), Day { ..falls_day(), lodging: "Beach" })
}

test "a road is refused only to the vehicles that it's closed to" {
  steps = [drive(2, "Town", "Beach", 540, 565), drive(2, "Beach", "Town", 565, 590)]
  expect not is_accepted(steps)
  expect is_accepted(steps, Day { ..falls_day(), vehicle: :camper })
}

test "a sight can't be visited twice" {
  expect not is_accepted(outing([see_falls(660, 720), see_falls(720, 780)]))
}

test "a step that couldn't be followed is refused" {
  expect not is_accepted(outing([
    each(
      see_falls(660, 719),
      Step { ..see_falls(660, 690), action: :visit(1) },
      Step { ..see_falls(660, 720), action: :visit(2) },
      drive(1, "Falls", "Beach", 600, 630),
      drive(1, "Falls", "Falls", 600, 630),
      drive(9, "Falls", "Falls", 600, 630),
    ),
  ]))

  there = each(drive(1, "Falls", "Beach", 559, 589), drive(1, "Falls", "Beach", 560, 589))
  expect not is_accepted(outing([there, drive(1, "Beach", "Falls", 600, 630)]))
}

test "only a visit earns a rating, and driving past doesn't" {
  detour = [drive(1, "Falls", "Beach", 720, 750), drive(1, "Beach", "Falls", 750, 780)]
  itinerary = Itinerary.checked(coast(), falls_day(), outing([see_falls(660, 720)] + detour))
  expect itinerary?.enjoyment() == 7
}

test "the stops are in the order of the visits, and not of the day's list" {
  beach_first = outing([
    drive(1, "Falls", "Beach", 630, 660),
    Step { action: :visit(1), from: "Beach", to: "Beach", start: 660, end: 690 },
    drive(1, "Beach", "Falls", 690, 720),
    see_falls(720, 780),
  ])
  expect Itinerary.checked(coast(), falls_day(), beach_first)?.stops() == [1, 0]
}
