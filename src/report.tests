import ./days { Sight, Span }
import ./drawn { each_day }
import ./roads { Road }
import ./samples { coast, museum, outdoors, winter_day }

test "a day with no sights and no driving" {
  expect text(planner.plan(coast(), winter_day([]))) == """
    From Town to Town by car, with daylight from 11:00 to 15:00

    09:00        At the lodging in Town, due by 18:00

    Enjoyment with this plan: 0 (no stops)
    With the old nearest-next planner: 0 (no stops)

    """
}

test "nothing is listed as left out when every sight fits" {
  expect not text(planner.plan(coast(), winter_day([outdoors("Falls", 60, 1)]))).contains("Left")
}

test "the obstacles that the example doesn't have" {
  roads = coast() + [Road { name: "9", from: "Isle", to: "Cape", minutes: 5 }]
  day = winter_day([
    outdoors("Falls", 240, 9),
    outdoors("Fals", 10, 1),
    outdoors("Isle", 10, 2),
    museum("Falls", 170, 3),
    museum("Town", 541, 4),
  ])
  expect text(planner.plan(roads, day)).cut_text("Left out:\n").1 == """
    - Town museum (rated 4): even as the only stop, you would reach the lodging 1 min late.
    - Falls museum (rated 3): with the other stops in the same order, at best, after Falls, you would reach the lodging 10 min late.
    - Isle (rated 2): no road in the table leads there from Town.
    - Fals (rated 1): Fals isn't in the road table.

    """
}

// With Town's museum before sunrise, the one in Falls would make the day only 20 min too long.
test "an obstacle says that it keeps the other stops in order" {
  day = winter_day([outdoors("Town", 240, 5), museum("Town", 120, 5), museum("Falls", 160, 1)])
  made = planner.plan(coast(), day)
  expect made.chosen.stops() == [0, 1]
  expect text(made).cut_text("Left out:\n").1
    == "- Falls museum (rated 1): with the other stops in the same order, at best, as the first "
      + "stop, Town would end 80 min after sunset, and you would reach the lodging 20 min late.\n"
}

test "a wait is for daylight if it ends at sunrise outdoors, and else for the sight" {
  falls = outdoors("Falls", 60, 1)
  (sight, line) = each(
    (Sight { ..falls, starts: [660] }, "09:20-11:00  Wait for daylight"),
    (Sight { ..falls, starts: [660], outdoor: false }, "09:20-11:00  Wait until Falls starts"),
    (Sight { ..falls, open: [Span { opens: 600, closes: 800 }] }, "09:20-11:00  Wait for daylight"),
    (
      Sight { ..falls, open: [Span { opens: 661, closes: 800 }] },
      "09:20-11:01  Wait until Falls opens",
    ),
    (
      Sight { ..falls, open: [Span { opens: 661, closes: 800 }], starts: [661] },
      "09:20-11:01  Wait until Falls starts",
    ),
  )
  expect text(planner.plan(coast(), winter_day([sight]))).lines()[3] == line
}

test "a booked visit is marked, and waited for" {
  sight = Sight { ..museum("Town", 60, 6), booked: 600 }
  expect text(planner.plan(coast(), winter_day([sight]))).lines()[2..4] == [
    "09:00-10:00  Wait until Town museum starts",
    "10:00-11:00  Visit Town museum (indoors, rated 6, booked)",
  ]
}

test "a day with no steps has no line for setting off" {
  day = winter_day([])
  expect text(planner.plan(coast(), Day { ..day, leave_later: true }))
    == text(planner.plan(coast(), day))
}

test "setting off later changes only the timetable, and no reason for having no plan" (seed: u64) {
  (roads, day) = each_day(seed, 7)
  later_day = Day { ..day, leave_later: true }
  usual = planner.plan(roads, day) catch planner.NoPlan(refusal) {
    expect planner.plan(roads, later_day) fails planner.NoPlan(same) and same == refusal
    return
  }

  later = planner.plan(roads, later_day)
  expect later.chosen.steps.map(step => step.action) == usual.chosen.steps.map(step => step.action)
  expect later.chosen.steps.last()?.end == usual.chosen.steps.last()?.end
  expect totals(later) + omissions(later) == totals(usual) + omissions(usual)
  expect text(later).contains("Set off") == (text(later) != text(usual))
}
