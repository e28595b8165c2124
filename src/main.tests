// Runs the whole command. This file has the helpers and the basic cases, and command/ has a file
// for each other subject.
import system { FakeDisk, FakeEnv, FakeLog, FakeStdout }
import ./old_planner { Answer, OldPlanner }
import ./samples { example_day, example_plan, example_roads }

with Env = FakeEnv.new(),
  Fs, Disk = FakeDisk.new(),
  Log = FakeLog.new(),
  Stdout, Console = FakeStdout.new()

pub fn run_on(road_table: [u8], day: [u8]) -> u8 {
  Fs.files["roads.csv"] = road_table
  Fs.files["day.json"] = day
  Env.arguments = ["roads.csv", "day.json"]
  main()
}

fn run_example() -> u8 { run_on(example_roads, example_day) }

// These two run the example with a piece of text replaced in one of its files.
pub fn run_with_day(before: Str, after: Str) -> u8 {
  run_on(example_roads, example_day.replace(before, after))
}

pub fn run_with_roads(before: Str, after: Str) -> u8 {
  run_on(example_roads.replace(before, after), example_day)
}

// Returns a day's JSON, given its sights as objects with commas between them. Any field that isn't
// given is the example's.
pub fn day_with(
  sights: Str,
  vehicle: Str = "car",
  start: Str = "Reykjavík",
  leave: Str = "09:30",
  leave_later: Bool? = none,
  lodging: Str = "Hella",
  arrive_by: Str = "19:00",
  sunrise: Str = "11:10",
  sunset: Str = "15:55",
) -> Text {
  later_field = if leave_later is some(asked) { "\"leave_later\": {asked}," } else { "" }
  """
    \{"vehicle": "{vehicle}", "start": "{start}", "leave": "{leave}", {later_field}
     "lodging": "{lodging}", "arrive_by": "{arrive_by}", "sunrise": "{sunrise}",
     "sunset": "{sunset}", "sights": [{sights}]}
    """
}

pub fn only_says(message: Str) -> Bool { Stdout.out == "" and Log.lines == ["daylight: {message}"] }

test "the example's plan is printed" {
  expect run_example() == 0
  expect Stdout.out == example_plan.utf8_lossy()
}

test "a midsummer day runs past midnight, and a 4x4 may take a highland road" {
  sights = `
    {"name": "Kerlingarfjöll", "place": "Kerlingarfjöll", "minutes": 70, "rating": 8,
     "outdoor": true},
    {"name": "Gullfoss", "place": "Gullfoss", "minutes": 44, "rating": 9, "outdoor": true},
    {"name": "Puffin lookout", "place": "Stórhöfði", "minutes": 30, "rating": 7, "outdoor": true},
    {"name": "Brúarfoss", "place": "Brúarfoss", "minutes": 60, "rating": 6, "outdoor": true}
    `
  day = day_with(
    sights,
    vehicle: "4x4",
    start: "Geysir",
    leave: "20:30",
    lodging: "Flúðir",
    arrive_by: "26:30",
    sunrise: "02:55",
    sunset: "24:04",
  )
  expect run_on(concat([example_roads, "22,Heimaey,Stórhöfði,10,\n"]), day) == 0
  expect Stdout.out == """
    From Geysir to Flúðir by 4x4, with daylight from 02:55 to 24:04

    20:30-20:40  Drive road 35 to Gullfoss
    20:40-21:24  Visit Gullfoss (outdoors, rated 9)
    21:24-22:54  Drive road F35 to Kerlingarfjöll
    22:54-24:04  Visit Kerlingarfjöll (outdoors, rated 8)
    24:04-25:34  Drive road F35 to Gullfoss
    25:34-26:04  Drive road 30 to Flúðir
    26:04        At the lodging in Flúðir, due by 26:30

    Enjoyment with this plan: 17 (Gullfoss, Kerlingarfjöll)
    With the old nearest-next planner: 17 (Gullfoss, Kerlingarfjöll)

    Left out:
    - Puffin lookout (rated 7): no road in the table leads there from Geysir.
    - Brúarfoss (rated 6): Brúarfoss isn't in the road table.

    """
}

test "a lodging that's cut off means no plan" {
  expect run_with_day(`"Hella"`, `"Kerlingarfjöll"`) == 1
  expect only_says("no road that's open to a car leads from Reykjavík to Kerlingarfjöll")
}

test "the message for a lodging that's cut off names the vehicle" {
  day = day_with("", vehicle: "camper", lodging: "Kerlingarfjöll")
  expect run_on(example_roads, day) == 1
  expect only_says("no road that's open to a camper leads from Reykjavík to Kerlingarfjöll")
}

test "a lodging that's too far means no plan" {
  expect run_with_day("19:00", "10:50") == 1
  expect only_says("even with no stops, you would reach Hella 5 min after 10:50")
}

test "a misspelled lodging is bad input" {
  expect run_with_day(`"Hella"`, `"Hela"`) == 2
  expect only_says("day.json: Hela isn't in the road table")
}

test "a mistake in the day says where it is" {
  expect run_with_day("11:10", "11.10") == 2
  expect only_says(`day.json: "sunrise": must be a time from 00:00 to 47:59, such as 09:30`)
}

test "a mistake in the road table says where it is" {
  expect run_with_roads("40,all", "40,yes") == 2
  expect only_says(
    `roads.csv: line 3: closed_to has "yes", which isn't car, 4x4, camper, bus or all`
  )
}

test "nothing is printed if Python's answer fails the check" {
  OldPlanner.plan.answer_next(Answer { drive_minutes: [], order: [] })
  expect run_example() == 4
  expect only_says("the plan failed its check, so it isn't shown")
}

test "a lodging that Python wrongly calls cut off is its failure, and not a day with no plan" {
  day = days.parse(example_day)
  var answer = OldPlanner.plan(roads.parse(example_roads.utf8_lossy()), day)
  answer.drive_minutes[day.sights.size][day.sights.size + 1] = none
  OldPlanner.plan.answer_next(answer)
  expect run_example() == 4
  expect only_says("the plan failed its check, so it isn't shown")
}

test "nothing is printed if Python raises an exception" {
  if each(true, false) {
    OldPlanner.plan.answer_next(glue.LibraryError { message: "KeyError" })
  } else {
    OldPlanner.routes.answer_next(glue.LibraryError { message: "KeyError" })
  }

  expect run_example() == 4
  expect only_says("the old planner failed: KeyError")
}
