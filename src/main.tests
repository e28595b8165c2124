import random
import system { FakeDisk, FakeEnv, FakeLog, FakeStdout }
import ./names { retyped }
import ./old_planner { Answer, OldPlanner }
import ./samples { csv_lines, example_day, example_plan, example_roads }

with Env = FakeEnv.new(),
  Fs, Disk = FakeDisk.new(),
  Log = FakeLog.new(),
  Stdout, Console = FakeStdout.new()

fn run_on(road_table: [u8], day: [u8]) -> u8 {
  Fs.files["roads.csv"] = road_table
  Fs.files["day.json"] = day
  Env.arguments = ["roads.csv", "day.json"]
  main()
}

fn run_example() -> u8 { run_on(example_roads, example_day) }

// These two run the example with a piece of text replaced in one of its files.
fn run_with_day(before: Str, after: Str) -> u8 {
  run_on(example_roads, example_day.replace(before, after))
}

fn run_with_roads(before: Str, after: Str) -> u8 {
  run_on(example_roads.replace(before, after), example_day)
}

// Returns a day's JSON, given its sights as objects with commas between them. Any field that isn't
// given is the example's.
fn day_with(
  sights: Str,
  vehicle: Str = "car",
  start: Str = "Reykjavík",
  leave: Str = "09:30",
  leave_later: Bool? = none,
  lodging: Str = "Hella",
  arrive_by: Str = "19:00",
  sunrise: Str = "11:10",
  sunset: Str = "15:55",
) -> Text {
  later_field = if leave_later is some(asked) { "\"leave_later\": {asked}," } else { "" }
  """
    \{"vehicle": "{vehicle}", "start": "{start}", "leave": "{leave}", {later_field}
     "lodging": "{lodging}", "arrive_by": "{arrive_by}", "sunrise": "{sunrise}",
     "sunset": "{sunset}", "sights": [{sights}]}
    """
}

fn only_says(message: Str) -> Bool { Stdout.out == "" and Log.lines == ["daylight: {message}"] }

test "the example's plan is printed" {
  expect run_example() == 0
  expect Stdout.out == example_plan.utf8_lossy()
}

test "a midsummer day runs past midnight, and a 4x4 may take a highland road" {
  sights = `
    {"name": "Kerlingarfjöll", "place": "Kerlingarfjöll", "minutes": 70, "rating": 8,
     "outdoor": true},
    {"name": "Gullfoss", "place": "Gullfoss", "minutes": 44, "rating": 9, "outdoor": true},
    {"name": "Puffin lookout", "place": "Stórhöfði", "minutes": 30, "rating": 7, "outdoor": true},
    {"name": "Brúarfoss", "place": "Brúarfoss", "minutes": 60, "rating": 6, "outdoor": true}
    `
  day = day_with(
    sights,
    vehicle: "4x4",
    start: "Geysir",
    leave: "20:30",
    lodging: "Flúðir",
    arrive_by: "26:30",
    sunrise: "02:55",
    sunset: "24:04",
  )
  expect run_on(concat([example_roads, "22,Heimaey,Stórhöfði,10,\n"]), day) == 0
  expect Stdout.out == """
    From Geysir to Flúðir by 4x4, with daylight from 02:55 to 24:04

    20:30-20:40  Drive road 35 to Gullfoss
    20:40-21:24  Visit Gullfoss (outdoors, rated 9)
    21:24-22:54  Drive road F35 to Kerlingarfjöll
    22:54-24:04  Visit Kerlingarfjöll (outdoors, rated 8)
    24:04-25:34  Drive road F35 to Gullfoss
    25:34-26:04  Drive road 30 to Flúðir
    26:04        At the lodging in Flúðir, due by 26:30

    Enjoyment with this plan: 17 (Gullfoss, Kerlingarfjöll)
    With the old nearest-next planner: 17 (Gullfoss, Kerlingarfjöll)

    Left out:
    - Puffin lookout (rated 7): no road in the table leads there from Geysir.
    - Brúarfoss (rated 6): Brúarfoss isn't in the road table.

    """
}

test "a lodging that's cut off means no plan" {
  expect run_with_day(`"Hella"`, `"Kerlingarfjöll"`) == 1
  expect only_says("no road that's open to a car leads from Reykjavík to Kerlingarfjöll")
}

test "the message for a lodging that's cut off names the vehicle" {
  day = day_with("", vehicle: "camper", lodging: "Kerlingarfjöll")
  expect run_on(example_roads, day) == 1
  expect only_says("no road that's open to a camper leads from Reykjavík to Kerlingarfjöll")
}

test "a lodging that's too far means no plan" {
  expect run_with_day("19:00", "10:50") == 1
  expect only_says("even with no stops, you would reach Hella 5 min after 10:50")
}

test "a misspelled lodging is bad input" {
  expect run_with_day(`"Hella"`, `"Hela"`) == 2
  expect only_says("day.json: Hela isn't in the road table")
}

test "a mistake in the day says where it is" {
  expect run_with_day("11:10", "11.10") == 2
  expect only_says(`day.json: "sunrise": must be a time from 00:00 to 47:59, such as 09:30`)
}

test "a mistake in the road table says where it is" {
  expect run_with_roads("40,all", "40,yes") == 2
  expect only_says(
    `roads.csv: line 3: closed_to has "yes", which isn't car, 4x4, camper, bus or all`
  )
}

test "nothing is printed if Python's answer fails the check" {
  OldPlanner.plan.answer_next(Answer { drive_minutes: [], order: [] })
  expect run_example() == 4
  expect only_says("the plan failed its check, so it isn't shown")
}

test "a lodging that Python wrongly calls cut off is its failure, and not a day with no plan" {
  day = days.parse(example_day)
  var answer = OldPlanner.plan(roads.parse(example_roads.utf8_lossy()), day)
  answer.drive_minutes[day.sights.size][day.sights.size + 1] = none
  OldPlanner.plan.answer_next(answer)
  expect run_example() == 4
  expect only_says("the plan failed its check, so it isn't shown")
}

test "nothing is printed if Python raises an exception" {
  if each(true, false) {
    OldPlanner.plan.answer_next(glue.LibraryError { message: "KeyError" })
  } else {
    OldPlanner.routes.answer_next(glue.LibraryError { message: "KeyError" })
  }

  expect run_example() == 4
  expect only_says("the old planner failed: KeyError")
}

test "a sight that's listed twice is bad input" {
  expect run_with_day("Secret Lagoon", "geysir") == 2
  expect only_says("day.json: geysir is listed twice, and a sight's rating counts only once")
}

test "a space or a character that can't be seen doesn't make a sight count twice" {
  name = each("Lava  Centre", "Lava\u{a0}Centre", "Lava Cen\u{ad}tre", "Lava Centre\u{200b}")
  expect run_with_day("Secret Lagoon", name) == 2
  expect only_says("day.json: Lava Centre is listed twice, and a sight's rating counts only once")
}

test "a character that can't be seen doesn't hide a closure" {
  closure = "36,Reykjavík,Þing\u{ad}vellir,45,all\n"
  expect run_on(concat([example_roads, closure]), example_day) == 2
  expect only_says("roads.csv: line 22: this stretch of road is already on line 2")
}

test "a place is found when its accent is typed as a character of its own" {
  expect run_with_day("Hvolsvöllur", "Hvolsvo\u{308}llur") == 0
  expect Stdout.out == example_plan.utf8_lossy()
}

test "a slip of case in the table doesn't cut a road off" {
  expect run_with_roads("36,Reykjavík,Þingvellir", "36,Reykjavík,þingvellir") == 2
  expect only_says("roads.csv: line 3: Þingvellir is written as þingvellir on line 2")
}

test "a closure that's typed without Icelandic letters isn't ignored" {
  expect run_on(concat([example_roads, "36,Reykjavik,Þingvellir,45,all\n"]), example_day) == 2
  expect only_says("roads.csv: line 22: this stretch of road is already on line 2")
}

test "a place that's typed without Icelandic letters doesn't cut a road off" {
  expect run_with_roads("Reykholt,Flúðir", "Reykholt,Fludir") == 2
  expect only_says("roads.csv: line 13: Fludir is written as Flúðir on line 11")
}

test "a sight that's typed without Icelandic letters doesn't count twice" {
  expect run_with_day(`"Kerið"`, `"Thingvellir", "place": "Þingvellir"`) == 2
  expect only_says("day.json: Þingvellir is listed twice, and a sight's rating counts only once")
}

test "the plan is the same however each name is typed" (seed: u64) {
  var rng = random.new(seed), road_table = roads.parse(example_roads.utf8_lossy())
  for edit road in road_table {
    road.name = retyped(road.name, edit rng)
    road.from = retyped(road.from, edit rng)
    road.to = retyped(road.to, edit rng)
  }

  day = days.parse(example_day)
  spellings = day.sights.flat_map(sight => [sight.name, sight.place]) + [day.start, day.lodging]
  var pieces = List<Text>()
  for piece in example_day.utf8_lossy().split('"') {
    pieces.push(if spellings.has(piece) { retyped(piece, edit rng) } else { piece })
  }

  expect run_on(csv_lines(road_table).join("\n"), pieces.join(`"`)) == 0
  expect Stdout.out == example_plan.utf8_lossy()
}

test "a start, a lodging and a sight's place are matched to the table by their spelling" {
  expect run_with_day("Hvolsvöllur", "Hvolsvollur") == 0
  expect Stdout.out.contains("- Lava Centre (rated 5): Hvolsvollur isn't in the road table.")
  expect run_with_day(each(`"Reykjavík"`, `"Hella"`), `"Vik"`) == 2
  expect Log.lines == ["daylight: day.json: Vik isn't in the road table"]
}

fn says_overlap(line: Int, lines: Str) -> Bool {
  only_says(
    "roads.csv: line {line}: this closed stretch may overlap other rows of road 1 (lines {lines})"
  )
}

test "a closure over several stretches isn't ignored" {
  day = example_day.replace("Hella", "Vík").replace("Reykjavík", "Hella")
  expect run_on(concat([example_roads, "1,Hvolsvöllur,Vík,75,all\n"]), day) == 2
  expect says_overlap(22, "18, 19, 20")
}

test "a through row doesn't undo a closure, even one that's for another vehicle" {
  closed = example_roads.replace("Hveragerði,40,", "Hveragerði,40,{each("all", "bus")}")
  expect run_on(concat([closed, "1,Reykjavík,Selfoss,55,\n"]), example_day) == 2
  expect says_overlap(14, "15, 22")
}

// Drives from Selfoss to Hella, where the Ring Road is closed.
fn run_on_ring(minutes_round: Int) -> u8 {
  road_table = """
    road,from,to,minutes,closed_to
    1,Selfoss,Hella,30,all
    1,Hella,Akureyri,300,
    1,Akureyri,Selfoss,{minutes_round - 300},
    30,Selfoss,Flúðir,35,
    30,Flúðir,Hella,45,
    """
  run_on(road_table, example_day.replace(`"Reykjavík"`, `"Selfoss"`))
}

test "a closure is refused if the way round by its own road takes 600 minutes" {
  expect run_on_ring(600) == 2
  expect says_overlap(2, "3, 4")
}

test "a stretch of the Ring Road can be closed, and another road leads round it" {
  expect run_on_ring(601) == 0
  expect Stdout.out.contains("09:30-10:05  Drive road 30 to Flúðir\n")
  expect not Stdout.out.contains("Drive road 1 ")
}

test "a later row's mistake is reported ahead of an overlap" {
  road_table = """
    road,from,to,minutes,closed_to
    1,Reykjavík,Selfoss,55,all
    1,Reykjavík,Hveragerði,40,
    1,Hveragerði,Selfoss,15,
    1,Selfoss,Hella,30,truck
    """
  expect run_on(road_table, example_day) == 2
  expect only_says(
    `roads.csv: line 5: closed_to has "truck", which isn't car, 4x4, camper, bus or all`
  )
}

test "a loop with no closure is accepted" {
  expect run_on(concat([example_roads, "1,Hvolsvöllur,Vík,70,\n"]), example_day) == 0
}

test "a plan waits for opening hours and tours" {
  sights = `
    {"name": "Lava Centre", "place": "Hvolsvöllur", "minutes": 60, "rating": 5, "outdoor": false,
     "open": ["09:00-17:00"]},
    {"name": "Caves of Hella", "place": "Hella", "minutes": 60, "rating": 4, "outdoor": false,
     "starts": ["08:00", "10:15", "16:00"]},
    {"name": "Seljalandsfoss", "minutes": 40, "rating": 8, "outdoor": true},
    {"name": "Skógar Museum", "place": "Skógafoss", "minutes": 90, "rating": 6, "outdoor": false,
     "open": ["10:00-11:00", "13:00-14:30"]},
    {"name": "Reynisfjara", "place": "Vík", "minutes": 45, "rating": 3, "outdoor": true}
    `
  day = day_with(
    sights,
    start: "Selfoss",
    leave: "08:00",
    lodging: "Vík",
    arrive_by: "16:00",
    sunset: "15:35",
  )
  expect run_on(example_roads, day) == 0
  expect Stdout.out == """
    From Selfoss to Vík by car, with daylight from 11:10 to 15:35

    08:00-08:30  Drive road 1 to Hella
    08:30-08:42  Drive road 1 to Hvolsvöllur
    08:42-09:00  Wait until Lava Centre opens
    09:00-10:00  Visit Lava Centre (indoors, rated 5)
    10:00-10:12  Drive road 1 to Hella
    10:12-10:15  Wait until Caves of Hella starts
    10:15-11:15  Visit Caves of Hella (indoors, rated 4)
    11:15-11:27  Drive road 1 to Hvolsvöllur
    11:27-11:47  Drive road 1 to Seljalandsfoss
    11:47-12:27  Visit Seljalandsfoss (outdoors, rated 8)
    12:27-12:52  Drive road 1 to Skógafoss
    12:52-13:00  Wait until Skógar Museum opens
    13:00-14:30  Visit Skógar Museum (indoors, rated 6)
    14:30-15:00  Drive road 1 to Vík
    15:00        At the lodging in Vík, due by 16:00

    Enjoyment with this plan: 23 (Lava Centre, Caves of Hella, Seljalandsfoss, Skógar Museum)
    With the old nearest-next planner: 20 (Caves of Hella, Lava Centre, Seljalandsfoss, Reynisfjara)

    Left out:
    - Reynisfjara (rated 3): with the other stops in the same order, at best, after Skógar Museum, it would end 10 min after sunset.

    """
}

test "a plan waits for a tour, if using the wait would take more driving" {
  sights = `
    {"name": "Lava Centre", "place": "Hvolsvöllur", "minutes": 60, "rating": 5, "outdoor": false,
     "open": ["09:00-17:00"]},
    {"name": "Caves of Hella", "place": "Hella", "minutes": 60, "rating": 5, "outdoor": false,
     "starts": ["11:00"]}
    `
  day = day_with(
    sights,
    vehicle: "bus",
    start: "Selfoss",
    leave: "09:00",
    lodging: "Vík",
    arrive_by: "16:00",
  )
  expect run_on(example_roads, day) == 0
  expect Stdout.out == """
    From Selfoss to Vík by bus, with daylight from 11:10 to 15:55

    09:00-09:30  Drive road 1 to Hella
    09:30-11:00  Wait until Caves of Hella starts
    11:00-12:00  Visit Caves of Hella (indoors, rated 5)
    12:00-12:12  Drive road 1 to Hvolsvöllur
    12:12-13:12  Visit Lava Centre (indoors, rated 5)
    13:12-13:32  Drive road 1 to Seljalandsfoss
    13:32-13:57  Drive road 1 to Skógafoss
    13:57-14:27  Drive road 1 to Vík
    14:27        At the lodging in Vík, due by 16:00

    Enjoyment with this plan: 10 (Caves of Hella, Lava Centre)
    With the old nearest-next planner: 10 (Caves of Hella, Lava Centre)

    """
}

test "sights that their times keep out" {
  sights = `
    {"name": "Kerlingarfjöll", "minutes": 60, "rating": 9, "outdoor": true, "open": []},
    {"name": "Skógar Museum", "place": "Skógafoss", "minutes": 60, "rating": 8, "outdoor": false,
     "open": []},
    {"name": "Caves of Hella", "place": "Hella", "minutes": 60, "rating": 7, "outdoor": false,
     "open": ["10:00-16:00"], "starts": ["09:30", "15:30"]},
    {"name": "Glacier walk", "place": "Skógafoss", "minutes": 180, "rating": 6, "outdoor": true,
     "starts": ["09:00", "14:00"]},
    {"name": "Lava Show", "place": "Vík", "minutes": 50, "rating": 5, "outdoor": false,
     "starts": ["10:00"]},
    {"name": "Seljalandsfoss", "minutes": 40, "rating": 4, "outdoor": true,
     "open": ["09:00-11:50"]},
    {"name": "Lava Centre", "place": "Hvolsvöllur", "minutes": 60, "rating": 3, "outdoor": false,
     "open": ["09:00-10:12"]}
    `
  day = day_with(sights, start: "Hella", leave: "09:00")
  expect run_on(example_roads, day) == 0
  expect Stdout.out == """
    From Hella to Hella by car, with daylight from 11:10 to 15:55

    09:00-09:12  Drive road 1 to Hvolsvöllur
    09:12-10:12  Visit Lava Centre (indoors, rated 3)
    10:12-10:32  Drive road 1 to Seljalandsfoss
    10:32-11:10  Wait for daylight
    11:10-11:50  Visit Seljalandsfoss (outdoors, rated 4)
    11:50-12:10  Drive road 1 to Hvolsvöllur
    12:10-12:22  Drive road 1 to Hella
    12:22        At the lodging in Hella, due by 19:00

    Enjoyment with this plan: 7 (Lava Centre, Seljalandsfoss)
    With the old nearest-next planner: 7 (Lava Centre, Seljalandsfoss)

    Left out:
    - Kerlingarfjöll (rated 9): every way there is closed to a car: road F35 between Gullfoss and Kerlingarfjöll.
    - Skógar Museum (rated 8): it's shut today.
    - Caves of Hella (rated 7): no visit of 60 min fits its times.
    - Glacier walk (rated 6): no visit of 180 min fits its times in daylight.
    - Lava Show (rated 5): even as the only stop, you would reach it 27 min after its last possible start (10:00).

    """
}

test "a mistake in a sight's times names the sight" {
  (open, message) = each(
    (`["09:00-12:00", "12:00-17:00"]`, `each time in "open" must be later than the one before it`),
    (
      `["9-17"]`,
      `"open" must be a list of spans from 00:00 to 47:59, such as ["10:00-12:00", "13:00-17:00"]`,
    ),
  )
  expect run_with_day(`"outdoor": false`, `"outdoor": false, "open": ` + open) == 2
  expect only_says("day.json: Lava Centre: {message}")
}

test "a booking is in the plan, though it's rated lowest" {
  sights = `
    {"name": "Þingvellir", "minutes": 90, "rating": 8, "outdoor": true},
    {"name": "Geysir", "minutes": 75, "rating": 7, "outdoor": true},
    {"name": "Gullfoss", "minutes": 50, "rating": 9, "outdoor": true},
    {"name": "Kerið", "minutes": 40, "rating": 3, "outdoor": true},
    {"name": "Secret Lagoon", "place": "Flúðir", "minutes": 75, "rating": 2, "outdoor": true,
     "open": ["10:00-19:00"], "booked": "13:00"},
    {"name": "Lava Centre", "place": "Hvolsvöllur", "minutes": 60, "rating": 5, "outdoor": false,
     "open": ["09:00-17:00"]}
    `
  expect run_on(example_roads, day_with(sights)) == 0
  expect Stdout.out == """
    From Reykjavík to Hella by car, with daylight from 11:10 to 15:55

    09:30-10:15  Drive road 36 to Þingvellir
    10:15-10:40  Drive road 365 to Laugarvatn
    10:40-11:05  Drive road 37 to Geysir
    11:05-11:10  Wait for daylight
    11:10-12:25  Visit Geysir (outdoors, rated 7)
    12:25-12:45  Drive road 35 to Reykholt
    12:45-12:55  Drive road 359 to Flúðir
    12:55-13:00  Wait until Secret Lagoon starts
    13:00-14:15  Visit Secret Lagoon (outdoors, rated 2, booked)
    14:15-14:45  Drive road 30 to Gullfoss
    14:45-15:35  Visit Gullfoss (outdoors, rated 9)
    15:35-16:05  Drive road 30 to Flúðir
    16:05-16:50  Drive road 30 to Hella
    16:50        At the lodging in Hella, due by 19:00

    Enjoyment with this plan: 18 (Geysir, Secret Lagoon, Gullfoss)
    With the old nearest-next planner: 14 (Kerið, Secret Lagoon, Gullfoss)

    Left out:
    - Þingvellir (rated 8): with the other stops in the same order, at best, after Gullfoss, it would end 130 min after sunset, and you would reach the lodging 70 min late.
    - Lava Centre (rated 5): with the other stops in the same order, at best, after Gullfoss, you would reach it 62 min after its last possible start (16:00).
    - Kerið (rated 3): with the other stops in the same order, at best, after Gullfoss, it would end 75 min after sunset.

    """
}

test "two bookings are kept, and may be what keeps a sight out" {
  sights = `
    {"name": "Fontana", "place": "Laugarvatn", "minutes": 75, "rating": 4, "outdoor": false,
     "booked": "15:00"},
    {"name": "Kerið", "minutes": 40, "rating": 3, "outdoor": true},
    {"name": "Friðheimar", "place": "Reykholt", "minutes": 60, "rating": 6, "outdoor": false,
     "booked": "12:00"},
    {"name": "Geysir", "minutes": 50, "rating": 7, "outdoor": true},
    {"name": "Gullfoss", "minutes": 55, "rating": 9, "outdoor": true}
    `
  day = day_with(sights, start: "Selfoss", leave: "09:00", lodging: "Selfoss", arrive_by: "18:00")
  expect run_on(example_roads, day) == 0
  expect Stdout.out == """
    From Selfoss to Selfoss by car, with daylight from 11:10 to 15:55

    09:00-09:15  Drive road 35 to Kerið
    09:15-09:40  Drive road 35 to Reykholt
    09:40-12:00  Wait until Friðheimar starts
    12:00-13:00  Visit Friðheimar (indoors, rated 6, booked)
    13:00-13:20  Drive road 35 to Geysir
    13:20-13:30  Drive road 35 to Gullfoss
    13:30-14:25  Visit Gullfoss (outdoors, rated 9)
    14:25-14:35  Drive road 35 to Geysir
    14:35-15:00  Drive road 37 to Laugarvatn
    15:00-16:15  Visit Fontana (indoors, rated 4, booked)
    16:15-16:40  Drive road 37 to Geysir
    16:40-17:00  Drive road 35 to Reykholt
    17:00-17:25  Drive road 35 to Kerið
    17:25-17:40  Drive road 35 to Selfoss
    17:40        At the lodging in Selfoss, due by 18:00

    Enjoyment with this plan: 19 (Friðheimar, Gullfoss, Fontana)
    With the old nearest-next planner: 17 (Friðheimar, Geysir, Fontana)

    Left out:
    - Geysir (rated 7): with the other stops in the same order, at best, as the first stop, you would reach Friðheimar 20 min after its last possible start (12:00).
    - Kerið (rated 3): with the other stops in the same order, at best, as the first stop, you would reach Friðheimar 15 min after its last possible start (12:00).

    """
}

test "a booking that's too soon after another means no plan" {
  sights = `
    {"name": "Secret Lagoon", "place": "Flúðir", "minutes": 75, "rating": 6, "outdoor": true,
     "booked": "13:00"},
    {"name": "Fontana", "place": "Laugarvatn", "minutes": 75, "rating": 4, "outdoor": false,
     "booked": "11:10"}
    `
  expect run_on(example_roads, day_with(sights)) == 1
  expect only_says(
    "the booking for Secret Lagoon at 13:00 can't be kept: you would reach it 20 min after its last possible start (13:00)"
  )
}

test "a booking that would end in the dark means no plan" {
  sights = `
    {"name": "Secret Lagoon", "place": "Flúðir", "minutes": 75, "rating": 6, "outdoor": true,
     "booked": "14:41"}
    `
  expect run_on(example_roads, day_with(sights)) == 1
  expect only_says(
    "the booking for Secret Lagoon at 14:41 can't be kept: no visit of 75 min fits its times in daylight"
  )
}

test "a booking that's too late for the lodging means no plan" {
  sights = `
    {"name": "Fontana", "place": "Laugarvatn", "minutes": 75, "rating": 4, "outdoor": false,
     "booked": "16:30"}
    `
  expect run_on(example_roads, day_with(sights)) == 1
  expect only_says(
    "the booking for Fontana at 16:30 can't be kept: you would reach the lodging 25 min late"
  )
}

test "a booking behind a closed road means no plan" {
  expect run_with_day(`"Kerlingarfjöll",`, `"Kerlingarfjöll", "booked": "13:00",`) == 1
  expect only_says(
    "the booking for Kerlingarfjöll at 13:00 can't be kept: every way there is closed to a car: "
      + "road F35 between Gullfoss and Kerlingarfjöll"
  )
}

test "a booking behind a closed road is named after an earlier one that can be kept" {
  sights = `
    {"name": "Hot spring walk", "place": "Kerlingarfjöll", "minutes": 60, "rating": 8,
     "outdoor": true, "booked": "13:00"},
    {"name": "Fontana", "place": "Laugarvatn", "minutes": 75, "rating": 4, "outdoor": false,
     "booked": "11:00"}
    `
  expect run_on(example_roads, day_with(sights)) == 1
  expect only_says(
    "the booking for Hot spring walk at 13:00 can't be kept: every way there is closed to a car: "
      + "road F35 between Gullfoss and Kerlingarfjöll"
  )
}

test "a lodging that's too far is reported ahead of a booking" {
  sights = `
    {"name": "Fontana", "place": "Laugarvatn", "minutes": 75, "rating": 4, "outdoor": false,
     "booked": "09:00"}
    `
  day = day_with(sights, arrive_by: "10:54")
  expect run_on(example_roads, day) == 1
  expect only_says("even with no stops, you would reach Hella 1 min after 10:54")
}

fn run_with_leave_later(value: Str) -> u8 {
  run_with_day(`"lodging"`, "\"leave_later\": {value}, \"lodging\"")
}

test "the example sets off later, and the rest of its plan reads the same" {
  expect run_with_leave_later("true") == 0
  expect Stdout.out == example_plan.utf8_lossy().replace(
    "09:30-10:15  Drive road 36 to Þingvellir\n10:15-11:10  Wait for daylight\n",
    "10:25        Set off from Reykjavík, 55 min later than 09:30\n"
      + "10:25-11:10  Drive road 36 to Þingvellir\n",
  )
}

test "a leave_later that isn't true, false or null is bad input" {
  expect run_with_leave_later(each(`"10:00"`, `"true"`, `""`, "1", "0", "[]", "\{}")) == 2
  expect only_says(`day.json: "leave_later": must be true or false`)
}

test "the waits are added up, and the old planner and the obstacles still go by leave" {
  sights = `
    {"name": "Lava Centre", "place": "Hvolsvöllur", "minutes": 60, "rating": 5, "outdoor": false,
     "open": ["09:00-17:00"]},
    {"name": "Seljalandsfoss", "minutes": 40, "rating": 8, "outdoor": true},
    {"name": "Caves of Hella", "place": "Hella", "minutes": 90, "rating": 3, "outdoor": false,
     "starts": ["08:30"]}
    `
  day = day_with(
    sights,
    start: "Selfoss",
    leave: "08:00",
    leave_later: true,
    lodging: "Vík",
    arrive_by: "13:00",
    sunset: "15:35",
  )
  expect run_on(example_roads, day) == 0
  expect Stdout.out == """
    From Selfoss to Vík by car, with daylight from 11:10 to 15:35

    09:08        Set off from Selfoss, 68 min later than 08:00
    09:08-09:38  Drive road 1 to Hella
    09:38-09:50  Drive road 1 to Hvolsvöllur
    09:50-10:50  Visit Lava Centre (indoors, rated 5)
    10:50-11:10  Drive road 1 to Seljalandsfoss
    11:10-11:50  Visit Seljalandsfoss (outdoors, rated 8)
    11:50-12:15  Drive road 1 to Skógafoss
    12:15-12:45  Drive road 1 to Vík
    12:45        At the lodging in Vík, due by 13:00

    Enjoyment with this plan: 13 (Lava Centre, Seljalandsfoss)
    With the old nearest-next planner: 8 (Caves of Hella, Lava Centre)

    Left out:
    - Caves of Hella (rated 3): with the other stops in the same order, at best, as the first stop, you would reach the lodging 7 min late.

    """
}

test "setting off later for a booking" {
  sights = `
    {"name": "Secret Lagoon", "place": "Flúðir", "minutes": 75, "rating": 6, "outdoor": true,
     "booked": "13:00"},
    {"name": "Friðheimar", "place": "Reykholt", "minutes": 60, "rating": 4, "outdoor": false,
     "open": ["14:00-17:00"]}
    `
  day = day_with(
    sights,
    start: "Selfoss",
    leave: "09:00",
    leave_later: true,
    lodging: "Selfoss",
    arrive_by: "18:00",
    sunset: "15:35",
  )
  expect run_on(example_roads, day) == 0
  expect Stdout.out == """
    From Selfoss to Selfoss by car, with daylight from 11:10 to 15:35

    12:10        Set off from Selfoss, 190 min later than 09:00
    12:10-12:25  Drive road 35 to Kerið
    12:25-12:50  Drive road 35 to Reykholt
    12:50-13:00  Drive road 359 to Flúðir
    13:00-14:15  Visit Secret Lagoon (outdoors, rated 6, booked)
    14:15-14:25  Drive road 359 to Reykholt
    14:25-15:25  Visit Friðheimar (indoors, rated 4)
    15:25-15:50  Drive road 35 to Kerið
    15:50-16:05  Drive road 35 to Selfoss
    16:05        At the lodging in Selfoss, due by 18:00

    Enjoyment with this plan: 10 (Secret Lagoon, Friðheimar)
    With the old nearest-next planner: 10 (Secret Lagoon, Friðheimar)

    """
}

test "setting off later stops short of a later tour, and the wait that's left is shown" {
  sights = `
    {"name": "Caves of Hella", "place": "Hella", "minutes": 60, "rating": 4, "outdoor": false,
     "starts": ["10:00", "12:00"]},
    {"name": "Lava Centre", "place": "Hvolsvöllur", "minutes": 60, "rating": 5, "outdoor": false,
     "open": ["11:45-17:00"]}
    `
  day = day_with(
    sights,
    start: "Selfoss",
    leave: "09:10",
    leave_later: true,
    lodging: "Vík",
    arrive_by: "18:00",
    sunset: "15:35",
  )
  expect run_on(example_roads, day) == 0
  expect Stdout.out == """
    From Selfoss to Vík by car, with daylight from 11:10 to 15:35

    09:30        Set off from Selfoss, 20 min later than 09:10
    09:30-10:00  Drive road 1 to Hella
    10:00-11:00  Visit Caves of Hella (indoors, rated 4)
    11:00-11:12  Drive road 1 to Hvolsvöllur
    11:12-11:45  Wait until Lava Centre opens
    11:45-12:45  Visit Lava Centre (indoors, rated 5)
    12:45-13:05  Drive road 1 to Seljalandsfoss
    13:05-13:30  Drive road 1 to Skógafoss
    13:30-14:00  Drive road 1 to Vík
    14:00        At the lodging in Vík, due by 18:00

    Enjoyment with this plan: 9 (Caves of Hella, Lava Centre)
    With the old nearest-next planner: 9 (Caves of Hella, Lava Centre)

    """
}

test "setting off is shown even if the first stop is at the start" {
  sights = `
    {"name": "National Museum", "place": "Reykjavík", "minutes": 75, "rating": 7, "outdoor": false,
     "open": ["10:00-17:00"]}
    `
  day = day_with(
    sights,
    leave: "08:30",
    leave_later: true,
    lodging: "Selfoss",
    arrive_by: "14:00",
    sunset: "15:35",
  )
  expect run_on(example_roads, day) == 0
  expect Stdout.out == """
    From Reykjavík to Selfoss by car, with daylight from 11:10 to 15:35

    10:00        Set off from Reykjavík, 90 min later than 08:30
    10:00-11:15  Visit National Museum (indoors, rated 7)
    11:15-11:55  Drive road 1 to Hveragerði
    11:55-12:10  Drive road 1 to Selfoss
    12:10        At the lodging in Selfoss, due by 14:00

    Enjoyment with this plan: 7 (National Museum)
    With the old nearest-next planner: 7 (National Museum)

    """
}

test "a plan with no wait has no line for setting off" {
  sights = `
    {"name": "Seljalandsfoss", "minutes": 40, "rating": 8, "outdoor": true}
    `
  day = day_with(
    sights,
    start: "Selfoss",
    leave: "10:08",
    leave_later: true,
    lodging: "Vík",
    arrive_by: "18:00",
    sunset: "15:35",
  )
  expect run_on(example_roads, day) == 0
  expect Stdout.out == """
    From Selfoss to Vík by car, with daylight from 11:10 to 15:35

    10:08-10:38  Drive road 1 to Hella
    10:38-10:50  Drive road 1 to Hvolsvöllur
    10:50-11:10  Drive road 1 to Seljalandsfoss
    11:10-11:50  Visit Seljalandsfoss (outdoors, rated 8)
    11:50-12:15  Drive road 1 to Skógafoss
    12:15-12:45  Drive road 1 to Vík
    12:45        At the lodging in Vík, due by 18:00

    Enjoyment with this plan: 8 (Seljalandsfoss)
    With the old nearest-next planner: 8 (Seljalandsfoss)

    """
}

test "a visitor who doesn't want to leave later waits" {
  sights = `
    {"name": "Seljalandsfoss", "minutes": 40, "rating": 8, "outdoor": true}
    `
  day = day_with(
    sights,
    start: "Selfoss",
    leave: "09:00",
    leave_later: false,
    lodging: "Vík",
    arrive_by: "18:00",
    sunset: "15:35",
  )
  expect run_on(example_roads, day) == 0
  expect Stdout.out == """
    From Selfoss to Vík by car, with daylight from 11:10 to 15:35

    09:00-09:30  Drive road 1 to Hella
    09:30-09:42  Drive road 1 to Hvolsvöllur
    09:42-10:02  Drive road 1 to Seljalandsfoss
    10:02-11:10  Wait for daylight
    11:10-11:50  Visit Seljalandsfoss (outdoors, rated 8)
    11:50-12:15  Drive road 1 to Skógafoss
    12:15-12:45  Drive road 1 to Vík
    12:45        At the lodging in Vík, due by 18:00

    Enjoyment with this plan: 8 (Seljalandsfoss)
    With the old nearest-next planner: 8 (Seljalandsfoss)

    """
}

const day_to_thingvellir = day_with("", lodging: "Þingvellir")

test "a closure under a heading with a line break isn't ignored" {
  road_table = each(
    "road,from,to,minutes,closed_to,\"closed_to\n\"\n36,Reykjavík,Þingvellir,45,,all\n",
    "road,from,to,minutes,closed_to,\"\nto\"\n36,Reykjavík,Þingvellir,45,,all\n",
    "road,from,to,\"\r\nminutes\",minutes,closed_to\r\n36,Reykjavík,Þingvellir,all,45,\r\n",
  )

  expect run_on(road_table, day_to_thingvellir) == 2
  expect only_says(
    `roads.csv: line 3: "all" is in a column other than road, from, to, minutes and closed_to`
  )
}

test "a row that's commented out isn't driven" {
  road_table = """
    road,from,to,minutes,closed_to
    1,Reykjavík,Hveragerði,40,
    #36,Reykjavík,Þingvellir,45,
    36,Reykjavík,Þingvellir,45,all
    """
  expect run_on(road_table, day_to_thingvellir) == 2
  expect only_says("roads.csv: line 3: a row can't be commented out, so delete the row or the #")
}

test "a # later in a road's name is part of it" {
  road_table = "road,from,to,minutes,closed_to\nRoute #36,Reykjavík,Þingvellir,45,\n"
  expect run_on(road_table, day_to_thingvellir) == 0
  expect Stdout.out == """
    From Reykjavík to Þingvellir by car, with daylight from 11:10 to 15:55

    09:30-10:15  Drive road Route #36 to Þingvellir
    10:15        At the lodging in Þingvellir, due by 19:00

    Enjoyment with this plan: 0 (no stops)
    With the old nearest-next planner: 0 (no stops)

    """
}

const day_to_reykholt = day_with("", start: "Selfoss", lodging: "Reykholt")

test "rows that are commented out aren't driven when a place is the first column" {
  road_table = """
    from,to,road,minutes,closed_to
    Kerið,Selfoss,35,15,all
    Kerið,Reykholt,35,25,all
    #Kerið,Selfoss,35,15,
    #Kerið,Reykholt,35,25,
    """
  expect run_on(road_table, day_to_reykholt) == 2
  expect only_says("roads.csv: line 4: a row can't be commented out, so delete the row or the #")
}

test "a # is part of a place's name if the table doesn't have the place without it" {
  road_table = """
    from,to,road,minutes,closed_to
    #1 Junction,Selfoss,35,15,
    #1 Junction,Reykholt,35,25,
    """
  expect run_on(road_table, day_to_reykholt) == 0
  expect Stdout.out == """
    From Selfoss to Reykholt by car, with daylight from 11:10 to 15:55

    09:30-09:45  Drive road 35 to #1 Junction
    09:45-10:10  Drive road 35 to Reykholt
    10:10        At the lodging in Reykholt, due by 19:00

    Enjoyment with this plan: 0 (no stops)
    With the old nearest-next planner: 0 (no stops)

    """
}

// A day by car from Reykjavík and back, which lists this many small sights there before the others.
fn reykjavik_day(arrive_by: Str, town_sights: Size, others: Str) -> Text {
  town = List.filled_by(town_sights, number => {
    `{"name": "Town `
      + "{number}"
      + `", "place": "Reykjavík", "minutes": 30, "rating": 1, "outdoor": false},`
  })

  day_with(town.join("") + others, leave: "09:00", lodging: "Reykjavík", arrive_by: arrive_by)
}

fn says_enjoyment(summary: Str) -> Bool {
  Stdout.out.contains("\nEnjoyment with this plan: {summary}")
}

test "one more small sight doesn't keep the day in town" {
  south_coast = `
    {"name": "Skógafoss", "minutes": 60, "rating": 10, "outdoor": true},
    {"name": "Reynisfjara", "place": "Vík", "minutes": 60, "rating": 10, "outdoor": true},
    {"name": "Dyrhólaey", "place": "Vík", "minutes": 60, "rating": 10, "outdoor": true}
    `
  expect run_on(example_roads, reykjavik_day("19:00", each(17, 18), south_coast)) == 0
  expect says_enjoyment("32 (")
}

test "two good sights far away beat 19 in town" {
  south_coast = `
    {"name": "Skógafoss", "minutes": 90, "rating": 15, "outdoor": true},
    {"name": "Reynisfjara", "place": "Vík", "minutes": 120, "rating": 15, "outdoor": true,
     "open": ["11:00-14:15"]}
    `
  expect run_on(example_roads, reykjavik_day("18:30", 19, south_coast)) == 0
  expect says_enjoyment("30 (Reynisfjara, Skógafoss)\n")
  expect Stdout.out.contains("\n18:14        At the lodging")
}

test "a booking is among the top 20, though it's rated lowest and listed last" {
  others = `
    {"name": "Skógafoss", "minutes": 60, "rating": 15, "outdoor": true},
    {"name": "Reynisfjara", "place": "Vík", "minutes": 110, "rating": 15, "outdoor": true,
     "open": ["11:00-14:15"]},
    {"name": "Breakfast", "place": "Reykjavík", "minutes": 20, "rating": 1, "outdoor": false,
     "booked": "09:00"}
    `
  expect run_on(example_roads, reykjavik_day("18:00", 24, others)) == 0
  expect says_enjoyment("31 (Breakfast, Reynisfjara, Skógafoss)\n")
  expect Stdout.out.contains("\n17:54        At the lodging")
}

test "of two tours that are rated the same, the nearer is chosen, whichever is listed first" {
  ice_cave =
    `{"name": "Katla ice cave", "place": "Vík", "minutes": 240, "rating": 20, "outdoor": false}`
  jeep = `
    {"name": "Super jeep tour", "place": "Hvolsvöllur", "minutes": 390, "rating": 20,
     "outdoor": false}
    `
  tours = each("{ice_cave},{jeep}", "{jeep},{ice_cave}")
  expect run_on(example_roads, reykjavik_day("19:00", each(18, 19), tours)) == 0
  expect says_enjoyment("20 (Super jeep tour)\n")
  expect Stdout.out.contains("\n18:44        At the lodging")
}
