// Tables in which a closure could go unnoticed.
import system { FakeDisk, FakeEnv, FakeLog, FakeStdout }
import ../main { day_with, only_says, run_on }
import ../samples { example_day, example_roads }

with Env = FakeEnv.new(),
  Fs, Disk = FakeDisk.new(),
  Log = FakeLog.new(),
  Stdout, Console = FakeStdout.new()

fn says_overlap(line: Int, lines: Str) -> Bool {
  only_says(
    "roads.csv: line {line}: this closed stretch may overlap other rows of road 1 (lines {lines})"
  )
}

test "a closure over several stretches isn't ignored" {
  day = example_day.replace("Hella", "Vík").replace("Reykjavík", "Hella")
  expect run_on(concat([example_roads, "1,Hvolsvöllur,Vík,75,all\n"]), day) == 2
  expect says_overlap(22, "18, 19, 20")
}

test "a through row doesn't undo a closure, even one that's for another vehicle" {
  closed = example_roads.replace("Hveragerði,40,", "Hveragerði,40,{each("all", "bus")}")
  expect run_on(concat([closed, "1,Reykjavík,Selfoss,55,\n"]), example_day) == 2
  expect says_overlap(14, "15, 22")
}

// Drives from Selfoss to Hella, where the Ring Road is closed.
fn run_on_ring(minutes_round: Int) -> u8 {
  road_table = """
    road,from,to,minutes,closed_to
    1,Selfoss,Hella,30,all
    1,Hella,Akureyri,300,
    1,Akureyri,Selfoss,{minutes_round - 300},
    30,Selfoss,Flúðir,35,
    30,Flúðir,Hella,45,
    """
  run_on(road_table, example_day.replace(`"Reykjavík"`, `"Selfoss"`))
}

test "a closure is refused if the way round by its own road takes 600 minutes" {
  expect run_on_ring(600) == 2
  expect says_overlap(2, "3, 4")
}

test "a stretch of the Ring Road can be closed, and another road leads round it" {
  expect run_on_ring(601) == 0
  expect Stdout.out.contains("09:30-10:05  Drive road 30 to Flúðir\n")
  expect not Stdout.out.contains("Drive road 1 ")
}

test "a later row's mistake is reported ahead of an overlap" {
  road_table = """
    road,from,to,minutes,closed_to
    1,Reykjavík,Selfoss,55,all
    1,Reykjavík,Hveragerði,40,
    1,Hveragerði,Selfoss,15,
    1,Selfoss,Hella,30,truck
    """
  expect run_on(road_table, example_day) == 2
  expect only_says(
    `roads.csv: line 5: closed_to has "truck", which isn't car, 4x4, camper, bus or all`
  )
}

test "a loop with no closure is accepted" {
  expect run_on(concat([example_roads, "1,Hvolsvöllur,Vík,70,\n"]), example_day) == 0
}

const day_to_thingvellir = day_with("", lodging: "Þingvellir")

test "a closure under a heading with a line break isn't ignored" {
  road_table = each(
    "road,from,to,minutes,closed_to,\"closed_to\n\"\n36,Reykjavík,Þingvellir,45,,all\n",
    "road,from,to,minutes,closed_to,\"\nto\"\n36,Reykjavík,Þingvellir,45,,all\n",
    "road,from,to,\"\r\nminutes\",minutes,closed_to\r\n36,Reykjavík,Þingvellir,all,45,\r\n",
  )

  expect run_on(road_table, day_to_thingvellir) == 2
  expect only_says(
    `roads.csv: line 3: "all" is in a column other than road, from, to, minutes and closed_to`
  )
}

test "a row that's commented out isn't driven" {
  road_table = """
    road,from,to,minutes,closed_to
    1,Reykjavík,Hveragerði,40,
    #36,Reykjavík,Þingvellir,45,
    36,Reykjavík,Þingvellir,45,all
    """
  expect run_on(road_table, day_to_thingvellir) == 2
  expect only_says("roads.csv: line 3: a row can't be commented out, so delete the row or the #")
}

test "a # later in a road's name is part of it" {
  road_table = "road,from,to,minutes,closed_to\nRoute #36,Reykjavík,Þingvellir,45,\n"
  expect run_on(road_table, day_to_thingvellir) == 0
  expect Stdout.out == """
    From Reykjavík to Þingvellir by car, with daylight from 11:10 to 15:55

    09:30-10:15  Drive road Route #36 to Þingvellir
    10:15        At the lodging in Þingvellir, due by 19:00

    Enjoyment with this plan: 0 (no stops)
    With the old nearest-next planner: 0 (no stops)

    """
}

const day_to_reykholt = day_with("", start: "Selfoss", lodging: "Reykholt")

test "rows that are commented out aren't driven when a place is the first column" {
  road_table = """
    from,to,road,minutes,closed_to
    Kerið,Selfoss,35,15,all
    Kerið,Reykholt,35,25,all
    #Kerið,Selfoss,35,15,
    #Kerið,Reykholt,35,25,
    """
  expect run_on(road_table, day_to_reykholt) == 2
  expect only_says("roads.csv: line 4: a row can't be commented out, so delete the row or the #")
}

test "a # is part of a place's name if the table doesn't have the place without it" {
  road_table = """
    from,to,road,minutes,closed_to
    #1 Junction,Selfoss,35,15,
    #1 Junction,Reykholt,35,25,
    """
  expect run_on(road_table, day_to_reykholt) == 0
  expect Stdout.out == """
    From Selfoss to Reykholt by car, with daylight from 11:10 to 15:55

    09:30-09:45  Drive road 35 to #1 Junction
    09:45-10:10  Drive road 35 to Reykholt
    10:10        At the lodging in Reykholt, due by 19:00

    Enjoyment with this plan: 0 (no stops)
    With the old nearest-next planner: 0 (no stops)

    """
}
