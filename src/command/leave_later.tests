// Setting off later instead of waiting.
import system { FakeDisk, FakeEnv, FakeLog, FakeStdout }
import ../main { day_with, only_says, run_on, run_with_day }
import ../samples { example_plan, example_roads }

with Env = FakeEnv.new(),
  Fs, Disk = FakeDisk.new(),
  Log = FakeLog.new(),
  Stdout, Console = FakeStdout.new()

fn run_with_leave_later(value: Str) -> u8 {
  run_with_day(`"lodging"`, "\"leave_later\": {value}, \"lodging\"")
}

test "the example sets off later, and the rest of its plan reads the same" {
  expect run_with_leave_later("true") == 0
  expect Stdout.out == example_plan.utf8_lossy().replace(
    "09:30-10:15  Drive road 36 to Þingvellir\n10:15-11:10  Wait for daylight\n",
    "10:25        Set off from Reykjavík, 55 min later than 09:30\n"
      + "10:25-11:10  Drive road 36 to Þingvellir\n",
  )
}

test "a leave_later that isn't true, false or null is bad input" {
  expect run_with_leave_later(each(`"10:00"`, `"true"`, `""`, "1", "0", "[]", "\{}")) == 2
  expect only_says(`day.json: "leave_later": must be true or false`)
}

test "the waits are added up, and the old planner and the obstacles still go by leave" {
  sights = `
    {"name": "Lava Centre", "place": "Hvolsvöllur", "minutes": 60, "rating": 5, "outdoor": false,
     "open": ["09:00-17:00"]},
    {"name": "Seljalandsfoss", "minutes": 40, "rating": 8, "outdoor": true},
    {"name": "Caves of Hella", "place": "Hella", "minutes": 90, "rating": 3, "outdoor": false,
     "starts": ["08:30"]}
    `
  day = day_with(
    sights,
    start: "Selfoss",
    leave: "08:00",
    leave_later: true,
    lodging: "Vík",
    arrive_by: "13:00",
    sunset: "15:35",
  )
  expect run_on(example_roads, day) == 0
  expect Stdout.out == """
    From Selfoss to Vík by car, with daylight from 11:10 to 15:35

    09:08        Set off from Selfoss, 68 min later than 08:00
    09:08-09:38  Drive road 1 to Hella
    09:38-09:50  Drive road 1 to Hvolsvöllur
    09:50-10:50  Visit Lava Centre (indoors, rated 5)
    10:50-11:10  Drive road 1 to Seljalandsfoss
    11:10-11:50  Visit Seljalandsfoss (outdoors, rated 8)
    11:50-12:15  Drive road 1 to Skógafoss
    12:15-12:45  Drive road 1 to Vík
    12:45        At the lodging in Vík, due by 13:00

    Enjoyment with this plan: 13 (Lava Centre, Seljalandsfoss)
    With the old nearest-next planner: 8 (Caves of Hella, Lava Centre)

    Left out:
    - Caves of Hella (rated 3): with the other stops in the same order, at best, as the first stop, you would reach the lodging 7 min late.

    """
}

test "setting off later for a booking" {
  sights = `
    {"name": "Secret Lagoon", "place": "Flúðir", "minutes": 75, "rating": 6, "outdoor": true,
     "booked": "13:00"},
    {"name": "Friðheimar", "place": "Reykholt", "minutes": 60, "rating": 4, "outdoor": false,
     "open": ["14:00-17:00"]}
    `
  day = day_with(
    sights,
    start: "Selfoss",
    leave: "09:00",
    leave_later: true,
    lodging: "Selfoss",
    arrive_by: "18:00",
    sunset: "15:35",
  )
  expect run_on(example_roads, day) == 0
  expect Stdout.out == """
    From Selfoss to Selfoss by car, with daylight from 11:10 to 15:35

    12:10        Set off from Selfoss, 190 min later than 09:00
    12:10-12:25  Drive road 35 to Kerið
    12:25-12:50  Drive road 35 to Reykholt
    12:50-13:00  Drive road 359 to Flúðir
    13:00-14:15  Visit Secret Lagoon (outdoors, rated 6, booked)
    14:15-14:25  Drive road 359 to Reykholt
    14:25-15:25  Visit Friðheimar (indoors, rated 4)
    15:25-15:50  Drive road 35 to Kerið
    15:50-16:05  Drive road 35 to Selfoss
    16:05        At the lodging in Selfoss, due by 18:00

    Enjoyment with this plan: 10 (Secret Lagoon, Friðheimar)
    With the old nearest-next planner: 10 (Secret Lagoon, Friðheimar)

    """
}

test "setting off later stops short of a later tour, and the wait that's left is shown" {
  sights = `
    {"name": "Caves of Hella", "place": "Hella", "minutes": 60, "rating": 4, "outdoor": false,
     "starts": ["10:00", "12:00"]},
    {"name": "Lava Centre", "place": "Hvolsvöllur", "minutes": 60, "rating": 5, "outdoor": false,
     "open": ["11:45-17:00"]}
    `
  day = day_with(
    sights,
    start: "Selfoss",
    leave: "09:10",
    leave_later: true,
    lodging: "Vík",
    arrive_by: "18:00",
    sunset: "15:35",
  )
  expect run_on(example_roads, day) == 0
  expect Stdout.out == """
    From Selfoss to Vík by car, with daylight from 11:10 to 15:35

    09:30        Set off from Selfoss, 20 min later than 09:10
    09:30-10:00  Drive road 1 to Hella
    10:00-11:00  Visit Caves of Hella (indoors, rated 4)
    11:00-11:12  Drive road 1 to Hvolsvöllur
    11:12-11:45  Wait until Lava Centre opens
    11:45-12:45  Visit Lava Centre (indoors, rated 5)
    12:45-13:05  Drive road 1 to Seljalandsfoss
    13:05-13:30  Drive road 1 to Skógafoss
    13:30-14:00  Drive road 1 to Vík
    14:00        At the lodging in Vík, due by 18:00

    Enjoyment with this plan: 9 (Caves of Hella, Lava Centre)
    With the old nearest-next planner: 9 (Caves of Hella, Lava Centre)

    """
}

test "setting off is shown even if the first stop is at the start" {
  sights = `
    {"name": "National Museum", "place": "Reykjavík", "minutes": 75, "rating": 7, "outdoor": false,
     "open": ["10:00-17:00"]}
    `
  day = day_with(
    sights,
    leave: "08:30",
    leave_later: true,
    lodging: "Selfoss",
    arrive_by: "14:00",
    sunset: "15:35",
  )
  expect run_on(example_roads, day) == 0
  expect Stdout.out == """
    From Reykjavík to Selfoss by car, with daylight from 11:10 to 15:35

    10:00        Set off from Reykjavík, 90 min later than 08:30
    10:00-11:15  Visit National Museum (indoors, rated 7)
    11:15-11:55  Drive road 1 to Hveragerði
    11:55-12:10  Drive road 1 to Selfoss
    12:10        At the lodging in Selfoss, due by 14:00

    Enjoyment with this plan: 7 (National Museum)
    With the old nearest-next planner: 7 (National Museum)

    """
}

test "a plan with no wait has no line for setting off" {
  sights = `
    {"name": "Seljalandsfoss", "minutes": 40, "rating": 8, "outdoor": true}
    `
  day = day_with(
    sights,
    start: "Selfoss",
    leave: "10:08",
    leave_later: true,
    lodging: "Vík",
    arrive_by: "18:00",
    sunset: "15:35",
  )
  expect run_on(example_roads, day) == 0
  expect Stdout.out == """
    From Selfoss to Vík by car, with daylight from 11:10 to 15:35

    10:08-10:38  Drive road 1 to Hella
    10:38-10:50  Drive road 1 to Hvolsvöllur
    10:50-11:10  Drive road 1 to Seljalandsfoss
    11:10-11:50  Visit Seljalandsfoss (outdoors, rated 8)
    11:50-12:15  Drive road 1 to Skógafoss
    12:15-12:45  Drive road 1 to Vík
    12:45        At the lodging in Vík, due by 18:00

    Enjoyment with this plan: 8 (Seljalandsfoss)
    With the old nearest-next planner: 8 (Seljalandsfoss)

    """
}

test "a visitor who doesn't want to leave later waits" {
  sights = `
    {"name": "Seljalandsfoss", "minutes": 40, "rating": 8, "outdoor": true}
    `
  day = day_with(
    sights,
    start: "Selfoss",
    leave: "09:00",
    leave_later: false,
    lodging: "Vík",
    arrive_by: "18:00",
    sunset: "15:35",
  )
  expect run_on(example_roads, day) == 0
  expect Stdout.out == """
    From Selfoss to Vík by car, with daylight from 11:10 to 15:35

    09:00-09:30  Drive road 1 to Hella
    09:30-09:42  Drive road 1 to Hvolsvöllur
    09:42-10:02  Drive road 1 to Seljalandsfoss
    10:02-11:10  Wait for daylight
    11:10-11:50  Visit Seljalandsfoss (outdoors, rated 8)
    11:50-12:15  Drive road 1 to Skógafoss
    12:15-12:45  Drive road 1 to Vík
    12:45        At the lodging in Vík, due by 18:00

    Enjoyment with this plan: 8 (Seljalandsfoss)
    With the old nearest-next planner: 8 (Seljalandsfoss)

    """
}
