// Opening hours and start times.
import system { FakeDisk, FakeEnv, FakeLog, FakeStdout }
import ../main { day_with, only_says, run_on, run_with_day }
import ../samples { example_roads }

with Env = FakeEnv.new(),
  Fs, Disk = FakeDisk.new(),
  Log = FakeLog.new(),
  Stdout, Console = FakeStdout.new()

test "a plan waits for opening hours and tours" {
  sights = `
    {"name": "Lava Centre", "place": "Hvolsvöllur", "minutes": 60, "rating": 5, "outdoor": false,
     "open": ["09:00-17:00"]},
    {"name": "Caves of Hella", "place": "Hella", "minutes": 60, "rating": 4, "outdoor": false,
     "starts": ["08:00", "10:15", "16:00"]},
    {"name": "Seljalandsfoss", "minutes": 40, "rating": 8, "outdoor": true},
    {"name": "Skógar Museum", "place": "Skógafoss", "minutes": 90, "rating": 6, "outdoor": false,
     "open": ["10:00-11:00", "13:00-14:30"]},
    {"name": "Reynisfjara", "place": "Vík", "minutes": 45, "rating": 3, "outdoor": true}
    `
  day = day_with(
    sights,
    start: "Selfoss",
    leave: "08:00",
    lodging: "Vík",
    arrive_by: "16:00",
    sunset: "15:35",
  )
  expect run_on(example_roads, day) == 0
  expect Stdout.out == """
    From Selfoss to Vík by car, with daylight from 11:10 to 15:35

    08:00-08:30  Drive road 1 to Hella
    08:30-08:42  Drive road 1 to Hvolsvöllur
    08:42-09:00  Wait until Lava Centre opens
    09:00-10:00  Visit Lava Centre (indoors, rated 5)
    10:00-10:12  Drive road 1 to Hella
    10:12-10:15  Wait until Caves of Hella starts
    10:15-11:15  Visit Caves of Hella (indoors, rated 4)
    11:15-11:27  Drive road 1 to Hvolsvöllur
    11:27-11:47  Drive road 1 to Seljalandsfoss
    11:47-12:27  Visit Seljalandsfoss (outdoors, rated 8)
    12:27-12:52  Drive road 1 to Skógafoss
    12:52-13:00  Wait until Skógar Museum opens
    13:00-14:30  Visit Skógar Museum (indoors, rated 6)
    14:30-15:00  Drive road 1 to Vík
    15:00        At the lodging in Vík, due by 16:00

    Enjoyment with this plan: 23 (Lava Centre, Caves of Hella, Seljalandsfoss, Skógar Museum)
    With the old nearest-next planner: 20 (Caves of Hella, Lava Centre, Seljalandsfoss, Reynisfjara)

    Left out:
    - Reynisfjara (rated 3): with the other stops in the same order, at best, after Skógar Museum, it would end 10 min after sunset.

    """
}

test "a plan waits for a tour, if using the wait would take more driving" {
  sights = `
    {"name": "Lava Centre", "place": "Hvolsvöllur", "minutes": 60, "rating": 5, "outdoor": false,
     "open": ["09:00-17:00"]},
    {"name": "Caves of Hella", "place": "Hella", "minutes": 60, "rating": 5, "outdoor": false,
     "starts": ["11:00"]}
    `
  day = day_with(
    sights,
    vehicle: "bus",
    start: "Selfoss",
    leave: "09:00",
    lodging: "Vík",
    arrive_by: "16:00",
  )
  expect run_on(example_roads, day) == 0
  expect Stdout.out == """
    From Selfoss to Vík by bus, with daylight from 11:10 to 15:55

    09:00-09:30  Drive road 1 to Hella
    09:30-11:00  Wait until Caves of Hella starts
    11:00-12:00  Visit Caves of Hella (indoors, rated 5)
    12:00-12:12  Drive road 1 to Hvolsvöllur
    12:12-13:12  Visit Lava Centre (indoors, rated 5)
    13:12-13:32  Drive road 1 to Seljalandsfoss
    13:32-13:57  Drive road 1 to Skógafoss
    13:57-14:27  Drive road 1 to Vík
    14:27        At the lodging in Vík, due by 16:00

    Enjoyment with this plan: 10 (Caves of Hella, Lava Centre)
    With the old nearest-next planner: 10 (Caves of Hella, Lava Centre)

    """
}

test "sights that their times keep out" {
  sights = `
    {"name": "Kerlingarfjöll", "minutes": 60, "rating": 9, "outdoor": true, "open": []},
    {"name": "Skógar Museum", "place": "Skógafoss", "minutes": 60, "rating": 8, "outdoor": false,
     "open": []},
    {"name": "Caves of Hella", "place": "Hella", "minutes": 60, "rating": 7, "outdoor": false,
     "open": ["10:00-16:00"], "starts": ["09:30", "15:30"]},
    {"name": "Glacier walk", "place": "Skógafoss", "minutes": 180, "rating": 6, "outdoor": true,
     "starts": ["09:00", "14:00"]},
    {"name": "Lava Show", "place": "Vík", "minutes": 50, "rating": 5, "outdoor": false,
     "starts": ["10:00"]},
    {"name": "Seljalandsfoss", "minutes": 40, "rating": 4, "outdoor": true,
     "open": ["09:00-11:50"]},
    {"name": "Lava Centre", "place": "Hvolsvöllur", "minutes": 60, "rating": 3, "outdoor": false,
     "open": ["09:00-10:12"]}
    `
  day = day_with(sights, start: "Hella", leave: "09:00")
  expect run_on(example_roads, day) == 0
  expect Stdout.out == """
    From Hella to Hella by car, with daylight from 11:10 to 15:55

    09:00-09:12  Drive road 1 to Hvolsvöllur
    09:12-10:12  Visit Lava Centre (indoors, rated 3)
    10:12-10:32  Drive road 1 to Seljalandsfoss
    10:32-11:10  Wait for daylight
    11:10-11:50  Visit Seljalandsfoss (outdoors, rated 4)
    11:50-12:10  Drive road 1 to Hvolsvöllur
    12:10-12:22  Drive road 1 to Hella
    12:22        At the lodging in Hella, due by 19:00

    Enjoyment with this plan: 7 (Lava Centre, Seljalandsfoss)
    With the old nearest-next planner: 7 (Lava Centre, Seljalandsfoss)

    Left out:
    - Kerlingarfjöll (rated 9): every way there is closed to a car: road F35 between Gullfoss and Kerlingarfjöll.
    - Skógar Museum (rated 8): it's shut today.
    - Caves of Hella (rated 7): no visit of 60 min fits its times.
    - Glacier walk (rated 6): no visit of 180 min fits its times in daylight.
    - Lava Show (rated 5): even as the only stop, you would reach it 27 min after its last possible start (10:00).

    """
}

test "a mistake in a sight's times names the sight" {
  (open, message) = each(
    (`["09:00-12:00", "12:00-17:00"]`, `each time in "open" must be later than the one before it`),
    (
      `["9-17"]`,
      `"open" must be a list of spans from 00:00 to 47:59, such as ["10:00-12:00", "13:00-17:00"]`,
    ),
  )
  expect run_with_day(`"outdoor": false`, `"outdoor": false, "open": ` + open) == 2
  expect only_says("day.json: Lava Centre: {message}")
}
