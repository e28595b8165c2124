// Bookings that are kept, and the message for one that can't be.
import system { FakeDisk, FakeEnv, FakeLog, FakeStdout }
import ../main { day_with, only_says, run_on, run_with_day }
import ../samples { example_roads }

with Env = FakeEnv.new(),
  Fs, Disk = FakeDisk.new(),
  Log = FakeLog.new(),
  Stdout, Console = FakeStdout.new()

test "a booking is in the plan, though it's rated lowest" {
  sights = `
    {"name": "Þingvellir", "minutes": 90, "rating": 8, "outdoor": true},
    {"name": "Geysir", "minutes": 75, "rating": 7, "outdoor": true},
    {"name": "Gullfoss", "minutes": 50, "rating": 9, "outdoor": true},
    {"name": "Kerið", "minutes": 40, "rating": 3, "outdoor": true},
    {"name": "Secret Lagoon", "place": "Flúðir", "minutes": 75, "rating": 2, "outdoor": true,
     "open": ["10:00-19:00"], "booked": "13:00"},
    {"name": "Lava Centre", "place": "Hvolsvöllur", "minutes": 60, "rating": 5, "outdoor": false,
     "open": ["09:00-17:00"]}
    `
  expect run_on(example_roads, day_with(sights)) == 0
  expect Stdout.out == """
    From Reykjavík to Hella by car, with daylight from 11:10 to 15:55

    09:30-10:15  Drive road 36 to Þingvellir
    10:15-10:40  Drive road 365 to Laugarvatn
    10:40-11:05  Drive road 37 to Geysir
    11:05-11:10  Wait for daylight
    11:10-12:25  Visit Geysir (outdoors, rated 7)
    12:25-12:45  Drive road 35 to Reykholt
    12:45-12:55  Drive road 359 to Flúðir
    12:55-13:00  Wait until Secret Lagoon starts
    13:00-14:15  Visit Secret Lagoon (outdoors, rated 2, booked)
    14:15-14:45  Drive road 30 to Gullfoss
    14:45-15:35  Visit Gullfoss (outdoors, rated 9)
    15:35-16:05  Drive road 30 to Flúðir
    16:05-16:50  Drive road 30 to Hella
    16:50        At the lodging in Hella, due by 19:00

    Enjoyment with this plan: 18 (Geysir, Secret Lagoon, Gullfoss)
    With the old nearest-next planner: 14 (Kerið, Secret Lagoon, Gullfoss)

    Left out:
    - Þingvellir (rated 8): with the other stops in the same order, at best, after Gullfoss, it would end 130 min after sunset, and you would reach the lodging 70 min late.
    - Lava Centre (rated 5): with the other stops in the same order, at best, after Gullfoss, you would reach it 62 min after its last possible start (16:00).
    - Kerið (rated 3): with the other stops in the same order, at best, after Gullfoss, it would end 75 min after sunset.

    """
}

test "two bookings are kept, and may be what keeps a sight out" {
  sights = `
    {"name": "Fontana", "place": "Laugarvatn", "minutes": 75, "rating": 4, "outdoor": false,
     "booked": "15:00"},
    {"name": "Kerið", "minutes": 40, "rating": 3, "outdoor": true},
    {"name": "Friðheimar", "place": "Reykholt", "minutes": 60, "rating": 6, "outdoor": false,
     "booked": "12:00"},
    {"name": "Geysir", "minutes": 50, "rating": 7, "outdoor": true},
    {"name": "Gullfoss", "minutes": 55, "rating": 9, "outdoor": true}
    `
  day = day_with(sights, start: "Selfoss", leave: "09:00", lodging: "Selfoss", arrive_by: "18:00")
  expect run_on(example_roads, day) == 0
  expect Stdout.out == """
    From Selfoss to Selfoss by car, with daylight from 11:10 to 15:55

    09:00-09:15  Drive road 35 to Kerið
    09:15-09:40  Drive road 35 to Reykholt
    09:40-12:00  Wait until Friðheimar starts
    12:00-13:00  Visit Friðheimar (indoors, rated 6, booked)
    13:00-13:20  Drive road 35 to Geysir
    13:20-13:30  Drive road 35 to Gullfoss
    13:30-14:25  Visit Gullfoss (outdoors, rated 9)
    14:25-14:35  Drive road 35 to Geysir
    14:35-15:00  Drive road 37 to Laugarvatn
    15:00-16:15  Visit Fontana (indoors, rated 4, booked)
    16:15-16:40  Drive road 37 to Geysir
    16:40-17:00  Drive road 35 to Reykholt
    17:00-17:25  Drive road 35 to Kerið
    17:25-17:40  Drive road 35 to Selfoss
    17:40        At the lodging in Selfoss, due by 18:00

    Enjoyment with this plan: 19 (Friðheimar, Gullfoss, Fontana)
    With the old nearest-next planner: 17 (Friðheimar, Geysir, Fontana)

    Left out:
    - Geysir (rated 7): with the other stops in the same order, at best, as the first stop, you would reach Friðheimar 20 min after its last possible start (12:00).
    - Kerið (rated 3): with the other stops in the same order, at best, as the first stop, you would reach Friðheimar 15 min after its last possible start (12:00).

    """
}

test "a booking that's too soon after another means no plan" {
  sights = `
    {"name": "Secret Lagoon", "place": "Flúðir", "minutes": 75, "rating": 6, "outdoor": true,
     "booked": "13:00"},
    {"name": "Fontana", "place": "Laugarvatn", "minutes": 75, "rating": 4, "outdoor": false,
     "booked": "11:10"}
    `
  expect run_on(example_roads, day_with(sights)) == 1
  expect only_says(
    "the booking for Secret Lagoon at 13:00 can't be kept: you would reach it 20 min after its last possible start (13:00)"
  )
}

test "a booking that would end in the dark means no plan" {
  sights = `
    {"name": "Secret Lagoon", "place": "Flúðir", "minutes": 75, "rating": 6, "outdoor": true,
     "booked": "14:41"}
    `
  expect run_on(example_roads, day_with(sights)) == 1
  expect only_says(
    "the booking for Secret Lagoon at 14:41 can't be kept: no visit of 75 min fits its times in daylight"
  )
}

test "a booking that's too late for the lodging means no plan" {
  sights = `
    {"name": "Fontana", "place": "Laugarvatn", "minutes": 75, "rating": 4, "outdoor": false,
     "booked": "16:30"}
    `
  expect run_on(example_roads, day_with(sights)) == 1
  expect only_says(
    "the booking for Fontana at 16:30 can't be kept: you would reach the lodging 25 min late"
  )
}

test "a booking behind a closed road means no plan" {
  expect run_with_day(`"Kerlingarfjöll",`, `"Kerlingarfjöll", "booked": "13:00",`) == 1
  expect only_says(
    "the booking for Kerlingarfjöll at 13:00 can't be kept: every way there is closed to a car: "
      + "road F35 between Gullfoss and Kerlingarfjöll"
  )
}

test "a booking behind a closed road is named after an earlier one that can be kept" {
  sights = `
    {"name": "Hot spring walk", "place": "Kerlingarfjöll", "minutes": 60, "rating": 8,
     "outdoor": true, "booked": "13:00"},
    {"name": "Fontana", "place": "Laugarvatn", "minutes": 75, "rating": 4, "outdoor": false,
     "booked": "11:00"}
    `
  expect run_on(example_roads, day_with(sights)) == 1
  expect only_says(
    "the booking for Hot spring walk at 13:00 can't be kept: every way there is closed to a car: "
      + "road F35 between Gullfoss and Kerlingarfjöll"
  )
}

test "a lodging that's too far is reported ahead of a booking" {
  sights = `
    {"name": "Fontana", "place": "Laugarvatn", "minutes": 75, "rating": 4, "outdoor": false,
     "booked": "09:00"}
    `
  day = day_with(sights, arrive_by: "10:54")
  expect run_on(example_roads, day) == 1
  expect only_says("even with no stops, you would reach Hella 1 min after 10:54")
}
