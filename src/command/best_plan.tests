// How good the printed plan is, on days that list many sights.
import system { FakeDisk, FakeEnv, FakeLog, FakeStdout }
import ../main { day_with, run_on }
import ../samples { example_roads }

with Env = FakeEnv.new(),
  Fs, Disk = FakeDisk.new(),
  Log = FakeLog.new(),
  Stdout, Console = FakeStdout.new()

// A day by car from Reykjavík and back, which lists this many small sights there before the others.
fn reykjavik_day(arrive_by: Str, town_sights: Size, others: Str) -> Text {
  town = List.filled_by(town_sights, number => {
    `{"name": "Town `
      + "{number}"
      + `", "place": "Reykjavík", "minutes": 30, "rating": 1, "outdoor": false},`
  })

  day_with(town.join("") + others, leave: "09:00", lodging: "Reykjavík", arrive_by: arrive_by)
}

fn says_enjoyment(summary: Str) -> Bool {
  Stdout.out.contains("\nEnjoyment with this plan: {summary}")
}

test "one more small sight doesn't keep the day in town" {
  south_coast = `
    {"name": "Skógafoss", "minutes": 60, "rating": 10, "outdoor": true},
    {"name": "Reynisfjara", "place": "Vík", "minutes": 60, "rating": 10, "outdoor": true},
    {"name": "Dyrhólaey", "place": "Vík", "minutes": 60, "rating": 10, "outdoor": true}
    `
  expect run_on(example_roads, reykjavik_day("19:00", each(17, 18), south_coast)) == 0
  expect says_enjoyment("32 (")
}

test "two good sights far away beat 19 in town" {
  south_coast = `
    {"name": "Skógafoss", "minutes": 90, "rating": 15, "outdoor": true},
    {"name": "Reynisfjara", "place": "Vík", "minutes": 120, "rating": 15, "outdoor": true,
     "open": ["11:00-14:15"]}
    `
  expect run_on(example_roads, reykjavik_day("18:30", 19, south_coast)) == 0
  expect says_enjoyment("30 (Reynisfjara, Skógafoss)\n")
  expect Stdout.out.contains("\n18:14        At the lodging")
}

test "a booking is among the top 20, though it's rated lowest and listed last" {
  others = `
    {"name": "Skógafoss", "minutes": 60, "rating": 15, "outdoor": true},
    {"name": "Reynisfjara", "place": "Vík", "minutes": 110, "rating": 15, "outdoor": true,
     "open": ["11:00-14:15"]},
    {"name": "Breakfast", "place": "Reykjavík", "minutes": 20, "rating": 1, "outdoor": false,
     "booked": "09:00"}
    `
  expect run_on(example_roads, reykjavik_day("18:00", 24, others)) == 0
  expect says_enjoyment("31 (Breakfast, Reynisfjara, Skógafoss)\n")
  expect Stdout.out.contains("\n17:54        At the lodging")
}

test "of two tours that are rated the same, the nearer is chosen, whichever is listed first" {
  ice_cave =
    `{"name": "Katla ice cave", "place": "Vík", "minutes": 240, "rating": 20, "outdoor": false}`
  jeep = `
    {"name": "Super jeep tour", "place": "Hvolsvöllur", "minutes": 390, "rating": 20,
     "outdoor": false}
    `
  tours = each("{ice_cave},{jeep}", "{jeep},{ice_cave}")
  expect run_on(example_roads, reykjavik_day("19:00", each(18, 19), tours)) == 0
  expect says_enjoyment("20 (Super jeep tour)\n")
  expect Stdout.out.contains("\n18:44        At the lodging")
}
