// Names that are typed in different ways.
import random
import system { FakeDisk, FakeEnv, FakeLog, FakeStdout }
import ../main { only_says, run_on, run_with_day, run_with_roads }
import ../days
import ../names { retyped }
import ../roads
import ../samples { csv_lines, example_day, example_plan, example_roads }

with Env = FakeEnv.new(),
  Fs, Disk = FakeDisk.new(),
  Log = FakeLog.new(),
  Stdout, Console = FakeStdout.new()

test "a sight that's listed twice is bad input" {
  expect run_with_day("Secret Lagoon", "geysir") == 2
  expect only_says("day.json: geysir is listed twice, and a sight's rating counts only once")
}

test "a space or a character that can't be seen doesn't make a sight count twice" {
  name = each("Lava  Centre", "Lava\u{a0}Centre", "Lava Cen\u{ad}tre", "Lava Centre\u{200b}")
  expect run_with_day("Secret Lagoon", name) == 2
  expect only_says("day.json: Lava Centre is listed twice, and a sight's rating counts only once")
}

test "a character that can't be seen doesn't hide a closure" {
  closure = "36,Reykjavík,Þing\u{ad}vellir,45,all\n"
  expect run_on(concat([example_roads, closure]), example_day) == 2
  expect only_says("roads.csv: line 22: this stretch of road is already on line 2")
}

test "a place is found when its accent is typed as a character of its own" {
  expect run_with_day("Hvolsvöllur", "Hvolsvo\u{308}llur") == 0
  expect Stdout.out == example_plan.utf8_lossy()
}

test "a slip of case in the table doesn't cut a road off" {
  expect run_with_roads("36,Reykjavík,Þingvellir", "36,Reykjavík,þingvellir") == 2
  expect only_says("roads.csv: line 3: Þingvellir is written as þingvellir on line 2")
}

test "a closure that's typed without Icelandic letters isn't ignored" {
  expect run_on(concat([example_roads, "36,Reykjavik,Þingvellir,45,all\n"]), example_day) == 2
  expect only_says("roads.csv: line 22: this stretch of road is already on line 2")
}

test "a place that's typed without Icelandic letters doesn't cut a road off" {
  expect run_with_roads("Reykholt,Flúðir", "Reykholt,Fludir") == 2
  expect only_says("roads.csv: line 13: Fludir is written as Flúðir on line 11")
}

test "a sight that's typed without Icelandic letters doesn't count twice" {
  expect run_with_day(`"Kerið"`, `"Thingvellir", "place": "Þingvellir"`) == 2
  expect only_says("day.json: Þingvellir is listed twice, and a sight's rating counts only once")
}

test "the plan is the same however each name is typed" (seed: u64) {
  var rng = random.new(seed), road_table = roads.parse(example_roads.utf8_lossy())
  for edit road in road_table {
    road.name = retyped(road.name, edit rng)
    road.from = retyped(road.from, edit rng)
    road.to = retyped(road.to, edit rng)
  }

  day = days.parse(example_day)
  spellings = day.sights.flat_map(sight => [sight.name, sight.place]) + [day.start, day.lodging]
  var pieces = List<Text>()
  for piece in example_day.utf8_lossy().split('"') {
    pieces.push(if spellings.has(piece) { retyped(piece, edit rng) } else { piece })
  }

  expect run_on(csv_lines(road_table).join("\n"), pieces.join(`"`)) == 0
  expect Stdout.out == example_plan.utf8_lossy()
}

test "a start, a lodging and a sight's place are matched to the table by their spelling" {
  expect run_with_day("Hvolsvöllur", "Hvolsvollur") == 0
  expect Stdout.out.contains("- Lava Centre (rated 5): Hvolsvollur isn't in the road table.")
  expect run_with_day(each(`"Reykjavík"`, `"Hella"`), `"Vik"`) == 2
  expect Log.lines == ["daylight: day.json: Vik isn't in the road table"]
}
