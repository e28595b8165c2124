import system { FakeDisk, FakeEnv, FakeLog, FakeStdout }
import ./old_planner { Answer, OldPlanner }

const example_roads: [u8] = embed "../examples/roads.csv"
const example_day: [u8] = embed "../examples/day.json"
const example_plan: [u8] = embed "../examples/plan.txt"

with Env = FakeEnv.new(),
  Fs, Disk = FakeDisk.new(),
  Log = FakeLog.new(),
  Stdout, Console = FakeStdout.new()

// Runs the command on the example, with one piece of text replaced in both of its files.
fn run_example(before: Str = "car", after: Str = "car") -> u8 {
  Fs.files["roads.csv"] = example_roads.replace(before, after)
  Fs.files["day.json"] = example_day.replace(before, after)
  Env.arguments = ["roads.csv", "day.json"]
  main()
}

fn only_says(message: Str) -> Bool { Stdout.out == "" and Log.lines == ["daylight: {message}"] }

test "the example's plan is printed" {
  expect run_example() == 0
  expect Stdout.out == example_plan.utf8_lossy()
}

test "a lodging that's cut off means no plan" {
  expect run_example(`"Hella"`, `"Kerlingarfjöll"`) == 1
  expect only_says("no road that's open to a car leads from Reykjavík to Kerlingarfjöll")
}

test "a lodging that's too far means no plan" {
  expect run_example("19:00", "10:50") == 1
  expect only_says("even with no stops, you would reach Hella 5 min after 10:50")
}

test "a misspelled lodging is bad input" {
  expect run_example(`"Hella"`, `"Hela"`) == 2
  expect only_says("day.json: Hela isn't in the road table")
}

test "a mistake in the day says where it is" {
  expect run_example("11:10", "11.10") == 2
  expect only_says(`day.json: "sunrise": must be a time from 00:00 to 47:59, such as 09:30`)
}

test "a mistake in the road table says where it is" {
  expect run_example("40,all", "40,yes") == 2
  expect only_says(
    `roads.csv: line 3: closed_to has "yes", which isn't car, 4x4, camper, bus or all`
  )
}

test "nothing is printed if Python's answer fails the check" {
  OldPlanner.plan.answer_next(Answer { drive_minutes: [], order: [] })
  expect run_example() == 4
  expect only_says("the plan failed its check, so it isn't shown")
}

test "a lodging that Python wrongly calls cut off is its failure, and not a day with no plan" {
  day = days.parse(example_day)
  var answer = OldPlanner.plan(roads.parse(example_roads.utf8_lossy()), day)
  answer.drive_minutes[day.sights.size][day.sights.size + 1] = none
  OldPlanner.plan.answer_next(answer)
  expect run_example() == 4
  expect only_says("the plan failed its check, so it isn't shown")
}

test "nothing is printed if Python raises an exception" {
  if each(true, false) {
    OldPlanner.plan.answer_next(glue.LibraryError { message: "KeyError" })
  } else {
    OldPlanner.routes.answer_next(glue.LibraryError { message: "KeyError" })
  }

  expect run_example() == 4
  expect only_says("the old planner failed: KeyError")
}

test "a sight that's listed twice is bad input" {
  expect run_example("Secret Lagoon", "geysir") == 2
  expect only_says("day.json: geysir is listed twice, and a sight's rating counts only once")
}
