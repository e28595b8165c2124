// daylight ROADS DAY
//
// Prints the plan for a visitor's driving day.
import cli
import glue
import io
import system
import ./days
import ./planner { FailedCheck, NoPlan }
import ./report
import ./roads

// Chooses and orders the sights for a driving day, within daylight and on open roads.
data Options {
  roads: cli.File,  // the road table, as CSV
  day: cli.File,    // the visitor's times, vehicle and rated sights, as JSON
}

Options is cli.Cli { roads as "ROADS", day as "DAY" }

table Trouble   | exit_code: u8 {
  no_plan       | 1
  bad_input     | 2
  lost_output   | 3
  python_failed | 4
}

data Failure { trouble: Trouble, message: Text }

fn failure(trouble: Trouble, message: Str) -> Failure { Failure { trouble, message } }

fn run(options: Options) {
  table_text = io.read_text(options.roads.path()) catch e { fail failure(:bad_input, "{e}") }
  day_text = io.read_text(options.day.path()) catch e { fail failure(:bad_input, "{e}") }
  road_table = roads.parse(table_text) catch e { fail failure(:bad_input, "{options.roads}: {e}") }
  day = days.parse(day_text) catch e { fail failure(:bad_input, "{options.day}: {e}") }
  for place in [day.start, day.lodging] {
    if not road_table.any(road => road.touches(place)) {
      fail failure(:bad_input, "{options.day}: {place} isn't in the road table")
    }
  }

  plan = planner.plan(road_table, day) catch e {
    fail match e {
      NoPlan(reason) => failure(:no_plan, report.no_plan(day, reason))
      FailedCheck(_) => failure(:python_failed, "the plan failed its check, so it isn't shown")
      glue.LibraryError(error) => failure(:python_failed, "the old planner failed: {error}")
    }
  }

  io.write_stdout(report.text(plan)) catch e {
    fail failure(:lost_output, "the output is incomplete: {e}")
  }
}

fn main() -> u8 {
  options = cli.read<Options>("daylight") catch e { return cli.report(e) }
  run(options) catch e {
    return io.report(e.trouble.exit_code, "daylight: {system.unquoted_line(e.message)}")
  }

  0
}
