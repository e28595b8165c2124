import ./drawn { each_day, random_day }
import ./models { modeled_drives, nearest_next }
import ./samples { coast, outdoors, winter_day }

test "the old planner takes the nearest sight, whatever its rating" {
  day = winter_day([outdoors("Beach", 200, 10), outdoors("Falls", 60, 1), outdoors("Hut", 5, 5)])
  answer = OldPlanner.plan(coast(), day)
  expect answer.order == [1]
  expect answer.drive_minutes[3] == [some(50), some(20), none, some(0), some(0)]
}

test "a route depends on the vehicle" {
  legs: List<(Text, Text)> = [("Town", "Hut"), ("Town", "Beach"), ("Town", "Town")]
  expect OldPlanner.routes(coast(), :car, legs) == [none, some([0, 1]), some([])]
  expect OldPlanner.routes(coast(), :bus, legs) == [none, some([2]), some([])]
  expect OldPlanner.routes(coast(), :four_by_four, legs) == [some([2, 3]), some([2]), some([])]
}

test "the drive times are the quickest by open roads" (seed: u64) {
  (roads, day) = random_day(seed, 3)
  expect OldPlanner.plan(roads, day).drive_minutes == modeled_drives(roads, day)
}

test "the old planner's order is the nearest-next rule's" (seed: u64) {
  (roads, day) = each_day(seed, 8)
  expect OldPlanner.plan(roads, day).order == nearest_next(roads, day)
}
