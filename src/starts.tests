import ./days { Span }
import ./drawn { timed_day }
import ./models { can_start }
import ./samples { outdoors, winter_day }

test "an arrival waits for the next tour that ends by closing time and by sunset" {
  open = [Span { opens: 600, closes: 760 }, Span { opens: 800, closes: 1000 }]
  sight = Sight { ..outdoors("Falls", 60, 1), open, starts: [620, 700, 701, 840, 841] }
  firsts = first_starts(winter_day([]), sight)
  expect [0, 700, 701, 840, 841].map(arrival => firsts.get(arrival))
    == [some(700), some(700), some(840), some(840), none]
}

test "each arrival has the plain model's first possible start" (seed: u64) {
  (_, day) = timed_day(seed, 4)
  for sight in day.sights {
    firsts = first_starts(day, sight)
    var next: Int? = none
    for arrival in reverse 0..minute_count {
      if can_start(day, sight, arrival) { next = arrival }
      expect firsts.get(arrival) == next
    }
  }
}
