# Notes

## Rules that must always hold
1. I'm never sent to an outdoor sight in the dark, not even for the last minute of the visit.
2. My day ends at the lodging that I booked, on time.
3. I'm never sent down a road that's closed to my vehicle, not even because of a column's heading, or
   a row that I commented out with `#`.
4. A sight's rating counts only once. Neither a sight nor a place counts as two because of its case,
   its accents, or þ, ð or æ spelled out.
5. I can follow the plan: each step starts where the last one ended, and gets its full time.
6. The new plan is never less enjoyable than the old planner's.
7. Every sight that I listed is either in the plan, or I'm told what really keeps it out.
8. A table is never accepted if it closes a stretch while other rows of that road join the same two
   places within 600 minutes.
9. I never get a plan that misses a booking, and I'm told that a booking can't be kept only if no
   plan could keep them all.
10. No visit falls outside its sight's opening hours or start times.
11. Setting off later never costs me a stop, and never gets me to the lodging later.
12. No plan from my top 20 sights has more enjoyment than mine, or as much with less driving. Of the
    sights within reach, those are the booked ones and then the highest rated, as listed on a tie, so
    with up to 20 they're all of them. With more than 20 bookings, this asks nothing.

## Other rules that a user would notice
### The road table
- A heading may have spaces or tabs around it. With anything else, such as a line break, it's another
  column, whose cells have to be empty.
- Two rows are the same stretch if their roads and ends are alike, either way round. Rows are the same
  road if their road names are alike.
- A table is refused if it has no rows, a word in `closed_to` that isn't known, or two spellings of a
  place that are alike.
- Spaces and unseen characters before a `#` don't keep a row from counting as commented out.
- The first row with a mistake of its own is reported, then a place that's commented out, and last a
  closed row that may overlap others.
- A row that's closed to any vehicle may overlap others, whether those are closed or not. The message
  names the first such row, its road as that row spells it, and the lines of a quickest way by the
  other rows, in rising order. A closed row that ends where it starts overlaps nothing.

### Names
- Two names are *alike* if they're the same once case and accents are ignored, and þ is read as th, ð
  as d and æ as ae. A stroke counts as an accent in ø, đ and ł. Other letters, such as œ, stay as they
  are.
- Two sights with names that are alike are refused. Any other spelling is another name, so `Lava
  Centre` and `Lava Center` both count.
- Names are read and printed without characters that can't be seen, and with one plain space between
  words. It makes no difference whether an accented letter is typed as one character or two.
- A start or lodging that isn't in the road table is refused, while a sight that isn't there is left
  out, with that as its obstacle.

### The day
- A run plans one day, with one span of daylight.
- Times run from 00:00 to 47:59. Minutes and ratings go up to 65,535.
- An unknown field is refused. An optional one that's `null` counts as left out, and `leave_later` is
  otherwise `true` or `false`.
- In `open` and `starts`, every time must be later than the one before it, counting both ends of a
  span. So `09:00-12:00` can't be followed by `12:00-17:00`, and hours past midnight are `22:00-26:00`.
- Any mistake in `open`, `starts` or `booked` names the sight. Fields that contradict each other
  aren't a mistake: no visit fits that sight's times.

### The plan
- The same files always give the same plan.
- Driving in the dark is allowed, and driving past a sight earns nothing. An indoor sight with no
  `open`, `starts` or `booked` may be visited at midnight.
- A visit may begin exactly at sunrise or opening time, and end exactly at sunset or closing time. The
  lodging may be reached exactly at `arrive_by`.
- A *possible start* keeps to all of a sight's times, and to daylight if it's outdoors. Someone who
  reaches a sight early waits there, for its first possible start from their arrival on.
- A wait that ends at sunrise for an outdoor sight is `Wait for daylight`. Any other is `Wait until
  NAME starts` if the sight has `starts` or `booked`, and else `Wait until NAME opens`. A booked visit
  is marked `booked`.
- Whether a sight is within reach doesn't depend on what else is booked.
- The old planner takes the nearest sight that still fits the day and its own times, however long it
  has to wait there. A sight fits only if every booking not yet visited, and then the lodging, can be
  kept after it. When two are equally near, it takes the one that's listed first.

### Setting off later
- The visitor sets off later by the sum of the plan's waits, or else by the most minutes that leave
  every stop a possible start and reach the lodging no later. So a booking, a closing time or sunset
  can hold the delay down, even if a later wait would make up the time.
- A visit may move to a later tour or a later span of its opening hours.
- The timetable begins with a `Set off` line, unless there's no delay. Any wait that's left is shown as
  usual.
- Both totals, the old planner's stops, the obstacles and the reasons for no plan are still worked out
  from `leave`.

### Obstacles, and reasons for no plan
- Omitted sights are listed with the highest rated first.
- The roads' obstacles come first. Each closed road that's blamed has one end that the vehicle can
  reach, and every way to the sight uses one of them.
- Next, a sight with `open`, `starts` or `booked` and no possible start is shut today if either list is
  empty, or else no visit fits its times, or else none does in daylight. Then comes "even as the only
  stop", which leaves the bookings out too.
- Any other obstacle is about adding the sight with the other stops kept in their order. It names
  the position where the largest overrun, at a stop or at the lodging, is least, and the earliest of
  those that tie.
- A stop with `open`, `starts` or `booked` that's reached after its last possible start is timed
  from its arrival, and overruns by the difference. Other outdoor stops overrun sunset. Only the
  stop that overruns most is named, the earliest on a tie, and then the lodging.
- A lodging that can't be reached on time is reported before any booking. Then the booked sights are
  taken alone, in order of time and as listed on a tie. The first that can't be kept with the
  earlier ones and the lodging is named, with what keeps it from being the last of those stops.

### Exit codes and speed
- The exit code is 2 if the Python can't start, and 3 if the output was lost. It's 4 if the Python
  raised an exception, or its drive times or a plan failed the check. It's 101, with no plan, if the
  Python's process dies, an omitted sight would have fitted, or one of the search's own checks fails.
- An ordinary day of up to 80 sights takes a second or so at most, and about 110 MB. The hardest day of
  20 takes under ten seconds and about 300 MB, and 500 sights on 4,900 roads take about 3 s.
- Very many bookings are slow: 100 take about 10 s, and 300 about five minutes. As many stops with one
  start time or one narrow span each can be as slow.
