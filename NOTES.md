# Notes

## Rules that must always hold
1. I'm never sent to an outdoor sight in the dark, not even for the last minute of the visit.
2. My day ends at the lodging that I booked, on time.
3. I'm never sent down a road that's closed to my vehicle, not even because of a column's heading, or
   a row that I commented out with `#`.
4. A sight's rating counts only once. Neither a sight nor a place counts as two because of its case,
   its accents, or þ, ð or æ spelled out.
5. I can follow the plan: each step starts where the last one ended, and gets its full time.
6. The new plan is never less enjoyable than the old planner's.
7. Every sight that I listed is either in the plan, or I'm told what really keeps it out.
8. A table is never accepted if it closes a stretch while other rows of that road join the same two
   places within 600 minutes.
9. I never get a plan that misses a booking, and I'm told that a booking can't be kept only if no
   plan could keep them all.
10. No visit falls outside its sight's opening hours or start times.
11. Setting off later never costs me a stop, and never gets me to the lodging later.
12. No plan from my top 20 sights has more enjoyment than mine, or as much with less driving. Of the
    sights within reach, those are the booked ones and then the highest rated, as listed on a tie, so
    with up to 20 they're all of them. With more than 20 bookings, this asks nothing.

## Other rules that a user would notice
- A run plans one day, with one span of daylight.
- Driving in the dark is allowed.
- An indoor sight with no `open`, `starts` or `booked` may be visited at midnight.
- A sight is within reach if it could be the only stop, whatever is booked, and booked sights count
  among the 20.
- The day begins at `leave`, or with `leave_later` when the visitor sets off. Someone who reaches a
  sight early waits there, for its first possible start from their arrival on.
- With `leave_later`, the visitor sets off later by the sum of the plan's waits, or else by the most
  minutes that leave every stop a possible start and reach the lodging no later. So a booking, a
  closing time or sunset can hold the delay down, even if a later wait would make up the time.
- Setting off later may move a visit to a later tour or a later span of its opening hours, if the
  lodging is still reached no later.
- A wait that ends at sunrise for an outdoor sight is `Wait for daylight`. Any other is `Wait until
  NAME starts` if the sight has `starts` or `booked`, and else `Wait until NAME opens`.
- A visit may begin exactly at sunrise and end exactly at sunset, and the lodging may be reached
  exactly at `arrive_by`. No margin is added.
- The same files always give the same plan.
- An ordinary day of up to 80 sights takes a second or so at most, and the hardest day of 20 under ten.
- The old planner takes the nearest sight that still fits the day, however long it has to wait there.
  A sight fits only if every booking not yet visited, and then the lodging, can be kept after it.
  When two are equally near, it takes the one that's listed first.
- Driving past a sight earns nothing.
- The roads' obstacles come first. Next, a sight with `open`, `starts` or `booked` and no possible
  start is shut today if either list is empty, or else no visit fits its times, or else none does in
  daylight. Then comes "even as the only stop", which leaves the bookings out too.
- Any other obstacle is about adding the sight with the other stops kept in their order. It names
  the position where the largest overrun, at a stop or at the lodging, is least, and the earliest of
  those that tie. Omitted sights are listed with the highest rated first.
- A stop with `open`, `starts` or `booked` that's reached after its last possible start is timed
  from its arrival, and overruns by the difference. Other outdoor stops overrun sunset. Only the
  stop that overruns most is named, the earliest on a tie, and then the lodging.
- A lodging that can't be reached on time is reported before any booking. Then the booked sights are
  taken alone, in order of time and as listed on a tie. The first that can't be kept with the
  earlier ones and the lodging is named, with its obstacle as the last of those stops.
- Any mistake in `open`, `starts` or `booked` names the sight. One that's `null` counts as left out.
  Fields that contradict each other aren't a mistake: no visit fits that sight's times.
- Two rows whose roads and ends are alike, either way round, are refused, so that an old open row
  can't undo a new closure. So is a word in `closed_to` that isn't known, and an unknown field in
  the day.
- A closed row that may overlap others is reported after any other mistake in the table. The message
  names the first such row, its road as that row spells it, and the lines of a quickest way by the
  other rows, in rising order. A closed row that ends where it starts overlaps nothing.
- A closure over more than 600 minutes of road isn't caught, since it looks just like a closed
  stretch of the Ring Road.
- A stroke counts as an accent in ø, đ and ł, which are read as o, d and l. Other letters, such as
  œ, stay as they are.
- Names are read and printed without characters that can't be seen, and with one plain space between
  words. It makes no difference whether an accented letter is typed as one character or two.
- A start or lodging that isn't in the road table is refused, while a sight that isn't there is left
  out, with that as its obstacle.
- Times run from 00:00 to 47:59. Minutes and ratings go up to 65,535.
