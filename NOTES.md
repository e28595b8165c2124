# Notes

## Open questions
- **Should a closure over more than 600 minutes of road be caught?** It looks just like a closed
  stretch of the Ring Road, so it's accepted, and a plan may drive the rows beneath it. Refusing a
  closed row that itself takes more than 600 minutes would catch it.
- **Is a stroke through a letter an accent?** Here ø, đ and ł are read as o, d and l, since ø is
  typed for ö, and Đ looks just like Ð. Other letters, such as œ, stay as they are.

## Rules that must always hold
1. I'm never sent to an outdoor sight in the dark, not even for the last minute of the visit.
2. My day ends at the lodging that I booked, on time.
3. I'm never sent down a road that's closed to my vehicle.
4. A sight's rating counts only once.
5. I can follow the plan: each step starts where the last one ended, and gets its full time.
6. The new plan is never less enjoyable than the old planner's.
7. Every sight that I listed is either in the plan, or I'm told what really keeps it out.
8. A place or a sight never counts as two because of its case, its accents, or þ, ð or æ spelled
   out.
9. A table is never accepted if it closes a stretch while other rows of that road join the same two
   places within 600 minutes.

## Other rules that a user would notice
- A run plans one day, with one span of daylight.
- Driving in the dark is allowed.
- Sights have no opening hours for now, so an indoor one may be visited at midnight.
- The very best plan is needed only with up to 20 sights within reach.
- The day begins at `leave`. Someone who reaches an outdoor sight before sunrise waits there.
- A visit may begin exactly at sunrise and end exactly at sunset, and the lodging may be reached
  exactly at `arrive_by`. No margin is added.
- Of two plans with the same enjoyment, the search prefers the one with less driving. The same
  files always give the same plan.
- The old planner takes the nearest sight that still fits the day. When two are equally near, it
  takes the one that's listed first.
- Driving past a sight earns nothing.
- An obstacle is about adding the sight with the other stops kept in their order. It names the
  position where the larger overrun, past sunset or at the lodging, is least, and the earliest of
  those that tie. Omitted sights are listed with the highest rated first.
- Two rows whose roads and ends are alike, either way round, are refused, so that an old open row
  can't undo a new closure. So is a word in `closed_to` that isn't known, and an unknown field in
  the day.
- A closed row that may overlap others is reported after any other mistake in the table. The message
  names the first such row, its road as that row spells it, and the lines of a quickest way by the
  other rows, in rising order. A closed row that ends where it starts overlaps nothing.
- Names are read and printed without characters that can't be seen, and with one plain space between
  words. It makes no difference whether an accented letter is typed as one character or two.
- A start or lodging that isn't in the road table is refused, while a sight that isn't there is left
  out, with that as its obstacle.
- Times run from 00:00 to 47:59. Minutes and ratings go up to 65,535.
