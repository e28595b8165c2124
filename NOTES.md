# Notes

## Open questions
- **Did the old planner mind the daylight?** SPEC.md says only that it "always visits the nearest
  sight next". Here it takes the nearest sight that still fits the day. Otherwise its total would
  count visits that nobody could make, and the two totals couldn't be compared.
- **Do indoor sights have opening hours?** SPEC.md gives none, so they are open all day.
- **May a visitor drive in the dark?** SPEC.md limits only outdoor visits, so yes.

## Rules that must always hold
1. I'm never sent to an outdoor sight in the dark, not even for the last minute of the visit.
2. My day ends at the lodging that I booked, on time.
3. I'm never sent down a road that's closed to my vehicle.
4. A sight's rating counts only once.
5. I can follow the plan: each step starts where the last one ended, and gets its full time.
6. The new plan is never less enjoyable than the old planner's.
7. Every sight that I listed is either in the plan, or I'm told what really keeps it out.
