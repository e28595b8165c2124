# Reviews

## 2027-01-07, at c6d2fb7
**No bug found.**

### What was tried, all through the built program
- 3,600 drawn days of up to 15 sights, each with and without `leave_later`, against a model written
  for this review. They had all four vehicles, ties, roads of 0 minutes, times past midnight, opening
  hours, tours and bookings. Every timetable could be followed, and had the highest total and the
  least driving for it. The delay, the old planner's stops and whether there's a plan all matched.
- 800 days of up to 30 sights, whose obstacles and missed bookings matched test/plain_model.py.
- About 85 odd files: repeated columns and fields, open quotes, other encodings, content given twice
  or cut short, malformed times, and names that are alike. Also links, pipes, a full disk, and the
  program's output as its input.
- Large days: 500 sights with 114 stops took 3.4 s, 2,000 sights 4.6 s, and 19 of 20 sights 0.9 s.
  100 bookings took 10.5 s, as README.md says.

### Gaps for the owner to decide
Each was seen, and none breaks a stated rule. The first four start from the files in examples/.
1. **A closure that matches no row is ignored without a warning.** Add any one of
   `36,Mosfellsbær,Þingvellir,30,all` (an end that's partway along a row),
   `36,Reykjavík,Thingvelir,45,all` or `Route 36,Reykjavík,Þingvellir,45,all`, and the plan still
   begins by driving road 36 to Þingvellir. README.md names this limit. The same goes for a closure
   over 601 minutes of other rows, which the owner has already accepted.
2. **A table that's cut short can open a road.** End roads.csv just after
   `F35,Gullfoss,Kerlingarfjöll,90,`, make Gullfoss the lodging and list only Kerlingarfjöll. A car
   is sent down F35. The only sign of the cut is that the file has no final line break.
3. **`leave_later` leaves no margin.** Leave at 06:00 with only Lava Centre, booked for 13:00. The
   visitor sets off at 11:23 and arrives at 13:00 exactly, so any hold-up on a winter road loses the
   ticket. This is what the ticket asks for.
4. **With `leave_later`, an obstacle doesn't say that it counts from `leave`.** Leave at 06:00, and
   the timetable sets off at 10:25. Jökulsárlón "as the first stop" is said to make the lodging 403
   min late, which holds only for setting off at 06:00. The ticket asks for this too.
5. **With more than 20 sights within reach, a better plan may be missed, and the output doesn't say
   so.** Of 600 drawn days of 22 to 28 sights on the example's roads, 6 fell short by 1 or 2, at worst
   41 against 43. The owner has accepted the limit.
6. **One sight under two spellings counts twice.** `Lava Centre` and `Lava Center` total 10, which the
   owner has accepted. So do names whose apostrophes differ (`’` and `'`), which is hard to see.

### What README.md called proved
It said more than the claims in two places, and is corrected in the next commit.
- Nothing proves that a plan is put off just when the day asks. In a scratch copy, `stet prove` passed
  when `leave_later` was ignored for any day that leaves before 33:21, and also when every plan was
  put off. The claims about the latest departure are proved of the step that puts a plan off, and not
  of the plan that's returned.
- That the missed booking is the first isn't fully proved. Its claim counts a drive with no open road
  as 0 minutes, so an earlier booking that can't be reached passes as kept. The program does name the
  right one.
