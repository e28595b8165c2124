# Reviews

## 2027-01-07, at c6d2fb7
**No bug found.**

### What was tried, all through the built program
- 3,600 drawn days of up to 15 sights, each with and without `leave_later`, against a model written
  for this review. They had all four vehicles, ties, roads of 0 minutes, times past midnight, opening
  hours, tours and bookings. Every timetable could be followed, and had the highest total and the
  least driving for it. The delay, the old planner's stops and whether there's a plan all matched.
- 800 days of up to 30 sights, whose obstacles and missed bookings matched test/plain_model.py.
- About 85 odd files: repeated columns and fields, open quotes, other encodings, content given twice
  or cut short, malformed times, and names that are alike. Also links, pipes, a full disk, and the
  program's output as its input.
- Large days: 500 sights with 114 stops took 3.4 s, 2,000 sights 4.6 s, and 19 of 20 sights 0.9 s.
  100 bookings took 10.5 s, as README.md says.

### Gaps for the owner to decide
Each was seen, and none breaks a stated rule. The first four start from the files in examples/.
1. **A closure that matches no row is ignored without a warning.** Add any one of
   `36,Mosfellsbær,Þingvellir,30,all` (an end that's partway along a row),
   `36,Reykjavík,Thingvelir,45,all` or `Route 36,Reykjavík,Þingvellir,45,all`, and the plan still
   begins by driving road 36 to Þingvellir. README.md names this limit. The same goes for a closure
   over 601 minutes of other rows, which the owner has already accepted.
2. **A table that's cut short can open a road.** End roads.csv just after
   `F35,Gullfoss,Kerlingarfjöll,90,`, make Gullfoss the lodging and list only Kerlingarfjöll. A car
   is sent down F35. The only sign of the cut is that the file has no final line break.
3. **`leave_later` leaves no margin.** Leave at 06:00 with only Lava Centre, booked for 13:00. The
   visitor sets off at 11:23 and arrives at 13:00 exactly, so any hold-up on a winter road loses the
   ticket. This is what the ticket asks for.
4. **With `leave_later`, an obstacle doesn't say that it counts from `leave`.** Leave at 06:00, and
   the timetable sets off at 10:25. Jökulsárlón "as the first stop" is said to make the lodging 403
   min late, which holds only for setting off at 06:00. The ticket asks for this too.
5. **With more than 20 sights within reach, a better plan may be missed, and the output doesn't say
   so.** Of 600 drawn days of 22 to 28 sights on the example's roads, 6 fell short by 1 or 2, at worst
   41 against 43. The owner has accepted the limit.
6. **One sight under two spellings counts twice.** `Lava Centre` and `Lava Center` total 10, which the
   owner has accepted. So do names whose apostrophes differ (`’` and `'`), which is hard to see.

### What README.md called proved
It said more than the claims in two places, and is corrected in the next commit.
- Nothing proves that a plan is put off just when the day asks. In a scratch copy, `stet prove` passed
  when `leave_later` was ignored for any day that leaves before 33:21, and also when every plan was
  put off. The claims about the latest departure are proved of the step that puts a plan off, and not
  of the plan that's returned.
- That the missed booking is the first isn't fully proved. Its claim counts a drive with no open road
  as 0 minutes, so an earlier booking that can't be reached passes as kept. The program does name the
  right one.

## 2027-01-07, second review, at 9020f36
**Two bugs found.** Both need unusual input. Gap 7 is the likeliest to be met.

### Bugs, worst first
1. **A closure is ignored if its column's heading has a line break, and a car is sent down the closed
   road.** A spreadsheet writes such a heading when the cell ends in a stray new line. Take
   examples/day.json with Þingvellir as the lodging and `"sights": []`, and this table:

   ```
   road,from,to,minutes,closed_to,"closed_to
   "
   36,Reykjavík,Þingvellir,45,,all
   ```

   - Right answer: exit 2. README.md says "Any other column has to be empty, so that a closure can't
     be overlooked there", and rule 3 in NOTES.md forbids the drive. The table is refused if that
     heading is `closed_to`, `Closed_to` or `notes`, or `closed_to` and a space.
   - What it did: exit 0 with no warning, and `09:30-10:15  Drive road 36 to Þingvellir`.
   - It's the same with the break before the word, with CRLF or a form feed, with the two columns
     swapped, and with `minutes` or `to` as the word. It takes a plain `closed_to` column as well:
     without one, the table is refused.
2. **Of two plans with the same enjoyment, it can give the one with 150 min more driving.** Take the
   files in examples/, with Reykjavík as the lodging, `leave` at 09:00, and these 20 indoor sights in
   this order. Call that day, without its sights, the *Reykjavík day*.

   | Name | Place | Minutes | Rating |
   |-|-|-|-|
   | Town 0 to Town 17 | Reykjavík | 30 | 1 |
   | Katla ice cave | Vík | 240 | 20 |
   | Super jeep tour | Hvolsvöllur | 390 | 20 |

   - Right answer: Super jeep tour alone, for 20, with 194 min of driving. NOTES.md says that the
     search prefers less driving on a tie, and only 20 sights are within reach.
   - What it did: Katla ice cave alone, for 20, with 344 min of driving. With the last two sights
     listed the other way round, it gives the right answer.

### What was tried, all through the built program
- 1,500 drawn days of 16 to 24 sights on the example's roads, with opening hours, tours and bookings,
  against an exact search written for this review. All had the highest total and the least driving
  for it, or rightly had no plan.
- Days that set many small sights in town against a few good ones far away (bug 2 and gap 7).
- About 115 odd files: headings, line endings, spreadsheet exports, forms of numbers and times,
  escapes and deep nesting in the JSON, and letters from other alphabets (bug 1).
- How it's run: an empty environment, other locales, stray Python modules and settings, a moved or
  linked program, closed streams, 40 runs at once, and killing it or its Python. All was well.
- 300 sights on 28,560 roads, many of them closed, took 8 s.

### More gaps for the owner to decide
Each was seen, and none breaks a rule in SPEC.md or NOTES.md.

7. **With more than 20 sights, the plan can have half of the best total, and not just 1 or 2 less**
   (see gap 5). On the Reykjavík day, list 17 indoor sights in Reykjavík, each of 30 min and rated 1.
   Add three outdoor ones of 60 min, rated 10: Skógafoss, and Reynisfjara and Dyrhólaey at Vík. The
   plan sees all three, for 32. **List an 18th in town, and it never leaves Reykjavík, for 18,** with
   no sign that it could do better. Of 300 drawn days with 17 to 26 town sights rated 1 or 2, and four
   on the south coast rated 9 or 10, 153 did worse than with a part of the same list, at worst 26
   against 46. The limit that the owner accepted may cost more than they thought.
8. **A through row can hide a closure.** With just the rows `1,Reykjavík,Selfoss,55,` and
   `1,Reykjavík,Hveragerði,40,all`, the plan drives road 1 to Selfoss. README.md names this limit.
9. **A row can't be commented out with `#`.** Put one before the example's row for road 36, and add
   `36,Reykjavík,Þingvellir,45,all`. The plan says `Drive road #36 to Þingvellir`.
10. **`open` and `starts` can cost as much time as bookings,** though README.md says that they "add
    little". A day of 200 short stops took 1 s with no times, 37 s with one narrow span each, and 40 s
    with one start or one booking each. With 100 stops it's 4 s, and with 30 it's 0.1 s, so no real
    visitor would notice.
