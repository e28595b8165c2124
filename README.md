# A Day Within Daylight

`daylight` chooses and orders the sights for a driving day in Iceland. The information desk's old
Python planner (legacy/nearest_next.py) works out the drives, and always visits the nearest sight
next. This command keeps its drive times, and then inserts, drops and reorders stops by the
visitor's ratings. It prints a checked itinerary, both enjoyment totals, and what keeps each other
sight out.

## Running it
Building needs Stet, Python 3.11 or later and a C compiler. Keep tmp/main.foreign beside the program.

    stet build
    tmp/main examples/roads.csv examples/day.json

```
From Reykjavík to Hella by car, with daylight from 11:10 to 15:55

09:30-10:15  Drive road 36 to Þingvellir
10:15-11:10  Wait for daylight
11:10-12:40  Visit Þingvellir (outdoors, rated 8)
12:40-13:05  Drive road 365 to Laugarvatn
13:05-13:30  Drive road 37 to Geysir
13:30-14:20  Visit Geysir (outdoors, rated 7)
14:20-14:30  Drive road 35 to Gullfoss
14:30-15:20  Visit Gullfoss (outdoors, rated 9)
15:20-15:50  Drive road 30 to Flúðir
15:50-16:35  Drive road 30 to Hella
16:35-16:47  Drive road 1 to Hvolsvöllur
16:47-17:47  Visit Lava Centre (indoors, rated 5)
17:47-17:59  Drive road 1 to Hella
17:59        At the lodging in Hella, due by 19:00

Enjoyment with this plan: 29 (Þingvellir, Geysir, Gullfoss, Lava Centre)
With the old nearest-next planner: 12 (Reykjadalur, Kerið, Lava Centre)

Left out:
- Jökulsárlón (rated 10): even as the only stop, it would end 27 min after sunset, and you would reach the lodging 79 min late.
- Kerlingarfjöll (rated 8): every way there is closed to a car: road F35 between Gullfoss and Kerlingarfjöll.
- Secret Lagoon (rated 6): with the other stops in the same order, at best, after Gullfoss, it would end 70 min after sunset, and you would reach the lodging 14 min late.
- Reykjadalur (rated 4): with the other stops in the same order, at best, as the first stop, Gullfoss would end 200 min after sunset, and you would reach the lodging 174 min late.
- Kerið (rated 3): with the other stops in the same order, at best, after Gullfoss, it would end 60 min after sunset, and you would reach the lodging 4 min late.
```

It exits with 1 if the lodging can't be reached on time even with no stops or a booking can't be
kept, 2 for a mistake in the input, 3 if the output was lost, and 4 if the Python raised an
exception, or its drive times or a plan failed the check. If the Python can't start, the code is 2,
and if its process dies, it's 101.

**The road table** is CSV, with a row for each stretch of road, which can be driven both ways.
`closed_to` is empty, `all`, or any of `car`, `4x4`, `camper` and `bus` with spaces between them.
Any other column has to be empty, so that a closure can't be overlooked there. A heading may have
spaces or tabs around it, but with anything else, such as a line break, it's another column. The
example's times and closures are made up, so don't drive by them.

    road,from,to,minutes,closed_to
    35,Geysir,Gullfoss,10,
    F35,Gullfoss,Kerlingarfjöll,90,car camper bus

**To record a closure,** fill in `closed_to` on each stretch's own row. Don't add a row for the whole
closure, and take out any through row that covers a closed stretch. A table is refused if a row is
closed to any vehicle while other rows of the same road, closed or not, join its two ends in 600
minutes or less:

    daylight: roads.csv: line 22: this closed stretch may overlap other rows of road 1 (lines 18, 19, 20)

If those rows are a real branch of the road, give the branch another name. A stretch of the Ring
Road can be closed, since the other way round takes longer. Rows are the same road if their road
names are alike, as described below.

**A row can't be commented out.** One whose road begins with `#`, once spaces and unseen characters
are dropped, is refused:

    daylight: roads.csv: line 3: a row can't be commented out, so delete the row or the #

A `#` anywhere else, or any other mark, is part of the name, so a row that begins with `//` is still
driven. The one exception is for a table whose first column is `from` or `to`. There a row that begins
with `#Vík` is refused too, if another row leads to `#Vík` and the table also has `Vík`.

A closure can still go unnoticed if an end or its road is misspelled in some other way, or isn't in
the table. So can one whose other rows take more than 600 minutes, or one under a through row whose
remaining stretches have no rows of their own.

**The day** is JSON. A rating is a whole number from 1 up, and a plan's enjoyment is the sum of the
ratings of the sights that it visits. A sight's `place` is its name unless it's given, and every
other field shown here is required. Write a time after midnight as `24:04`.

    {
      "vehicle": "car",
      "start": "Reykjavík", "leave": "09:30",
      "lodging": "Hella", "arrive_by": "19:00",
      "sunrise": "11:10", "sunset": "15:55",
      "sights": [
        {"name": "Gullfoss", "minutes": 50, "rating": 9, "outdoor": true},
        {"name": "Lava Centre", "place": "Hvolsvöllur", "minutes": 60, "rating": 5, "outdoor": false}
      ]
    }

**A sight's times** are any of three more fields.

| Field | What it means |
|-|-|
| `"open": ["10:00-12:00", "13:00-17:00"]` | The whole visit lies within one span, ends included. |
| `"starts": ["10:00", "14:00"]` | The visit begins exactly at one of these times. |
| `"booked": "13:00"` | The visit begins exactly then, and is in the plan whatever that costs in enjoyment. |

In each list, every time must be later than the one before it, counting both ends of a span. So
write `09:00-17:00` and not `09:00-12:00` and `12:00-17:00`, and `22:00-26:00` for hours that run
past midnight. An empty list means that the sight is shut today.

A *possible start* keeps to all of a sight's times, and to daylight if it's outdoors. A visit begins
at its first possible start from arrival on:

    12:55-13:00  Wait until Secret Lagoon starts
    13:00-14:15  Visit Secret Lagoon (outdoors, rated 2, booked)

The old planner keeps to the same times, and takes a sight only if every booking can still be kept
after it, so the totals compare fairly. A sight with no possible start is left out because `it's shut
today`, because `no visit of 75 min fits its times`, or because none does `in daylight`. Other
obstacles say how long after a stop's last possible start you would reach it.

If the bookings can't all be kept, there's no plan. The message names the first, in order of time,
that can't be kept together with the earlier ones and the lodging:

    daylight: the booking for Secret Lagoon at 13:00 can't be kept: you would reach it 20 min after its last possible start (13:00)

**To set off later instead of waiting,** add `"leave_later": true` to the day. `leave` is then the
earliest that the visitor could set off. The stops, their order and the roads stay the same, and the
visitor sets off later by the sum of the plan's waits:

    10:25        Set off from Reykjavík, 55 min later than 09:30
    10:25-11:10  Drive road 36 to Þingvellir
    11:10-12:40  Visit Þingvellir (outdoors, rated 8)

If the whole sum would reach the lodging later, or lose a stop, as by missing a booking, the delay is
the most minutes that do neither. Any wait that's left is shown as usual, and with no delay there's
no `Set off` line. Both totals, the old planner's stops, the obstacles and the reasons for no plan
are still worked out from `leave`. `false` and `null` are the same as leaving the field out, and any
other value is a mistake.

**How good the plan is.** One plan is *better* than another if it has more enjoyment, or as much with
less driving. A sight is *within reach* if it could be the only stop. With up to 20 sights within
reach, there's no better plan than the one that's printed.

With more, the plan is at least as good as the best one from the *top 20* of them: the booked ones,
and then the highest rated, as listed on a tie. It may use any sight on the list, but a better plan
may still be missed, even one that only adds a sight by reordering the others. With more than 20
bookings, nothing is promised but that it's as enjoyable as the old planner's.

**Two names are alike** if they're the same once case and accents are ignored (ö is o), and þ is
read as th, ð as d and æ as ae. Two sights with names that are alike are refused, as are two rows
for one stretch and two spellings of one place in the table. Any other spelling is another name, so
`Lava Centre` and `Lava Center` are two sights, and both count. A start, a lodging or a sight's
place has to be spelled as it is in the table, with its case and accents.

An ordinary day of up to 80 sights takes under a second and up to 110 MB, and one with 500 sights on
4,900 roads about 3 s. The slowest day of 20 that we could build for the exact search takes about 4 s
and 300 MB. Checking the closures adds about 0.3 s for a road of 5,000 one-minute stretches that are
all closed, and `leave_later` adds little. Bookings add time only if there are very many: a day with
20 takes about 0.3 s, one with 100 about 10 s, and one with 300 about five minutes. As many stops
with one start time or one narrow span each can be as slow.

## What you can rely on
The proofs are about the road table and the day as they were read, and they stop at the plan, before
it's put into words. They don't say that a run will give a plan.

**Checked on every run.** Before anything is printed, both planners' itineraries are checked against
the road table and the day. It's proved that no plan skips this check, and that it accepts an
itinerary exactly when:
- each outdoor visit lies entirely between sunrise and sunset
- each visit lies within one span of its sight's opening hours, and begins at one of its start times
  and when it's booked, for whichever of those the sight has
- every booked sight is visited
- it leaves the start no earlier than asked, and ends at the lodging on time
- each road is a row of the table that isn't closed to the vehicle
- no entry in the list of sights is visited twice
- each step starts where the last one ended, no earlier, and takes its full time.

Every drive time from the Python is checked too, even one that neither plan takes. It's proved that
the times are accepted exactly when each is the quickest by roads that are open to the vehicle.

Each run also checks that no sight that's left out would fit with the plan's stops in the same order,
and a few of the search's own assumptions. If one of those failed, the command would stop with exit
code 101 and print no plan.

**Proved.** Here, "no itinerary" means none that would pass the check above.
- No table is accepted if it closes a stretch while other rows of that road join the same two places
  within 600 minutes. The search for such a row finds the first one and a quickest way round it, and
  finds nothing in any other table.
- The stops beside a total are the itinerary's visits, in order. The total is the sum of their
  ratings, each counted once.
- The new total is at least that of the stops that the old planner gave.
- Every sight is either visited or listed as left out, and never both.
- Each obstacle is real. If it says "with the other stops in the same order", no itinerary adds the
  sight to the plan's stops in that order. With any other obstacle, none visits it at all.
- A sight that's said to be shut, or to have times that no visit fits, has no possible start, and
  gets the first of the three reasons that applies.
- An obstacle's minutes are exact for someone who sets off at `leave`, takes the quickest drives and
  waits only for sunrise or a first possible start. It names the stop that overruns most, the
  earliest on a tie, with its true last possible start. "At best" names a position where the largest
  overrun, at a stop or at the lodging, is least.
- The roads that are blamed are closed to the vehicle, each has one end that it can reach, and
  every way to the sight uses one of them. If a sight's place is said to be missing from the table,
  or to have no road from the start, that's true.
- You're told that there's no plan only if no itinerary exists, and the reason that's given is true.
  So a booking is said to be missed only if no itinerary could keep them all. That the one that's
  named is the first is proved only if the vehicle can reach the earlier ones.
- When a plan is put off, it keeps every stop and road, in order, and reaches the lodging no later.
  No itinerary that does so could set off later still, and each step after setting off begins as
  soon as it can. That a plan is put off just when the day asks for it is only tested.

**Only tested.**
- Reading the two files. That includes which names are alike, matching names however they're typed,
  and refusing a sight that's listed twice, a closure in the wrong column, a row that's commented
  out or times out of order.
- The printed words and line numbers, and the exit codes.
- That the old planner's stops follow the nearest-next rule. They're compared with a plain model on
  drawn days, but a run only checks that they can be followed.
- That there's a plan whenever the lodging can be reached on time and the bookings can be kept.
- That without `leave_later`, the day begins at `leave`, and each visit at its first possible start.
- That adding `leave_later` to a day changes none of its stops, roads, totals, obstacles or reasons
  for no plan, or when the lodging is reached. Drawn days are run both ways, and their delays are
  compared with a plain model that adds up the waits.
- That opening any one of the blamed roads, and those beyond it, would give a way to the sight.
- That there's no better plan, or none from the top 20. An exact search finds the highest total, and
  then the least driving for it. It's compared with trying every order on drawn days of up to eight
  sights, with and without times, and on days of up to 40 where all but a few are the same kind of
  town sight. Its total is also compared with a tour that's known to fit, on days of up to 16.
