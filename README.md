# A Day Within Daylight

`daylight` plans a driving day in Iceland for a visitor who has listed more sights than the day can
hold. It chooses and orders the sights by the visitor's ratings. Outdoor visits stay within daylight,
the route avoids roads that are closed to the vehicle, and the day ends at the lodging on time.

## The two files
**The road table** is a CSV file with a row for each stretch of road, which can be driven both ways.
These rows are from examples/roads.csv, whose times and closures are made up, so don't drive by them.

    road,from,to,minutes,closed_to
    35,Geysir,Gullfoss,10,
    F35,Gullfoss,Kerlingarfjöll,90,car camper bus

**The day** is a JSON file with one visitor's vehicle, times and sights.

```json
{
  "vehicle": "car",
  "start": "Reykjavík", "leave": "09:30",
  "lodging": "Selfoss", "arrive_by": "17:00",
  "sunrise": "11:10", "sunset": "15:55",
  "sights": [
    {"name": "Reykjadalur", "place": "Hveragerði", "minutes": 210, "rating": 4, "outdoor": true},
    {"name": "Þingvellir", "minutes": 90, "rating": 8, "outdoor": true},
    {"name": "Geysir", "minutes": 50, "rating": 7, "outdoor": true}
  ]
}
```

Every field is required except a sight's `place`, which is its name unless you give one. Spell each
place as the road table does, with its case and accents. A rating is a whole number from 1 up. Write
a time after midnight as `24:04`.

## Recording a closure
Fill in `closed_to` on the row of each stretch that's closed. Write `all`, or any of `car`, `4x4`,
`camper` and `bus` with spaces between them. Don't add a row for the whole closure, and delete any
through row that covers a closed stretch.

So that a closure isn't overlooked, the program refuses a table in these cases:
- Two rows are about the same stretch, or there's text in any column but the five above.
- A row is closed while other rows of the same road join its ends in 600 minutes or less. If those
  rows are a real branch of the road, give the branch another name.
- A row is commented out, which means that its road begins with `#`. If the first column is `from`
  or `to`, a row that begins with `#Vík` counts too, but only if another row leads to `#Vík` and the
  table also has `Vík`.

### When a closure can still be missed
**In these cases there's no warning, and the plan may use the closed road.**
- The closure is on a new row whose road or places are misspelled, or aren't in the table. A slip of
  case or accent is caught, and so is þ, ð or æ spelled out, but a wrong letter isn't.
- The closure is on one row, and the open rows that it covers take more than 600 minutes. That looks
  just like a closed stretch of the Ring Road, which is allowed.
- An open through row covers the closed stretch, and the rest of it has no rows of its own.
- An old open row is marked with `//`, or in any other way that isn't refused above. The mark becomes
  part of a name, and the row can still be driven, so delete the row instead.
- The file was cut short, and lost a closure at its end.

## Planning a day
To build the program, you need Stet, a C compiler and Python 3.11 or later. If you move it, keep
tmp/main.foreign beside it. Save the day above as day.json, and run:

    stet build
    tmp/main examples/roads.csv day.json

```text
From Reykjavík to Selfoss by car, with daylight from 11:10 to 15:55

09:30-10:15  Drive road 36 to Þingvellir
10:15-11:10  Wait for daylight
11:10-12:40  Visit Þingvellir (outdoors, rated 8)
12:40-13:05  Drive road 365 to Laugarvatn
13:05-13:30  Drive road 37 to Geysir
13:30-14:20  Visit Geysir (outdoors, rated 7)
14:20-14:40  Drive road 35 to Reykholt
14:40-15:05  Drive road 35 to Kerið
15:05-15:20  Drive road 35 to Selfoss
15:20        At the lodging in Selfoss, due by 17:00

Enjoyment with this plan: 15 (Þingvellir, Geysir)
With the old nearest-next planner: 4 (Reykjadalur)

Left out:
- Reykjadalur (rated 4): with the other stops in the same order, at best, after Geysir, it would end 190 min after sunset, and you would reach the lodging 140 min late.
```

A plan's *enjoyment* is the sum of its sights' ratings. It's shown beside that of the desk's old
Python planner, which always goes to the nearest sight next, and still supplies the drive times.

If the lodging can't be reached on time or a booking can't be kept, the program says why and exits
with 1. For a mistake in a file, it exits with 2. NOTES.md has the other exit codes and the finer
rules.

### Opening hours, tours and bookings
A sight can have any of three more fields. List times in rising order, and give an empty list if the
sight is shut today.

| Field | What it means |
|-|-|
| `"open": ["10:00-12:00", "13:00-17:00"]` | The whole visit lies within one of these spans. |
| `"starts": ["10:00", "14:00"]` | The visit begins exactly at one of these times. |
| `"booked": "13:00"` | The visit begins exactly then, and is in the plan whatever its rating. |

### Setting off later
Add `"leave_later": true` to the day if the visitor would rather set off later than wait on the way.
The stops and roads stay the same, and the lodging is reached no later. No margin is left for delays.

### How good the plan is
A sight is *within reach* if it could be the day's only stop. With up to 20 of those, no plan has
more enjoyment, or as much with less driving. With more, the plan is at least as good as any from the
top 20, which are the booked sights and then the highest rated, but a better one may be missed. With
more than 20 bookings, it's only sure to be as enjoyable as the old planner's.

## What is proved, and what is only tested
The proofs start from the two files as they were read, and stop before the plan is put into words.
They don't say that a run will give a plan.

**Every run checks** both planners' itineraries before it prints anything. It's proved that no plan
skips the check, and that an itinerary passes exactly when all of these hold:
- Each visit keeps to its sight's times, and to daylight if it's outdoors.
- Every booking is kept, and no listed sight is visited twice.
- Each road is a row of the table that's open to the vehicle.
- Each step starts where the last one ended, no earlier, and takes its full time.
- The day leaves the start no earlier than asked, and ends at the lodging on time.

Every run also checks the Python's drive times, and it's proved that only the quickest times by open
roads pass. Last, it checks that no omitted sight would fit with the plan's stops in the same order.

**These are proved:**
- No table is accepted if it closes a row while other rows of that road join the same two places
  within 600 minutes.
- Each total is the sum of the visited sights' ratings, each counted once. The new total is at least
  that of the stops that the old planner gave.
- Every sight is either visited or listed as left out, and what's said to keep it out is true. Any
  minutes are exact for someone who sets off at `leave`, takes the quickest drives and waits only
  when they must.
- You're told that there's no plan only if no itinerary could pass the check, and the reason is true.
  That a missed booking is the first one is proved only if the vehicle can reach the earlier ones.
- When a plan is put off, it keeps every stop and road, and reaches the lodging no later. Nobody could
  set off later still and do the same.

**These are only tested:**
- The files are read correctly. That includes matching names, and every other refusal of a table.
- The printed words, line numbers and exit codes are right.
- There's a plan whenever the lodging can be reached on time and the bookings can be kept.
- The plan is as good as described above. It's compared with trying every order on drawn days.
- The old planner takes the nearest sight next.
- A plan is put off just when the day asks, and that changes no total, obstacle or reason for no plan.
  Otherwise the day begins at `leave`, and each visit as soon as it can.
- Opening any one of the closed roads that are blamed, and those beyond it, would lead to the sight.

## Working on the code
Start at src/planner.stet, which calls the old planner in legacy/, the search and the check. A
module's tests are beside it, and those of the whole command are in src/main.tests and src/command/.
Before you commit, run `stet prove --thorough` and `stet test --thorough --scripts`.
