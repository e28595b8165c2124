import json

const example = `
  {
    "vehicle": "4x4", "start": "Hella", "leave": "09:00", "lodging": "Vík", "arrive_by": "18:30",
    "sunrise": "11:10", "sunset": "15:55",
    "sights": [
      {"name": "Skógafoss", "minutes": 45, "rating": 9, "outdoor": true},
      {"name": "Museum", "place": "Skógar", "minutes": 60, "rating": 4, "outdoor": false}
    ]
  }
  `

test "a day is read, and a sight's place is its name unless it's given" {
  expect parse(example) == Day {
    vehicle: :four_by_four,
    start: "Hella",
    leave: 540,
    lodging: "Vík",
    arrive_by: 1110,
    sunrise: 670,
    sunset: 955,
    sights: [
      Sight { name: "Skógafoss", place: "Skógafoss", minutes: 45, rating: 9, outdoor: true },
      Sight { name: "Museum", place: "Skógar", minutes: 60, rating: 4, outdoor: false },
    ],
  }
}

test "a sight can't be listed twice, however it's typed" {
  (typed, name) =
    each(("Skógafoss", "Skógafoss"), ("SKÓGAFOSS", "SKÓGAFOSS"), ("Sko\u{301}gafoss", "Skógafoss"))
  expect parse(example.replace("Museum", typed)) fails BadDay.listed_twice(name)
}

test "times that run backward are refused, and a sunset after midnight can be written" {
  expect parse(example.replace("18:30", "08:59")) fails BadDay.arrives_before_leaving
  expect parse(example.replace("15:55", "00:04")) fails BadDay.sets_before_rising
  expect parse(example.replace("15:55", "24:04")).sunset == 1444
}

test "a field that's missing, misspelled or out of range is refused" {
  (good, bad) = each(
    (`, "outdoor": true`, ""),
    (`"place"`, `"plaec"`),
    ("4x4", "jeep"),
    ("09:00", "9am"),
    (`"rating": 9`, `"rating": 0`),
    (`"rating": 9`, `"rating": 65536`),
    (`"minutes": 45`, `"minutes": 0`),
    ("Hella", "Hella "),
  )
  expect parse(example.replace(good, bad)) fails json.Error { .. }
}

fn museum_with(fields: Str) -> Sight {
  parse(example.replace(`"outdoor": false`, `"outdoor": false, ` + fields)).sights[1]
}

test "a sight's times are read, and an empty list isn't the same as none" {
  expect museum_with(`"open": ["9:30-12:00", "12:01-24:04"]`).open
    == [Span { opens: 570, closes: 720 }, Span { opens: 721, closes: 1444 }]
  expect museum_with(`"starts": ["00:00", "47:59"]`).starts == [0, 2879]
  expect museum_with(`"booked": "13:00"`).booked == 780
  expect museum_with(`"open": []`).open?.size == 0 and museum_with(`"starts": []`).starts?.size == 0
  expect not museum_with(`"open": null, "starts": null, "booked": null`).has_times()
}

test "each time in a list is later than the one before it, counting both ends of a span" {
  spans = each(
    `["10:00-10:00"]`,
    `["22:00-02:00"]`,
    `["09:00-12:00", "12:00-17:00"]`,
    `["13:00-17:00", "09:00-12:00"]`,
  )
  expect museum_with(`"open": ` + spans) fails BadDay.times_out_of_order("Museum", :open)
  times = each(`["10:00", "10:00"]`, `["09:00", "14:00", "10:00"]`)
  expect museum_with(`"starts": ` + times) fails BadDay.times_out_of_order("Museum", :starts)
}

test "times that can't be read name their sight" {
  (field, written) = each<(TimesField, Str)>(
    (:open, `"10:00-12:00"`),
    (:open, `["10:00"]`),
    (:open, `["10-12"]`),
    (:open, `["10:00 - 12:00"]`),
    (:open, `["10:00-12:00-14:00"]`),
    (:open, `["10:00-48:00"]`),
    (:open, `[null]`),
    (:starts, `"10:00"`),
    (:starts, `["10:00-12:00"]`),
    (:starts, `[600]`),
    (:booked, `"13.00"`),
    (:booked, `["13:00"]`),
    (:booked, "true"),
  )
  expect museum_with("\"{field.name}\": {written}") fails BadDay.bad_times("Museum", field)
}

fn day_with_leave_later(value: Str) -> Day {
  parse(example.replace(`"lodging"`, "\"leave_later\": {value}, \"lodging\""))
}

test "leave_later is true, or else as if it were left out" {
  expect day_with_leave_later("true") == Day { ..parse(example), leave_later: true }
  expect day_with_leave_later(each("false", "null")) == parse(example)
}
