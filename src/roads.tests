import csv
import random
import ./models { quickest_drive }
import ./samples { csv_lines }

const header = "road,from,to,minutes,closed_to\n"

test "a table is read with its closures" {
  expect parse("{header}1, Hella ,Vík,70,\nF26,Hella,Hut,90,car camper\n") == [
    Road { name: "1", from: "Hella", to: "Vík", minutes: 70 },
    Road { name: "F26", from: "Hella", to: "Hut", minutes: 90, closed_to: [:car, :camper] },
  ]
}

test "all closes a road to every vehicle" {
  expect parse("{header}1,A,B,5,all\n")[0].closed_to.has(each(Vehicle.all))
}

test "a closure that isn't understood is refused, and never ignored" {
  word = each("Car", "2wd", "car;bus")
  expect parse("{header}1,A,B,5,{word}\n") fails BadTable.unknown_vehicle(2, word)
  expect parse("road,from,to,minutes,closed\n1,A,B,5,car\n") fails csv.RecordError { .. }
  expect parse("{header}1,A,B,5,bus,car\n") fails csv.ParseError { .. }
}

test "a closure that spills into a spare column is refused" {
  spare = each("", "notes", "Closed_to")
  expect parse(
    "road,from,to,minutes,closed_to,{spare}\nF35,A,B,90,bus,car\n"
  ) fails BadTable.unknown_column(2, "car")
}

test "a road is never open to a vehicle that its row names, in whatever column" (seed: u64) {
  var rng = random.new(seed), named = List<Vehicle>()
  var columns: List<(Text, Text)> = [("road", "1"), ("from", "A"), ("to", "B"), ("minutes", "5")]
  spares = rng.sample<Text>(["", "notes", "closed", "Closed_to", "closed_to_2"], rng.below(3))
  var is_all_in_place = true
  for column in spares + ["closed_to"] {
    vehicles = rng.sample(Vehicle.all, rng.below(3))
    columns.push((column, vehicles.map(vehicle => vehicle.word).join(" ")))
    named.extend(vehicles)
    if column != "closed_to" and not vehicles.is_empty() { is_all_in_place = false }
  }

  rng.shuffle(edit columns)
  text =
    "{columns.map(column => column.0).join(", ")}\n{columns.map(column => column.1).join(", ")}"
  roads = parse(text) catch _ {
    expect not is_all_in_place
    return
  }

  expect Set.of(roads[0].closed_to) == Set.of(named)
}

// Returns a quoted heading that may have spaces, control characters or unseen ones around it.
fn padded(word: Str, edit rng: random.Rng) -> Text {
  padding = " \t\n\r\u{b}\u{c}\u{1f}\u{85}\u{a0}\u{ad}\u{200b}\u{2028}\u{feff}_".char_list()
  var ends: List<Text> = ["", ""]
  for edit end in ends {
    while rng.chance(0.3) { end.push_char(padding[rng.below(padding.size)]) }
  }

  "\"{ends[0]}{word}{ends[1]}\""
}

test "text in a sixth column is refused, whatever its heading looks like" (seed: u64) {
  var rng = random.new(seed)
  usual: List<(Text, Text)> = [
    ("road", "1"),
    ("from", "A"),
    ("to", "B"),
    ("minutes", "5"),
    ("closed_to", "bus"),
  ]
  for (word, cell) in usual {
    var columns = usual + [(padded(word, edit rng), cell)]
    rng.shuffle(edit columns)
    text =
      "{columns.map(column => column.0).join(",")}\n{columns.map(column => column.1).join(",")}"
    expect parse(text) fails _
  }
}

test "a second row for the same stretch is refused" {
  row = each("F1,A,B,5,all", "F1,B,A,9,all", "f1,a,b,5,all")
  expect parse("{header}F1,A,B,5,\n{row}\n") fails BadTable.repeated(3, 2)
}

// The desk closes some stretches of a chain of roads. It comments each old row out, and adds a new
// one.
test "a row that's commented out never gets a car past a closure" (seed: u64) {
  var rng = random.new(seed), order: List<Size> = [0, 1, 2, 3, 4]
  marks: List<Text> = ["#", "# ", "##", " #", "\t#", "\u{a0}#", "\u{200b} #", "\u{feff}#"]
  for _ in 0..20 {
    mark = marks[rng.below(marks.size)]
    var rows = List<(Text, Road)>()
    for at in 0..3 {
      ends = rng.sample<Text>(["P{at}", "P{at + 1}"], 2)
      road = Road { name: "{at}", from: ends[0], to: ends[1], minutes: 5 }
      if at == 0 or rng.chance(0.5) {
        rows.extend([(mark, road), ("", Road { ..road, closed_to: [:car] })])
      } else {
        rows.push(("", road))
      }
    }

    rng.shuffle(edit rows)
    rng.shuffle(edit order)
    var lines = csv_lines(rows.map(((_, road)) => road), order)
    for at, (before, _) in rows { lines[at + 1].insert(0, before) }
    roads = parse(lines.join("\n")) catch _ { continue }
    expect every at in 1..=3 { quickest_drive(roads, :car, "P0", "P{at}") is none }
  }
}

test "a road that begins with # is refused, in whatever column and whatever else is wrong" {
  name = each("#1", "#", " # 1", "\"#1\"", "\u{a0}#1", "\u{200b} \u{ad}#1", "\u{200e}#1")
  expect parse("{header}1,A,B,5,\n{name},A,B,{each("5", "?")},\n") fails BadTable.commented_out(3)
  expect parse("from,to, road,minutes,closed_to\nA,B,{name},5,\n") fails BadTable.commented_out(2)
}

test "a # anywhere else, or any other mark, is part of the name" {
  name = each("1#", "Route #1", "//1", ";1", "-1", "＃1")
  expect parse("{header}{name},#A,#B,5,\n") == [Road { name, from: "#A", to: "#B", minutes: 5 }]
}

test "a # that begins a row's place is refused only if it could lead through a double of a place" {
  (first, second) = each(("from", "to"), ("to", "from"))
  table_with_double = "{first},{second},road,minutes,closed_to\nA,B,1,5,all\n#A,B,1,5,\n"
  expect parse(table_with_double).size == 2
  expect parse("{table_with_double}#C,B,2,5,\n#C,D,2,5,\n").size == 4
  expect parse("{table_with_double}#A,C,2,5,\n") fails BadTable.commented_out(3)
}

test "a commented place is reported after any row's own mistake, and ahead of an overlap" {
  text = "from,to,road,minutes,closed_to\nA,C,1,9,all\n\n#A,B,1,5,\n#A,C,1,5,\nA,B,1,5,\n"
  expect parse(text) fails BadTable.commented_out(4)
  expect parse("{text}C,D,2,5,yes\n") fails BadTable.unknown_vehicle(7, "yes")
  expect parse(text.replace("#A", "E")) fails BadTable.overlaps(2, "1", [4, 5, 6])
}

test "two roads can join the same places" {
  expect parse("{header}1,A,B,5,all\n39,A,B,9,\n").size == 2
}

test "a bad time or name is refused" {
  row = each("1,A,B,-5,", "1,A,B,1.5,", "1,A,B,,", "1,A,B,65536,", "1,,B,5,")
  expect parse("{header}{row}\n") fails csv.RecordError { line: 2, .. }
}

test "a table with no roads is refused" { expect parse(header) fails BadTable.no_roads }

// The road runs through P0, P1 and so on, and each stretch has a row. The desk has some through
// rows too, and closes it between any two places, by marking the row that has those ends or adding
// one.
test "a car can never get past a closure on the only road" (seed: u64) {
  var rng = random.new(seed), text: Text = header
  last = rng.between(1, 6)
  lengths = List.filled_by(last, _ => rng.between(0, 50))
  first_closed = rng.below(last)
  closure = (first_closed, rng.between(first_closed + 1, last))
  var rows = List<Text>()
  for from in 0..last {
    for to in from + 1..=last {
      is_closed = (from, to) == closure
      if not is_closed and to > from + 1 and rng.chance(0.9) { continue }
      ends = if rng.chance(0.5) { "P{from},P{to}" } else { "P{to},P{from}" }
      rows.push("1,{ends},{lengths[from..to].sum()},{if is_closed { "car" } else { "" }}\n")
    }
  }

  rng.shuffle(edit rows)
  text.add(rows.join(""))
  roads = parse(text) catch _ {
    expect rows.size > last  // With just a row for each stretch, any of them can be closed.
    return
  }

  expect quickest_drive(roads, :car, "P0", "P{last}") is none
}

// Has two roads, rows that end where they start, and ways round of about 600 minutes and of none.
fn random_roads(seed: u64) -> List<Road> {
  var rng = random.new(seed), roads = List<Road>()
  spellings: List<Text> = ["Þjóðvegur", "thjodvegur", "ÞJODVEGUR", "2"]
  lengths: List<u16> = [0, 0, 1, 100, 200, 299, 300, 300, 301, 600, 65535]
  for from in 0..6 {
    for to in from..6 {
      if rng.chance(0.5) { continue }
      (one, other) = if rng.chance(0.5) { (from, to) } else { (to, from) }
      roads.push(Road {
        name: spellings[rng.below(spellings.size)],
        from: "P{one}",
        to: "P{other}",
        minutes: lengths[rng.below(lengths.size)],
        closed_to: if rng.chance(0.3) { rng.sample(Vehicle.all, 1) } else { [] },
      })
    }
  }

  roads.push(Road { name: "3", from: "P0", to: "P1", minutes: 5 })
  rng.shuffle(edit roads)
  roads
}

fn other_rows_of(roads: [Road], closed: Road) -> List<Road> {
  roads.filter(road => road != closed and road.name.to_int() == closed.name.to_int())
}

// A plain model of the rule, which returns the first row that's a mistake.
fn first_mistake(roads: [Road]) -> Size? {
  roads.find_where(road => {
    minutes = quickest_drive(other_rows_of(roads, road), none, road.from, road.to) else return false
    not road.closed_to.is_empty() and road.from != road.to and minutes <= 600
  })
}

test "a table is refused exactly when a closed row has a way round by its own road" (seed: u64) {
  roads = random_roads(seed)

  // Each row has a blank line before it, so that a line's number isn't just a count of rows.
  read = parse(csv_lines(roads).join("\n\n")) catch BadTable.overlaps(line, name, way) {
    row = first_mistake(roads) else panic("the table has no mistake")
    expect line == 2 * row + 3 and name == roads[row].name and way.is_sorted()
    expect_quickest_way(roads, roads[row], way.map(other => roads[(other - 3) / 2]))
    return
  }

  expect first_mistake(roads) is none
  expect read == roads
}

fn expect_quickest_way(roads: [Road], closed: Road, way: [Road]) {
  others = other_rows_of(roads, closed)
  least = quickest_drive(others, none, closed.from, closed.to)
  expect way.all(road => others.has(road)) and way.sum(road => Int(road.minutes)) == least
  expect quickest_drive(way, none, closed.from, closed.to) == least

  // No row is spare, not even one that takes no time.
  for at in 0..way.size {
    expect quickest_drive(way[..at] + way[at + 1..], none, closed.from, closed.to) is none
  }
}

test "any other mistake in the table is reported ahead of an overlap" {
  overlap = "{header}1,A,C,9,all\n1,A,B,5,\n1,B,C,5,\n"
  expect parse(overlap) fails BadTable.overlaps(2, "1", [3, 4])
  expect parse("{overlap}1,C,A,5,\n") fails BadTable.repeated(5, 2)
  expect parse("{overlap}2,c,D,5,\n") fails BadTable.respelled(5, "c", _)
  expect parse("{overlap}2,C,D,5,yes\n") fails BadTable.unknown_vehicle(5, "yes")
  expect parse("{overlap}2,C,D,,\n") fails csv.RecordError { line: 5, .. }
}
