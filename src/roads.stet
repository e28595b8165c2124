// The desk's road table.
part comments

import csv
import ./closures
import ./names { Name }

pub table Vehicle | word: Str {
  car             | "car"
  four_by_four    | "4x4"
  camper          | "camper"
  bus             | "bus"
}

pub Vehicle is Shown, FromText {
  misfit = "must be car, 4x4, camper or bus"
  fn text(self) -> Text { @word }
  fn read(text: Str) -> Vehicle? { Vehicle.all.first_where(vehicle => vehicle.word == text) }
}

// A stretch of road between two places, which can be driven both ways.
pub data Road { name: Text, from: Text, to: Text, minutes: u16, closed_to: List<Vehicle> = [] }

pub spec fn open_roads(roads: [Road], vehicle: Vehicle) -> [Road] {
  roads.filter(road => not road.closed_to.has(vehicle))
}

pub fn Road.touches(self, place: Str) -> Bool { place == @from or place == @to }

// Returns where the road leads from one of its ends.
pub fn Road.other_end(self, place: Str) -> Text {
  if place == @from { @to } else { @from }
}

// The closed_to column is required, so that a misspelled header can't open every road.
data Row { road: Name, from: Name, to: Name, minutes: u16, closed_to: Text }

Row is csv.Csv

pub type BadTable =
  | no_roads
  | unknown_vehicle(line: Int, word: Text)
  | unknown_column(line: Int, cell: Text)
  | commented_out(line: Int)
  | repeated(line: Int, first: Int)
  | respelled(line: Int, place: Text, first: Mention)
  | overlaps(line: Int, road: Text, way: List<Int>)

pub data Mention { line: Int, spelling: Text }

pub BadTable is Shown {
  fn text(self) -> Text {
    match self {
      :no_roads => "the table has no roads"
      :unknown_vehicle(line, word) =>
        "line {line}: closed_to has \"{word}\", which isn't car, 4x4, camper, bus or all"
      :unknown_column(line, cell) =>
        "line {line}: \"{cell}\" is in a column other than road, from, to, minutes and closed_to"
      :commented_out(line) =>
        "line {line}: a row can't be commented out, so delete the row or the #"
      :repeated(line, first) => "line {line}: this stretch of road is already on line {first}"
      :respelled(line, place, first) =>
        "line {line}: {place} is written as {first.spelling} on line {first.line}"
      :overlaps(line, road, way) => "line {line}: this closed stretch may overlap other rows of "
        + "road {road} (lines {way.map(other => "{other}").join(", ")})"
    }
  }
}

fn parse_closures(cell: Str, line: Int) -> List<Vehicle> {
  var vehicles = List<Vehicle>()
  for word in cell.words() {
    if word == "all" {
      vehicles.extend(Vehicle.all)
    } else {
      vehicles.push(Vehicle.read(word) else fail BadTable.unknown_vehicle(line, word))
    }
  }

  vehicles
}

const spaces_and_tabs = ascii_set(" \t")

// The names that `decode` knows the columns by. It trims less than `trim` does, so a heading with a
// line break isn't one of Row's.
fn headings(reader: csv.Reader) -> List<Text> {
  reader.names.map(name => name.trim_chars(spaces_and_tabs))
}

// A cell that nothing reads could be a closure, as the second half of "bus,car" is.
fn refuse_unread_cells(reader: csv.Reader, columns: [Text]) {
  known = csv.column_names<Row>()
  for at, cell in reader.row {
    if not cell.is_blank() and not known.has(columns[at]) {
      fail BadTable.unknown_column(reader.line, cell.trim())
    }
  }
}

// Is the same for two rows about one stretch of road, whichever way round they're written.
type Stretch = (Text, Text, Text)

fn Row.stretch(self) -> Stretch {
  (name, from, to) = (@road.key(), @from.key(), @to.key())
  if from <= to { (name, from, to) } else { (name, to, from) }
}

// The rows that have been read so far.
type RoadTable {
  columns: List<Text>,
  roads: List<Road> = [],
  lines: List<Int> = [],                 // The line that each of the roads is on.
  stretches: Map<Stretch, Int> = Map(),  // The line that each stretch was first seen on.
  places: Map<Text, Mention> = Map(),    // How each place was first spelled, by its key.
}

// The first row with a mistake of its own is reported ahead of what only the whole table can show.
pub fn parse(text: Str) -> List<Road> {
  claim if succeeds {
    every row in 0..result.size { not closures.may_overlap(result, row) }
  }

  road_table = RoadTable.read(text)
  if road_table.roads.is_empty() { fail BadTable.no_roads }
  road_table.refuse_commented_place()
  road_table.refuse_overlap()
  road_table.roads
}

fn RoadTable.read(text: Str) -> RoadTable {
  var reader = csv.named_reader(text, ',')
  var road_table = RoadTable { columns: headings(reader) }
  while reader.next() {
    road_table.refuse_commented_road(reader)
    row = reader.decode<Row>(csv.RecordOptions { trim_cells: true })
    refuse_unread_cells(reader, road_table.columns)
    road_table.add(row, reader.line)
  }

  road_table
}

fn RoadTable.add(edit self, row: Row, line: Int) {
  @add_stretch(row.stretch(), line)
  @add_place(row.from, line)
  @add_place(row.to, line)
  @roads.push(Road {
    name: row.road.spelling,
    from: row.from.spelling,
    to: row.to.spelling,
    minutes: row.minutes,
    closed_to: parse_closures(row.closed_to, line),
  })

  @lines.push(line)
}

// If a closure were added as a second row, the first row would still leave the road open.
fn RoadTable.add_stretch(edit self, take stretch: Stretch, line: Int) {
  if @stretches.get(stretch) is some(first) { fail BadTable.repeated(line, first) }
  @stretches[stretch] = line
}

// With a slip of case or accent, one place would become two, and the roads there wouldn't meet.
fn RoadTable.add_place(edit self, place: Name, line: Int) {
  first = @places.get_or_insert(place.key(), Mention { line, spelling: place.spelling })
  if first.spelling != place.spelling { fail BadTable.respelled(line, place.spelling, first) }
}

fn RoadTable.refuse_overlap(self) {
  claim if succeeds {
    every row in 0..@roads.size { not closures.may_overlap(@roads, row) }
  }

  overlap = closures.first_overlap(@roads) else return
  way = overlap.way.map(row => @lines[row]).sorted()
  fail BadTable.overlaps(@lines[overlap.row], @roads[overlap.row].name, way)
}
