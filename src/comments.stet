// A row can't be commented out. The # would become part of a name, so an old open row wouldn't
// count as a repeat of the closed one that replaces it, and could be driven. So a name that begins
// with # is refused where that could happen, and any other # is just part of its name.
part of roads

fn is_marked(name: Str) -> Bool { names.first_seen(name) == '#' }

// A marked road could always be driven. This is asked before the row is decoded, since whoever
// commented it out may have left other mistakes in it.
fn RoadTable.refuse_commented_road(self, reader: csv.Reader) {
  column = @columns.find("road") else return
  if is_marked(reader.row[column]) { fail BadTable.commented_out(reader.line) }
}

// A marked place in the first column is a double of a real place, if the table has that one too.
// One row to a double leads nowhere, but two could be driven. So this is asked of the whole table.
fn RoadTable.refuse_commented_place(self) {
  for row, road in @roads {
    place = match @columns[0] {
      "from" => road.from
      "to" => road.to
      else => return
    }

    if is_marked(place)
        and @places.has(names.key(place.trim_chars(ascii_set("# "))))
        and @roads.count(other => other.touches(place)) > 1 {
      fail BadTable.commented_out(@lines[row])
    }
  }
}
