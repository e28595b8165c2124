import csv
import random

const header = "road,from,to,minutes,closed_to\n"

test "a table is read with its closures" {
  expect parse("{header}1, Hella ,Vík,70,\nF26,Hella,Hut,90,car camper\n") == [
    Road { name: "1", from: "Hella", to: "Vík", minutes: 70 },
    Road { name: "F26", from: "Hella", to: "Hut", minutes: 90, closed_to: [:car, :camper] },
  ]
}

test "all closes a road to every vehicle" {
  expect parse("{header}1,A,B,5,all\n")[0].closed_to.has(each(Vehicle.all))
}

test "a closure that isn't understood is refused, and never ignored" {
  word = each("Car", "2wd", "car;bus")
  expect parse("{header}1,A,B,5,{word}\n") fails BadTable.unknown_vehicle(2, word)
  expect parse("road,from,to,minutes,closed\n1,A,B,5,car\n") fails csv.RecordError { .. }
  expect parse("{header}1,A,B,5,bus,car\n") fails csv.ParseError { .. }
}

test "a closure that spills into a spare column is refused" {
  spare = each("", "notes", "Closed_to")
  expect parse(
    "road,from,to,minutes,closed_to,{spare}\nF35,A,B,90,bus,car\n"
  ) fails BadTable.unknown_column(2, "car")
}

test "a road is never open to a vehicle that its row names, in whatever column" (seed: u64) {
  var rng = random.new(seed), named = List<Vehicle>()
  var columns: List<(Text, Text)> = [("road", "1"), ("from", "A"), ("to", "B"), ("minutes", "5")]
  spares = rng.sample<Text>(["", "notes", "closed", "Closed_to", "closed_to_2"], rng.below(3))
  var is_all_in_place = true
  for column in spares + ["closed_to"] {
    vehicles = rng.sample(Vehicle.all, rng.below(3))
    columns.push((column, vehicles.map(vehicle => vehicle.word).join(" ")))
    named.extend(vehicles)
    if column != "closed_to" and not vehicles.is_empty() { is_all_in_place = false }
  }

  rng.shuffle(edit columns)
  text =
    "{columns.map(column => column.0).join(", ")}\n{columns.map(column => column.1).join(", ")}"
  roads = parse(text) catch _ {
    expect not is_all_in_place
    return
  }

  expect Set.of(roads[0].closed_to) == Set.of(named)
}

test "a second row for the same stretch is refused" {
  row = each("F1,A,B,5,all", "F1,B,A,9,all", "f1,a,b,5,all")
  expect parse("{header}F1,A,B,5,\n{row}\n") fails BadTable.repeated(3, 2)
}

test "two roads can join the same places" {
  expect parse("{header}1,A,B,5,all\n39,A,B,9,\n").size == 2
}

test "a bad time or name is refused" {
  row = each("1,A,B,-5,", "1,A,B,1.5,", "1,A,B,,", "1,A,B,65536,", "1,,B,5,")
  expect parse("{header}{row}\n") fails csv.RecordError { line: 2, .. }
}

test "a table with no roads is refused" { expect parse(header) fails BadTable.no_roads }
