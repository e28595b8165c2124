// Which names are alike, as the day and the road table are read.
import random
import ./days
import ./roads
import ./samples { example_day, example_roads }

// Returns a name that a reader would take for this one.
pub fn retyped(name: Str, edit rng: random.Rng) -> Text {
  unseen: List<Text> = ["\u{ad}", "\u{34f}", "\u{200b}", "\u{200d}", "\u{2060}", "\u{feff}"]
  spaces: List<Text> = [" ", "  ", "\u{a0}", "\u{202f}", " \u{200b} "]
  var typed = ""
  for char in (if rng.chance(0.5) { unicode.nfd(name) } else { unicode.nfc(name) }).chars {
    if char == ' ' { typed.add(spaces[rng.below(spaces.size)]) } else { typed.push_char(char) }
    if rng.chance(0.1) { typed.add(unseen[rng.below(unseen.size)]) }
  }

  typed
}

fn recased(name: Str, edit rng: random.Rng) -> Text {
  retyped(if rng.chance(0.5) { unicode.upper(name) } else { unicode.lower(name) }, edit rng)
}

fn any_example_road(edit rng: random.Rng) -> roads.Road {
  rng.choice(roads.parse(example_roads.utf8_lossy())) else panic("the example has roads")
}

test "a sight can't be listed again, however it's typed" (seed: u64) {
  var rng = random.new(seed)
  sights = days.parse(example_day).sights
  name = recased(sights[rng.below(sights.size)].name, edit rng)
  again = `"sights": [{"minutes": 5, "rating": 9, "outdoor": false, "name": "` + name + `"},`
  expect days.parse(example_day.replace(`"sights": [`, again)) fails days.BadDay.listed_twice(_)
}

test "a stretch of road can't be listed again, however it's typed" (seed: u64) {
  var rng = random.new(seed), text = example_roads.utf8_lossy()
  road = any_example_road(edit rng)
  for name in [road.name, road.to, road.from] { text.add("{recased(name, edit rng)},") }
  expect roads.parse(text + "5,all") fails roads.BadTable.repeated(22, _)
}

test "one place never becomes two in the table, however it's typed" (seed: u64) {
  var rng = random.new(seed)
  place = any_example_road(edit rng).from
  is_recased = rng.chance(0.5)
  again = if is_recased { recased(place, edit rng) } else { retyped(place, edit rng) }
  ends = if rng.chance(0.5) { "{again},Hut" } else { "Hut,{again}" }
  text = "{example_roads.utf8_lossy()}9,{ends},5,"
  if is_recased {
    expect roads.parse(text) fails roads.BadTable.respelled(22, _, _)
  } else {
    expect roads.parse(text)[20].touches(place)
  }
}

// Each row has ways to type one letter, and no two rows are alike.
const letters: List<List<Text>> = [
  ["a", "á", "å", "ä"],
  ["ae", "æ", "ǽ", "áe"],
  ["d", "ð", "đ"],
  ["i", "í"],
  ["l", "ł"],
  ["o", "ó", "ö", "ø", "ǫ́"],
  ["oe", "öé"],
  ["œ"],
  ["p"],
  ["t"],
  ["th", "þ"],
  ["u", "ú", "ü"],
  ["y", "ý"],
  ["か"],
  ["が"],
]

fn any_word(edit rng: random.Rng) -> List<Size> {
  List.filled_by(rng.between(1, 3), _ => Size(rng.below(letters.size)))
}

fn spelled(word: [Size], edit rng: random.Rng) -> Text {
  var typed = ""
  for letter in word {
    ways = letters[letter]
    typed.add(recased(ways[rng.below(ways.size)], edit rng))
  }

  typed
}

// Returns two names, and whether they're the same word.
fn two_names(seed: u64) -> (Text, Text, Bool) {
  var rng = random.new(seed)
  word = any_word(edit rng)
  var other = copy word
  if rng.chance(0.5) { other[rng.below(word.size)] = rng.below(letters.size) }
  (spelled(word, edit rng), spelled(other, edit rng), word == other)
}

test "two sights are refused exactly when their names are alike" (seed: u64) {
  (one, other, are_alike) = two_names(seed)
  day = example_day.replace("Reykjadalur", one).replace("Secret Lagoon", other)
  if are_alike {
    expect days.parse(day) fails days.BadDay.listed_twice(_)
  } else {
    expect days.parse(day).sights.size == 9
  }
}

test "two rows are one stretch exactly when their names are alike" (seed: u64) {
  (one, other, are_alike) = two_names(seed)
  rows = each("{one},1,2,5,\n{other},2,1,5,all", "9,{one},1,5,\n9,1,{other},5,all")
  text = "road,from,to,minutes,closed_to\n{rows}"
  if are_alike {
    expect roads.parse(text) fails roads.BadTable.repeated(3, 2)
  } else {
    expect roads.parse(text).size == 2
  }
}

test "places in the table are two exactly when their names aren't alike" (seed: u64) {
  (one, other, are_alike) = two_names(seed)
  text = "road,from,to,minutes,closed_to\n8,{one},1,5,\n9,2,{other},5,"
  read = roads.parse(text) catch e {
    expect are_alike and e is roads.BadTable(:respelled(3, _, _))
    return
  }

  expect (read[0].from == read[1].to) == are_alike
}
