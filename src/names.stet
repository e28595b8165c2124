// The name of a place, a road or a sight. Names are matched by their spelling, so each is brought
// to one form as it's read: accents are joined to their letters, words have one plain space between
// them, and characters that can't be seen are dropped.
import unicode

pub type Name { pub readonly spelling: Text }

pub Name is Shown, FromText {
  misfit = "can't be blank, start or end with a space, or have a control character"

  fn text(self) -> Text { @spelling }

  fn read(text: Str) -> Name? {
    if unicode.trim(text) != text { return none }
    var visible = ""
    for char in text.chars {
      if char.is_unsafe_to_print() { return none }
      if not unicode.is_default_ignorable(char) { visible.push_char(char) }
    }

    spelling = unicode.nfc(unicode.words(visible).join(" "))
    if spelling.is_empty() { none } else { Name { spelling } }
  }
}

// Returns the first character that's neither a space nor one that can't be seen.
pub fn first_seen(text: Str) -> Char? {
  text.chars.first_where(char => not char.is_space() and not unicode.is_default_ignorable(char))
}

// Is the same for two names that are alike: they differ only in case, in accents, or in whether
// þ, ð and æ are spelled out. text_search.fold would also merge other letters, such as ŋ and n.
pub fn key(spelling: Str) -> Text {
  var plain = ""
  for char in unicode.nfd(unicode.name_key(spelling)).chars {
    match char {
      'þ' => plain.add("th")
      'ð' => plain.add("d")
      'æ' => plain.add("ae")
      // NFD parts an accent from its letter, unless it's a stroke through it.
      '\u{300}'..='\u{36f}' => {}
      'ø' => plain.add("o")
      'đ' => plain.add("d")
      'ł' => plain.add("l")
      else => plain.push_char(char)
    }
  }

  plain
}

pub fn Name.key(self) -> Text { key(@spelling) }

expect Name.read(each("Vík í Mýrdal", "Vi\u{301}k\u{a0}í  Mýr\u{ad}dal"))?.spelling
  == "Vík í Mýrdal"

expect Name.read(each("", "\u{200b}", " Vík", "Vík\u{a0}", "Ví\nk", "\u{1b}[2J")) is none
