// The name of a place, a road or a sight. Names are printed as they are, and places are matched by
// their spelling, so a stray space or control character is refused when it's read.
import unicode

pub type Name = Text
  where is_tidy(it), "can't be blank, start or end with a space, or have a control character"

fn is_tidy(text: Str) -> Bool {
  not text.is_empty()
    and unicode.trim(text) == text
    and not text.char_list().any(char => char.is_unsafe_to_print())
}

expect is_tidy("Vík í Mýrdal")
expect not is_tidy(each("", " Vík", "Vík\u{a0}", "Ví\nk", "\u{1b}[2J"))
