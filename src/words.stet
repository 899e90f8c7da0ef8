// What players type for one another to read. None of it can hold a control character, so it can't
// take over a terminal or break a line.
import unicode

pub const max_name_size = 20
pub const max_place_size = 40
pub const max_message_size = 300

pub type Name = Text where is_printable(it, max_name_size) and is_one_word(it)
pub type Place = Text where is_printable(it, max_place_size)
pub type Message = Text where is_printable(it, max_message_size)

fn is_printable(text: Str, max_characters: Int) -> Bool {
  1 <= text.char_count() <= max_characters and not text.chars.any(c => c.is_unsafe_to_print())
}

fn is_one_word(text: Str) -> Bool {
  not text.chars.any(c => c.is_space()) and visible_part(text) != ""
}

// Some scripts need invisible joiners, so a name may have them, but they don't make it another
// name.
fn visible_part(text: Str) -> Text {
  unicode.split_where(text, unicode.is_default_ignorable).join("")
}

pub fn is_same_name(a: Str, b: Str) -> Bool {
  unicode.name_key(visible_part(a)) == unicode.name_key(visible_part(b))
}

expect Name.of("மீனா") is not none
expect Name.of("") is none and Name.of("Mina K") is none and Name.of("Mina\u{1b}[2J") is none
expect is_same_name("Zoë", "ZOË") and not is_same_name("Zoë", "Zoe")
expect not is_same_name("İpek", "ipek") and not is_same_name("Işık", "ışık")
expect is_same_name("Mina", "Mi\u{200b}na") and Name.of("\u{200b}") is none
