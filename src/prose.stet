// Lays out text for a screen that's 78 columns wide. A new message should use plain `wrap(text)`,
// unless it's an item in a list, or quotes a note or a remark.
import unicode
import unicode/wrapping

const line_width = 78

// How each kind of text begins its first line, and its later ones.
pub table Style | first_margin: Str | margin: Str {
  sentence      | ""                | "  "
  item          | "  "              | "    "  // of a list
  one_liner     | ""                | "  "    // a sentence that's left unwrapped if it fits
  note          | "    "            | "      "
  remark        | ""                | "  | "  // No other line may begin as its later ones do.
}

// Only a note or a remark ever has a word broken, since names and places are kept whole.
pub fn wrap(text: Str, style: Style = :sentence) -> Text {
  match style {
    :sentence | :item => keep_words_whole(text, style)
    :one_liner => if fits(text) { text } else { keep_words_whole(text, style) }
    :note => if has_room_for_words(text, style) {
      keep_words_whole(text, style)
    } else {
      break_long_words(text, style)
    }
    :remark => break_long_words(text, style)
  }
}

// A name or a place may have a bar in it. If that falls where a remark's would, it's moved along.
pub fn unlike_remark(line: Str) -> Text {
  if line.starts_with(Style.remark.margin) { " {line}" } else { line }
}

pub fn listing(items: [Text]) -> Text {
  last = items.last() else return "nobody"
  if items.size == 1 { last } else { "{items[..items.size - 1].join(", ")} and {last}" }
}

// ## Filling lines

fn fits(text: Str, margin: Str = "") -> Bool {
  margin.size + unicode.display_width(text) <= line_width
}

// Whether each word would fit, if it began a line.
fn has_room_for_words(text: Str, style: Style) -> Bool {
  for i, word in text.words() {
    if not fits(word, if i == 0 { style.first_margin } else { style.margin }) { return false }
  }

  true
}

// Every line gets the room that's left beside the later lines' margin. That's the wider one, so the
// first line stops two columns short.
fn keep_words_whole(text: Str, style: Style) -> Text {
  room = F64(line_width - style.margin.size)
  lines = wrapping.at_spaces(text, room, word => F64(unicode.display_width(word)))
  "{style.first_margin}{lines.join("\n{style.margin}")}".lines()
    .map(line => unlike_remark(line))
    .join("\n")
}

// Every line may fill the screen, but none is wider, since the screen's own wrapping would begin a
// row with no margin.
fn break_long_words(text: Str, style: Style) -> Text {
  (first_margin, margin) = (style.first_margin, style.margin)
  var filled: Text = first_margin, column = first_margin.size, gap: Str = ""
  for word in text.words() {
    for piece in pieces(word, line_width - margin.size) {
      width = unicode.display_width(piece)
      if column + gap.size + width <= line_width {
        filled.add("{gap}{piece}")
        column += gap.size + width
      } else {
        filled.add("\n{margin}{piece}")
        column = margin.size + width
      }

      gap = ""
    }

    gap = " "
  }

  filled
}

// ## Breaking a word

// Where a word may be broken, from best to worst. A grapheme, or a letter with its marks, can
// itself be made wider than a line.
type Cut = between_graphemes | between_letters | among_marks

// Returns the word if it fits in `room`, and otherwise parts of it that each do.
fn pieces(word: Str, room: Int) -> List<Text> {
  var parts: List<Text> = [word]
  for cut in Cut.all {
    if parts.all(part => unicode.display_width(part) <= room) { break }
    parts = parts.flat_map(part => if unicode.display_width(part) <= room {
      [part]
    } else {
      split(part, cut)
    })
  }

  parts
}

fn split(text: Str, cut: Cut) -> List<Text> {
  match cut {
    :between_graphemes => glue(unicode.graphemes(text).map(part => copy part), is_mark)
    :between_letters => glue(chars_of(text), c => is_mark(c) or has_no_width(c))
    :among_marks => glue(chars_of(text), has_no_width)
  }
}

// Joins each part that begins with a clinging character onto the one before it.
fn glue(parts: [Text], clings: fn(Char) -> Bool) -> List<Text> {
  var glued = List<Text>()
  for part in parts {
    if part.chars.first() is some(c) and clings(c) and edit glued.last() is some(last) {
      last.add(part)
    } else {
      glued.push(part)
    }
  }

  glued
}

fn chars_of(text: Str) -> List<Text> { text.chars.map(c => "{c}") }

// Some marks, such as the Burmese vowel signs, count as graphemes of their own.
fn is_mark(c: Char) -> Bool {
  unicode.category(c) is :nonspacing_mark | :spacing_mark | :enclosing_mark
}

fn has_no_width(c: Char) -> Bool { unicode.char_width(c) == 0 }

expect wrap("ding ".repeat(16)) == "{"ding ".repeat(14)}ding\n  ding"
expect listing(["Mina"]) == "Mina" and listing(["Mina", "Ravi", "Tom"]) == "Mina, Ravi and Tom"
