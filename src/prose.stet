// Small helpers for sentences.
import unicode
import unicode/wrapping

const line_width = 78

// Begins each line of a remark after its first, and no other line.
const remark_margin = "  | "

// Later lines are indented further. A word that's wider than a line is left whole.
pub fn wrap(text: Str, indent: Str = "") -> Text {
  width = F64(line_width - indent.size - 2)
  lines = wrapping.at_spaces(text, width, part => F64(unicode.display_width(part)))
  "{indent}{lines.join("\n{indent}  ")}".lines().map(line => unlike_remark(line)).join("\n")
}

// Like `wrap`, but a text that fits on one line may fill it.
pub fn wrap_if_wide(text: Str) -> Text {
  if unicode.display_width(text) <= line_width { text } else { wrap(text) }
}

// A name or a place may have a bar in it. If that falls where a remark's would, it's moved along.
pub fn unlike_remark(line: Str) -> Text {
  if line.starts_with(remark_margin) { " {line}" } else { line }
}

pub fn wrap_remark(text: Str) -> Text { fill(text, "", remark_margin) }

// Like `wrap`, but breaks a word that's wider than a line.
pub fn wrap_note(text: Str, indent: Str) -> Text {
  wrapped = wrap(text, indent)
  if wrapped.lines().all(line => unicode.display_width(line) <= line_width) { return wrapped }
  fill(text, indent, "{indent}  ")
}

// No line is wider than the screen, whose own wrapping would begin a row with no margin.
fn fill(text: Str, first_margin: Str, margin: Str) -> Text {
  var filled: Text = first_margin, column = first_margin.size, gap: Str = ""
  for word in text.words() {
    for piece in pieces(word, line_width - margin.size) {
      width = unicode.display_width(piece)
      if column + gap.size + width <= line_width {
        filled.add("{gap}{piece}")
        column += gap.size + width
      } else {
        filled.add("\n{margin}{piece}")
        column = margin.size + width
      }

      gap = ""
    }

    gap = " "
  }

  filled
}

// Where a word may be broken, from best to worst. A grapheme, or a letter with its marks, can
// itself be made wider than a line.
type Cut = between_graphemes | between_letters | among_marks

// Returns the word if it fits in `room`, and otherwise parts of it that each do.
fn pieces(word: Str, room: Int) -> List<Text> {
  var parts: List<Text> = [word]
  for cut in Cut.all {
    if parts.all(part => unicode.display_width(part) <= room) { break }
    parts = parts.flat_map(part => if unicode.display_width(part) <= room {
      [part]
    } else {
      split(part, cut)
    })
  }

  parts
}

fn split(text: Str, cut: Cut) -> List<Text> {
  match cut {
    :between_graphemes => glue(unicode.graphemes(text).map(part => copy part), is_mark)
    :between_letters => glue(chars_of(text), c => is_mark(c) or has_no_width(c))
    :among_marks => glue(chars_of(text), has_no_width)
  }
}

// Joins each part that begins with a clinging character onto the one before it.
fn glue(parts: [Text], clings: fn(Char) -> Bool) -> List<Text> {
  var glued = List<Text>()
  for part in parts {
    if part.chars.first() is some(c) and clings(c) and edit glued.last() is some(last) {
      last.add(part)
    } else {
      glued.push(part)
    }
  }

  glued
}

fn chars_of(text: Str) -> List<Text> { text.chars.map(c => "{c}") }

// Some marks, such as the Burmese vowel signs, count as graphemes of their own.
fn is_mark(c: Char) -> Bool {
  unicode.category(c) is :nonspacing_mark | :spacing_mark | :enclosing_mark
}

fn has_no_width(c: Char) -> Bool { unicode.char_width(c) == 0 }

pub fn listing(items: [Text]) -> Text {
  last = items.last() else return "nobody"
  if items.size == 1 { last } else { "{items[..items.size - 1].join(", ")} and {last}" }
}

expect wrap("ding ".repeat(16)) == "{"ding ".repeat(14)}ding\n  ding"
expect listing(["Mina"]) == "Mina" and listing(["Mina", "Ravi", "Tom"]) == "Mina, Ravi and Tom"
