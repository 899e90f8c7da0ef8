// Small helpers for sentences.
import unicode
import unicode/wrapping

const line_width = 78

// Later lines are indented further. A word that's wider than a line is left whole.
pub fn wrap(text: Str, indent: Str = "") -> Text {
  width = F64(line_width - indent.size - 2)
  lines = wrapping.at_spaces(text, width, part => F64(unicode.display_width(part)))
  "{indent}{lines.join("\n{indent}  ")}"
}

pub fn listing(items: [Text]) -> Text {
  last = items.last() else return "nobody"
  if items.size == 1 { last } else { "{items[..items.size - 1].join(", ")} and {last}" }
}

expect wrap("ding ".repeat(16)) == "{"ding ".repeat(14)}ding\n  ding"
expect listing(["Mina"]) == "Mina" and listing(["Mina", "Ravi", "Tom"]) == "Mina, Ravi and Tom"
