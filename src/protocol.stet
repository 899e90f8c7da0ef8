// Parses a line into a request.
import unicode
import ./refusal { Refusal }
import ./words { Name }

// What somebody who has no seat yet can ask for.
pub type Knock = open(name: Name)

// Returns the line's first word in lower case, and the rest as it was typed.
fn split_verb(line: Str) -> (Text, Str) {
  (verb, rest) = unicode.split_prefix_where(unicode.trim(line), c => not c.is_space())
  (verb.lower_ascii(), unicode.trim(rest))
}

pub fn parse_knock(line: Str) -> Knock {
  (verb, rest) = split_verb(line)
  match (verb, unicode.words(rest)[..]) {
    ("new", [name]) => :open(parse_name(name))
    ("new", _) => fail Refusal.usage("new Mina")
    else => fail Refusal.unknown_command
  }
}

fn parse_name(word: Str) -> Name { Name.of(word) else fail Refusal.bad_name }

expect parse_knock("  NEW  Mina ") == :open("Mina")
expect parse_knock("new") fails :usage(_)
expect parse_knock("old Mina") fails :unknown_command
