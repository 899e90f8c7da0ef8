// Parses a line into a request.
import unicode
import ./doorstep { Command }
import ./grid { Dot }
import ./refusal { Refusal }
import ./words { Message, Name, Place }

// What somebody who has no seat yet can ask for.
pub type Knock =
  | open(name: Name)
  | join(code: Text, name: Name, replacing: Text?)
  | come_back(code: Text, key: Text)
  | help
  | quit

// What a seated player can ask for. Only a command changes anything.
pub type Request = command(Command) | look | notes | help | quit

// Returns the line's first word in lower case, and the rest as it was typed.
fn split_verb(line: Str) -> (Text, Str) {
  (verb, rest) = unicode.split_prefix_where(unicode.trim(line), c => not c.is_space())
  (verb.lower_ascii(), unicode.trim(rest))
}

pub fn parse_knock(line: Str) -> Knock {
  (verb, rest) = split_verb(line)
  match (verb, unicode.words(rest)[..]) {
    ("new", [name]) => :open(parse_name(name))
    ("new", _) => fail Refusal.usage("new Mina")
    ("join", [code, name]) => :join(code.lower_ascii(), parse_name(name), none)
    ("join", [code, name, word, old_name]) if word.lower_ascii() == "replacing" =>
      :join(code.lower_ascii(), parse_name(name), old_name)
    ("join", _) => fail Refusal.usage("join CODE Mina")
    ("return", [code, key]) => :come_back(code.lower_ascii(), key)
    ("return", _) => fail Refusal.usage("return CODE KEY")
    ("help" | "", _) => :help
    ("quit", []) => :quit
    else => fail Refusal.unknown_command
  }
}

pub fn parse_request(line: Str) -> Request {
  (verb, rest) = split_verb(line)
  match (verb, unicode.words(rest)[..]) {
    ("look" | "", _) => :look
    ("notes", []) => :notes
    ("help", _) => :help
    ("quit", []) => :quit
    ("say", []) => fail Refusal.usage("say good morning")
    ("say", _) => :command(:say(parse_message(rest)))
    ("place", []) => fail Refusal.usage("place Grandma's Balcony")
    ("place", _) => :command(:name_place(Place.of(rest) else fail Refusal.bad_place))
    ("start", []) => :command(:start)
    ("write", []) => fail Refusal.usage("write You make the long way round feel short.")
    ("write", _) => :command(:write(parse_message(rest)))
    ("bend", [a, b]) if Dot.from_name(a) is some(first) and Dot.from_name(b) is some(second) =>
      :command(:bend(first, second))
    ("bend", _) => fail Refusal.usage("bend b2 c2")
    ("trace", []) => :command(:trace)
    ("guess", [digits, name]) if digits.parse_digits(10) is some(number) =>
      :command(:guess(number, parse_name(name)))
    ("guess", _) => fail Refusal.usage("guess 1 Ravi")
    ("done", []) => :command(:finish_guessing)
    ("skip", []) => :command(:skip)
    ("free", [name]) => :command(:free(parse_name(name)))
    ("free", _) => fail Refusal.usage("free NAME")
    ("wake", []) => :command(:wake)
    else => fail Refusal.unknown_command
  }
}

fn parse_name(word: Str) -> Name { Name.of(word) else fail Refusal.bad_name }

fn parse_message(text: Str) -> Message { Message.of(text) else fail Refusal.bad_message }

expect parse_knock("  NEW  Mina ") == :open("Mina")
expect parse_knock("join ABC Ravi") == :join("abc", "Ravi", none)
expect parse_knock("join abc Asha REPLACING zoe") == :join("abc", "Asha", "zoe")
expect parse_knock("join abc Asha replacing") fails :usage(_)
expect parse_knock("join abc Asha for Zoe") fails :usage(_)
expect parse_knock("new") fails :usage(_)
expect parse_knock("old Mina") fails :unknown_command
expect parse_request("Say Good  morning ") == :command(:say("Good  morning"))
expect parse_request("say hi\rMina says: boo") fails :bad_message

expect parse_request("bend a2 B2")
  == :command(:bend(Dot { row: 1, column: 0 }, Dot { row: 1, column: 1 }))

expect parse_request("bend a2 b99999999999999999999") fails :usage(_)
expect parse_request("guess 2 ravi") == :command(:guess(2, "ravi"))
expect parse_request("guess Ravi") fails :usage(_)
expect parse_request("FREE zoe") == :command(:free("zoe"))
expect parse_request("free") fails :usage(_)
expect parse_request("place {"x".repeat(41)}") fails :bad_place
expect parse_request("write {"x".repeat(301)}") fails :bad_message
