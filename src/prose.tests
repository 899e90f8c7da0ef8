// Lays out awkward words as players would be sent them.
import random { Rng }
import ./announcer
import ./doorstep { Doorstep, pick_move }
import ./view { Keepsake }
import ./words { Message, Name, Place }

// Each of these is a character as a reader sees it, with all of its marks.
const letters: List<Text> = [
  "z",
  "|",
  "猫",
  "e\u{301}",
  "கா",
  "ကာ",
  "क्षि",
  "👩\u{200d}👩\u{200d}👧",
  "🇮🇳",
  "❤\u{fe0f}",
  "\u{3000}",
]

// These have no width, or join onto their neighbors without end.
const scraps: List<Text> = [
  "ா",
  "क्",
  "\u{1100}",
  "🐜\u{200d}",
  "🏽",
  "\u{fe0f}",
  "\u{200b}",
  "\u{600}",
]

// Runs of those parts, which are often about as long as a line.
fn awkward_words(parts: [Text], edit rng: Rng) -> Message {
  var text = "a"
  for _ in 0..rng.between(1, 12) {
    part = parts[rng.below(parts.size)]
    count = if rng.chance(0.6) { rng.between(1, 6) } else { rng.between(30, 80) }
    run = " ".repeat(rng.below(3)) + part.repeat(count)
    if text.char_count() + run.char_count() <= 300 { text.add(run) }
  }

  text
}

fn remark_by(name: Name, message: Message) -> Text {
  var doorstep = Doorstep()
  seat = doorstep.join(name, Moment.epoch())
  announcer.announce(doorstep, :said(seat, message)).text
}

fn note_saying(text: Message) -> Text {
  view.tin([Keepsake { morning: 1, sender: "Mina", text }], [])
    .trim_prefix("Morning 1, from Mina:\n")
}

fn fits_screen(text: Str) -> Bool { text.lines().all(line => unicode.display_width(line) <= 78) }

fn without_bars(remark: Str) -> Text { remark.replace("\n  | ", "\n") }

test "every line of a remark or a note is on the screen and shows what it is, and nothing is lost" (
  seed: u32,
) {
  var rng = random.new(seed)
  for name in [Name("Ravi"), Name("猫".repeat(20))] {
    for _ in 0..20 {
      message = awkward_words(letters + scraps, edit rng)
      remark = remark_by(name, message)
      expect fits_screen(remark) and remark.starts_with("{name} says:")
      expect remark.lines()[1..].all(line => line.starts_with("  | "))
      expect without_bars(remark).words().list().join("") == "{name}says:{message.replace(" ", "")}"

      note = note_saying(message)
      expect fits_screen(note) and note.lines().all(line => line.starts_with("    "))
      expect note.words().list().join("") == "\"{message.replace(" ", "")}\""
    }
  }
}

test "only a word that can't fit is broken, and only between whole letters" (seed: u32) {
  var rng = random.new(seed)
  for _ in 0..20 {
    message = awkward_words(letters, edit rng)
    unquoted = note_saying(message).replace("\"", "")
    for (shown, room) in [(without_bars(remark_by("Ravi", message)), 74), (unquoted, 70)] {
      for letter in letters { expect shown.count(letter) == message.count(letter) }
      whole = message.words().filter(word => unicode.display_width(word) <= room)
      expect whole.all(word => shown.words().has(word))
    }
  }
}

test "a remark of one line, and a note whose words fit, are wrapped like any other sentence" (
  seed: u32,
) {
  var rng = random.new(seed)
  for _ in 0..20 {
    message = awkward_words(letters + scraps, edit rng)
    remark = wrap("Ravi says: {message}")
    if not remark.has('\n') { expect remark_by("Ravi", message) == remark }
    note = keep_words_whole("\"{message}\"", :note)
    if fits_screen(note) { expect note_saying(message) == note }
  }
}

test "whatever players call themselves and their places, only a remark's lines begin with a bar" (
  seed: u32,
) {
  var rng = random.new(seed), doorstep = Doorstep(), now = Moment.epoch()
  for name in [Name("|"), Name("猫".repeat(rng.between(1, 20))), Name("z".repeat(20))] {
    seat = doorstep.join(name, now)
    _ = doorstep.act(
      seat,
      :name_place(Place("| {"猫".repeat(rng.between(1, 30))} | | | |")),
      now,
      [],
      edit rng,
    )
  }

  for serial in 0..40 {
    now += 70s
    (seat, picked) = pick_move(doorstep, serial, edit rng)
    command = if picked is :write(_) { :write("| ".repeat(149) + "|") } else { picked }
    var draft = copy doorstep
    events = draft.act(seat, command, now, [], edit rng) catch _ { continue }
    doorstep = draft

    news = events.map(event => announcer.announce(doorstep, event).text)
    for text in news + doorstep.seats().map(viewer => view.look(doorstep, viewer)) {
      expect text.lines().first_where(line => line.starts_with("  | ")) == none
    }
  }
}

test "a remark's first line and its later ones each hold 78 columns" {
  expect remark_by("Ravi", "z".repeat(67)) == "Ravi says: {"z".repeat(67)}"
  expect remark_by("Ravi", "z".repeat(74)) == "Ravi says:\n  | {"z".repeat(74)}"
  expect remark_by("Ravi", "{"z".repeat(75)} ok") == "Ravi says: {"z".repeat(67)}\n  | zzzzzzzz ok"
}

test "an endless conjunct is broken between its letters, and keeps its last vowel sign" {
  for size in 60..149 {
    expect remark_by("Ravi", "{"क्".repeat(size)}का").ends_with("का")
  }
}

test "a sentence's first line holds 76 columns, and a one-liner's 78 if that's all of it" {
  expect wrap("{"z".repeat(73)} ok") == "{"z".repeat(73)} ok"
  expect wrap("{"z".repeat(74)} ok") == "{"z".repeat(74)}\n  ok"
  expect wrap("{"z".repeat(75)} ok", :one_liner) == "{"z".repeat(75)} ok"
  expect wrap("{"z".repeat(75)} ok go", :one_liner) == "{"z".repeat(75)}\n  ok go"
}

test "a note's first word may be 74 columns wide, and a later one 72, before it's broken" {
  expect wrap("z".repeat(74), :note) == "    {"z".repeat(74)}"
  expect wrap("z".repeat(75), :note) == "    {"z".repeat(74)}\n      z"
  expect wrap("a {"z".repeat(72)}", :note) == "    a\n      {"z".repeat(72)}"
  expect wrap("a {"z".repeat(73)}", :note) == "    a {"z".repeat(72)}\n      z"
}
