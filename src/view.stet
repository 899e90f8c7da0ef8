// What one player is shown, which nobody else sees.
part proofs/view

import ./doorstep { Command, Doorstep, Player }
import ./drawing { Marks }
import ./grid { Arc }
import ./guessing { Letter, Round }
import ./morning { Morning }
import ./post { Note }
import ./prose { listing, unlike_remark, wrap }
import ./seat { Seat }
import ./words { Message, Name }

pub const greeting = """
       _       _       _
    .-' '-. .-' '-. .-' '-.
    (  o   X   o   X   o  )     ONE LINE BEFORE MORNING
    '-._.-' '-._.-' '-._.-'

  Three to eight friends bend the loops of a doorstep kolam, so that the ants
  who follow its rice flour can deliver their kind notes.

    new NAME          sweep a new doorstep
    join CODE NAME    sit down at a friend's
    return CODE KEY   take your own seat again
  """

pub const help = """
    place WORDS       name your dot after a place that you miss
    start             begin a morning, once three or more have named a place
    write WORDS       seal your unsigned note
    bend b2 c2        on your turn, change the gap between two dots
    trace             tint your ant's loop with turmeric, once each morning
    guess 1 Ravi      after dawn, say who you think sent a note
    done              finish guessing
    look              see how things stand
    notes             read the notes that you've been sent
    say WORDS         talk to the doorstep
    skip              go on without anyone who holds us up for two minutes
    wake              join in again, if you were skipped
    free NAME         free your own seat, or with a friend, an away player's
    quit              step indoors; your seat and your notes are kept
  """

pub const ready = "When everyone is here, type: start"

pub fn invitation(code: Str) -> Text { "Friends can join you with: join {code} NAME" }

pub fn key_card(code: Str, key: Str) -> Text {
  "Keep this line to yourself. It's your way back to this seat:\n  return {code} {key}"
}

pub fn look(doorstep: Doorstep, viewer: Seat) -> Text {
  var lines = match doorstep.phase {
    :gathering => gathering(doorstep, viewer)
    :writing(morning) => writing(doorstep, morning, viewer)
    :bending(morning) => bending(doorstep, morning, viewer)
    :guessing(round) => guessing(doorstep, round, viewer)
  }

  if not doorstep.players[viewer].is_here { lines.push("You were skipped. To join in, type: wake") }
  lines.join("\n")
}

fn gathering(doorstep: Doorstep, viewer: Seat) -> List<Text> {
  var lines = roll_call(doorstep.players, doorstep.free_seats)
  lines.push(
    if doorstep.players[viewer].place is none {
      "Name a dot after a place that you miss, as in: place Grandma's Balcony"
    } else if doorstep.start_refusal() is some(reason) {
      reason.message()
    } else {
      ready
    }
  )
  lines
}

fn roll_call(players: [Player], free_seats: [Seat]) -> List<Text> {
  var lines: List<Text> = ["On the doorstep:"]
  for seat, player in players {
    misses = player.place.map(place => ", who misses {place}") else ""
    lines.push(unlike_remark("  {label(player, free_seats.has(Seat(seat)))}{misses}"))
  }

  lines
}

fn writing(doorstep: Doorstep, morning: Morning, viewer: Seat) -> List<Text> {
  if doorstep.post.errand_of(viewer) is not none { return errand(doorstep, morning, viewer) }
  if doorstep.is_abandoned() { return [abandoned(morning, viewer)] }
  [wrap("Still writing: {names(doorstep, doorstep.awaited())}.")]
}

// A viewer who has a stop was skipped. Their own `skip` would bring them back, and call nothing
// off.
fn abandoned(morning: Morning, viewer: Seat) -> Text {
  offer = if morning.stops.has(viewer) { "" } else { " To call it off, type: skip" }
  "Everyone in this morning is away.{offer}"
}

fn errand(doorstep: Doorstep, morning: Morning, viewer: Seat) -> List<Text> {
  friend = doorstep.post.errand_of(viewer) else return []
  [
    wrap("Your secret friend is {doorstep.name(friend)}, who misses {doorstep.place(friend)}."),
    "  {morning.prompt}",
    "Leave it unsigned. If it's delivered, it's read aloud. Type: write WORDS",
  ]
}

pub fn picture(morning: Morning, ants: [Arc] = [], is_tracing: Bool = false) -> Text {
  stops = morning.stops.map((seat, dot) => (dot, seat + 1))
  tinted: List<Arc> = if is_tracing {
    ants.flat_map(ant => morning.kolam.loop_through(ant))
  } else {
    []
  }

  drawing.draw(morning.kolam, Marks { stops, ants, tinted })
}

fn bending(doorstep: Doorstep, morning: Morning, viewer: Seat) -> List<Text> {
  pattern(doorstep, morning, viewer, doorstep.post.notes_by(viewer))
    + errand(doorstep, morning, viewer)
    + whose_turn(doorstep, morning, viewer)
}

// The picture and its legend, with the ants of these notes.
fn pattern(doorstep: Doorstep, morning: Morning, viewer: Seat, notes: [Note]) -> List<Text> {
  ants = notes.map(note => note.ant)
  var lines: List<Text> = ["", picture(morning, ants, morning.is_tracing(viewer)), ""]
  for seat, dot in morning.stops {
    owner = label(doorstep.players[seat], doorstep.free_seats.has(seat))
    lines.push("  {seat + 1}  {dot.name()}  {doorstep.place(seat)}: {owner}")
  }

  for note in notes {
    bound_for = "{doorstep.name(note.friend)} at stop {note.friend + 1}"
    lines.push(
      "  @  {note.ant.dot.name()}  Your ant ({note.ant.corner.label}) has a note for {bound_for}."
    )
  }

  if morning.is_tracing(viewer) {
    lines.push("  #      Turmeric marks where your ant can go, until the next bend.")
  } else if morning.has_turmeric(viewer) and not ants.is_empty() {
    lines.push("         You have one pinch of turmeric to show its loop. Type: trace")
  }

  lines
}

fn whose_turn(doorstep: Doorstep, morning: Morning, viewer: Seat) -> List<Text> {
  loops = morning.kolam.loops().size
  turns = morning.turns_left.with_noun("turn", "turns")
  [
    "This kolam, {morning.title}, has {loops} loops, with {turns} until dawn.",
    if doorstep.is_abandoned() {
      abandoned(morning, viewer)
    } else if morning.turn == viewer {
      "Your turn. Change a gap to a crossing X or to curves ) (, as in: bend b2 c2"
    } else {
      "It's {doorstep.name(morning.turn)}'s turn."
    },
  ]
}

fn guessing(doorstep: Doorstep, round: Round, viewer: Seat) -> List<Text> {
  var lines = read_out(doorstep, round.letters(viewer))
  lines.push(
    if round.finished.has(viewer) {
      wrap("Still guessing: {names(doorstep, doorstep.awaited())}.")
    } else {
      "Who sent them? Guess each, as in: guess 1 NAME   Then type: done"
    }
  )
  lines
}

fn read_out(doorstep: Doorstep, letters: [Letter]) -> List<Text> {
  var lines = List<Text>()
  for i, letter in letters {
    remark: Text = if letter.my_guess is some(suspect) {
      " (you guessed {doorstep.name_of(suspect)})"
    } else if letter.is_mine {
      " (yours)"
    } else {
      ""
    }

    lines.push("Note {i + 1}, for {doorstep.name(letter.friend)}{remark}:")
    lines.push(quote(letter.text))
  }

  lines
}

// The answer to a command that isn't announced.
pub fn acknowledge(doorstep: Doorstep, viewer: Seat, command: Command) -> Text {
  match command {
    :guess(number, name) =>
      "Pencilled in: note {number} is from {name}. When you've finished, type: done\n"
    :trace => "{look(doorstep, viewer)}\n"
    else => ""
  }
}

// A note that has been delivered, and whose sender has been named.
pub data Keepsake { morning: Int, sender: Name, text: Message }

// A note that has come back to its writer, since its friend was replaced.
pub data ReturnedNote { friend: Name, text: Message }

pub fn tin(keepsakes: [Keepsake], returned: [ReturnedNote]) -> Text {
  if keepsakes.is_empty() and returned.is_empty() {
    return "Your tin is empty so far. The ants are doing their best."
  }

  entries = keepsakes.map(kept => "Morning {kept.morning}, from {kept.sender}:\n{quote(kept.text)}")
    + returned.map(note => "Returned unread, for {note.friend}:\n{quote(note.text)}")
  entries.join("\n")
}

// What a player is shown as they come back, which is nothing if they've missed nothing.
pub fn missed(keepsakes: [Keepsake]) -> Text {
  if keepsakes.is_empty() { return "" }
  count = keepsakes.size.with_noun("note", "notes")
  "While you were away, {count} came for you.\n{tin(keepsakes, [])}\n"
}

fn quote(text: Message) -> Text { wrap("\"{text}\"", :note) }

fn label(player: Player, is_free: Bool) -> Text {
  if is_free { return "{player.name} (seat free)" }
  if player.is_here { player.name } else { "{player.name} (away)" }
}

pub fn names(doorstep: Doorstep, seats: [Seat]) -> Text {
  listing(seats.map(seat => doorstep.name(seat)))
}
