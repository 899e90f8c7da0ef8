import ./grid { Arc, Dot }

test "a tin keeps its owner's latest hundred notes" {
  var state = State {}
  mina = state.open_doorstep("Mina", "key", now)
  ravi = state.join(mina.code, "Ravi", "other key", now)
  ant = Arc { dot: Dot { row: 0, column: 0 }, corner: :north_east }
  answers = List.filled_by(101, i => Answer {
    note: Note { sender: :seated(1), friend: 0, text: "{i}", ant },
    guessed_by: [],
    is_missed: false,
  })

  state.save(mina.code, state.house_of(mina), [:revealed(answers)], now)
  expect state.keepsakes_of(mina).map(kept => kept.text) == List.filled_by(100, i => "{i + 1}")
  expect state.keepsakes_of(mina)[0].sender == "Ravi" and state.keepsakes_of(ravi) == []
}

test "a note that's one long word stays on the screen, at dawn and in its tin" {
  var friends = Friends(3)
  friends.start_and_write("z".repeat(300))
  friends.make_one_line()
  at_dawn = friends.look("Mina")
  friends.finish_guessing()
  tin = friends.notes("Mina")
  expect "{at_dawn}\n{tin}".lines().all(line => line.size <= 78)
  expect at_dawn.count("z") == 3 * 300 and tin.count("z") == 300
}

// ## Missed notes

const mondays = "You make Mondays easier."
const one_missed = "While you were away, 1 note came for you.\n"
const missed_mondays = "{one_missed}Morning 2, from Mina:\n    \"{mondays}\"\n"

// Morning 1 is over, and Mina's note for Zoe is still riding.
fn with_note_for_zoe(count: Int = 4) -> Friends {
  var friends = Friends(count)
  friends.play_morning()
  friends.strand("Mina", "Zoe", mondays)
  friends
}

test "a player is shown the note that came while she was away, once, and nobody else is" {
  var friends = with_note_for_zoe()
  friends.act("Zoe", :leave)
  friends.play_morning()
  others = friends.present()
  for name in others { _ = friends.hear(name) }
  tins = doorstep.names[..4].map(name => friends.notes(name))

  expect friends.come_back("Zoe") == missed_mondays
  expect friends.hear("Zoe").starts_with("Zoe is back.\nOn the doorstep:\n")
  for name in others { expect friends.hear(name) == "Zoe is back.\n" }
  for name in others { expect friends.come_back(name) == "" }
  expect doorstep.names[..4].map(name => friends.notes(name)) == tins
  expect friends.notes("Zoe").count(mondays) == 1
  friends.act("Zoe", :leave)
  expect friends.come_back("Zoe") == ""
}

test "missed notes come oldest first, even to a player who returns during the bending" {
  var friends = Friends(4)
  friends.play_morning()
  for _ in 0..2 {
    friends.start_and_write()
    friends.dawdle()
    friends.discard_sealed_notes()
  }

  friends.strand("Mina", "Zoe", mondays)
  friends.act("Zoe", :leave)
  friends.play_morning()
  friends.strand("Tom", "Zoe", "Thank you for the umbrella.")
  friends.play_morning()
  friends.start_and_write()
  expect friends.come_back("Zoe") == """
    While you were away, 2 notes came for you.
    Morning 4, from Mina:
        "You make Mondays easier."
    Morning 5, from Tom:
        "Thank you for the umbrella."

    """
  heard = friends.hear("Zoe")
  expect heard.starts_with("Zoe is back.\n") and heard.contains("turns until dawn")
  expect friends.notes("Zoe").count(", from ") == 3
}

test "a player who quits during the bending misses her note just if it's delivered" {
  var friends = Friends(4)
  friends.start_and_write()
  friends.act("Zoe", :leave)
  if each(true, false) {
    friends.make_one_line()
    friends.finish_guessing()
    expect friends.come_back("Zoe") == "{one_missed}{friends.notes("Zoe")}\n"
  } else {
    friends.dawdle()
    expect friends.come_back("Zoe") == ""
  }
}

test "a player who quits after dawn misses her note, even if she finished guessing yesterday" {
  var friends = with_note_for_zoe()
  friends.act("Zoe", :leave)
  friends.start_and_write()
  expect friends.come_back("Zoe") == ""
  friends.make_one_line()
  friends.act("Zoe", :leave)
  friends.finish_guessing()
  expect friends.come_back("Zoe") == missed_mondays and friends.notes("Zoe").contains(mondays)
}

type Ending = is_skipped | quits | finishes_and_quits | is_skipped_and_wakes

test "a player who's there at dawn misses her note unless she finishes guessing or wakes" {
  var friends = Friends(4)
  friends.start_and_write()
  friends.make_one_line()
  ending = each(Ending.all)
  if ending is :finishes_and_quits { friends.act("Zoe", :finish_guessing) }
  if ending is :quits | :finishes_and_quits { friends.act("Zoe", :leave) }
  for name in doorstep.names[..3] { friends.act(name, :finish_guessing) }
  friends.now += 2m
  if ending is :is_skipped | :is_skipped_and_wakes { friends.act("Mina", :skip) }
  if ending is :is_skipped_and_wakes { friends.act("Zoe", :wake) }

  notes = friends.notes("Zoe")
  expect notes.starts_with("Morning 1, from ") and notes.ends_with(":\n    \"Be well.\"")
  expect friends.come_back("Zoe")
    == if ending is :is_skipped | :quits { "{one_missed}{notes}\n" } else { "" }
  expect friends.come_back("Zoe") == ""
}

test "a player who's away at dawn but finishes guessing has missed nothing" {
  var friends = with_note_for_zoe()
  friends.act("Zoe", :leave)
  friends.start_and_write()
  friends.make_one_line()
  expect friends.come_back("Zoe") == ""
  expect friends.hear("Zoe").contains(", for Zoe:\n    \"{mondays}\"")
  friends.finish_guessing()
  friends.act("Zoe", :leave)
  expect friends.come_back("Zoe") == "" and friends.notes("Zoe").count(mondays) == 1
}

test "a return during the guessing names no sender, and that note is missed if she leaves again" {
  var friends = with_note_for_zoe()
  friends.act("Zoe", :leave)
  friends.play_morning()
  friends.strand("Tom", "Zoe", "Guess who.")
  friends.start_and_write()
  friends.make_one_line()
  expect friends.come_back("Zoe") == missed_mondays
  expect friends.hear("Zoe").contains(", for Zoe:\n    \"Guess who.\"")
  expect friends.come_back("Zoe") == ""
  friends.act("Zoe", :leave)
  friends.finish_guessing()
  expect friends.come_back("Zoe") == "{one_missed}Morning 3, from Tom:\n    \"Guess who.\"\n"
}

test "a player whose return ends the guessing has missed nothing, and those who left it have" {
  var friends = with_note_for_zoe()
  friends.act("Zoe", :leave)
  friends.start_and_write()
  friends.make_one_line()
  expect friends.come_back("Zoe") == ""
  friends.act("Zoe", :finish_guessing)
  for name in friends.present().reversed() { friends.act(name, :leave) }
  expect friends.come_back("Zoe") == "" and friends.doorstep().phase is :gathering
  expect friends.come_back("Tom").starts_with("{one_missed}Morning 2, from ")
}

test "only the latest hundred missed notes are counted and shown, and the rest never are" {
  var friends = with_note_for_zoe()
  friends.act("Zoe", :leave)
  friends.play_morning()
  count = each(99, 100)
  for i in 0..count { friends.strand("Tom", "Zoe", "Note {i}.") }
  friends.play_morning()
  shown = friends.come_back("Zoe")
  expect shown == "While you were away, 100 notes came for you.\n{friends.notes("Zoe")}\n"
  expect shown.count(", from ") == 100 and shown.contains(mondays) == (count == 99)
  expect friends.come_back("Zoe") == ""
}

test "a free seat's missed notes go to whoever takes it back, and not to whoever replaces her" {
  var friends = with_note_for_zoe(8)
  friends.act("Zoe", :free("Zoe"))
  friends.play_morning()
  name = each(Name("Zoe"), Name("Asha"))
  friends.join(name, name, replacing: "Zoe")
  expect friends.missed(name) == if name == "Zoe" { missed_mondays } else { "" }
  friends.act(name, :leave)
  expect friends.come_back(name) == ""
}

// Zoe is skipped on morning 1 and stays connected, and the note for her has just been delivered.
fn with_zoe_asleep() -> Friends {
  var friends = Friends(4)
  friends.act("Mina", :start)
  for name in doorstep.names[..3] { friends.act(name, :write("Be well.")) }
  friends.now += 2m
  friends.act("Mina", :skip)
  friends.make_one_line()
  friends
}

test "a skipped player who wakes has missed nothing, whether or not the guessing is over" {
  var friends = with_zoe_asleep()
  is_over = each(true, false)
  if is_over { friends.finish_guessing() }
  friends.act("Zoe", each(Command.wake, Command.say("hello")))
  if not is_over { friends.finish_guessing() }
  expect not friends.hear("Zoe").contains("While you were away")
  friends.act("Zoe", :leave)
  expect friends.come_back("Zoe") == "" and friends.notes("Zoe").contains("Be well.")
}

test "a skipped player who never wakes has missed her note" {
  var friends = with_zoe_asleep()
  friends.finish_guessing()
  notes = friends.notes("Zoe")
  expect friends.act("Zoe", :trace) fails :not_bending
  if each(true, false) { friends.act("Zoe", :leave) }
  expect friends.come_back("Zoe") == "{one_missed}{notes}\n"
}

test "a player who hasn't returned since a restart misses her note" {
  var friends = Friends(4)
  friends.start_and_write()

  // Only the last bend is made after the restart, and the player after its maker isn't back yet.
  while friends.doorstep().morning() is some(morning) and morning.kolam.loops().size > 2 {
    friends.join_loops(morning)
  }

  turn = friends.doorstep().morning()?.turn else panic("there are still two loops")
  absent = friends.doorstep().name((turn + 1) % 4)
  friends.restart()
  others = friends.present().filter(name => name != absent)
  for name in others { _ = friends.come_back(name) }
  friends.make_one_line()
  for name in others { friends.act(name, :finish_guessing) }
  friends.now += 2m
  friends.act(others[0], :skip)
  expect friends.come_back(absent) == "{one_missed}{friends.notes(absent)}\n"
  for name in others { expect friends.come_back(name) == "" }
}

test "however players come and go, each is shown just the notes that they missed" (seed: u32) {
  set_time_limit(120s)
  var rng = random.new(seed), friends = Friends(4), missed = List<Note>(), done = Set<Seat>()
  for serial in 0..150 {
    before = friends.doorstep()
    (seat, command) = doorstep.pick_move(before, serial, edit rng)
    (name, is_away) = (before.name(seat), not before.players[seat].is_here)
    is_return = rng.chance(if is_away { 0.6 } else { 0.1 })
    var shown = ""
    if is_return {
      shown = friends.come_back(name).lines().filter_map(line => line.strip_prefix("    ")).join("")
    } else {
      var draft = copy friends.state
      _ = draft.act(friends.visitor(name), command, now + 70s * serial) catch _ { continue }
      friends.state = draft
      if command is :finish_guessing { done.add(seat) }
    }

    if friends.doorstep().phase is not :guessing(_) {
      missed += doorstep.secrets_of(before).delivered.filter(note => not done.has(note.friend))
      done = Set()
    }

    if is_return {
      due = missed.filter(note => note.friend == seat)
      expect shown == due.map(note => "\"{note.text}\"").join("")
    }

    if is_return or (is_away and command is not :leave) {
      missed.retain(note => note.friend != seat)
    }
  }
}

test "a note isn't missed if its sender was named before missed notes were saved" {
  var friends = with_note_for_zoe()
  friends.act("Zoe", :leave)
  friends.start_and_write()
  friends.make_one_line()
  is_over = each(true, false)
  if is_over { friends.finish_guessing() }

  // This keeps only what earlier releases saved.
  friends.state.missed = store.Table()
  if not is_over { friends.finish_guessing() }
  expect friends.come_back("Zoe") == if is_over { "" } else { missed_mondays }
  expect friends.notes("Zoe").count(mondays) == 1
}

test "a doorstep's missed notes are swept with it" {
  var friends = with_note_for_zoe()
  friends.act("Zoe", :leave)
  friends.play_morning()
  expect friends.state.missed.size() == 1
  _ = friends.state.open_doorstep("Dev", "key", now + 24h * 366, room: 1)
  expect friends.state.missed.size() == 0
}
