test "a connection whose seat was taken over can't see or do anything more" {
  var state = State {}
  var first = state.open_doorstep("Mina", "key", now)
  second = state.come_back(first.code, "key", now)
  expect state.look(first) fails :seat_taken_over
  expect state.keepsakes_of(first) fails :seat_taken_over
  expect state.catch_up(edit first) fails :seat_taken_over
  expect state.act(first, :say("boo"), now) fails :seat_taken_over
  expect state.keepsakes_of(second) == []
}

// ## A returning player's two minutes

test "players who return after a restart have two minutes to guess, and the others are skipped" {
  var friends = Friends(4)
  friends.start_and_write()
  friends.make_one_line()
  friends.act("Mina", :finish_guessing)
  friends.restart()
  friends.now += 130s
  _ = friends.come_back("Mina")
  if each(false, true) {
    friends.act("Mina", :skip)
    expect friends.hear("Mina").contains("We go on without Ravi, Tom and Zoe")
    return
  }

  others = doorstep.names[1..4]
  for name in others { _ = friends.come_back(name) }
  expect friends.act("Mina", :skip) fails :too_soon(120)
  notes = friends.secrets().delivered
  at = notes.find_where(note => not note.is_by(1)) else panic("Ravi wrote only one")
  friends.act("Ravi", :guess(at + 1, friends.doorstep().name_of(notes[at].sender)))
  for name in others { friends.act(name, :finish_guessing) }
  expect friends.hear("Mina").contains("Guessed by Ravi.")
}

test "a return from a silent connection gives two minutes, once, and once more after a restart" {
  var friends = Friends(4)
  friends.start_and_write()
  while friends.doorstep().morning() is some(morning) and morning.turn != 2 {
    friends.join_loops(morning)
  }

  friends.now += 130s
  _ = friends.come_back("Tom")
  expect friends.act("Mina", :skip) fails :too_soon(120)

  friends.now += 100s
  is_restarted = each(false, true)
  if is_restarted {
    friends.restart()
    _ = friends.come_back("Mina")
  }

  _ = friends.come_back("Tom")
  friends.act("Tom", :wake)
  left = if is_restarted { 120 } else { 20 }
  expect friends.act("Mina", :skip) fails Refusal.too_soon(left)
  friends.now += 1s * left
  friends.act("Mina", :skip)
  expect friends.hear("Mina").contains("We go on without Tom")
}

// A plain record of when each player's two minutes began, by the rules in NOTES.md.
type Timekeeper {
  began: List<Moment> = List.filled(4, now),
  has_arrived: Set<Seat> = Set(),  // since both the last move and the last restart
}

fn Timekeeper.arrive(edit self, seat: Seat, at: Moment) {
  @began[seat] = at
  @has_arrived.add(seat)
}

// All that a move can change, as the players see it.
fn progress(doorstep: Doorstep) -> Text {
  unwritten = doorstep.seats().count(seat => doorstep.post.errand_of(seat) is not none)
  match doorstep.phase {
    :gathering => "gathering"
    :writing(_) => "writing {unwritten}"
    :bending(morning) => "bending {unwritten} {morning.turn} {morning.turns_left}"
    :guessing(round) => "guessing {round.finished.size}"
  }
}

// Tries a skip on a copy of the doorstep.
fn Timekeeper.check_skip(self, take friends: Friends, skipper: Seat) {
  before = friends.doorstep()
  others = before.awaited().filter(seat => seat != skipper)
  left = others.map(seat => 120 - (friends.now - @began[seat]).seconds()).min() else return
  if left > 0 {
    expect friends.act(before.name(skipper), :skip) fails Refusal.too_soon(left)
    return
  }

  friends.act(before.name(skipper), :skip)
  for seat in others {
    expect friends.doorstep().players[seat].is_here == (friends.now - @began[seat] < 2m)
  }
}

test "however players return, each has just the time that they're due before a skip" (seed: u32) {
  set_time_limit(120s)
  var rng = random.new(seed), friends = Friends(4), keeper = Timekeeper {}
  var connected = Set.of(friends.doorstep().seats())
  friends.act("Mina", :start)
  for serial in 0..80 {
    // Often no time passes, so that a return and a move can come at the same moment.
    if rng.chance(0.5) { friends.now += 1s * rng.below(100) }
    if rng.chance(0.05) {
      friends.restart()
      connected = Set()
      keeper.has_arrived = Set()
    }

    before = friends.doorstep()
    (seat, command) = doorstep.pick_move(before, serial, edit rng)
    (name, is_away) = (before.name(seat), not before.players[seat].is_here)
    if connected.add(seat) or rng.chance(0.4) {
      _ = friends.come_back(name)
      if is_away or not keeper.has_arrived.has(seat) { keeper.arrive(seat, friends.now) }
    } else {
      var draft = copy friends
      draft.act(name, command) catch _ { continue }
      friends = draft
      if is_away and command is not :leave { keeper.arrive(seat, friends.now) }
    }

    after = friends.doorstep()
    if progress(after) != progress(before)
        and not (before.is_abandoned() and after.is_abandoned()) {
      keeper = Timekeeper { began: List.filled(4, friends.now) }
    }

    for skipper in connected { keeper.check_skip(copy friends, skipper) }
  }
}

// ## Those who haven't returned since a restart

test "after a restart, a morning is played by just those who have returned" {
  stop_count = each(8, 7)
  var friends = Friends(stop_count)
  friends.play_morning()
  if stop_count == 7 { friends.join("Lee") }
  friends.restart()
  _ = friends.come_back("Mina")
  expect friends.hear("Mina").count("(away)") == 7 and friends.look("Mina").count("(away)") == 7
  expect friends.act("Mina", :start) fails :too_few_players

  trio = doorstep.names[..3]
  for name in trio[1..] { _ = friends.come_back(name) }
  friends.act("Mina", :start)
  for name in trio {
    expect trio.any(
      other => other != name and friends.look(name).starts_with("Your secret friend is {other},")
    )
    friends.act(name, :write("Be well."))
  }

  pattern = friends.look("Mina")
  expect pattern.contains("with 6 turns until dawn") and pattern.count("'s Gate: ") == stop_count
  expect pattern.count("(away)") == stop_count - 3
  _ = friends.come_back("Zoe")
  expect friends.act("Zoe", :write("Me too.")) fails :nothing_to_write
}

test "a newcomer who's the first to come after a restart sees everyone else away" {
  var friends = Friends(4)
  friends.restart()
  friends.join("Asha")
  expect friends.hear("Asha").count("(away)") == 4 and friends.look("Asha").contains("\n  Asha\n")
}

test "a morning waits for one who hasn't returned since a restart, but only until it's over" {
  var friends = Friends(4)
  friends.start_and_write()
  friends.make_one_line()
  friends.act("Zoe", :finish_guessing)
  friends.restart()
  for name in doorstep.names[..2] {
    _ = friends.come_back(name)
    friends.act(name, :finish_guessing)
  }

  expect friends.look("Mina").ends_with("Still guessing: Tom.")
  _ = friends.come_back("Tom")
  friends.act("Tom", :finish_guessing)
  expect friends.hear("Mina").contains("\n  Zoe (away), who misses")
  friends.act("Mina", :start)
  expect friends.doorstep().awaited() == [0, 1, 2]
}

type AfterRestart = stays_away | comes_back | comes_back_and_quits | is_freed

test "a request stands until its asker returns from a restart and leaves, or loses their seat" {
  var friends = Friends(5)
  friends.act("Zoe", :leave)
  friends.act("Anu", :free("Zoe"))
  for _ in 0..2 {
    friends.restart()
    for name in doorstep.names[..2] { _ = friends.come_back(name) }
  }

  anu = each(AfterRestart.all)
  if anu is :comes_back | :comes_back_and_quits { _ = friends.come_back("Anu") }
  if anu is :comes_back_and_quits { friends.act("Anu", :leave) }
  if anu is :is_freed {
    for asker in ["Mina", "Ravi"] { friends.act(asker, :free("Anu")) }
  }

  friends.act("Mina", :free("Zoe"))
  expect friends.doorstep().free_seats.has(3) == (anu is :stays_away | :comes_back)
}
