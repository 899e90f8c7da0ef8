// Plays each game twice over: once as it is, and once in a twin whose secrets are all different.
// One player, the viewer, has to be sent the very same characters by both.
import clock { FakeRandom }
import random { Rng }
import ./doorstep { Command, Doorstep, names, pick_move, Secrets, secrets_of }
import ./morning { Morning }
import ./post { Note, Sender }
import ./puzzle
import ./refusal { Refusal }
import ./seat { Seat }
import ./state { doorstep_of, empty_state, Friends, State, Visitor }
import ./words { max_message_size, Message, Name }

type World { state: State, visitors: List<Visitor> }

fn World.new(player_count: Int) -> World {
  var state = empty_state()
  var visitors: List<Visitor> = [state.open_doorstep(names[0], "key", Moment.epoch())]
  for name in names[1..player_count] {
    visitors.push(state.join(visitors[0].code, name, "key", Moment.epoch()))
  }

  World { state, visitors }
}

fn World.doorstep(self) -> Doorstep { doorstep_of(@state, @visitors[0]) }

// With the same seed, both worlds have the same luck.
data Move { seat: Seat, command: Command, now: Moment, seed: u64 }

type Reply = accepted(Text) | refused(Refusal)

fn World.after(self, move: Move) -> (World, Reply) {
  var next = copy self
  with Random = FakeRandom { seed: move.seed } {
    reply = next.state.act(@visitors[move.seat], move.command, move.now) catch Refusal(reason) {
      return (copy self, :refused(reason))
    }

    (next, :accepted(reply))
  }
}

// Whoever joins becomes that seat's visitor.
fn World.join(edit self, name: Name, key: Str, replacing: Str?) -> Reply {
  code = @visitors[0].code
  visitor = @state.join(code, name, key, Moment.epoch(), replacing) catch Refusal(reason) {
    return :refused(reason)
  }

  seat = @doorstep().seat_named(name) else panic("they have joined")
  @visitors[seat] = visitor
  :accepted("")
}

// The missed notes that a return would show, the news, and the answers to `look` and `notes`.
fn World.read_all(edit self, viewer: Seat) -> Text {
  missed = view.missed(@state.hand_over_missed(@visitors[viewer]))
  news = @state.catch_up(edit @visitors[viewer])
  "{missed}{news}\n{@state.look(@visitors[viewer])}\n{@state.notes(@visitors[viewer])}"
}

// ## Other secrets

fn other_words(edit rng: Rng) -> Message { "x".repeat(rng.between(1, max_message_size)) }

fn pick(seats: [Seat], edit rng: Rng) -> Seat { rng.choice(seats) else panic("there's no seat") }

// Any of the others, or an earlier holder of any seat, even the viewer's.
fn other_sender(doorstep: Doorstep, viewer: Seat, edit rng: Rng) -> Sender {
  seat = pick(doorstep.seats(), edit rng)
  if seat == viewer { :former(doorstep.name(seat)) } else { :seated(seat) }
}

// Returns secrets that the viewer mustn't be able to tell from the real ones, either before the
// command or after it. Only what the command itself makes public is left as it is.
fn disguise(
  before: Doorstep,
  command: Command,
  after: Doorstep,
  viewer: Seat,
  edit rng: Rng,
) -> Secrets {
  var secrets = secrets_of(before)
  friends = before.morning()?.stops.keys()
    else before.seats().filter(seat => before.players[seat].place is not none)
  for writer in secrets.post.errands.keys() {
    if writer != viewer {
      secrets.post.errands[writer] = pick(friends.filter(seat => seat != writer), edit rng)
    }
  }

  still_sealed = secrets_of(after).post.sealed.map(note => note.text)
  last_pattern = pattern_at_dawn(before, command, after)
  for edit note in secrets.post.sealed {
    if note.is_by(viewer) { continue }

    // The start of a morning shows who has so many notes riding that they have it off.
    if command is not :start { note.sender = other_sender(before, viewer, edit rng) }
    if not still_sealed.has(note.text) { continue }
    note.text = other_words(edit rng)
    note.friend = pick(friends.filter(friend => not passes(last_pattern, note, friend)), edit rng)
  }

  if after.phase is :guessing(_) {
    for edit note in secrets.delivered {
      if not note.is_by(viewer) { note.sender = other_sender(before, viewer, edit rng) }
    }
  }

  secrets
}

// Returns none unless the command brought dawn.
fn pattern_at_dawn(before: Doorstep, command: Command, after: Doorstep) -> Morning? {
  var morning = try before.morning()
  if after.morning() is not none or command is :skip { return none }
  :bend(a, b) = command else panic("only a bend brings dawn")
  _ = morning.bend(morning.turn, a, b) catch _ { panic("that bend was accepted") }
  morning
}

fn passes(dawn: Morning?, note: Note, friend: Seat) -> Bool {
  dawn is some(morning)
    and morning.stops.get(friend) is some(stop)
    and morning.kolam.leads_to(note.ant, stop)
}

// ## Games

// Half of the bends join two loops, so that some notes are delivered and some mornings end in a
// tour.
fn next_move(doorstep: Doorstep, serial: Int, edit rng: Rng) -> Move {
  (seat, command) = pick_move(doorstep, serial, edit rng)
  var move = Move { seat, command, now: Moment.epoch() + 70s * serial, seed: rng.next() }
  if command is :bend(_, _) and doorstep.morning() is some(morning) and rng.chance(0.6) {
    gap = puzzle.gap_that_changes_loops(morning.kolam, -1)
    move.command = :bend(gap.first, gap.second)
  }

  move
}

// What a viewer might try in order to learn something from the answer.
fn probes(doorstep: Doorstep, serial: Int) -> List<Command> {
  name = names[serial % doorstep.players.size]  // Its player may have been replaced.
  guesses = List.filled_by(secrets_of(doorstep).delivered.size + 1, i => Command.guess(i + 1, name))
  [
    :write("Be well."),
    :trace,
    :skip,
    :finish_guessing,
    :name_place("Elsewhere"),
    :start,
    :free(name),
  ] + guesses
}

// Makes the move in both worlds, after giving the twin new secrets.
fn play_both(
  edit real: World,
  edit twin: World,
  viewer: Seat,
  move: Move,
  serial: Int,
  edit rng: Rng,
) {
  before = real.doorstep()
  (real_next, reply) = real.after(move)

  // The twin keeps its own news, tins and all else, so a secret that's copied there is noticed.
  secrets = disguise(before, move.command, real_next.doorstep(), viewer, edit rng)
  state.plant(edit twin.state, twin.visitors[0], secrets)
  for command in probes(before, serial) {
    probe = Move { ..move, seat: viewer, command }
    expect twin.after(probe).1 == real.after(probe).1
  }

  var twin_move = copy move
  if move.seat != viewer and move.command is :write(_) {
    twin_move.command = :write(other_words(edit rng))
  }

  (twin_next, twin_reply) = twin.after(twin_move)
  if move.seat == viewer { expect twin_reply == reply }

  // Another player can't guess at their own note, or trace with no ant. The viewer doesn't see
  // them try.
  if [reply, twin_reply].any(each => each is :refused(:own_note | :no_ant)) { return }
  real = real_next
  twin = twin_next
  expect twin.read_all(viewer) == real.read_all(viewer)
}

test "nothing that a player is sent depends on another's secrets" (seed: u32) {
  set_time_limit(120s)
  var rng = random.new(seed), real = World(rng.between(3, 5)), twin = copy real
  viewer: Seat = rng.below(real.visitors.size)
  for serial in 0..80 {
    move = next_move(real.doorstep(), serial, edit rng)
    play_both(edit real, edit twin, viewer, move, serial, edit rng)
  }

  expect real.doorstep().mornings >= 1
}

test "calling a morning off tells nobody anything about another's notes" (seed: u32) {
  set_time_limit(120s)
  var rng = random.new(seed), real = World(4), twin = copy real
  viewer: Seat = rng.below(4)

  // Zoe is away at the start, with no place, and comes back to call the morning off.
  trio: List<Seat> = [0, 1, 2]
  var script = trio.map(seat => (seat, Command.name_place("Home")))
  script += [(3, :leave), (0, :start)]
  script += trio[..rng.between(0, 3)].map(seat => (seat, Command.write("From {seat}.")))
  script += trio.map(seat => (seat, Command.leave))
  script += [(3, :skip), (0, :come_back), (1, :come_back), (3, :name_place("Home")), (3, :start)]
  for serial, (seat, command) in script {
    move = Move { seat, command, now: Moment.epoch() + 2m * serial, seed: rng.next() }
    play_both(edit real, edit twin, viewer, move, serial, edit rng)
  }

  expect real.doorstep().mornings == 2
}

// ## Seats that change hands

// Eight players have had a morning that stranded every note. `disguise` tells them by their words.
fn after_a_stranding() -> World {
  var friends = Friends(8)
  friends.act("Mina", :start)
  for name in names { friends.act(name, :write("From {name}.")) }
  friends.dawdle()
  World { state: friends.state, visitors: friends.visitors.values() }
}

test "freeing and taking seats tells nobody anything about another's notes" (seed: u32) {
  set_time_limit(120s)
  var rng = random.new(seed), real = after_a_stranding(), twin = copy real

  // In the twin, only Mina's note is riding. She keeps her seat, and newcomers have written
  // nothing.
  var secrets = secrets_of(real.doorstep()), viewers: List<Seat> = [0]
  secrets.post.sealed.retain(note => note.is_by(0))
  state.plant(edit twin.state, twin.visitors[0], secrets)

  for serial in 0..30 {
    seat: Seat = rng.between(1, 7)
    owner = real.doorstep().name(seat)
    if rng.chance(0.4) {
      name = if rng.chance(0.5) { owner } else { Name("Guest{serial}") }
      replacing: Text? = if rng.chance(0.8) { owner } else { none }
      reply = real.join(name, "key {serial}", replacing)
      expect twin.join(name, "key {serial}", replacing) == reply
      if reply is :accepted(_) {
        viewers.push(real.doorstep().seat_named(name) else panic("they have joined"))
      }
    } else {
      move = Move {
        seat: if rng.chance(0.5) { seat } else { rng.below(8) },
        command: if rng.chance(0.2) { :leave } else { :free(owner) },
        now: Moment.epoch(),
        seed: rng.next(),
      }

      (real_next, reply) = real.after(move)
      (twin_next, twin_reply) = twin.after(move)
      expect twin_reply == reply
      real = real_next
      twin = twin_next
    }

    viewers.retain(viewer => not real.doorstep().free_seats.has(viewer))
    for viewer in viewers { expect twin.read_all(viewer) == real.read_all(viewer) }
  }
}

test "a game tells whoever has taken a seat nothing of the notes that were written from it" (
  seed: u32,
) {
  set_time_limit(120s)
  var rng = random.new(seed), real = after_a_stranding()
  _ = real.state.act(real.visitors[3], :free("Zoe"), Moment.epoch())
  expect real.join(if rng.chance(0.5) { "Zoe" } else { "Asha" }, "new key", "Zoe") == :accepted("")
  expect not secrets_of(real.doorstep()).post.sealed.any(note => note.is_by(3))

  var twin = copy real
  for serial in 0..50 {
    move = next_move(real.doorstep(), serial, edit rng)
    play_both(edit real, edit twin, 3, move, serial, edit rng)
  }
}
