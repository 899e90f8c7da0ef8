import ./grid { Arc, Dot, Gap }
import ./morning { Morning }
import ./post { Note }
import ./puzzle
import ./words { Message }

const now = Moment.epoch()

pub fn empty_state() -> State { State {} }

pub fn doorstep_of(state: State, visitor: Visitor) -> Doorstep { state.house_of(visitor).doorstep }

pub fn plant(edit state: State, visitor: Visitor, secrets: doorstep.Secrets) {
  var house = state.house_of(visitor)
  doorstep.plant(edit house.doorstep, secrets)
  state.houses.put(visitor.code, house)
}

// ## Friends on a doorstep

// A doorstep whose players are known by their names. A player's first key is their name.
pub type Friends {
  pub state: State,
  code: Text,
  pub visitors: Map<Text, Visitor>,
  now: Moment = now,
}

// Everyone has joined and named a place.
pub fn Friends.new(count: Int) -> Friends {
  var state = State {}
  mina = state.open_doorstep("Mina", "Mina", now)
  var friends = Friends { state, code: mina.code, visitors: Map.of_pairs([("Mina", mina)]) }
  for name in doorstep.names[1..count] { friends.join(name, name) }
  for name in doorstep.names[..count] { friends.act(name, :name_place("{name}'s Gate")) }
  friends
}

fn Friends.visitor(self, name: Str) -> Visitor { @visitors.get(name) else panic("who's {name}?") }

fn Friends.doorstep(self) -> Doorstep { @state.houses.get(@code)?.doorstep else panic("swept") }

fn Friends.join(edit self, name: Name, key: Str = "a new key", replacing: Str? = none) {
  @visitors[name] = @state.join(@code, name, key, @now, replacing)
}

pub fn Friends.act(edit self, name: Str, command: Command) {
  _ = @state.act(@visitor(name), command, @now)
}

// The player uses their first key. Returns what they're shown of the notes that they missed.
fn Friends.come_back(edit self, name: Name) -> Text {
  @visitors[name] = @state.come_back(@code, name, @now)
  @missed(name)
}

// Forgets what a restart would.
fn Friends.restart(edit self) { @state.visited.remove(@code) }

fn Friends.all_leave(edit self) {
  for name in @present() { @act(name, :leave) }
}

// The player quits, and Mina and Ravi free their seat.
fn Friends.free(edit self, name: Name) {
  @act(name, :leave)
  for asker in ["Mina", "Ravi"] { @act(asker, :free(name)) }
}

fn Friends.present(self) -> List<Name> { @doorstep().present().map(seat => @doorstep().name(seat)) }

// ### What they're shown

fn Friends.hear(edit self, name: Str) -> Text {
  edit visitor = @visitors.get(name) else panic("who's {name}?")
  @state.catch_up(edit visitor)
}

fn Friends.look(self, name: Str) -> Text { @state.look(@visitor(name)) }

fn Friends.notes(self, name: Str) -> Text { @state.notes(@visitor(name)) }

fn Friends.missed(edit self, name: Str) -> Text {
  view.missed(@state.hand_over_missed(@visitor(name)))
}

// ### Their mornings

// Everyone who's drawn writes the same note.
fn Friends.start_and_write(edit self, note: Message = "Be well.") {
  @act(@present()[0], :start)
  if @doorstep().phase is not :writing(_) { return }  // They all have the morning off.
  for seat in @doorstep().awaited() { @act(@doorstep().name(seat), :write(note)) }
}

fn Friends.bend(edit self, morning: Morning, gap: Gap) {
  @act(@doorstep().name(morning.turn), :bend(gap.first, gap.second))
}

fn Friends.join_loops(edit self, morning: Morning) {
  @bend(morning, puzzle.gap_that_changes_loops(morning.kolam, -1))
}

fn Friends.make_one_line(edit self) {
  while @doorstep().morning() is some(morning) { @join_loops(morning) }
}

// Plays the rest of a morning's turns on one gap, which strands every note.
pub fn Friends.dawdle(edit self) {
  while @doorstep().morning() is some(morning) { @bend(morning, morning.kolam.gaps()[0]) }
}

fn Friends.finish_guessing(edit self) {
  for name in @present() { @act(name, :finish_guessing) }
}

fn Friends.play_morning(edit self) {
  @start_and_write()
  @make_one_line()
  @finish_guessing()
}

// ### Their secrets

fn Friends.secrets(self) -> doorstep.Secrets { doorstep.secrets_of(@doorstep()) }

// Between mornings, seals a note as if it had been stranded.
fn Friends.strand(edit self, writer: Str, friend: Str, text: Message) {
  var secrets = @secrets()
  secrets.post.sealed.push(Note {
    sender: :seated(@visitor(writer).seat),
    friend: @visitor(friend).seat,
    text,
    ant: Arc { dot: Dot { row: 0, column: 0 }, corner: :north_east },
  })

  plant(edit @state, @visitor(writer), secrets)
}

fn Friends.discard_sealed_notes(edit self) {
  var secrets = @secrets()
  secrets.post.sealed = []
  plant(edit @state, @visitor("Mina"), secrets)
}

// The number under which a note was read out.
fn Friends.number_of(self, text: Str) -> Int {
  at = @secrets().delivered.find_where(note => note.text == text) else panic("it wasn't delivered")
  at + 1
}

// ## The street

test "a full street sweeps an unplayed doorstep after a day, and a played one after a year" {
  var friends = Friends(3)
  friends.act("Mina", :start)
  mina = friends.visitor("Mina")
  edit state = friends.state
  idler = state.open_doorstep("Idler", "key", now + 1h)
  expect state.open_doorstep("Zoe", "key", now + 24h, room: 2) fails :street_full
  zoe = state.open_doorstep("Zoe", "key", now + 26h, room: 2)
  expect state.has_news_for(idler) and state.news.count_under(idler.code) == 0
  expect state.look(idler) fails :swept

  _ = state.act(zoe, :say("still here"), now + 24h * 365)
  expect state.open_doorstep("Anu", "key", now + 24h * 365, room: 2) fails :street_full
  _ = state.open_doorstep("Anu", "key", now + 24h * 365 + 1s, room: 3)
  expect state.look(mina) succeeds
  _ = state.open_doorstep("Ben", "key", now + 24h * 365 + 1s, room: 3)
  expect state.look(mina) fails :swept
}

test "a connection whose seat was taken over can't see or do anything more" {
  var state = State {}
  var first = state.open_doorstep("Mina", "key", now)
  second = state.come_back(first.code, "key", now)
  expect state.look(first) fails :seat_taken_over
  expect state.keepsakes(first) fails :seat_taken_over
  expect state.catch_up(edit first) fails :seat_taken_over
  expect state.act(first, :say("boo"), now) fails :seat_taken_over
  expect state.keepsakes(second) == []
}

test "the secret draw can't be told from what the players did" {
  var drawn = Set<Seat>()
  for _ in 0..30 {
    var friends = Friends(3)
    friends.act("Mina", :start)
    drawn.add(friends.doorstep().post.errand_of(0) else panic("she has a friend"))
  }

  expect drawn == Set.of([1, 2])
}

test "a stranger who tries codes all year is unlikely to get onto any doorstep of a full street" {
  var state = State {}
  codes = List.filled_by(100, _ => state.open_doorstep("Mina", "key", now).code)
  letters = Set.of(codes.join("").bytes).size
  tries_in_a_year = 100_000.0 * 86_400.0 * 365.0
  expect tries_in_a_year * 10_000.0 / F64(letters).powi(codes[0].size) < 0.01
}

// ## A returning player's two minutes

test "players who return after a restart have two minutes to guess, and the others are skipped" {
  var friends = Friends(4)
  friends.start_and_write()
  friends.make_one_line()
  friends.act("Mina", :finish_guessing)
  friends.restart()
  friends.now += 130s
  _ = friends.come_back("Mina")
  if each(false, true) {
    friends.act("Mina", :skip)
    expect friends.hear("Mina").contains("We go on without Ravi, Tom and Zoe")
    return
  }

  others = doorstep.names[1..4]
  for name in others { _ = friends.come_back(name) }
  expect friends.act("Mina", :skip) fails :too_soon(120)
  notes = friends.secrets().delivered
  at = notes.find_where(note => not note.is_by(1)) else panic("Ravi wrote only one")
  friends.act("Ravi", :guess(at + 1, friends.doorstep().name_of(notes[at].sender)))
  for name in others { friends.act(name, :finish_guessing) }
  expect friends.hear("Mina").contains("Guessed by Ravi.")
}

test "a return from a silent connection gives two minutes, once, and once more after a restart" {
  var friends = Friends(4)
  friends.start_and_write()
  while friends.doorstep().morning() is some(morning) and morning.turn != 2 {
    friends.join_loops(morning)
  }

  friends.now += 130s
  _ = friends.come_back("Tom")
  expect friends.act("Mina", :skip) fails :too_soon(120)

  friends.now += 100s
  is_restarted = each(false, true)
  if is_restarted {
    friends.restart()
    _ = friends.come_back("Mina")
  }

  _ = friends.come_back("Tom")
  friends.act("Tom", :wake)
  left = if is_restarted { 120 } else { 20 }
  expect friends.act("Mina", :skip) fails Refusal.too_soon(left)
  friends.now += 1s * left
  friends.act("Mina", :skip)
  expect friends.hear("Mina").contains("We go on without Tom")
}

// A plain record of when each player's two minutes began, by the rules in NOTES.md.
type Timekeeper {
  began: List<Moment> = List.filled(4, now),
  has_arrived: Set<Seat> = Set(),  // since both the last move and the last restart
}

fn Timekeeper.arrive(edit self, seat: Seat, at: Moment) {
  @began[seat] = at
  @has_arrived.add(seat)
}

// All that a move can change, as the players see it.
fn progress(doorstep: Doorstep) -> Text {
  unwritten = doorstep.seats().count(seat => doorstep.post.errand_of(seat) is not none)
  match doorstep.phase {
    :gathering => "gathering"
    :writing(_) => "writing {unwritten}"
    :bending(morning) => "bending {unwritten} {morning.turn} {morning.turns_left}"
    :guessing(round) => "guessing {round.finished.size}"
  }
}

// Tries a skip on a copy of the doorstep.
fn Timekeeper.check_skip(self, take friends: Friends, skipper: Seat) {
  before = friends.doorstep()
  others = before.awaited().filter(seat => seat != skipper)
  left = others.map(seat => 120 - (friends.now - @began[seat]).seconds()).min() else return
  if left > 0 {
    expect friends.act(before.name(skipper), :skip) fails Refusal.too_soon(left)
    return
  }

  friends.act(before.name(skipper), :skip)
  for seat in others {
    expect friends.doorstep().players[seat].is_here == (friends.now - @began[seat] < 2m)
  }
}

test "however players return, each has just the time that they're due before a skip" (seed: u32) {
  set_time_limit(120s)
  var rng = random.new(seed), friends = Friends(4), keeper = Timekeeper {}
  var connected = Set.of(friends.doorstep().seats())
  friends.act("Mina", :start)
  for serial in 0..80 {
    // Often no time passes, so that a return and a move can come at the same moment.
    if rng.chance(0.5) { friends.now += 1s * rng.below(100) }
    if rng.chance(0.05) {
      friends.restart()
      connected = Set()
      keeper.has_arrived = Set()
    }

    before = friends.doorstep()
    (seat, command) = doorstep.pick_move(before, serial, edit rng)
    (name, is_away) = (before.name(seat), not before.players[seat].is_here)
    if connected.add(seat) or rng.chance(0.4) {
      _ = friends.come_back(name)
      if is_away or not keeper.has_arrived.has(seat) { keeper.arrive(seat, friends.now) }
    } else {
      var draft = copy friends
      draft.act(name, command) catch _ { continue }
      friends = draft
      if is_away and command is not :leave { keeper.arrive(seat, friends.now) }
    }

    after = friends.doorstep()
    if progress(after) != progress(before)
        and not (before.is_abandoned() and after.is_abandoned()) {
      keeper = Timekeeper { began: List.filled(4, friends.now) }
    }

    for skipper in connected { keeper.check_skip(copy friends, skipper) }
  }
}

// ## Those who haven't returned since a restart

test "after a restart, a morning is played by just those who have returned" {
  stop_count = each(8, 7)
  var friends = Friends(stop_count)
  friends.play_morning()
  if stop_count == 7 { friends.join("Lee") }
  friends.restart()
  _ = friends.come_back("Mina")
  expect friends.hear("Mina").count("(away)") == 7 and friends.look("Mina").count("(away)") == 7
  expect friends.act("Mina", :start) fails :too_few_players

  trio = doorstep.names[..3]
  for name in trio[1..] { _ = friends.come_back(name) }
  friends.act("Mina", :start)
  for name in trio {
    expect trio.any(
      other => other != name and friends.look(name).starts_with("Your secret friend is {other},")
    )
    friends.act(name, :write("Be well."))
  }

  pattern = friends.look("Mina")
  expect pattern.contains("with 6 turns until dawn") and pattern.count("'s Gate: ") == stop_count
  expect pattern.count("(away)") == stop_count - 3
  _ = friends.come_back("Zoe")
  expect friends.act("Zoe", :write("Me too.")) fails :nothing_to_write
}

test "a newcomer who's the first to come after a restart sees everyone else away" {
  var friends = Friends(4)
  friends.restart()
  friends.join("Asha")
  expect friends.hear("Asha").count("(away)") == 4 and friends.look("Asha").contains("\n  Asha\n")
}

test "a morning waits for one who hasn't returned since a restart, but only until it's over" {
  var friends = Friends(4)
  friends.start_and_write()
  friends.make_one_line()
  friends.act("Zoe", :finish_guessing)
  friends.restart()
  for name in doorstep.names[..2] {
    _ = friends.come_back(name)
    friends.act(name, :finish_guessing)
  }

  expect friends.look("Mina").ends_with("Still guessing: Tom.")
  _ = friends.come_back("Tom")
  friends.act("Tom", :finish_guessing)
  expect friends.hear("Mina").contains("\n  Zoe (away), who misses")
  friends.act("Mina", :start)
  expect friends.doorstep().awaited() == [0, 1, 2]
}

type AfterRestart = stays_away | comes_back | comes_back_and_quits | is_freed

test "a request stands until its asker returns from a restart and leaves, or loses their seat" {
  var friends = Friends(5)
  friends.act("Zoe", :leave)
  friends.act("Anu", :free("Zoe"))
  for _ in 0..2 {
    friends.restart()
    for name in doorstep.names[..2] { _ = friends.come_back(name) }
  }

  anu = each(AfterRestart.all)
  if anu is :comes_back | :comes_back_and_quits { _ = friends.come_back("Anu") }
  if anu is :comes_back_and_quits { friends.act("Anu", :leave) }
  if anu is :is_freed {
    for asker in ["Mina", "Ravi"] { friends.act(asker, :free("Anu")) }
  }

  friends.act("Mina", :free("Zoe"))
  expect friends.doorstep().free_seats.has(3) == (anu is :stays_away | :comes_back)
}
