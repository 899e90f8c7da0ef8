import ./grid { Arc, Dot, Gap }
import ./morning { Morning }
import ./post { Note }
import ./puzzle
import ./words { Message }

const now = Moment.epoch()

pub fn empty_state() -> State { State {} }

pub fn doorstep_of(state: State, visitor: Visitor) -> Doorstep { state.house_of(visitor).doorstep }

pub fn plant(edit state: State, visitor: Visitor, secrets: doorstep.Secrets) {
  var house = state.house_of(visitor)
  doorstep.plant(edit house.doorstep, secrets)
  state.houses.put(visitor.code, house)
}

// ## Friends on a doorstep

// A doorstep whose players are known by their names. A player's first key is their name.
pub type Friends {
  pub state: State,
  code: Text,
  pub visitors: Map<Text, Visitor>,
  now: Moment = now,
}

// Everyone has joined and named a place.
pub fn Friends.new(count: Int) -> Friends {
  var state = State {}
  mina = state.open_doorstep("Mina", "Mina", now)
  var friends = Friends { state, code: mina.code, visitors: Map.of_pairs([("Mina", mina)]) }
  for name in doorstep.names[1..count] { friends.join(name, name) }
  for name in doorstep.names[..count] { friends.act(name, :name_place("{name}'s Gate")) }
  friends
}

fn Friends.visitor(self, name: Str) -> Visitor { @visitors.get(name) else panic("who's {name}?") }

fn Friends.doorstep(self) -> Doorstep { @state.houses.get(@code)?.doorstep else panic("swept") }

fn Friends.join(edit self, name: Name, key: Str = "a new key", replacing: Str? = none) {
  @visitors[name] = @state.join(@code, name, key, @now, replacing)
}

pub fn Friends.act(edit self, name: Str, command: Command) {
  _ = @state.act(@visitor(name), command, @now)
}

// The player uses their first key. Returns what they're shown of the notes that they missed.
fn Friends.come_back(edit self, name: Name) -> Text {
  @visitors[name] = @state.come_back(@code, name, @now)
  @missed(name)
}

// Forgets what a restart would.
fn Friends.restart(edit self) { @state.visited.remove(@code) }

fn Friends.all_leave(edit self) {
  for name in @present() { @act(name, :leave) }
}

// The player quits, and Mina and Ravi free their seat.
fn Friends.free(edit self, name: Name) {
  @act(name, :leave)
  for asker in ["Mina", "Ravi"] { @act(asker, :free(name)) }
}

fn Friends.present(self) -> List<Name> { @doorstep().present().map(seat => @doorstep().name(seat)) }

// ### What they're shown

fn Friends.hear(edit self, name: Str) -> Text {
  edit visitor = @visitors.get(name) else panic("who's {name}?")
  @state.catch_up(edit visitor)
}

fn Friends.look(self, name: Str) -> Text { @state.look(@visitor(name)) }

fn Friends.notes(self, name: Str) -> Text { @state.notes(@visitor(name)) }

fn Friends.missed(edit self, name: Str) -> Text {
  view.missed(@state.hand_over_missed(@visitor(name)))
}

// ### Their mornings

// Everyone who's drawn writes the same note.
fn Friends.start_and_write(edit self, note: Message = "Be well.") {
  @act(@present()[0], :start)
  if @doorstep().phase is not :writing(_) { return }  // They all have the morning off.
  for seat in @doorstep().awaited() { @act(@doorstep().name(seat), :write(note)) }
}

fn Friends.bend(edit self, morning: Morning, gap: Gap) {
  @act(@doorstep().name(morning.turn), :bend(gap.first, gap.second))
}

fn Friends.join_loops(edit self, morning: Morning) {
  @bend(morning, puzzle.gap_that_changes_loops(morning.kolam, -1))
}

fn Friends.make_one_line(edit self) {
  while @doorstep().morning() is some(morning) { @join_loops(morning) }
}

// Plays the rest of a morning's turns on one gap, which strands every note.
pub fn Friends.dawdle(edit self) {
  while @doorstep().morning() is some(morning) { @bend(morning, morning.kolam.gaps()[0]) }
}

fn Friends.finish_guessing(edit self) {
  for name in @present() { @act(name, :finish_guessing) }
}

fn Friends.play_morning(edit self) {
  @start_and_write()
  @make_one_line()
  @finish_guessing()
}

// ### Their secrets

fn Friends.secrets(self) -> doorstep.Secrets { doorstep.secrets_of(@doorstep()) }

// Between mornings, seals a note as if it had been stranded.
fn Friends.strand(edit self, writer: Str, friend: Str, text: Message) {
  var secrets = @secrets()
  secrets.post.sealed.push(Note {
    sender: :seated(@visitor(writer).seat),
    friend: @visitor(friend).seat,
    text,
    ant: Arc { dot: Dot { row: 0, column: 0 }, corner: :north_east },
  })

  plant(edit @state, @visitor(writer), secrets)
}

fn Friends.discard_sealed_notes(edit self) {
  var secrets = @secrets()
  secrets.post.sealed = []
  plant(edit @state, @visitor("Mina"), secrets)
}

// The number under which a note was read out.
fn Friends.number_of(self, text: Str) -> Int {
  at = @secrets().delivered.find_where(note => note.text == text) else panic("it wasn't delivered")
  at + 1
}

// ## The street

test "a full street sweeps an unplayed doorstep after a day, and a played one after a year" {
  var friends = Friends(3)
  friends.act("Mina", :start)
  mina = friends.visitor("Mina")
  edit state = friends.state
  idler = state.open_doorstep("Idler", "key", now + 1h)
  expect state.open_doorstep("Zoe", "key", now + 24h, room: 2) fails :street_full
  zoe = state.open_doorstep("Zoe", "key", now + 26h, room: 2)
  expect state.has_news_for(idler) and state.news.count_under(idler.code) == 0
  expect state.look(idler) fails :swept

  _ = state.act(zoe, :say("still here"), now + 24h * 365)
  expect state.open_doorstep("Anu", "key", now + 24h * 365, room: 2) fails :street_full
  _ = state.open_doorstep("Anu", "key", now + 24h * 365 + 1s, room: 3)
  expect state.look(mina) succeeds
  _ = state.open_doorstep("Ben", "key", now + 24h * 365 + 1s, room: 3)
  expect state.look(mina) fails :swept
}

test "a connection whose seat was taken over can't see or do anything more" {
  var state = State {}
  var first = state.open_doorstep("Mina", "key", now)
  second = state.come_back(first.code, "key", now)
  expect state.look(first) fails :seat_taken_over
  expect state.keepsakes(first) fails :seat_taken_over
  expect state.catch_up(edit first) fails :seat_taken_over
  expect state.act(first, :say("boo"), now) fails :seat_taken_over
  expect state.keepsakes(second) == []
}

test "the secret draw can't be told from what the players did" {
  var drawn = Set<Seat>()
  for _ in 0..30 {
    var friends = Friends(3)
    friends.act("Mina", :start)
    drawn.add(friends.doorstep().post.errand_of(0) else panic("she has a friend"))
  }

  expect drawn == Set.of([1, 2])
}

test "a stranger who tries codes all year is unlikely to get onto any doorstep of a full street" {
  var state = State {}
  codes = List.filled_by(100, _ => state.open_doorstep("Mina", "key", now).code)
  letters = Set.of(codes.join("").bytes).size
  tries_in_a_year = 100_000.0 * 86_400.0 * 365.0
  expect tries_in_a_year * 10_000.0 / F64(letters).powi(codes[0].size) < 0.01
}

// ## Taking a seat

test "whoever takes a seat back gets its tin and its post, but is a stranger to its old notes" {
  var friends = Friends(4)
  friends.play_morning()
  tin = friends.notes("Zoe")
  friends.strand("Mina", "Zoe", "For Zoe.")
  friends.strand("Zoe", "Tom", "For Tom.")
  friends.free("Zoe")
  _ = friends.hear("Tom")
  friends.join("Zoe")
  expect friends.hear("Tom") == "Zoe is back.\n"
  expect friends.notes("Zoe") == tin and tin.count("Morning 1, from") == 1
  expect friends.look("Tom").contains("\n  Zoe, who misses Zoe's Gate\n")

  friends.start_and_write()
  expect friends.look("Zoe").count("Your ant") == 1
  friends.make_one_line()
  number = friends.number_of("For Tom.")
  expect friends.look("Zoe").contains("Note {number}, for Tom:\n    \"For Tom.\"")
  expect friends.look("Zoe").count("(yours)") == 1
  friends.act("Zoe", :guess(number, "Zoe"))
  friends.finish_guessing()
  expect friends.hear("Tom").contains("Note {number}, for Tom, was from Zoe. Guessed by Zoe.")
  expect friends.notes("Zoe").contains("Morning 2, from Mina:\n    \"For Zoe.\"")
}

test "once a seat is taken back, the old key and its connection open nothing, and the new key fits" {
  var friends = Friends(4)
  var earlier = friends.visitor("Zoe")
  friends.free("Zoe")
  friends.join("ZOE")
  expect friends.state.come_back(friends.code, "Zoe", now) fails :wrong_key
  expect friends.state.catch_up(edit earlier) fails :seat_freed("Zoe")
  expect friends.state.notes(earlier) fails :seat_freed(_)
  expect friends.state.act(earlier, :leave, now) fails :seat_freed(_)
  expect friends.join("Zoe", "a third key") fails :name_taken
  expect friends.state.come_back(friends.code, "a new key", now).seat == 3
}

test "a seat can be taken back during a morning, and its old notes give no ant to trace" {
  var friends = Friends(4)
  friends.strand("Zoe", "Tom", "For Tom.")
  friends.free("Zoe")
  friends.start_and_write()
  friends.all_leave()
  friends.join("Zoe")
  expect friends.hear("Zoe").contains("Your turn.") and not friends.look("Zoe").has('@')
  expect friends.act("Zoe", :trace) fails :no_ant
}

test "notes that were written under an old key don't count toward the new one's ten" {
  var friends = Friends(4)
  for _ in 0..10 { friends.strand("Zoe", "Tom", "For Tom.") }
  friends.free("Zoe")
  friends.join("Zoe")
  friends.act("Mina", :start)
  expect friends.look("Zoe").starts_with("Your secret friend is")
}

test "everyone has the morning off if eighty notes are riding, and those still ride" {
  var friends = Friends(4)
  riding = each(79, 80, 87)
  for _ in 0..riding { friends.strand("Zoe", "Tom", "For Tom.") }
  friends.free("Zoe")
  friends.join("Zoe")
  friends.start_and_write()
  friends.make_one_line()
  expect friends.look("Mina").count("Be well.") == if riding < 80 { 4 } else { 0 }
  expect friends.look("Mina").count("For Tom.") == riding
}

// ## Replacing a player

const returned_to_mina = "Returned unread, for Zoe:\n    \"For Zoe.\""

// Every seat is used, everyone has a note in their tin, and Zoe's seat is free. There may be a note
// riding for her from Mina, and one from her for Tom.
fn without_zoe(has_notes: Bool = true) -> Friends {
  var friends = Friends(8)
  friends.play_morning()
  if has_notes {
    friends.strand("Mina", "Zoe", "For Zoe.")
    friends.strand("Zoe", "Tom", "For Tom.")
  }

  friends.free("Zoe")
  for name in friends.present() { _ = friends.hear(name) }
  friends
}

test "a newcomer replaces a player whose seat is free, and her post goes back to its writers" {
  var friends = without_zoe()
  tin = friends.notes("Mina")
  friends.join("Asha", replacing: "Zoe")
  expect friends.hear("Tom")
    == "Asha sits down in Zoe's old seat. Any notes for Zoe go back to their writers.\n"
  expect friends.notes("Asha").starts_with("Your tin is empty")
  expect friends.notes("Mina") == "{tin}\n{returned_to_mina}"
  expect friends.act("Mina", :start) fails :places_missing
  expect friends.state.look(friends.visitor("Zoe")) fails :seat_freed("Zoe")
  expect friends.act("Mina", :free("Zoe")) fails :no_such_player

  friends.act("Asha", :name_place("Tea Stall"))
  friends.start_and_write()
  legend = friends.look("Asha")
  expect legend.lines().any(line => line.starts_with("  4  ") and line.ends_with("Tea Stall: Asha"))
  expect legend.count("Your ant") == 1 and friends.look("Mina").count("Your ant") == 1
  friends.make_one_line()
  friends.finish_guessing()
  expect friends.notes("Tom").contains("Morning 2, from Zoe:\n    \"For Tom.\"")
  for name in friends.present() {
    expect not friends.hear(name).contains("For Zoe.")
    expect friends.notes(name).contains("For Zoe.") == (name == "Mina")
  }
}

fn every_seat_is_used(free: Str) -> Text {
  """
    Every seat is used. Free now: {free}.
    If one is yours, join under that name, spelt just so.
    To replace one, and empty their tin, type: join CODE NAME replacing OLDNAME
    """
}

fn Friends.refusal_to_join(edit self, name: Name, replacing: Str? = none) -> Text {
  @join(name, replacing: replacing) catch Refusal(reason) { return reason.message() }
  "{name} got in."
}

test "a slip in a name replaces nobody, and is answered with the free seats" {
  var friends = Friends(8)
  friends.play_morning()
  freed: List<Name> = ["Tom", "Zoe"]
  tins = freed.map(name => friends.notes(name))
  for name in freed { friends.free(name) }
  _ = friends.hear("Mina")
  expect friends.refusal_to_join("Zoë") == every_seat_is_used("Tom and Zoe")
  for old_name in ["Mina", "Nobody"] {
    expect friends.refusal_to_join("Asha", old_name) == every_seat_is_used("Tom and Zoe")
  }

  expect friends.hear("Mina") == ""

  friends.join("zoe")
  friends.join("Tom")
  expect friends.hear("Mina") == "Zoe is back.\nTom is back.\n"
  expect [friends.notes("Tom"), friends.notes("zoe")] == tins[..]
  expect tins.all(tin => tin.starts_with("Morning 1, from"))
}

test "İpek doesn't replace herself by joining as ipek" {
  var friends = Friends(7)
  friends.join("İpek")
  friends.act("İpek", :name_place("Ferry Steps"))
  friends.play_morning()
  tin = friends.notes("İpek")
  friends.free("İpek")
  _ = friends.hear("Mina")
  expect friends.refusal_to_join("ipek") == every_seat_is_used("İpek")
  friends.join("İpek")
  expect friends.hear("Mina") == "İpek is back.\n"
  expect friends.notes("İpek") == tin and tin.starts_with("Morning 1, from")
}

test "a newcomer replaces just the player whom they name" {
  var friends = Friends(8)
  friends.play_morning()
  tin = friends.notes("Tom")
  for name in [Name("Tom"), Name("Zoe")] { friends.free(name) }
  _ = friends.hear("Mina")
  friends.join("Asha", replacing: "zoe")
  expect friends.hear("Mina")
    == "Asha sits down in Zoe's old seat. Any notes for Zoe go back to their writers.\n"
  expect friends.look("Mina").contains("Tom (seat free)")
  friends.join("Tom", replacing: "Tom")
  expect friends.hear("Mina") == "Tom is back.\n" and friends.notes("Tom") == tin
}

test "whom a join would replace is ignored unless it needs somebody's seat" {
  var friends = Friends(8)
  expect friends.join("Asha", replacing: "Zoe") fails :doorstep_full
  for name in [Name("Tom"), Name("Zoe")] { friends.free(name) }
  expect friends.join("Mina", replacing: "Zoe") fails :name_taken
  friends.join("Tom", replacing: "Zoe")
  expect friends.visitor("Tom").seat == 2 and friends.doorstep().free_seats == [3]
}

test "a returned note is destroyed with its writer's key, before or after it comes back" {
  var friends = without_zoe()
  tin = friends.notes("Mina")
  is_returned_first = each(true, false)
  if is_returned_first { friends.join("Asha", replacing: "Zoe") }
  friends.act("Mina", :free("Mina"))
  friends.join("Mina")
  if not is_returned_first { friends.join("Asha", replacing: "Zoe") }
  expect friends.notes("Mina") == tin and friends.state.returned.size() == 0
  expect friends.secrets().post.sealed.map(note => note.text) == ["For Tom."]
}

test "a returned note pushes nothing out of a full tin, and isn't pushed out" {
  var friends = without_zoe()
  for i in 0..100 { friends.strand("Tom", "Mina", "Before {i}.") }
  friends.join("Asha", replacing: "Zoe")
  friends.act("Asha", :leave)
  friends.play_morning()
  notes = friends.notes("Mina")
  expect notes.count("Morning 2, from") == 100 and notes.ends_with(returned_to_mina)

  friends.strand("Mina", "Tom", "For Tom.")
  friends.free("Tom")
  friends.join("Cleo", replacing: "Tom")
  expect friends.notes("Mina") == "{notes}\nReturned unread, for Tom:\n    \"For Tom.\""
}

test "free seats are given out between mornings, and listed in the order that they were freed" {
  var friends = Friends(8)
  for name in [Name("Tom"), Name("Zoe")] { friends.act(name, :free(name)) }
  friends.join("Tom")
  friends.act("Tom", :free("Tom"))
  friends.start_and_write()
  replacing = each<Str?>(none, "Zoe")
  expect friends.join("Asha", replacing: replacing) fails :morning_under_way
  friends.make_one_line()
  expect friends.join("Asha", replacing: replacing) fails :morning_under_way
  friends.finish_guessing()
  expect friends.refusal_to_join("Asha") == every_seat_is_used("Zoe and Tom")
  friends.join("Asha", replacing: "Zoe")
  friends.join("Cleo", replacing: "Tom")
  expect friends.join("Dev") fails :doorstep_full
  expect friends.doorstep().names()[..5] == ["Mina", "Ravi", "Cleo", "Asha", "Anu"]
}

test "a newcomer gets an unused seat before a free one" {
  count = each(4, 7)
  var friends = Friends(count)
  friends.act("Zoe", :free("Zoe"))
  if each(false, true) { friends.start_and_write() }
  friends.join("Asha", replacing: each<Str?>(none, "Zoe", "Nobody"))
  expect friends.visitor("Asha").seat == count and friends.doorstep().free_seats == [3]
}

test "everyone is sent the same about a replacement, whether or not any note was riding" {
  var with_notes = without_zoe(), with_none = copy with_notes
  with_none.discard_sealed_notes()
  with_notes.join("Asha", replacing: "Zoe")
  with_none.join("Asha", replacing: "Zoe")
  for name in with_notes.present() {
    expect with_notes.hear(name) == with_none.hear(name)
    expect with_notes.look(name) == with_none.look(name)
    expect (with_notes.notes(name) == with_none.notes(name)) == (name != "Mina")
  }
}

test "a replaced player's note is guessed and named as hers, and not as her seat's" {
  var friends = without_zoe()
  friends.join("Asha", replacing: "Zoe")
  friends.act("Asha", :name_place("Tea Stall"))
  friends.start_and_write()
  friends.make_one_line()
  number = friends.number_of("For Tom.")
  friends.act("Tom", :guess(number, "zoe"))
  friends.act(each("Ravi", "Asha"), :guess(number, "Asha"))
  expect friends.look("Tom").contains("Note {number}, for Tom (you guessed Zoe):")
  friends.finish_guessing()
  for name in friends.present() {
    expect friends.hear(name).contains("Note {number}, for Tom, was from Zoe. Guessed by Tom.")
  }
}

test "a replaced player who joins again in another seat doesn't get her old notes back" {
  var friends = without_zoe()
  friends.free("Lee")
  friends.join("Asha", replacing: "Zoe")
  friends.join("Zoe", replacing: "Lee")
  for name in ["Asha", "Zoe"] { friends.act(name, :name_place("Tea Stall")) }
  friends.start_and_write()
  expect friends.look("Zoe").count("Your ant") == 1
  friends.make_one_line()
  number = friends.number_of("For Tom.")
  friends.act("Tom", :guess(number, "Zoe"))
  friends.finish_guessing()
  expect friends.hear("Tom").contains("Note {number}, for Tom, was from Zoe. Guessed by Tom.")
}

test "a replaced name can be guessed even if it had no note riding" {
  var friends = without_zoe(has_notes: false)
  friends.join("Asha", replacing: "Zoe")
  friends.act("Asha", :name_place("Tea Stall"))
  friends.start_and_write()
  friends.make_one_line()
  for name in friends.present() {
    if friends.secrets().delivered[0].is_by(friends.visitor(name).seat) {
      expect friends.act(name, :guess(1, "Zoe")) fails :own_note
    } else {
      expect friends.act(name, :guess(1, "Zoe")) succeeds
    }
  }
}

test "the last fifty replaced names can be guessed, however often each was replaced" {
  var friends = without_zoe()
  guests = List.filled_by(50, i => Name("Guest{i}"))
  for name in guests + [guests[48], guests[49]] {
    friends.join(name, replacing: friends.doorstep().name(3))
    friends.act(name, :free(name))
  }

  friends.join("Asha", replacing: guests[49])
  expect friends.act("Mina", :guess(1, "Zoe")) fails :no_such_player
  for name in guests {
    expect friends.act("Mina", :guess(1, name)) fails :not_guessing
  }

  friends.act("Asha", :leave)
  friends.play_morning()
  expect friends.notes("Tom").contains("from Zoe:\n    \"For Tom.\"")
}

test "a doorstep's returned notes are swept with it" {
  var friends = without_zoe()
  friends.join("Asha", replacing: "Zoe")
  _ = friends.state.open_doorstep("Dev", "key", now + 24h * 366, room: 1)
  expect friends.state.returned.size() == 0 and not friends.state.visited.has(friends.code)
}

// ## A returning player's two minutes

test "players who return after a restart have two minutes to guess, and the others are skipped" {
  var friends = Friends(4)
  friends.start_and_write()
  friends.make_one_line()
  friends.act("Mina", :finish_guessing)
  friends.restart()
  friends.now += 130s
  _ = friends.come_back("Mina")
  if each(false, true) {
    friends.act("Mina", :skip)
    expect friends.hear("Mina").contains("We go on without Ravi, Tom and Zoe")
    return
  }

  others = doorstep.names[1..4]
  for name in others { _ = friends.come_back(name) }
  expect friends.act("Mina", :skip) fails :too_soon(120)
  notes = friends.secrets().delivered
  at = notes.find_where(note => not note.is_by(1)) else panic("Ravi wrote only one")
  friends.act("Ravi", :guess(at + 1, friends.doorstep().name_of(notes[at].sender)))
  for name in others { friends.act(name, :finish_guessing) }
  expect friends.hear("Mina").contains("Guessed by Ravi.")
}

test "a return from a silent connection gives two minutes, once, and once more after a restart" {
  var friends = Friends(4)
  friends.start_and_write()
  while friends.doorstep().morning() is some(morning) and morning.turn != 2 {
    friends.join_loops(morning)
  }

  friends.now += 130s
  _ = friends.come_back("Tom")
  expect friends.act("Mina", :skip) fails :too_soon(120)

  friends.now += 100s
  is_restarted = each(false, true)
  if is_restarted {
    friends.restart()
    _ = friends.come_back("Mina")
  }

  _ = friends.come_back("Tom")
  friends.act("Tom", :wake)
  left = if is_restarted { 120 } else { 20 }
  expect friends.act("Mina", :skip) fails Refusal.too_soon(left)
  friends.now += 1s * left
  friends.act("Mina", :skip)
  expect friends.hear("Mina").contains("We go on without Tom")
}

// A plain record of when each player's two minutes began, by the rules in NOTES.md.
type Timekeeper {
  began: List<Moment> = List.filled(4, now),
  has_arrived: Set<Seat> = Set(),  // since both the last move and the last restart
}

fn Timekeeper.arrive(edit self, seat: Seat, at: Moment) {
  @began[seat] = at
  @has_arrived.add(seat)
}

// All that a move can change, as the players see it.
fn progress(doorstep: Doorstep) -> Text {
  unwritten = doorstep.seats().count(seat => doorstep.post.errand_of(seat) is not none)
  match doorstep.phase {
    :gathering => "gathering"
    :writing(_) => "writing {unwritten}"
    :bending(morning) => "bending {unwritten} {morning.turn} {morning.turns_left}"
    :guessing(round) => "guessing {round.finished.size}"
  }
}

// Tries a skip on a copy of the doorstep.
fn Timekeeper.check_skip(self, take friends: Friends, skipper: Seat) {
  before = friends.doorstep()
  others = before.awaited().filter(seat => seat != skipper)
  left = others.map(seat => 120 - (friends.now - @began[seat]).seconds()).min() else return
  if left > 0 {
    expect friends.act(before.name(skipper), :skip) fails Refusal.too_soon(left)
    return
  }

  friends.act(before.name(skipper), :skip)
  for seat in others {
    expect friends.doorstep().players[seat].is_here == (friends.now - @began[seat] < 2m)
  }
}

test "however players return, each has just the time that they're due before a skip" (seed: u32) {
  set_time_limit(120s)
  var rng = random.new(seed), friends = Friends(4), keeper = Timekeeper {}
  var connected = Set.of(friends.doorstep().seats())
  friends.act("Mina", :start)
  for serial in 0..80 {
    // Often no time passes, so that a return and a move can come at the same moment.
    if rng.chance(0.5) { friends.now += 1s * rng.below(100) }
    if rng.chance(0.05) {
      friends.restart()
      connected = Set()
      keeper.has_arrived = Set()
    }

    before = friends.doorstep()
    (seat, command) = doorstep.pick_move(before, serial, edit rng)
    (name, is_away) = (before.name(seat), not before.players[seat].is_here)
    if connected.add(seat) or rng.chance(0.4) {
      _ = friends.come_back(name)
      if is_away or not keeper.has_arrived.has(seat) { keeper.arrive(seat, friends.now) }
    } else {
      var draft = copy friends
      draft.act(name, command) catch _ { continue }
      friends = draft
      if is_away and command is not :leave { keeper.arrive(seat, friends.now) }
    }

    after = friends.doorstep()
    if progress(after) != progress(before)
        and not (before.is_abandoned() and after.is_abandoned()) {
      keeper = Timekeeper { began: List.filled(4, friends.now) }
    }

    for skipper in connected { keeper.check_skip(copy friends, skipper) }
  }
}

// ## Those who haven't returned since a restart

test "after a restart, a morning is played by just those who have returned" {
  stop_count = each(8, 7)
  var friends = Friends(stop_count)
  friends.play_morning()
  if stop_count == 7 { friends.join("Lee") }
  friends.restart()
  _ = friends.come_back("Mina")
  expect friends.hear("Mina").count("(away)") == 7 and friends.look("Mina").count("(away)") == 7
  expect friends.act("Mina", :start) fails :too_few_players

  trio = doorstep.names[..3]
  for name in trio[1..] { _ = friends.come_back(name) }
  friends.act("Mina", :start)
  for name in trio {
    expect trio.any(
      other => other != name and friends.look(name).starts_with("Your secret friend is {other},")
    )
    friends.act(name, :write("Be well."))
  }

  pattern = friends.look("Mina")
  expect pattern.contains("with 6 turns until dawn") and pattern.count("'s Gate: ") == stop_count
  expect pattern.count("(away)") == stop_count - 3
  _ = friends.come_back("Zoe")
  expect friends.act("Zoe", :write("Me too.")) fails :nothing_to_write
}

test "a newcomer who's the first to come after a restart sees everyone else away" {
  var friends = Friends(4)
  friends.restart()
  friends.join("Asha")
  expect friends.hear("Asha").count("(away)") == 4 and friends.look("Asha").contains("\n  Asha\n")
}

test "a morning waits for one who hasn't returned since a restart, but only until it's over" {
  var friends = Friends(4)
  friends.start_and_write()
  friends.make_one_line()
  friends.act("Zoe", :finish_guessing)
  friends.restart()
  for name in doorstep.names[..2] {
    _ = friends.come_back(name)
    friends.act(name, :finish_guessing)
  }

  expect friends.look("Mina").ends_with("Still guessing: Tom.")
  _ = friends.come_back("Tom")
  friends.act("Tom", :finish_guessing)
  expect friends.hear("Mina").contains("\n  Zoe (away), who misses")
  friends.act("Mina", :start)
  expect friends.doorstep().awaited() == [0, 1, 2]
}

type AfterRestart = stays_away | comes_back | comes_back_and_quits | is_freed

test "a request stands until its asker returns from a restart and leaves, or loses their seat" {
  var friends = Friends(5)
  friends.act("Zoe", :leave)
  friends.act("Anu", :free("Zoe"))
  for _ in 0..2 {
    friends.restart()
    for name in doorstep.names[..2] { _ = friends.come_back(name) }
  }

  anu = each(AfterRestart.all)
  if anu is :comes_back | :comes_back_and_quits { _ = friends.come_back("Anu") }
  if anu is :comes_back_and_quits { friends.act("Anu", :leave) }
  if anu is :is_freed {
    for asker in ["Mina", "Ravi"] { friends.act(asker, :free("Anu")) }
  }

  friends.act("Mina", :free("Zoe"))
  expect friends.doorstep().free_seats.has(3) == (anu is :stays_away | :comes_back)
}

// ## Seats changing hands, against a plain list of notes

// Where a note should be, by the rules in NOTES.md.
type Fate = riding | delivered | returned | gone

data Tracked {
  writer: Name,
  friend: Name,
  text: Message,
  key_fits: Bool = true,
  fate: Fate = :riding,
  is_missed: Bool = false,
}

type Model { names: List<Name>, free: List<Name> = [], notes: List<Tracked> = [] }

fn Model.free_seat(edit self, name: Name) {
  @free.push(name)
  for edit note in @notes {
    if note.writer != name { continue }
    note.key_fits = false
    if note.fate is :returned { note.fate = :gone }
  }
}

fn Model.join(edit self, name: Name, replacing: Text?) -> Refusal? {
  if @free.has(name) {
    @free.retain(each => each != name)
    return none
  }

  if @names.has(name) { return :name_taken }
  if @free.is_empty() { return :doorstep_full }
  replaced = copy @free.first_where(each => replacing == each)
    else return :every_seat_used(@free.map(each => Text(each)))
  @free.retain(each => each != replaced)
  @names = @names.map(each => if each == replaced { name } else { each })
  for edit note in @notes {
    if note.friend != replaced { continue }
    if note.fate is :delivered { note.fate = :gone }
    if note.fate is :riding {
      note.fate = if note.key_fits { :returned } else { :gone }
    }
  }

  none
}

fn Model.check_tin(self, name: Name, tin: Str) {
  for note in @notes {
    heading = match note.fate {
      :delivered if note.friend == name => ", from {note.writer}"
      :returned if note.writer == name => "Returned unread, for {note.friend}"
      else => {
        expect not tin.contains(note.text)
        continue
      }
    }

    expect tin.contains("{heading}:\n    \"{note.text}\"") and tin.count(note.text) == 1
  }
}

fn Model.check_missed(edit self, name: Name, shown: Str) {
  for edit note in @notes {
    is_due = note.is_missed and note.fate is :delivered and note.friend == name
    expect shown.count(note.text) == if is_due { 1 } else { 0 }
    if is_due { note.is_missed = false }
  }
}

test "however seats change hands, each note reaches only its friend or its writer's key" (
  seed: u32,
) {
  set_time_limit(120s)
  var rng = random.new(seed), friends = Friends(8), model = Model { names: doorstep.names }
  everyone: List<Name> = doorstep.names + [Name("Asha"), Name("Cleo"), Name("Dev")]
  var old_keys = List<Text>(), keys = Map<Text, Text>()
  for name in doorstep.names { keys[name] = name }
  for serial in 0..60 {
    present = friends.present()
    player = rng.choice(present) else panic("three always stay")
    other = rng.choice(model.names) else panic("there are eight")
    match rng.below(24) {
      0..=8 if other != player => {
        friends.strand(player, other, "<{serial}>")
        model.notes.push(Tracked { writer: player, friend: other, text: "<{serial}>" })
      }
      9..=13 if present.size > 3 => {
        friends.act(player, :free(player))
        model.free_seat(player)
        old_keys.push(keys.swap_remove(player) else panic("they had a key"))
      }
      14 => {
        friends.play_morning()
        for edit note in model.notes {
          if note.fate is not :riding { continue }
          note.fate = :delivered
          note.is_missed = not present.has(note.friend)
        }
      }
      else => {
        name = rng.choice(everyone) else panic("there are names")
        replacing: Text? = match rng.below(8) {
          0 => none
          1 => other
          else => rng.choice(model.free) else other
        }

        friends.join(name, "key {serial}", replacing) catch Refusal(reason) {
          expect model.join(name, replacing) == reason
          continue
        }

        expect model.join(name, replacing) is none
        model.check_missed(name, friends.missed(name))
        keys[name] = "key {serial}"
        friends.act(name, :name_place("Home"))
      }
    }

    expect friends.doorstep().names() == model.names
    for name in friends.present() { model.check_tin(name, friends.notes(name)) }
  }

  for key in old_keys {
    expect friends.state.come_back(friends.code, key, now) fails :wrong_key
  }

  for _, key in keys {
    expect friends.state.come_back(friends.code, key, now) succeeds
  }
}
