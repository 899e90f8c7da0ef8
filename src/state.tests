// The helpers here also serve the tests of state's parts, and src/privacy.tests.
import ./grid { Arc, Dot, Gap }
import ./morning { Morning }
import ./post { Note }
import ./puzzle
import ./words { Message }

const now = Moment.epoch()

pub fn empty_state() -> State { State {} }

pub fn doorstep_of(state: State, visitor: Visitor) -> Doorstep { state.house_of(visitor).doorstep }

pub fn plant(edit state: State, visitor: Visitor, secrets: doorstep.Secrets) {
  var house = state.house_of(visitor)
  doorstep.plant(edit house.doorstep, secrets)
  state.houses.put(visitor.code, house)
}

// ## Friends on a doorstep

// A doorstep whose players are known by their names. A player's first key is their name.
pub type Friends {
  pub state: State,
  code: Text,
  pub visitors: Map<Text, Visitor>,
  now: Moment = now,
}

// Everyone has joined and named a place.
pub fn Friends.new(count: Int) -> Friends {
  var state = State {}
  mina = state.open_doorstep("Mina", "Mina", now)
  var friends = Friends { state, code: mina.code, visitors: Map.of_pairs([("Mina", mina)]) }
  for name in doorstep.names[1..count] { friends.join(name, name) }
  for name in doorstep.names[..count] { friends.act(name, :name_place("{name}'s Gate")) }
  friends
}

fn Friends.visitor(self, name: Str) -> Visitor { @visitors.get(name) else panic("who's {name}?") }

fn Friends.doorstep(self) -> Doorstep { @state.houses.get(@code)?.doorstep else panic("swept") }

fn Friends.join(edit self, name: Name, key: Str = "a new key", replacing: Str? = none) {
  @visitors[name] = @state.join(@code, name, key, @now, replacing)
}

pub fn Friends.act(edit self, name: Str, command: Command) {
  _ = @state.act(@visitor(name), command, @now)
}

// The player uses their first key. Returns what they're shown of the notes that they missed.
fn Friends.come_back(edit self, name: Name) -> Text {
  @visitors[name] = @state.come_back(@code, name, @now)
  @missed(name)
}

// Forgets what a restart would.
fn Friends.restart(edit self) { @state.visited.remove(@code) }

fn Friends.all_leave(edit self) {
  for name in @present() { @act(name, :leave) }
}

// The player quits, and Mina and Ravi free their seat.
fn Friends.free(edit self, name: Name) {
  @act(name, :leave)
  for asker in ["Mina", "Ravi"] { @act(asker, :free(name)) }
}

fn Friends.present(self) -> List<Name> { @doorstep().present().map(seat => @doorstep().name(seat)) }

// ### What they're shown

fn Friends.hear(edit self, name: Str) -> Text {
  edit visitor = @visitors.get(name) else panic("who's {name}?")
  @state.catch_up(edit visitor)
}

fn Friends.look(self, name: Str) -> Text { @state.look(@visitor(name)) }

fn Friends.notes(self, name: Str) -> Text { @state.notes(@visitor(name)) }

fn Friends.missed(edit self, name: Str) -> Text {
  view.missed(@state.hand_over_missed(@visitor(name)))
}

// ### Their mornings

// Everyone who's drawn writes the same note.
fn Friends.start_and_write(edit self, note: Message = "Be well.") {
  @act(@present()[0], :start)
  if @doorstep().phase is not :writing(_) { return }  // They all have the morning off.
  for seat in @doorstep().awaited() { @act(@doorstep().name(seat), :write(note)) }
}

fn Friends.bend(edit self, morning: Morning, gap: Gap) {
  @act(@doorstep().name(morning.turn), :bend(gap.first, gap.second))
}

fn Friends.join_loops(edit self, morning: Morning) {
  @bend(morning, puzzle.gap_that_changes_loops(morning.kolam, -1))
}

fn Friends.make_one_line(edit self) {
  while @doorstep().morning() is some(morning) { @join_loops(morning) }
}

// Plays the rest of a morning's turns on one gap, which strands every note.
pub fn Friends.dawdle(edit self) {
  while @doorstep().morning() is some(morning) { @bend(morning, morning.kolam.gaps()[0]) }
}

fn Friends.finish_guessing(edit self) {
  for name in @present() { @act(name, :finish_guessing) }
}

fn Friends.play_morning(edit self) {
  @start_and_write()
  @make_one_line()
  @finish_guessing()
}

// ### Their secrets

fn Friends.secrets(self) -> doorstep.Secrets { doorstep.secrets_of(@doorstep()) }

// Between mornings, seals a note as if it had been stranded.
fn Friends.strand(edit self, writer: Str, friend: Str, text: Message) {
  var secrets = @secrets()
  secrets.post.sealed.push(Note {
    sender: :seated(@visitor(writer).seat),
    friend: @visitor(friend).seat,
    text,
    ant: Arc { dot: Dot { row: 0, column: 0 }, corner: :north_east },
  })

  plant(edit @state, @visitor(writer), secrets)
}

fn Friends.discard_sealed_notes(edit self) {
  var secrets = @secrets()
  secrets.post.sealed = []
  plant(edit @state, @visitor("Mina"), secrets)
}

// The number under which a note was read out.
fn Friends.number_of(self, text: Str) -> Int {
  at = @secrets().delivered.find_where(note => note.text == text) else panic("it wasn't delivered")
  at + 1
}

// ## The street

test "a full street sweeps an unplayed doorstep after a day, and a played one after a year" {
  var friends = Friends(3)
  friends.act("Mina", :start)
  mina = friends.visitor("Mina")
  edit state = friends.state
  idler = state.open_doorstep("Idler", "key", now + 1h)
  expect state.open_doorstep("Zoe", "key", now + 24h, room: 2) fails :street_full
  zoe = state.open_doorstep("Zoe", "key", now + 26h, room: 2)
  expect state.has_news_for(idler) and state.news.count_under(idler.code) == 0
  expect state.look(idler) fails :swept

  _ = state.act(zoe, :say("still here"), now + 24h * 365)
  expect state.open_doorstep("Anu", "key", now + 24h * 365, room: 2) fails :street_full
  _ = state.open_doorstep("Anu", "key", now + 24h * 365 + 1s, room: 3)
  expect state.look(mina) succeeds
  _ = state.open_doorstep("Ben", "key", now + 24h * 365 + 1s, room: 3)
  expect state.look(mina) fails :swept
}

test "the secret draw can't be told from what the players did" {
  var drawn = Set<Seat>()
  for _ in 0..30 {
    var friends = Friends(3)
    friends.act("Mina", :start)
    drawn.add(friends.doorstep().post.errand_of(0) else panic("she has a friend"))
  }

  expect drawn == Set.of([1, 2])
}

test "a stranger who tries codes all year is unlikely to get onto any doorstep of a full street" {
  var state = State {}
  codes = List.filled_by(100, _ => state.open_doorstep("Mina", "key", now).code)
  letters = Set.of(codes.join("").bytes).size
  tries_in_a_year = 100_000.0 * 86_400.0 * 365.0
  expect tries_in_a_year * 10_000.0 / F64(letters).powi(codes[0].size) < 0.01
}
