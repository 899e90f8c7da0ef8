// What's saved: every doorstep on the street, and what has lately been announced on it.
import random
import sha256
import server/saved_state
import server/store
import ./announcer { News }
import ./doorstep { Command, Doorstep, Event }
import ./guessing { Answer }
import ./refusal { Refusal }
import ./seat { Seat }
import ./view { Keepsake }
import ./words { Name }

const max_doorsteps = 10_000
const code_size = 8
const code_letters = "abcdefghjkmnpqrstuvwxyz"  // without i, l and o, which are easily misread

const max_news_kept = 100  // for each doorstep
const max_keepsakes = 100  // for each player

// Only the hash of a seat's key is saved. Each connection that uses the key begins a new visit,
// which ends the one before.
data Latch { key_hash: [u8; 32], visit: Int = 0 }

data House {
  doorstep: Doorstep,
  latches: List<Latch> = [],  // one for each seat
  news_count: Int = 0,        // how much has ever been announced, and so the next news's number
}

pub type State {
  houses: store.Table<Text, House> = store.Table(max_rows: max_doorsteps),
  news: store.Table<(Text, Int), News> = store.Table(),
  tins: store.Table<(Text, Int), List<Keepsake>> = store.Table(),  // the notes that a seat received
}

pub State is store.Tables

pub State is saved_state.Stored {
  fn rules(_before: State, _after: State, edit _tx: saved_state.Tx) {}
}

pub const database = saved_state.Database<State>.new()

// A connection's right to act for one seat. Only this module can make one.
pub type Visitor {
  pub readonly code: Text,
  seat: Seat,
  visit: Int,
  news_heard: Int,
  has_looked: Bool = false,
}

// ## Arriving

// A doorstep's code is its invitation, so it mustn't be guessable.
fn State.unused_code(self) -> Text {
  loop {
    var code = ""
    for _ in 0..code_size { code.push(code_letters[Random.below(code_letters.size)]) }
    if not @houses.has(code) { return code }
  }
}

pub fn State.open_doorstep(edit self, name: Name, key: Str, now: Moment) -> Visitor {
  if @houses.size() >= max_doorsteps { fail Refusal.street_full }
  code = @unused_code()
  @houses.insert(code, House { doorstep: Doorstep() })
  @join(code, name, key, now)
}

pub fn State.join(edit self, code: Str, name: Name, key: Str, now: Moment) -> Visitor {
  var house = @houses.get(code) else fail Refusal.no_such_doorstep
  seat = house.doorstep.join(name, now)
  house.latches.push(Latch { key_hash: sha256.sha256(key) })
  @save(code, house, [:joined(seat)])
  Visitor { code, seat, visit: 0, news_heard: @news_count(code) }
}

pub fn State.come_back(edit self, code: Str, key: Str, now: Moment) -> Visitor {
  var house = @houses.get(code) else fail Refusal.no_such_doorstep
  key_hash = sha256.sha256(key)
  seat: Seat =
    house.latches.find_where(latch => latch.key_hash == key_hash) else fail Refusal.wrong_key
  house.latches[seat].visit += 1
  visit = house.latches[seat].visit
  @apply(code, house, seat, :come_back, now)
  Visitor { code, seat, visit, news_heard: @news_count(code) }
}

// ## Playing

// Everything that a visitor does or sees goes through this check.
fn State.house_of(self, visitor: Visitor) -> House {
  house = @houses.get(visitor.code) else panic("a doorstep is never removed")
  if house.latches[visitor.seat].visit != visitor.visit { fail Refusal.seat_taken_over }
  house
}

// Returns the reply that only this visitor gets.
pub fn State.act(edit self, visitor: Visitor, command: Command, now: Moment) -> Text {
  @apply(visitor.code, @house_of(visitor), visitor.seat, command, now)
  view.acknowledge(@house_of(visitor).doorstep, visitor.seat, command)
}

fn State.apply(edit self, code: Str, take house: House, seat: Seat, command: Command, now: Moment) {
  // Each command has a fresh seed, so nothing that players have seen predicts a secret draw.
  var rng = random.new(Random.bytes(8).load_le64(0))
  events = house.doorstep.act(seat, command, now, edit rng)
  @save(code, house, events)
}

pub fn State.look(self, visitor: Visitor) -> Text {
  view.look(@house_of(visitor).doorstep, visitor.seat)
}

// ## News

// The news is saved with the change that it tells of, so everyone hears it in the same order.
fn State.save(edit self, code: Str, take house: House, events: [Event]) {
  for event in events {
    @news.insert((code, house.news_count), announcer.announce(house.doorstep, event))
    @news.remove((code, house.news_count - max_news_kept))
    house.news_count += 1
    if event is :revealed(answers) { @file_keepsakes(code, house.doorstep, answers) }
  }

  @houses.put(code, house)
}

fn State.news_count(self, code: Str) -> Int {
  @houses.read(code, house => house.news_count) else panic("a doorstep is never removed")
}

pub fn State.has_news_for(self, visitor: Visitor) -> Bool {
  @news_count(visitor.code) != visitor.news_heard
}

// Returns the news that the visitor hasn't heard yet, and then how things stand if that's due.
pub fn State.catch_up(self, edit visitor: Visitor) -> Text {
  house = @house_of(visitor)
  unheard = @news.all().under(visitor.code).from((visitor.code, visitor.news_heard)).values()
  var lines = ""
  if unheard.size < house.news_count - visitor.news_heard {
    lines.add("(You fell behind, and missed some of what was said.)\n")
  }

  for news in unheard { lines.add("{news.text}\n") }
  if not visitor.has_looked or unheard.any(news => news.reprints) {
    lines.add("{view.look(house.doorstep, visitor.seat)}\n")
  }

  visitor.news_heard = house.news_count
  visitor.has_looked = true
  lines
}

// ## Keepsakes
// A note may be delivered while its friend is away, so it's kept for them.

fn State.file_keepsakes(edit self, code: Str, doorstep: Doorstep, answers: [Answer]) {
  for answer in answers {
    note = answer.note
    var tin = @tins.get((code, note.friend)) else []
    tin.push(Keepsake {
      morning: doorstep.mornings,
      sender: doorstep.name(note.sender),
      text: note.text,
    })

    @tins.put((code, note.friend), copy tin.last_items(max_keepsakes))
  }
}

pub fn State.keepsakes(self, visitor: Visitor) -> List<Keepsake> {
  _ = @house_of(visitor)
  @tins.get((visitor.code, visitor.seat)) else []
}
