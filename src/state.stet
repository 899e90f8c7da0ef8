// What's saved, which is every doorstep on the street, and how a visitor's command changes it.
part news, tins, joining, visits, keeping, proofs/state

import random
import sha256
import server/saved_state
import server/store
import ./announcer { News }
import ./doorstep { Command, Doorstep, Event }
import ./guessing { Answer }
import ./post { copies, Note }
import ./refusal { Refusal }
import ./seat { max_players, Seat }
import ./view { Keepsake, ReturnedNote }
import ./words { Name }

const max_doorsteps = 10_000
const code_size = 14
const code_letters = "abcdefghjkmnpqrstuvwxyz"  // without i, l and o, which are easily misread

// Only the hash of a seat's key is saved, and a free seat has none. Each connection that uses the
// key begins a new visit, which ends the one before.
data Latch { key_hash: [u8; 32]?, visit: Int = 0 }

data House {
  doorstep: Doorstep,
  latches: List<Latch> = [],  // one for each seat
  news_count: Int = 0,        // how much has ever been announced, and so the next news's number
  last_used: Moment,
}

// Houses once recorded who was away at dawn, when that decided who had missed a note. Old data
// still has the field, and can only be read while it's listed here.
House is store.Row { removed = ["missed_dawn"] }

// A doorstep is kept for at least this long. After that, it's swept only if the street is full.
fn House.kept_until(self) -> Moment {
  @last_used + if @doorstep.mornings == 0 { 24h } else { 24h * 365 }
}

data HouseIndexes { kept_until: store.Index<Moment> }

HouseIndexes is store.Indexes<Text, House> {
  fn add_keys(edit self, _code: Text, house: House) { @kept_until.add(house.kept_until()) }
}

pub type State {
  houses: store.Table<Text, House, store.InMemory, HouseIndexes> =
    store.Table(max_rows: max_doorsteps),
  news: store.Table<(Text, Int), News> = store.Table(),

  // A seat's tin is its keepsakes, which are the notes that it received, and its returned notes.
  keepsakes: store.Table<(Text, Int), List<Keepsake>> = store.Table(),

  // If these shared the keepsakes' hundred places, the gaps that they left would tell the seat's
  // next holder of them.
  returned: store.Table<(Text, Int), List<ReturnedNote>> = store.Table(),

  // A copy of each note that a seat's player has missed, from when its sender is named until
  // they're shown it.
  missed: store.Table<(Text, Int), List<Keepsake>> = store.Table(),

  // The seats of each doorstep that have been connected to since the server started.
  visited: store.Table<Text, Set<Seat>, store.Unsaved> = store.Table(),
}

pub State is store.Tables { keepsakes as "tins" }

pub State is saved_state.Stored {
  // This is proved of every change that the server can make, and costs nothing as it runs.
  fn rules(before: State, after: State, edit tx: saved_state.Tx) {
    if not tx.skips_proof {
      proved require every code: Text { keeps_notes(before, after, code, tx.now) }
      proved require every code: Text { keeps_keys(before, after, code) }
      proved require every code: Text { keeps_missed(before, after, code) }
    }
  }
}

pub const database = saved_state.Database<State>.new()

// ## The street

spec fn possible_codes(size: Int) -> Int {
  if size <= 0 { 1 } else { code_letters.size * possible_codes(size - 1) }
}

// A doorstep's code is its invitation, so it mustn't be guessable.
fn State.unused_code(self) -> Text {
  claim @houses.row(result) is none

  // On a full street, a year of 100,000 tries a second has under one chance in 100 of getting in.
  claim possible_codes(result.size) > 100 * max_doorsteps * 100_000 * 86_400 * 365

  loop {
    var code = ""
    for _ in 0..code_size { code.push(code_letters[Random.below(code_letters.size)]) }
    if not @houses.has(code) { return code }
  }
}

fn State.sweep_one(edit self, now: Moment) {
  claim if succeeds {
    every code: Text {
      is_swept(old self, self, code, now) or is_untouched(old self, self, code)
    }
  }

  [code] = @houses.all_by(it => it.kept_until).before(now).limit(1).keys()[..]
    else fail Refusal.street_full
  @houses.remove(code)
  @visited.remove(code)
  for key in @news.all().under(code).keys() { @news.remove(key) }
  for seat in 0..max_players {
    @keepsakes.remove((code, seat))
    @missed.remove((code, seat))
    @returned.remove((code, seat))
  }
}

pub fn State.open_doorstep(
  edit self,
  name: Name,
  key: Str,
  now: Moment,
  room: Int = max_doorsteps,
) -> Visitor {
  code = @unused_code()
  if @houses.size() >= room { @sweep_one(now) }
  @houses.insert(code, House { doorstep: Doorstep(), last_used: now })
  @join(code, name, key, now)
}

// ## Playing

// Returns the reply that only this visitor gets.
pub fn State.act(edit self, visitor: Visitor, command: Command, now: Moment) -> Text {
  claim if succeeds and command is :write(text) {
    is_saved(old self, self, visitor.code, visitor.seat, text)
  }

  claim if succeeds {
    every each: Text { keeps_notes(old self, self, each, now) }
  }

  claim if succeeds {
    every each: Text { keeps_missed(old self, self, each) }
  }

  house = @house_of(visitor)

  // A skipped player who wakes was connected all along, and has heard their notes read aloud.
  wakes = house.doorstep.wakes(visitor.seat, command)
  @apply(visitor.code, house, visitor.seat, command, now)
  if wakes { @missed.remove((visitor.code, visitor.seat)) }

  // `house_of` would refuse a visitor who has just freed their own seat.
  saved = @houses.get(visitor.code) else panic("it has just been saved")
  view.acknowledge(saved.doorstep, visitor.seat, command)
}

fn State.apply(edit self, code: Str, take house: House, seat: Seat, command: Command, now: Moment) {
  proved require @houses.row(code) is some(saved) and identical(saved.doorstep, house.doorstep)
  claim if succeeds {
    every each: Text { keeps_notes(old self, self, each, now) }
  }

  claim if succeeds and command is not :free(_) { replaces_only(old self, self, code, none) }

  claim if succeeds {
    every each: Seat { sets_aside_missed(old self, self, code, each) }
  }

  claim if succeeds and command is :write(text) { is_saved(old self, self, code, seat, text) }
  claim if succeeds and command is :start { leaves_out_unvisited(old self, self, code, seat) }
  claim if succeeds {
    every other: Text { other == code or is_untouched(old self, self, other) }
  }

  claim if succeeds {
    @houses.row(code) is some(saved)
      and locks_free_seats(old house, saved)
      and every free in saved.doorstep.free_seats { @returned_to(code, free) == [] }
  }

  // Each command has a fresh seed, so nothing that players have seen predicts a secret draw.
  var rng = random.new(Random.bytes(8).load_le64(0))
  unvisited = @unvisited(code, house.doorstep)
  events = house.doorstep.act(seat, command, now, unvisited, edit rng)
  @lock_free_seats(code, edit house)
  @save(code, house, events, now)
}

pub fn State.look(self, visitor: Visitor) -> Text { @look_at(@house_of(visitor).doorstep, visitor) }

fn State.look_at(self, take doorstep: Doorstep, visitor: Visitor) -> Text {
  unvisited = @unvisited(visitor.code, doorstep)
  view.look(doorstep.as_it_stands(unvisited), visitor.seat)
}
