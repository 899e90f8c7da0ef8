// The secret post: who is to write to whom, and the notes that haven't been delivered. Its fields
// are private, so the rest of the program can only learn what these methods give out.
part proofs/post

import random { Rng }
import server/store
import ./grid { Arc, Dot }
import ./kolam { Kolam }
import ./refusal { Refusal }
import ./seat { Seat }
import ./words { Message, Name }

// A player with this many notes still riding gets a morning off from writing.
pub const max_riding = 10

// With this many riding in all, everyone does, since the notes of old keys count toward nobody's
// ten.
const max_riding_in_all = 80

// Who wrote a note, or is thought to have. One who no longer holds their seat's key is only a name.
pub type Sender = seated(Seat) | former(Name)

// `names` has the name of each seat.
pub fn Sender.name_among(self, names: [Name]) -> Name {
  match self {
    :seated(seat) => names[seat]
    :former(name) => name
  }
}

pub spec fn name_in(names: [Name], sender: Sender) -> Name? {
  match sender {
    :seated(seat) => names.get(seat)
    :former(name) => name
  }
}

// `ant` is where the note's ant waits for dawn.
pub data Note { sender: Sender, friend: Seat, text: Message, ant: Arc }

pub Note is store.Row {
  version = 2

  fn upgrade(take old: NoteV1) -> Note {
    Note { sender: :seated(old.sender), friend: old.friend, text: old.text, ant: old.ant }
  }
}

data NoteV1 { sender: Seat, friend: Seat, text: Message, ant: Arc }

pub NoteV1 is store.Row

pub fn Note.is_by(self, writer: Seat) -> Bool {
  // Many claims rest on this. A note that's only signed with a name is no player's own.
  claim result == (@sender == :seated(writer))

  @sender is :seated(seat) and seat == writer
}

// How many of these have the note's sender, friend and words, wherever their ants are.
pub spec fn copies(note: Note, notes: [Note]) -> Int {
  notes.count(
    each => each.sender == note.sender and each.friend == note.friend and each.text == note.text
  )
}

// Each player's place on this morning's pattern.
pub type Stops = Map<Seat, Dot>

pub type Post {
  errands: Map<Seat, Seat> = Map(),  // the friend of each player who has yet to write
  sealed: List<Note> = [],
}
  // Nobody is asked to write to themself, and no two are asked to write to the same friend.
  claim every writer, friend in @errands { writer != friend }
  // allow(slow-guard): there are at most eight errands
  claim every writer, friend in @errands {
    every other, other_friend in @errands { other == writer or other_friend != friend }
  }

pub Post is store.Row

pub fn Post.new() -> Post { Post {} }

pub spec fn Post.riding(self) -> [Note] { @sealed }

// Whether every sealed note has an ant on this pattern, and a stop to go to.
pub fn Post.is_riding_on(self, kolam: Kolam, stops: Stops) -> Bool {
  @sealed.all(note => kolam.dots.has(note.ant.dot) and stops.has(note.friend))
}

// ## What a player may know

// The viewer has the same friend and the same notes in both, and the same players have yet to
// write. The others' friends and sealed notes may be anything at all.
pub spec fn Post.is_alike(self, other: Post, viewer: Seat) -> Bool {
  @errands.get(viewer) == other.errands.get(viewer)
    and @sealed.filter(note => note.is_by(viewer))
      == other.sealed.filter(note => note.is_by(viewer))
    and every writer: Seat { @errands.has(writer) == other.errands.has(writer) }
}

pub fn Post.errand_of(self, writer: Seat) -> Seat? { @errands.get(writer) }

pub fn Post.notes_by(self, writer: Seat) -> List<Note> {
  // **Privacy.** A player is given all of their own sealed notes, and nobody else's.
  claim every note in result { note.is_by(writer) }
  claim every note in @sealed {
    if note.is_by(writer) { result.has(note) }
  }

  @sealed.filter(note => note.is_by(writer))
}

// ## Before dawn

// Returns a friend for each of the players, in the same order. Every such draw is equally likely.
fn draw_friends(players: [Seat], edit rng: Rng) -> List<Seat> {
  require players.size >= 2

  // **The draw.** Everyone is drawn once, and not by themself.
  claim is_permutation(result, players)
  claim every i in 0..players.size { result[i] != players[i] }

  var friends = copy players
  while any i in 0..players.size { friends[i] == players[i] } { rng.shuffle(edit friends) }

  friends
}

pub spec fn Post.has_morning_off(self, writer: Seat) -> Bool {
  @sealed.count(note => note.is_by(writer)) >= 10 or @sealed.size >= 80
}

pub fn Post.hand_out_errands(edit self, players: [Seat], edit rng: Rng) {
  proved require players.all_distinct(player => player)
  claim @sealed == old @sealed

  // Each player who hasn't the morning off is given a friend who is playing, and nobody else is.
  claim every writer in players { @errands.has(writer) == not @has_morning_off(writer) }
  claim every writer, friend in @errands { players.has(writer) and players.has(friend) }

  // **Nobody is left out.** Unless somebody has the morning off, each player is somebody's friend.
  claim if every writer in players { not @has_morning_off(writer) } {
    every friend in players {
      any writer in players { @errands.get(writer) == friend }
    }
  }

  friends = draw_friends(players, edit rng)
  proof permutation_distinct(friends, players, player => player)
  @errands = Map()
  for i, writer in players {
    invariant every other, friend in @errands {
      any j in 0..i { other == players[j] and friend == friends[j] }
    }

    invariant every j in 0..i {
      @has_morning_off(players[j]) or @errands.get(players[j]) == friends[j]
    }

    if @sealed.size < max_riding_in_all and @sealed.count(note => note.is_by(writer)) < max_riding {
      @errands[writer] = friends[i]
    }
  }
}

pub fn Post.cancel_errands(edit self) { @errands = Map() }

// Picks a spot whose loop misses the stop, if there is one. It doesn't depend on who wrote the
// note, so the ant's journey can't give them away.
fn starting_spot(kolam: Kolam, stop: Dot, edit rng: Rng) -> Arc {
  claim kolam.dots.has(result.dot)

  astray = kolam.loops().filter(arcs => not arcs.any(arc => arc.dot == stop)).flat_map(arcs => arcs)
  rng.choice(astray) else rng.choice(kolam.arcs()) else panic("a kolam has dots")
}

fn stop_of(stops: Stops, friend: Seat) -> Dot {
  stops.get(friend) else panic("anyone who was ever drawn has a place, and so a stop")
}

// Seals a note for the writer's friend, and gives it to an ant.
pub fn Post.write(
  edit self,
  writer: Seat,
  text: Message,
  kolam: Kolam,
  stops: Stops,
  edit rng: Rng,
) {
  claim succeeds == (old @errands).has(writer)
  claim if fails { @sealed == old @sealed }
  claim if succeeds {
    @sealed.last() is some(note)
      and @sealed == old @sealed + [note]
      and note.is_by(writer)
      and note.text == text
      and (old @errands).get(writer) == note.friend
      and not @errands.has(writer)
  }

  claim if (old self).is_riding_on(kolam, stops) { @is_riding_on(kolam, stops) }

  friend = @errands.swap_remove(writer) else fail Refusal.nothing_to_write
  ant = starting_spot(kolam, stop_of(stops, friend), edit rng)
  @sealed.push(Note { sender: :seated(writer), friend, text, ant })
}

// Puts the ants of earlier mornings on a new pattern.
pub fn Post.ride_again(edit self, kolam: Kolam, stops: Stops, edit rng: Rng) {
  // **Nothing is lost overnight.** Each note keeps its words, its sender and its friend.
  claim @sealed.size == (old @sealed).size
  claim every i, note in @sealed { note == Note { ..(old @sealed)[i], ant: note.ant } }
  claim every note: Note { copies(note, @sealed) == copies(note, old @sealed) }
  claim @is_riding_on(kolam, stops)

  for edit note in @sealed {
    note.ant = starting_spot(kolam, stop_of(stops, note.friend), edit rng)
  }
}

// ## When a seat changes hands

// Every note is as it was, except that the writer's have their name in place of their seat.
pub spec fn is_disowning(before: [Note], after: [Note], writer: Seat, name: Name) -> Bool {
  after.size == before.size and every i, note in before {
    after[i]
      == if note.sender == :seated(writer) { Note { ..note, sender: :former(name) } } else { note }
  }
}

// From now on the writer's notes only have their name, so whoever takes the seat is a stranger to
// them.
pub fn Post.disown(edit self, writer: Seat, name: Name) {
  claim is_disowning(old @sealed, @sealed, writer, name)

  for edit note in @sealed {
    if note.is_by(writer) { note.sender = :former(name) }
  }
}

// Takes out the notes for a friend who is being replaced, which are returned to their writers.
pub fn Post.take_returned(edit self, friend: Seat) -> List<Note> {
  returned = @sealed.filter(note => note.friend == friend)
  @sealed.retain(note => note.friend != friend)
  returned
}

// ## At dawn

// Both lists are shuffled, since the doorstep has seen the order in which the notes were written.
pub data Outcome { notes: List<Note>, stranded: List<Arc> }

// All that the doorstep may know of those, which leaves out every sender and every word.
pub data Traffic { deliveries: List<Delivery>, stranded: List<Arc> }

pub data Delivery { ant: Arc, friend: Seat }

pub fn Outcome.traffic(self) -> Traffic {
  Traffic { deliveries: @notes.map(note => note.delivery()), stranded: @stranded }
}

fn Note.delivery(self) -> Delivery { Delivery { ant: @ant, friend: @friend } }

fn arrives(note: Note, kolam: Kolam, stops: Stops) -> Bool {
  stops.get(note.friend) is some(stop) and kolam.leads_to(note.ant, stop)
}

pub fn Post.deliver(edit self, kolam: Kolam, stops: Stops, edit rng: Rng) -> Outcome {
  // **Delivery.** The notes that are opened are those whose loop passes their friend's stop.
  claim is_permutation(result.notes, (old @sealed).filter(note => arrives(note, kolam, stops)))
  claim @sealed == (old @sealed).filter(note => not arrives(note, kolam, stops))

  // No note is lost, or both delivered and kept.
  claim result.notes.size + @sealed.size == (old @sealed).size
  claim every note in old @sealed { result.notes.has(note) != @sealed.has(note) }
  claim every note: Note {
    copies(note, result.notes) + copies(note, @sealed) == copies(note, old @sealed)
  }

  // The ants that are shown as stranded are those of the notes that stay sealed.
  claim is_permutation(result.stranded, @sealed.map(note => note.ant))

  // One unbroken line delivers every note that's riding on it.
  claim if kolam.is_unbroken()
      and (old self).is_riding_on(kolam, stops)
      and every _, dot in stops { kolam.dots.has(dot) } {
    @sealed.is_empty()
  }

  proof permutation_partition(
    @sealed,
    note => arrives(note, kolam, stops),
    note => not arrives(note, kolam, stops),
  )
  var notes = @sealed.filter(note => arrives(note, kolam, stops))
  @sealed.retain(note => not arrives(note, kolam, stops))
  @errands = Map()
  var stranded = @sealed.map(note => note.ant)
  rng.shuffle(edit notes)
  rng.shuffle(edit stranded)
  Outcome { notes, stranded }
}

// The ants wait in the same spots, and deliver to the same friends. Each note may have any sender
// and any words, and a stranded one may be for any friend whom its ant misses.
spec fn ride_alike(a: [Note], b: [Note], kolam: Kolam, stops: Stops) -> Bool {
  a.size == b.size and every i, note in a {
    note.ant == b[i].ant
      and arrives(note, kolam, stops) == arrives(b[i], kolam, stops)
      and (note.friend == b[i].friend or not arrives(note, kolam, stops))
  }
}

// **Dawn keeps secrets.** With the same luck, two posts whose ants ride alike make the same
// traffic, in the same order. That's all that `dawn.watch` is told of the notes. Nothing calls
// this.
pub fn traffic_keeps_secrets(
  take a: Post,
  take b: Post,
  kolam: Kolam,
  stops: Stops,
  rng: Rng,
) -> Bool {
  proved require ride_alike(a.sealed, b.sealed, kolam, stops)
  claim result

  proof filter_is_blind(a.sealed, b.sealed, kolam, stops)
  var luck = copy rng, same_luck = copy rng
  first = a.deliver(kolam, stops, edit luck)
  second = b.deliver(kolam, stops, edit same_luck)
  prove first.notes.size == second.notes.size and a.sealed.size == b.sealed.size
  prove first.stranded == second.stranded
  prove unsigned(first.notes) == unsigned(second.notes)
  first.traffic() == second.traffic()
}
