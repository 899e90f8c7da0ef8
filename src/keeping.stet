// What every saved change promises about the notes on each doorstep. The promises begin in bold,
// and the rest are their terms. The steps toward proving them are in proofs/state.stet.
part of state

// ## Notes

// **A note that's accepted is saved,** from its writer to their secret friend.
spec fn is_saved(before: State, after: State, code: Str, writer: Seat, text: Str) -> Bool {
  was = before.houses.row(code)?.doorstep else return false
  doorstep = after.houses.row(code)?.doorstep else return false
  friend = was.post.errand_of(writer) else return false
  every note: Note {
    if note.is_by(writer) and note.friend == friend and note.text == text {
      doorstep.copies_held(note) == was.copies_held(note) + 1
    }
  }
}

// **No note is lost from the store.** It stays on its doorstep, sealed or read out, until the
// guessing ends, and then it goes into its friend's tin. Nothing else goes into a doorstep's tins.
// Freeing a seat, replacing its player and sweeping the doorstep have rules of their own.
spec fn keeps_notes(before: State, after: State, code: Str, now: Moment) -> Bool {
  was = before.houses.row(code)?.doorstep else return tins_are_same(before, after, code)
  doorstep = after.houses.row(code)?.doorstep else return is_swept(before, after, code, now)
  moves_notes_along(before, after, code, was, doorstep) or any seat: Seat {
    frees_seat(before, after, code, was, doorstep, seat)
      or replaces_player(before, after, code, was, doorstep, seat)
  }
}

spec fn moves_notes_along(
  before: State,
  after: State,
  code: Str,
  was: Doorstep,
  doorstep: Doorstep,
) -> Bool {
  filed = named(was, doorstep)
  keeps_names(was, doorstep)
    and keeps_returned(before, after, code, doorstep)
    and keepsakes_gain(before, after, code, doorstep, filed)
    and every note: Note {
      doorstep.copies_held(note) + copies(note, filed) >= was.copies_held(note)
    }
}

// Freeing a seat leaves every note riding, and those from that seat under its player's name.
spec fn frees_seat(
  before: State,
  after: State,
  code: Str,
  was: Doorstep,
  doorstep: Doorstep,
  seat: Seat,
) -> Bool {
  player = was.players.get(seat) else return false
  was.phase is :gathering
    and doorstep.phase is :gathering
    and doorstep.free_seats.has(seat)
    and post.is_disowning(was.post.riding(), doorstep.post.riding(), seat, player.name)
    and keeps_names(was, doorstep)
    and keeps_returned(before, after, code, doorstep)
    and keepsakes_gain(before, after, code, doorstep, [])
}

// Only a free seat gets a new name. Its tin and its missed notes are emptied, and each note for it
// goes back to the seat that wrote it, unless that has been freed since. The others ride on.
spec fn replaces_player(
  before: State,
  after: State,
  code: Str,
  was: Doorstep,
  doorstep: Doorstep,
  seat: Seat,
) -> Bool {
  player = was.players.get(seat) else return false
  returned = was.post.riding().filter(note => note.friend == seat)
  was.phase is :gathering
    and doorstep.phase is :gathering
    and was.free_seats.has(seat)
    and doorstep.post.riding() == was.post.riding().filter(note => note.friend != seat)
    and after.keepsakes_in(code, seat) == []
    and after.missed_by(code, seat) == []
    and returned_gain(before, after, code, player.name, returned)
    and every other: Seat {
      other == seat
        or (after.keepsakes_in(code, other) == before.keepsakes_in(code, other)
          and doorstep.players.get(other) == was.players.get(other))
    }
}

// A doorstep only goes, and its notes with it, once it has been unused for a year, or for a day if
// it never had a morning.
spec fn is_swept(before: State, after: State, code: Str, now: Moment) -> Bool {
  after.houses.row(code) is none
    and before.houses.row(code) is some(house)
    and now > house.last_used + if house.doorstep.mornings == 0 { 24h } else { 24h * 365 }
}

// The notes whose senders were named between the two.
spec fn named(was: Doorstep, doorstep: Doorstep) -> [Note] {
  if doorstep.phase is :guessing(_) { [] } else { was.delivered() }
}

spec fn keeps_names(was: Doorstep, doorstep: Doorstep) -> Bool {
  every seat, player in was.players { doorstep.players.get(seat)?.name == player.name }
}

// ## Missed notes

// **A missed note is set aside once,** as its sender is named, and only for its friend, if they
// haven't finished guessing. All else that can happen to a seat's missed notes is that they're
// emptied.
spec fn keeps_missed(before: State, after: State, code: Str) -> Bool {
  if before.houses.row(code) is none or after.houses.row(code) is none { return true }
  every seat: Seat {
    after.missed_by(code, seat) == [] or sets_aside_missed(before, after, code, seat)
  }
}

// Unless its player had finished guessing, the seat's missed notes have gained just those for it
// whose senders were named, and kept the latest hundred. Anyone who was there then had finished.
spec fn sets_aside_missed(before: State, after: State, code: Str, seat: Seat) -> Bool {
  was = before.houses.row(code)?.doorstep else return false
  doorstep = after.houses.row(code)?.doorstep else return false
  has_finished = (was.phase is :guessing(round) and round.finished.has(seat))
    or doorstep.players.get(seat)?.is_here == true
  earlier = before.missed_by(code, seat)
  after.missed_by(code, seat)
    == if has_finished {
      earlier
    } else {
      topped_up(earlier, keepsakes_for(seat, doorstep, named(was, doorstep)))
    }
}

pub spec fn State.missed_by(self, code: Str, seat: Seat) -> [Keepsake] {
  @missed.row((code, seat)) else []
}

// ## Seats

// **Nobody is replaced unless the newcomer named them.** Every other seat, free or not, keeps its
// name, its tin and its post.
spec fn replaces_only(before: State, after: State, code: Str, old_name: Str?) -> Bool {
  was = before.houses.row(code)?.doorstep else return false
  doorstep = after.houses.row(code)?.doorstep else return false
  moves_notes_along(before, after, code, was, doorstep)
    or (old_name is some(name)
      and was.seat_named(name) is some(seat)
      and replaces_player(before, after, code, was, doorstep, seat))
}

// **A key** is only changed while its seat is free, and freeing a seat leaves it with no key and no
// returned note.
spec fn keeps_keys(before: State, after: State, code: Str) -> Bool {
  was = before.houses.row(code) else return true
  house = after.houses.row(code) else return true
  every seat: Seat {
    if was.latches.get(seat) is some(earlier) and not was.doorstep.free_seats.has(seat) {
      house.latches.get(seat) is some(latch)
        and if house.doorstep.free_seats.has(seat) {
          latch.key_hash is none and after.returned_to(code, seat) == []
        } else {
          latch.key_hash == earlier.key_hash
        }
    }
  }
}

// **Nobody is drawn who hasn't been connected since the server last started.** They're away as the
// morning starts, and neither write nor are written to.
spec fn leaves_out_unvisited(before: State, after: State, code: Str, starter: Seat) -> Bool {
  doorstep = after.houses.row(code)?.doorstep else return false
  doorstep.morning() is none or every seat: Seat {
    seat == starter
      or (before.visited.row(code) is some(visited) and visited.has(seat))
      or (doorstep.players.get(seat)?.is_here != true
        and doorstep.post.errand_of(seat) is none
        and every writer: Seat { doorstep.post.errand_of(writer) != seat })
  }
}

// ## What's in a tin

spec fn tins_are_same(before: State, after: State, code: Str) -> Bool {
  every seat: Seat {
    after.keepsakes_in(code, seat) == before.keepsakes_in(code, seat)
      and after.returned_to(code, seat) == before.returned_to(code, seat)
  }
}

spec fn State.keepsakes_in(self, code: Str, seat: Seat) -> [Keepsake] {
  @keepsakes.row((code, seat)) else []
}

// Each seat's keepsakes have gained just those of these notes that are for it, and kept the latest
// hundred.
spec fn keepsakes_gain(
  before: State,
  after: State,
  code: Str,
  doorstep: Doorstep,
  notes: [Note],
) -> Bool {
  every seat: Seat {
    after.keepsakes_in(code, seat)
      == topped_up(before.keepsakes_in(code, seat), keepsakes_for(seat, doorstep, notes))
  }
}

spec fn topped_up(kept: [Keepsake], added: [Keepsake]) -> [Keepsake] {
  if added.size == 0 { kept } else { (kept + added)[max(kept.size + added.size - 100, 0)..] }
}

spec fn keepsakes_for(seat: Seat, doorstep: Doorstep, notes: [Note]) -> [Keepsake] {
  note = notes.last() else return []
  earlier = keepsakes_for(seat, doorstep, notes[..notes.size - 1])
  if note.friend == seat and signature(doorstep, note) is some(sender) {
    earlier + [Keepsake { morning: doorstep.mornings, sender, text: note.text }]
  } else {
    earlier
  }
}

spec fn signature(doorstep: Doorstep, note: Note) -> Name? {
  match note.sender {
    :seated(seat) => doorstep.players.get(seat)?.name
    :former(name) => name
  }
}

spec fn State.returned_to(self, code: Str, seat: Seat) -> [ReturnedNote] {
  @returned.row((code, seat)) else []
}

// A returned note is kept until its writer's seat is free.
spec fn keeps_returned(before: State, after: State, code: Str, doorstep: Doorstep) -> Bool {
  every seat: Seat {
    after.returned_to(code, seat) == before.returned_to(code, seat)
      or (doorstep.free_seats.has(seat) and after.returned_to(code, seat) == [])
  }
}

spec fn returned_gain(before: State, after: State, code: Str, friend: Name, notes: [Note]) -> Bool {
  every seat: Seat {
    after.returned_to(code, seat)
      == before.returned_to(code, seat) + returned_for(seat, friend, notes)
  }
}

spec fn returned_for(writer: Seat, friend: Name, notes: [Note]) -> [ReturnedNote] {
  note = notes.last() else return []
  earlier = returned_for(writer, friend, notes[..notes.size - 1])
  if note.sender == :seated(writer) {
    earlier + [ReturnedNote { friend, text: note.text }]
  } else {
    earlier
  }
}
