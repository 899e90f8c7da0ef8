// What every saved change promises about the notes on each doorstep.
part of state

// **No note is lost from the store.** It stays on its doorstep, sealed or read out, until the
// guessing ends, and then it goes into its friend's tin. Nothing else goes into a doorstep's tins.
spec fn keeps_notes(before: State, after: State, code: Str, now: Moment) -> Bool {
  was = before.houses.row(code)?.doorstep else return tins_are_same(before, after, code)
  doorstep = after.houses.row(code)?.doorstep else return is_swept(before, after, code, now)
  filed = if doorstep.phase is :guessing(_) { [] } else { was.delivered() }
  tins_gain(before, after, code, doorstep, filed) and every note: Note {
    doorstep.copies_held(note) + copies(note, filed) >= was.copies_held(note)
  }
}

// The one exception is a doorstep that has been unused for a year, or for a day if it never had a
// morning.
spec fn is_swept(before: State, after: State, code: Str, now: Moment) -> Bool {
  after.houses.row(code) is none
    and before.houses.row(code) is some(house)
    and now > house.last_used + if house.doorstep.mornings == 0 { 24h } else { 24h * 365 }
}

// A note that's accepted is saved, from its writer to their secret friend.
spec fn is_saved(before: State, after: State, code: Str, writer: Seat, text: Str) -> Bool {
  was = before.houses.row(code)?.doorstep else return false
  doorstep = after.houses.row(code)?.doorstep else return false
  friend = was.post.errand_of(writer) else return false
  every note: Note {
    if note.is_by(writer) and note.friend == friend and note.text == text {
      doorstep.copies_held(note) == was.copies_held(note) + 1
    }
  }
}

spec fn State.tin(self, code: Str, seat: Seat) -> [Keepsake] { @tins.row((code, seat)) else [] }

// Each tin has gained just those of these notes that are for its owner, and kept its latest
// hundred.
spec fn tins_gain(
  before: State,
  after: State,
  code: Str,
  doorstep: Doorstep,
  notes: [Note],
) -> Bool {
  every seat: Seat {
    after.tin(code, seat) == topped_up(before.tin(code, seat), keepsakes_for(seat, doorstep, notes))
  }
}

spec fn topped_up(tin: [Keepsake], added: [Keepsake]) -> [Keepsake] {
  if added.size == 0 { tin } else { (tin + added)[max(tin.size + added.size - 100, 0)..] }
}

spec fn keepsakes_for(seat: Seat, doorstep: Doorstep, notes: [Note]) -> [Keepsake] {
  note = notes.last() else return []
  earlier = keepsakes_for(seat, doorstep, notes[..notes.size - 1])
  if note.friend == seat and signature(doorstep, note) is some(sender) {
    earlier + [Keepsake { morning: doorstep.mornings, sender, text: note.text }]
  } else {
    earlier
  }
}

spec fn signature(doorstep: Doorstep, note: Note) -> Name? {
  match note.sender {
    :seated(seat) => doorstep.players.get(seat)?.name
    :former(name) => name
  }
}

spec fn tins_are_same(before: State, after: State, code: Str) -> Bool {
  every seat: Seat { after.tin(code, seat) == before.tin(code, seat) }
}

spec fn is_untouched(before: State, after: State, code: Str) -> Bool {
  identical(after.houses.row(code), before.houses.row(code)) and tins_are_same(before, after, code)
}
