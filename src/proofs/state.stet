// Terms that only the steps toward the promises in keeping.stet need.
part of state

// A step toward `keeps_missed`, for the code that only sees the answers. If a seat's notes are all
// marked as missed, it has gained them, and if none is, it has gained nothing.
spec fn follows_missed_marks(
  before: State,
  after: State,
  code: Str,
  doorstep: Doorstep,
  answers: [Answer],
) -> Bool {
  notes = answers.map(answer => answer.note)
  every seat: Seat {
    every is_missed: Bool {
      if every answer in answers { answer.note.friend != seat or answer.is_missed == is_missed } {
        after.missed_by(code, seat)
          == if is_missed {
            topped_up(before.missed_by(code, seat), keepsakes_for(seat, doorstep, notes))
          } else {
            before.missed_by(code, seat)
          }
      }
    }
  }
}

spec fn is_untouched(before: State, after: State, code: Str) -> Bool {
  identical(after.houses.row(code), before.houses.row(code))
    and tins_are_same(before, after, code)
    and every seat: Seat { after.missed_by(code, seat) == before.missed_by(code, seat) }
}

spec fn locks_free_seats(was: House, house: House) -> Bool {
  house.latches.size == was.latches.size and every seat: Seat {
    if house.latches.get(seat) is some(latch) {
      latch.key_hash
        == if house.doorstep.free_seats.has(seat) { none } else { was.latches[seat].key_hash }
    }
  }
}
