// The notes that are kept for each seat once they've left the doorstep.
part of state

const max_keepsakes = 100  // for each player

pub fn State.notes(self, visitor: Visitor) -> Text {
  view.tin(@keepsakes_of(visitor), @returned_notes_of(visitor))
}

// ## Keepsakes
// A note may be delivered while its friend is away, so it's kept for them.

fn State.file_keepsakes(edit self, code: Str, doorstep: Doorstep, answers: [Answer]) {
  claim identical(@houses, old @houses)
  claim keepsakes_gain(old self, self, code, doorstep, answers.map(answer => answer.note))
  claim follows_missed_marks(old self, self, code, doorstep, answers)
  claim every other: Text { other == code or is_untouched(old self, self, other) }

  for i, answer in answers {
    invariant identical(@houses, old @houses)
    invariant keepsakes_gain(old self, self, code, doorstep, answers[..i].map(each => each.note))
    invariant follows_missed_marks(old self, self, code, doorstep, answers[..i])
    invariant every other: Text { other == code or is_untouched(old self, self, other) }

    note = answer.note
    keepsake = Keepsake {
      morning: doorstep.mornings,
      sender: doorstep.name_of(note.sender),
      text: note.text,
    }

    @keepsakes.put(
      (code, note.friend),
      with_latest(@keepsakes.get((code, note.friend)) else [], keepsake),
    )
    if answer.is_missed {
      @missed.put(
        (code, note.friend),
        with_latest(@missed.get((code, note.friend)) else [], keepsake),
      )
    }
  }
}

fn with_latest(take keepsakes: List<Keepsake>, latest: Keepsake) -> List<Keepsake> {
  keepsakes.push(latest)
  copy keepsakes.last_items(max_keepsakes)
}

fn State.keepsakes_of(self, visitor: Visitor) -> List<Keepsake> {
  // A player is handed their own keepsakes, and nobody else's.
  claim if succeeds { result == @keepsakes_in(visitor.code, visitor.seat) }

  _ = @house_of(visitor)
  @keepsakes.get((visitor.code, visitor.seat)) else []
}

// ## Missed notes

// Returns the notes that the visitor missed, which are then no longer missed.
pub fn State.hand_over_missed(edit self, visitor: Visitor) -> List<Keepsake> {
  // **A player is handed their own missed notes, once.** Nothing else changes, so no tin does.
  claim if succeeds {
    result == (old self).missed_by(visitor.code, visitor.seat)
      and @missed_by(visitor.code, visitor.seat) == []
  }

  claim identical(self, State { ..old self, missed: @missed })
  claim every code: Text {
    every seat: Seat {
      (code == visitor.code and seat == visitor.seat)
        or @missed_by(code, seat) == (old self).missed_by(code, seat)
    }
  }

  _ = @house_of(visitor)
  keepsakes = @missed.get((visitor.code, visitor.seat)) else []
  @missed.remove((visitor.code, visitor.seat))
  keepsakes
}

// ## Returned notes

// A note whose writer's key no longer fits has nobody to go back to.
fn State.return_to_writers(edit self, code: Str, friend: Name, notes: [Note]) {
  claim returned_gain(old self, self, code, friend, notes)
  claim every other: Text { other == code or is_untouched(old self, self, other) }

  for i, note in notes {
    invariant returned_gain(old self, self, code, friend, notes[..i])
    invariant every other: Text { other == code or is_untouched(old self, self, other) }

    :seated(writer) = note.sender else continue
    var returned = @returned.get((code, writer)) else []
    returned.push(ReturnedNote { friend, text: note.text })
    @returned.put((code, writer), returned)
  }
}

fn State.returned_notes_of(self, visitor: Visitor) -> List<ReturnedNote> {
  // A player is handed only the notes that came back to their own seat.
  claim if succeeds { result == @returned_to(visitor.code, visitor.seat) }

  _ = @house_of(visitor)
  @returned.get((visitor.code, visitor.seat)) else []
}
