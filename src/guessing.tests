// These let a test look at who wrote the notes, and put others in their place.

pub fn notes_in(round: Round) -> List<Note> { round.notes }

pub fn plant(edit round: Round, notes: [Note]) { round.notes = copy notes }
