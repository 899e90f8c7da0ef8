// The delivered notes, while everyone guesses who sent them. The senders are private to this
// module.
import server/store
import ./post { name_in, Note, Sender }
import ./refusal { Refusal }
import ./seat { max_players, Seat }
import ./words { is_same_name, Message, Name }

pub type Round {
  notes: List<Note>,
  guesses: Map<(Seat, Int), Sender> = Map(),  // by the guesser and the note's position
  pub readonly finished: Set<Seat> = Set(),
}

pub Round is store.Row {
  version = 2

  fn upgrade(take old: RoundV1) -> Round {
    guesses = Map.of_pairs(old.guesses.map((key, seat) => (key, Sender.seated(seat))))
    Round { notes: old.notes, guesses, finished: old.finished }
  }
}

type RoundV1 {
  notes: List<Note>,
  guesses: Map<(Seat, Int), Seat> = Map(),
  finished: Set<Seat> = Set(),
}

pub RoundV1 is store.Row

pub fn Round.new(take notes: List<Note>) -> Round {
  claim result.notes == old notes and result.guesses.is_empty() and result.finished.is_empty()

  Round { notes }
}

pub spec fn Round.delivered(self) -> [Note] { @notes }

// A note as one player sees it.
pub data Letter { friend: Seat, text: Message, is_mine: Bool, my_guess: Sender? }

pub fn Round.letters(self, viewer: Seat) -> List<Letter> {
  // A player is handed every delivered note, with their own latest guess at it.
  claim result.size == @notes.size
  claim every i, letter in result {
    letter.friend == @notes[i].friend
      and letter.text == @notes[i].text
      and letter.my_guess == @guesses.get((viewer, i))
  }

  List.filled_by(@notes.size, i => Letter {
    friend: @notes[i].friend,
    text: @notes[i].text,
    is_mine: @notes[i].is_by(viewer),
    my_guess: @guesses.get((viewer, i)),
  })
}

// The same notes were read out, and the viewer has written and guessed the same in both. Any of the
// others may have written the rest, and guessed anything.
pub spec fn Round.is_alike(self, other: Round, viewer: Seat) -> Bool {
  identical(@finished, other.finished)
    and @notes.size == other.notes.size
    and every i, note in @notes {
      note.friend == other.notes[i].friend
        and note.text == other.notes[i].text
        and note.is_by(viewer) == other.notes[i].is_by(viewer)
        and @guesses.get((viewer, i)) == other.guesses.get((viewer, i))
    }
}

// **Unsigned.** Whichever of the others wrote a note, a player sees the same letter.
pub proof fn senders_are_hidden(round: Round, other: Round, viewer: Seat) {
  require round.is_alike(other, viewer)
  claim round.letters(viewer) == other.letters(viewer)
}

// Notes are numbered from 1. Whether a guess is refused never depends on whether it's right.
pub fn Round.guess(edit self, guesser: Seat, number: Int, suspect: Sender) {
  claim succeeds
    == (1 <= number <= @notes.size
      and not @notes[number - 1].is_by(guesser)
      and suspect != :seated(@notes[number - 1].friend))
  claim if fails { identical(self, old self) }

  // The guess is kept, in place of that player's earlier one at that note. Nothing else changes.
  claim identical(self, Round { ..old self, guesses: @guesses })
  claim if succeeds {
    every key: (Seat, Int) {
      @guesses.get(key)
        == if key.0 == guesser and key.1 == number - 1 { suspect } else { (old @guesses).get(key) }
    }
  }

  if not (1 <= number <= @notes.size) { fail Refusal.no_such_note }
  note = @notes[number - 1]
  if note.is_by(guesser) { fail Refusal.own_note }
  if suspect == :seated(note.friend) { fail Refusal.nobody_writes_to_themself }
  @guesses[(guesser, number - 1)] = suspect
}

// A player has to say that they've finished. If it followed from their guesses, one who had written
// the only note would give that away by finishing at once.
pub fn Round.finish(edit self, seat: Seat) {
  // A player finishes only for themself, and their guesses stand.
  claim fails == (old @finished).has(seat)
  claim identical(self, Round { ..old self, finished: @finished })
  claim every other: Seat {
    @finished.has(other) == (other == seat or (old @finished).has(other))
  }

  if not @finished.add(seat) { fail Refusal.already_done }
}

pub data Answer {
  note: Note,
  guessed_by: List<Seat>,
  is_missed: Bool,  // Its friend hasn't finished guessing, so nothing shows that they've read it.
}

// `names` has the name of each seat.
pub fn Round.reveal(self, present: [Seat], names: [Name]) -> List<Answer>? {
  // The senders are named once everyone who's there has finished, and not before.
  claim (result is not none) == (present.size > 0 and every seat in present { @finished.has(seat) })

  // **The real senders** are named, and a player is credited just if they last guessed that name.
  claim if result is some(answers) {
    answers.map(answer => answer.note) == @notes and every i, answer in answers {
      every seat: Seat { answer.guessed_by.has(seat) == @is_right(seat, i, names) }
    }
  }

  claim if result is some(answers) {
    every answer in answers { answer.is_missed != @finished.has(answer.note.friend) }
  }

  if present.is_empty() or not present.all(seat => @finished.has(seat)) { return none }
  List.filled_by(@notes.size, i => Answer {
    note: @notes[i],
    guessed_by: @right_guessers(i, names),
    is_missed: not @finished.has(@notes[i].friend),
  })
}

// Whether the player's guess at a note gives its writer's name.
spec fn Round.is_right(self, guesser: Seat, position: Int, names: [Name]) -> Bool {
  @guesses.get((guesser, position)) is some(suspect)
    and @notes.get(position) is some(note)
    and name_in(names, suspect) is some(guessed)
    and name_in(names, note.sender) is some(real)
    and is_same_name(guessed, real)
}

fn Round.right_guessers(self, position: Int, names: [Name]) -> List<Seat> {
  claim every seat: Seat { result.has(seat) == @is_right(seat, position, names) }

  sender = @notes[position].sender.name_among(names)
  var right = List<Seat>()
  for seat in 0..max_players {
    invariant every other: Seat {
      right.has(other) == (other < seat and @is_right(other, position, names))
    }

    if @guesses.get((seat, position)) is some(suspect)
        and is_same_name(suspect.name_among(names), sender) {
      right.push(seat)
    }
  }

  right
}
