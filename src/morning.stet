// The part of a morning that everyone can see: the pattern, its stops, and whose turn it is.
import random { Rng }
import server/store
import ./grid { Dot, Gap }
import ./kolam { Kolam }
import ./post { Stops }
import ./puzzle { Company }
import ./refusal { Refusal }
import ./seat { max_players, Seat }

const prompts: List<Text> = [
  "Thank them for something that they've probably forgotten doing.",
  "What do they make look easy?",
  "What would you pack in their lunch tin, and why?",
  "Tell them about a time that they made a room warmer.",
  "What would you like them to remember on a bad day?",
  "Wish them one small, exact thing for this week.",
  "What have you learned just from being around them?",
  "If they were a kind of weather, which would you hope for?",
  "What do you say about them when they aren't there?",
  "Which small habit of theirs would you miss the most?",
  "Where would you take them, if any tram went there?",
  "What are they better at than they think?",
]

pub type Morning {
  pub readonly title: Text,
  pub readonly prompt: Text,
  pub readonly kolam: Kolam,
  pub readonly stops: Stops,
  pub readonly turns_left: Size,
  pub readonly turn: Seat,
  traced_at: Map<Seat, Int> = Map(),  // the turns that were left when a player used their turmeric
  bent: List<Gap> = [],               // each turn's gap, so far
}
  // Every stop is one of the kolam's dots.
  // allow(slow-guard): there are at most eight stops
  claim every _, dot in @stops { @kolam.dots.has(dot) }

pub Morning is store.Row

// Everyone in `residents` gets a stop, even if they're away, since a note may be riding for them.
pub fn Morning.new(company: Company, residents: [Seat], first: Seat, edit rng: Rng) -> Morning {
  // **Within reach,** in the turns that this morning really has.
  claim any gaps: List<Gap> {
    puzzle.is_solution(result.kolam, gaps) and gaps.size <= result.turns_left
  }

  laid = puzzle.lay_out(company, edit rng)
  dots = rng.sample(laid.kolam.dots, residents.size)
  var stops: Stops = Map()
  for i, seat in residents { stops[seat] = dots[i] }

  Morning {
    title: laid.layout.title,
    prompt: rng.choice(prompts) else panic("there are prompts"),
    kolam: laid.kolam,
    stops,
    turns_left: puzzle.turns_for(company),
    turn: first,
  }
}

// Dawn comes early once there's one line, so that nobody has to spend a turn breaking it.
pub fn Morning.is_over(self) -> Bool {
  claim result == (@turns_left == 0 or @kolam.is_unbroken())

  @turns_left == 0 or @kolam.is_one_line()
}

// The pattern that the morning started with. A second bend undoes the first, in any order.
pub fn Morning.opening(self) -> Kolam {
  claim result.dots == @kolam.dots

  puzzle.after_bends(@kolam, @bent)
}

// What a turn did.
pub data Bend { gap: Gap, is_crossing: Bool, loops_before: Int, loops_after: Int }

pub fn Morning.bend(edit self, seat: Seat, a: Dot, b: Dot) -> Bend {
  // **Turns.** The player whose turn it is can change any one gap, for one turn. Nobody else can.
  claim succeeds
    == (seat == old @turn and old @turns_left > 0 and (old @kolam).gap_between(a, b) is not none)
  claim if fails { identical(self, old self) }
  claim if succeeds {
    @turns_left == old @turns_left - 1
      and @kolam.dots == old @kolam.dots
      and grid.gap_between(a, b) == result.gap
      and every gap: Gap {
        (@kolam.is_crossing(gap) != (old @kolam).is_crossing(gap)) == (gap == result.gap)
      }
  }

  if seat != @turn or @turns_left == 0 { fail Refusal.not_your_turn }
  gap = @kolam.gap_between(a, b) else fail Refusal.no_such_gap
  loops_before = @kolam.loops().size
  @kolam.bend(gap)
  @bent.push(gap)
  @turns_left -= 1
  Bend { gap, is_crossing: @kolam.is_crossing(gap), loops_before, loops_after: @kolam.loops().size }
}

// Gives the turn to the next seat around that's present and has a stop. Returns false if none is.
pub fn Morning.pass_turn(edit self, present: [Seat]) -> Bool {
  // No turn is lost when a player is away.
  claim identical(self, Morning { ..old self, turn: @turn })

  // It goes to one who can play, and passes over nobody else who could.
  spec from = old @turn
  claim result == any seat in present { @stops.has(seat) }
  claim if result { present.has(@turn) and @stops.has(@turn) } else { @turn == from }
  claim every seat in present {
    if @stops.has(seat) {
      (@turn - from - 1).floor_mod(max_players) <= (seat - from - 1).floor_mod(max_players)
    }
  }

  for distance in 1..=max_players {
    seat: Seat = (@turn + distance) % max_players
    if present.has(seat) and @stops.has(seat) {
      @turn = seat
      return true
    }
  }

  false
}

// ## Turmeric
// Following a line by eye is the puzzle, so each player gets this help just once in a morning.

pub fn Morning.has_turmeric(self, seat: Seat) -> Bool {
  @stops.has(seat) and not @traced_at.has(seat)
}

// The tint lasts until the next bend.
pub fn Morning.is_tracing(self, seat: Seat) -> Bool { @traced_at.get(seat) == @turns_left }

pub fn Morning.trace(edit self, seat: Seat) {
  if not @has_turmeric(seat) { fail Refusal.no_turmeric }
  @traced_at[seat] = @turns_left
}
