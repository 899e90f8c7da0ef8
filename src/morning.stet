// The part of a morning that everyone can see: the pattern, its stops, and whose turn it is.
import random { Rng }
import server/store
import ./grid { Gap }
import ./kolam { Kolam }
import ./post { Stops }
import ./puzzle { Company }
import ./seat { Seat }

const prompts: List<Text> = [
  "Thank them for something that they've probably forgotten doing.",
  "What do they make look easy?",
  "What would you pack in their lunch tin, and why?",
  "Tell them about a time that they made a room warmer.",
  "What would you like them to remember on a bad day?",
  "Wish them one small, exact thing for this week.",
  "What have you learned just from being around them?",
  "If they were a kind of weather, which would you hope for?",
  "What do you say about them when they aren't there?",
  "Which small habit of theirs would you miss the most?",
  "Where would you take them, if any tram went there?",
  "What are they better at than they think?",
]

pub type Morning {
  pub readonly title: Text,
  pub readonly prompt: Text,
  pub readonly kolam: Kolam,
  pub readonly stops: Stops,
  pub readonly turns_left: Size,
  pub readonly turn: Seat,
}

pub Morning is store.Row

// Everyone in `residents` gets a stop, even if they're away, since a note may be riding for them.
pub fn Morning.new(company: Company, residents: [Seat], first: Seat, edit rng: Rng) -> Morning {
  // **Within reach,** in the turns that this morning really has.
  claim any gaps: List<Gap> {
    puzzle.is_solution(result.kolam, gaps) and gaps.size <= result.turns_left
  }

  laid = puzzle.lay_out(company, edit rng)
  dots = rng.sample(laid.kolam.dots, residents.size)
  var stops: Stops = Map()
  for i, seat in residents { stops[seat] = dots[i] }

  Morning {
    title: laid.layout.title,
    prompt: rng.choice(prompts) else panic("there are prompts"),
    kolam: laid.kolam,
    stops,
    turns_left: puzzle.turns_for(company),
    turn: first,
  }
}
