const names: List<Name> = ["Mina", "Ravi", "Tom", "Zoe", "Anu", "Ben", "Kit", "Lee"]

// A doorstep, and all that has happened on it.
type Game { doorstep: Doorstep, rng: Rng, events: List<Event> = [] }

// Everyone has joined and named a place.
fn Game.new(player_count: Int, seed: u32 = 1) -> Game {
  var game = Game { doorstep: Doorstep(), rng: random.new(seed) }
  for name in names[..player_count] {
    seat = game.doorstep.join(name)
    game.act(seat, :name_place("{name}'s Gate"))
  }

  game
}

// As in the store, a refused command's draft is discarded.
fn Game.act(edit self, seat: Seat, command: Command) {
  var draft = copy @doorstep
  @events += draft.act(seat, command, edit @rng)
  @doorstep = draft
}

fn Game.morning(self) -> Morning { @doorstep.morning() else panic("it isn't morning") }

fn Game.start_and_write(edit self) {
  @act(0, :start)
  for seat in @doorstep.awaited() { @act(seat, :write("{@doorstep.mornings} from {seat}")) }
}

test "a morning needs three players who are here, and a place from each" {
  var game = Game(2)
  expect game.act(0, :start) fails :too_few_players
  tom = game.doorstep.join("Tom")
  expect game.act(0, :start) fails :places_missing
  game.act(tom, :name_place("Tea Stall"))
  game.act(1, :leave)
  expect game.act(0, :start) fails :too_few_players
  game.act(1, :come_back)
  game.act(0, :start)
  expect game.act(1, :start) fails :morning_under_way
  expect game.act(1, :name_place("Elsewhere")) fails :morning_under_way
}

test "each player has a stop of their own, and two turns" (company: Company, seed: u32) {
  var game = Game(company, seed)
  game.start_and_write()
  expect game.doorstep.phase is :bending(_)
  expect Set.of(game.morning().stops.values()).size == company
  expect game.morning().turns_left == 2 * company
}

test "nobody waits for a writer who has left, but they can still write when they're back" {
  var game = Game(3)
  game.act(0, :start)
  game.act(0, :write("one"))
  game.act(1, :write("two"))
  expect game.doorstep.awaited() == [2]
  game.act(2, :leave)
  expect game.doorstep.phase is :bending(_)
  game.act(2, :come_back)
  game.act(2, :write("three"))
  expect game.doorstep.post.notes_by(2).size == 1
}

test "a latecomer watches this morning, and can name a place for the next" {
  var game = Game(3)
  game.act(0, :start)
  zoe = game.doorstep.join("Zoe")
  game.act(zoe, :name_place("Ferry Steps"))
  expect game.act(zoe, :write("hello")) fails :nothing_to_write
  expect game.doorstep.awaited() == [0, 1, 2]
}
