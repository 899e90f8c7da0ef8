// The helpers here also serve the tests of doorstep's parts.
import ./announcer
import ./dawn { Ride }
import ./view

pub const names: List<Name> = ["Mina", "Ravi", "Tom", "Zoe", "Anu", "Ben", "Kit", "Lee"]

// A doorstep, and all that has happened on it.
type Game { doorstep: Doorstep, rng: Rng, now: Moment = Moment.epoch(), events: List<Event> = [] }

// Everyone has joined and named a place.
fn Game.new(player_count: Int, seed: u32 = 1) -> Game {
  var game = Game { doorstep: Doorstep(), rng: random.new(seed) }
  for name in names[..player_count] {
    seat = game.doorstep.join(name, game.now)
    game.act(seat, :name_place("{name}'s Gate"))
  }

  game
}

// As in the store, a refused command's draft is discarded.
fn Game.act(edit self, seat: Seat, command: Command) {
  var draft = copy @doorstep
  @events += draft.act(seat, command, @now, [], edit @rng)
  @doorstep = draft
}

fn Game.morning(self) -> Morning { @doorstep.morning() else panic("it isn't morning") }

fn Game.start_and_write(edit self) {
  @act(0, :start)
  for seat in @doorstep.awaited() { @act(seat, :write("{@doorstep.mornings} from {seat}")) }
}

// Takes the turn with a bend that changes the number of loops by `change`, or comes closest.
fn Game.bend(edit self, change: Int) {
  morning = @morning()
  gap = puzzle.gap_that_changes_loops(morning.kolam, change)
  @act(morning.turn, :bend(gap.first, gap.second))
}

fn Game.bend_until_dawn(edit self, change: Int) {
  while @doorstep.phase is :bending(_) { @bend(change) }
}

fn Game.benders(self) -> List<Seat> {
  @events.filter_map(event => if event is :bent(seat, _) { seat } else { none })
}

// Plays a morning in which every note is delivered, and returns the notes' senders in order.
fn Game.deliver_all(edit self) -> List<Seat> {
  @start_and_write()
  @bend_until_dawn(-1)
  :guessing(round) = @doorstep.phase else panic("they should be guessing")
  round.letters(0)
    .map(letter => Seat(letter.text.cut_last(' ').1?.to_int() else panic("no sender")))
}

fn Game.last_dawn(self) -> Dawn {
  @events.filter_map(event => if event is :dawn(dawn) { dawn } else { none }).last()
    else panic("no dawn")
}

fn Game.last_news(self) -> Text {
  announcer.announce(@doorstep, @events.last() else panic("nothing has happened")).text
}

pub type Stage = gathering | writing | bending | guessing

// Returns a game of four that has just begun to wait for somebody.
fn waiting_game(stage: Stage) -> Game {
  var game = Game(if stage is :gathering { 3 } else { 4 })
  game.now += 1h
  match stage {
    :gathering => _ = game.doorstep.join(names[3], game.now)
    :writing => game.act(0, :start)
    :bending => game.start_and_write()
    :guessing => _ = game.deliver_all()
  }

  game
}

test "a morning needs three players who are here, and a place from each" {
  var game = Game(2)
  expect game.act(0, :start) fails :too_few_players
  tom = game.doorstep.join("Tom", game.now)
  expect game.act(0, :start) fails :places_missing
  game.act(tom, :name_place("Tea Stall"))
  game.act(1, :leave)
  expect game.act(0, :start) fails :too_few_players
  game.act(1, :come_back)
  game.act(0, :start)
  expect game.act(1, :start) fails :morning_under_way
  expect game.act(1, :name_place("Elsewhere")) fails :morning_under_way
}

test "each player has a stop of their own, and two turns" (company: Company, seed: u32) {
  var game = Game(company, seed)
  game.start_and_write()
  expect game.doorstep.phase is :bending(_)
  expect Set.of(game.morning().stops.values()).size == company
  expect game.morning().turns_left == 2 * company
}

test "nobody waits for a writer who has left, but they can still write when they're back" {
  var game = Game(3)
  game.act(0, :start)
  game.act(0, :write("one"))
  game.act(1, :write("two"))
  expect game.doorstep.awaited() == [2]
  game.act(2, :leave)
  expect game.doorstep.phase is :bending(_)
  game.act(2, :come_back)
  game.act(2, :write("three"))
  expect game.doorstep.post.notes_by(2).size == 1
}

test "a latecomer watches this morning, and can name a place for the next" {
  var game = Game(3)
  game.act(0, :start)
  zoe = game.doorstep.join("Zoe", game.now)
  game.act(zoe, :name_place("Ferry Steps"))
  expect game.act(zoe, :write("hello")) fails :nothing_to_write
  expect game.doorstep.awaited() == [0, 1, 2]
}

test "only the player whose turn it is can bend, and only at a gap" {
  var game = Game(3)
  (b2, c2, c3) = (Dot { row: 1, column: 1 }, Dot { row: 1, column: 2 }, Dot { row: 2, column: 2 })
  expect game.act(0, :bend(b2, c2)) fails :not_bending
  game.start_and_write()
  turn = game.morning().turn
  expect game.act((turn + 1) % 3, :bend(b2, c2)) fails :not_your_turn
  expect game.act(turn, :bend(b2, c3)) fails :no_such_gap
  game.act(turn, :bend(c2, b2))
  expect game.act(turn, :bend(c2, b2)) fails :not_your_turn
}

test "turns go around the doorstep twice, and then it's dawn" (company: Company, seed: u32) {
  var game = Game(company, seed)
  game.start_and_write()
  first = game.morning().turn
  game.bend_until_dawn(1)
  expect game.benders() == List.filled_by(2 * company, i => Seat((first + i) % company))
}

test "players who keep joining loops make one line, and each has a turn" (
  company: Company,
  seed: u32,
) {
  var game = Game(company, seed)
  game.start_and_write()
  game.bend_until_dawn(-1)
  expect game.events.any(event => event is :bent(_, Bend { loops_after: 1, .. }))
  expect Set.of(game.benders()).size == company and game.benders().size < 2 * company
}

test "the turns of a player who's away go to the others, and never to a latecomer" {
  var game = Game(3)
  game.start_and_write()
  zoe = game.doorstep.join("Zoe", game.now)
  away = game.morning().turn
  game.act(away, :leave)
  game.bend_until_dawn(1)
  expect game.benders().size == 6 and not game.benders().any(seat => seat == away or seat == zoe)
}

test "a morning that everyone has left goes on when one of them is back" {
  var game = Game(3)
  game.start_and_write()
  if each(false, true) { _ = game.doorstep.join("Latecomer", game.now) }
  for seat in 0..3 { game.act(seat, :leave) }
  game.act(1, :come_back)
  expect game.doorstep.awaited() == [1] and game.morning().turns_left == 6
}

test "a morning isn't abandoned while somebody with a stop is there, even if they weren't drawn" {
  var game = Game(4)
  game.act(3, :leave)
  game.start_and_write()
  for seat in 0..3 { game.act(seat, :leave) }
  asha = game.doorstep.join("Asha", game.now)
  game.act(3, :come_back)
  game.now += 1h
  expect game.act(3, :skip) fails :nobody_to_skip
  expect view.look(game.doorstep, asha).ends_with("It's Zoe's turn.")
  game.bend_until_dawn(1)
  expect game.benders() == [3, 3, 3, 3, 3, 3]
}

test "calling a morning off opens no note, even one whose way is clear" (seed: u32) {
  var game = Game(3, seed)
  game.start_and_write()
  while game.morning().kolam.loops().size > 2 { game.bend(-1) }
  sealed = secrets_of(game.doorstep).post.sealed
  for seat in 0..3 { game.act(seat, :leave) }
  asha = game.doorstep.join("Asha", game.now)
  game.now += 2m
  game.act(asha, :skip)
  expect game.doorstep.phase is :gathering and secrets_of(game.doorstep).post.sealed == sealed
}

test "a latecomer's talk doesn't put off calling off a morning that was left half written" {
  var game = Game(3)
  game.act(0, :start)
  for seat in 0..3 { game.act(seat, :leave) }
  game.now += 100s
  asha = game.doorstep.join("Asha", game.now)
  game.act(asha, each<Command>(:say("Hello?"), :name_place("Ferry Steps"), :come_back, :wake))
  expect game.act(asha, :skip) fails :too_soon(20)
  game.now += 20s
  game.act(asha, :skip)
  expect game.last_news() == "\nAsha calls off the morning. Sealed notes ride again tomorrow."
}

test "a skipped player who owes a note sees her prompt, and only in the bending that all are away" {
  var game = Game(4)
  game.act(0, :start)
  for seat in 0..2 { game.act(seat, :write("Be well.")) }
  game.act(2, :leave)
  game.now += 100s
  game.act(2, :come_back)
  game.now += 20s
  game.act(0, :skip)
  is_bending = each(false, true)
  if is_bending { game.act(2, :write("Be well.")) }
  for seat in 0..3 { game.act(seat, :leave) }
  shown = view.look(game.doorstep, 3)
  expect shown.contains("Your secret friend is")
  expect shown.contains("Everyone in this morning is away.") == is_bending
}

test "on one line, the ants tour every stop with every note" (company: Company, seed: u32) {
  var game = Game(company, seed)
  game.start_and_write()
  game.bend_until_dawn(-1)
  :tour(stops, friends) = game.last_dawn().service else panic("it should be a tour")
  expect stops.sorted() == game.doorstep.seats() and friends.sorted() == game.doorstep.seats()
}

test "an ant is announced at each stop on its way, and goes no further than its delivery" (
  seed: u32,
) {
  var game = Game(5, seed)
  game.start_and_write()
  notes = game.doorstep.seats().flat_map(seat => game.doorstep.post.notes_by(seat))
  for _ in 0..5 { game.bend(-1) }
  game.bend_until_dawn(0)
  Dawn { morning, service, .. } = game.last_dawn()
  :rides(rides) = service else return

  expected = notes.map(note => {
    var ride = Ride { from: note.ant.dot, stops: [], is_delivery: false }
    for arc in morning.kolam.loop_through(note.ant) {
      seat =
        morning.stops.keys().first_where(seat => morning.stops.get(seat) == arc.dot) else continue
      if not ride.is_delivery { ride.stops.push_unique(seat) }
      if seat == note.friend { ride.is_delivery = true }
    }

    ride
  })

  expect rides.sorted_by(ride => "{ride}") == expected.sorted_by(ride => "{ride}")
}

test "the journeys are announced like a tram service" {
  var game = Game(3)
  game.start_and_write()
  from = Dot { row: 1, column: 2 }
  rides: List<Ride> = [
    Ride { from, stops: [2, 0], is_delivery: true },
    Ride { from, stops: [1], is_delivery: false },
    Ride { from, stops: [], is_delivery: false },
  ]
  event = Event.dawn(Dawn { morning: game.morning(), ants: [], service: :rides(rides) })
  expect announcer.announce(game.doorstep, event).text.trim_end().ends_with("""
      Ant 1, from c2: Tom's Gate, Mina's Gate, a delivery for Mina.
      Ant 2, from c2: Ravi's Gate, and round again.
      Ant 3, from c2: A scenic circle, calling nowhere.
    We regret the delay to 2 notes. Still sealed, and riding again tomorrow.
    """)
}

test "the tour announces how many notes it leaves at each stop" {
  var game = Game(3)
  game.start_and_write()
  service = dawn.Service.tour([2, 0, 1], [1, 2, 1])
  game.events.push(:dawn(Dawn { morning: game.morning(), ants: [], service }))
  expect game.last_news().trim_end().ends_with("""
      Tom's Gate, a delivery for Tom.
      Mina's Gate, a wave for Mina.
      Ravi's Gate, 2 deliveries for Ravi.
    This line has no end. Thank you for riding.
    """)
}

test "dawn's picture shows where every ant waited, delivered or not" (seed: u32) {
  var game = Game(4, seed)
  game.start_and_write()
  ants = secrets_of(game.doorstep).post.sealed.map(note => note.ant)
  for _ in 0..3 { game.bend(-1) }
  game.bend_until_dawn(0)
  expect game.last_news().contains(view.picture(game.last_dawn().morning, ants))
}

// The bending begins while Mina is away, and she comes back with her note still to write.
fn Game.start_without_mina(edit self) {
  @act(0, :start)
  @act(0, :leave)
  for seat in @doorstep.awaited() { @act(seat, :write("On time.")) }
  @act(0, :come_back)
}

// Dawn shows where each ant waited, and everyone has seen who wrote late.
test "a late note's ant doesn't wait where no other note's could have" {
  var game = Game(3, u32(each(0..20)))
  game.start_without_mina()
  opening = game.morning()
  for _ in 0..4 { game.bend(1) }
  game.act(0, :write("Sorry I'm late."))
  note = game.doorstep.post.notes_by(0)[0]
  expect not opening.kolam.leads_to(note.ant, opening.stops.get(note.friend) else panic("no stop"))
}

// Returns all that Ravi is told at dawn, if Mina writes after that many bends.
fn dawn_after_late_note(seed: u32, bends_before: Int) -> Text {
  var game = Game(3, seed), rng = random.new(seed)
  game.start_without_mina()
  for bends in 0..6 {
    if bends == bends_before { game.act(0, :write("Sorry I'm late.")) }

    // One line takes at least four joins, so it can't come before the last bend.
    game.bend(if bends < 2 { 1 } else { rng.between(-1, 1) })
  }

  game.last_news() + view.look(game.doorstep, 1)
}

test "with the same luck, dawn is the same whenever a note was written" (seed: u32) {
  expect dawn_after_late_note(seed, each(1..6)) == dawn_after_late_note(seed, 0)
}

test "the senders are named after the last player has finished, with those who guessed them" {
  var game = Game(4)
  sender = game.deliver_all()[0]
  :guessing(round) = copy game.doorstep.phase else panic("they should be guessing")
  friend = round.letters(0)[0].friend
  [sharp, fickle] = game.doorstep.seats().filter(seat => seat != sender and seat != friend)[..]
    else panic("there are two others")

  expect game.act(sender, :guess(1, names[sender])) fails :own_note
  expect game.act(sharp, :guess(1, names[friend])) fails :nobody_writes_to_themself
  expect game.act(sharp, :guess(each(0, 5, Int.min_value()), "Mina")) fails :no_such_note
  expect game.act(sharp, :guess(1, "Nobody")) fails :no_such_player
  game.act(sharp, :guess(1, names[sender].lower_ascii()))
  game.act(fickle, :guess(1, names[sender]))
  game.act(fickle, :guess(1, names[sharp]))
  for seat in 0..3 { game.act(seat, :finish_guessing) }
  expect game.doorstep.awaited() == [3]

  game.act(3, :finish_guessing)
  some(:revealed(answers)) = game.events.last() else panic("it should be revealed")
  expect answers.map(answer => answer.guessed_by) == [[sharp], [], [], []]
  expect answers[0].note.is_by(sender) and game.doorstep.phase is :gathering
}

test "the notes are read out for the right friends, and announced with the right senders" {
  var game = Game(4)
  _ = game.deliver_all()
  ant = secrets_of(game.doorstep).delivered[0].ant
  notes: List<Note> = [
    Note { sender: :seated(2), friend: 1, text: "You listen.", ant },
    Note { sender: :seated(0), friend: 3, text: "You wait.", ant },
    Note { sender: :seated(1), friend: 0, text: "You hum.", ant },
  ]
  game.doorstep.phase = :guessing(Round(notes))
  game.act(0, :guess(1, "Tom"))
  game.act(3, :guess(1, "Tom"))
  game.act(3, :guess(3, "Ravi"))
  game.act(2, :guess(2, "Ravi"))
  expect view.look(game.doorstep, 0) == """
    Note 1, for Ravi (you guessed Tom):
        "You listen."
    Note 2, for Zoe (yours):
        "You wait."
    Note 3, for Mina:
        "You hum."
    Who sent them? Guess each, as in: guess 1 NAME   Then type: done
    """

  for seat in 0..4 { game.act(seat, :finish_guessing) }
  expect game.last_news().trim() == """
    Ding ding! Tickets, please. Here is who sent what.
      Note 1, for Ravi, was from Tom. Guessed by Mina and Zoe.
      Note 2, for Zoe, was from Mina. Guessed by nobody.
      Note 3, for Mina, was from Ravi. Guessed by Zoe.
    The ticket inspector's cap goes to Zoe, with 2 right.
    All change, please. The doorstep is swept for tomorrow.
    """
}

test "a guess is right if it gives the writer's name, whoever has that name now" {
  var game = Game(4)
  _ = game.deliver_all()
  ant = secrets_of(game.doorstep).delivered[0].ant
  note = Note { sender: :former("ZOE"), friend: 2, text: "You listen.", ant }
  game.doorstep.phase = :guessing(Round([note]))
  expect view.look(game.doorstep, 3).starts_with("Note 1, for Tom:")
  game.act(0, :guess(1, "Ravi"))
  game.act(3, :guess(1, "Zoe"))
  for seat in 0..4 { game.act(seat, :finish_guessing) }
  expect game.last_news().contains("Note 1, for Tom, was from ZOE. Guessed by Zoe.")
}

test "the senders aren't named to an empty doorstep" {
  var game = Game(3)
  _ = game.deliver_all()
  for seat in 0..3 { game.act(seat, :leave) }
  expect game.doorstep.phase is :guessing(_)
}

// ## Whole games, against a plain list of notes

data Written { sender: Seat, friend: Seat, text: Message, is_delivered: Bool = false }

// Mostly what the game is waiting for, and now and then something that interrupts it.
pub fn pick_move(doorstep: Doorstep, serial: Int, edit rng: Rng) -> (Seat, Command) {
  anyone: Seat = rng.below(doorstep.players.size)
  note = Command.write("<note-{serial}>")
  if rng.chance(0.3) {
    others: List<Command> = [:leave, :wake, :wake, :skip, :trace, :start, :guess(1, "Tom"), note]
    return (anyone, others[rng.below(others.size)])
  }

  seat = rng.choice(doorstep.awaited()) else anyone
  match doorstep.phase {
    :gathering =>
      (seat, if doorstep.players[seat].place is none { :name_place("Home") } else { :start })
    :writing(_) => (seat, note)
    :bending(morning) => {
      gap = rng.choice(morning.kolam.gaps()) else panic("a kolam has gaps")
      (seat, :bend(gap.first, gap.second))
    }
    :guessing(_) => (seat, :finish_guessing)
  }
}

test "whatever players do, no note is lost, repeated or shown early" (seed: u32) {
  set_time_limit(120s)
  var game = Game(3, seed), written = List<Written>()
  for serial in 0..120 {
    if serial % 30 == 29 {
      _ = game.doorstep.join(names[game.doorstep.players.size], game.now)
    }

    game.now += 3m
    game.events = []
    (seat, command) = pick_move(game.doorstep, serial, edit game.rng)
    errand = game.doorstep.post.errand_of(seat)
    riding = game.doorstep.seats().flat_map(writer => game.doorstep.post.notes_by(writer))
    game.act(seat, command) catch _ { continue }

    if command is :write(text) {
      written.push(Written { sender: seat, friend: errand else panic("nobody was drawn"), text })
    }

    for event in game.events {
      if event is :dawn(Dawn { morning, .. }) {
        for note in riding {
          edit model =
            written.first_where(each => each.text == note.text) else panic("it's made up")
          line = morning.kolam.loop_through(note.ant)
          model.is_delivered = line.any(arc => morning.stops.get(model.friend) == arc.dot)
        }
      }
    }

    check_notes(game, written)
  }

  expect game.doorstep.mornings >= 1
}

fn check_notes(game: Game, written: [Written]) {
  doorstep = game.doorstep
  var shown = game.events.map(event => announcer.announce(doorstep, event).text).join("\n")
  for seat in doorstep.seats() {
    shown.add(view.look(doorstep, seat))
    riding = doorstep.post.notes_by(seat).map(note => (note.friend, note.text))
    expected = written.filter(note => note.sender == seat and not note.is_delivered)
    expect riding == expected.map(note => (note.friend, note.text))
  }

  expect written.all(note => note.sender != note.friend)
  expect written.all(note => note.is_delivered or not shown.contains(note.text))
  if game.events.any(event => event is :revealed(_)) { expect doorstep.phase is :gathering }

  // While a player with a stop is here, the morning is always waiting for somebody who's here.
  if doorstep.morning() is some(morning)
      and doorstep.present().any(seat => morning.stops.has(seat)) {
    expect not doorstep.awaited().is_empty()
  }
}

test "wherever its players leave off, three newcomers can get a morning of their own" (seed: u32) {
  var game = Game(3, seed)
  for serial in 0..game.rng.below(30) {
    game.now += 70s
    (seat, command) = pick_move(game.doorstep, serial, edit game.rng)
    game.act(seat, command) catch _ {}
  }

  // Each of them quits, or falls silent.
  for seat in 0..3 {
    if game.rng.chance(0.5) { game.act(seat, :leave) }
  }

  for name in names[3..6] {
    seat = game.doorstep.join(name, game.now)
    game.act(seat, :name_place("Ferry Steps"))
  }

  // It takes at most a skip for each silent player, and one for the morning.
  for _ in 0..4 {
    game.now += 2m
    for seat in 3..6 {
      game.act(seat, :finish_guessing) catch _ {}
    }

    game.act(3, :skip) catch _ {}
  }

  expect game.act(3, :start) succeeds
}

// ## For tests of privacy

// Who is to write to whom, and every note whose sender hasn't been named.
pub data Secrets { post: post.Contents, delivered: List<Note> }

pub fn secrets_of(doorstep: Doorstep) -> Secrets {
  Secrets {
    post: post.contents_of(doorstep.post),
    delivered: if doorstep.phase is :guessing(round) { guessing.notes_in(round) } else { [] },
  }
}

pub fn plant(edit doorstep: Doorstep, secrets: Secrets) {
  post.plant(edit doorstep.post, secrets.post)
  if edit doorstep.phase is :guessing(round) { guessing.plant(edit round, secrets.delivered) }
}
