// What `Doorstep.act` promises of every command. Each rule compares the doorstep before a command
// with the doorstep after it, and with the events that were announced.
part of doorstep

// Dawn, or the naming of the senders, is the last thing that a command brings about.
spec fn ends_with_any_climax(events: [Event]) -> Bool {
  every i, event in events { i == events.size - 1 or event is not :dawn(_) | :revealed(_) }
}

spec fn dawn_in(events: [Event]) -> Dawn? {
  if events.last() is some(:dawn(dawn)) { dawn } else { none }
}

// The morning that's under way, or else the one that these events ended.
spec fn latest_morning(doorstep: Doorstep, events: [Event]) -> Morning? {
  if dawn_in(events) is some(dawn) { dawn.morning } else { doorstep.morning() }
}

spec fn Doorstep.is_present(self, seat: Seat) -> Bool {
  seat < @players.size and @players[seat].is_here
}

// **Turns.** Only a bend by the player in turn changes the pattern or uses a turn, and a morning
// can only end in a dawn on that pattern. A player who's there keeps their turn until they use it.
spec fn keeps_turns(
  before: Doorstep,
  seat: Seat,
  command: Command,
  after: Doorstep,
  events: [Event],
) -> Bool {
  was = before.morning() else return command is not :bend(_, _)
  now = latest_morning(after, events) else return false
  :bend(a, b) = command
    else return stands_still(was, now) and (now.turn == was.turn or not after.is_present(was.turn))
  before.phase is :bending(_)
    and seat == was.turn
    and now.turns_left == was.turns_left - 1
    and identical(now.stops, was.stops)
    and now.kolam.dots == was.kolam.dots
    and was.kolam.gap_between(a, b) is some(bent)
    and every gap: Gap {
      (now.kolam.is_crossing(gap) != was.kolam.is_crossing(gap)) == (gap == bent)
    }
}

spec fn stands_still(was: Morning, now: Morning) -> Bool {
  identical(now.kolam, was.kolam)
    and identical(now.stops, was.stops)
    and now.turns_left == was.turns_left
}

// **Within reach.** Only `start` begins a morning, and its turns are enough to make one line.
spec fn starts_within_reach(
  before: Doorstep,
  command: Command,
  after: Doorstep,
  events: [Event],
) -> Bool {
  if before.morning() is not none { return true }
  morning = latest_morning(after, events) else return command is not :start
  command is :start and any gaps: List<Gap> {
    puzzle.is_solution(morning.kolam, gaps) and gaps.size <= morning.turns_left
  }
}

// **Dawn** comes as soon as there's one line or no turn is left, and never before. One line brings
// the tour.
spec fn dawn_is_on_time(command: Command, after: Doorstep, events: [Event]) -> Bool {
  if dawn_in(events) is some(dawn) {
    is_due(dawn) and after.morning() is none
  } else if after.phase is :bending(morning) and command is not :leave {
    morning.turns_left > 0 and not morning.kolam.is_unbroken()
  } else {
    true
  }
}

spec fn is_due(dawn: Dawn) -> Bool {
  (dawn.morning.turns_left == 0 or dawn.morning.kolam.is_unbroken())
    and (dawn.service is :tour(_, _)) == dawn.morning.kolam.is_unbroken()
}
