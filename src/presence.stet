// Who's there, whom the game is waiting for, and the two minutes that they have before a skip.
// Only this file changes `is_here`, `last_arrival`, `last_move` and `arrivals`.
part of doorstep

// How long the game has to stand still before a player who's there can be skipped, or an abandoned
// morning can be called off.
const patience = 2m

// ## Who's there

pub fn Doorstep.present(self) -> List<Seat> {
  claim every seat: Seat { result.has(seat) == @is_present(seat) }
  claim result.all_distinct(seat => seat)

  @seats().filter(seat => @players[seat].is_here)
}

// The players whom the game is waiting for. It never waits for one who's away.
pub fn Doorstep.awaited(self) -> List<Seat> { @present().filter(seat => @holds_up(seat)) }

fn Doorstep.holds_up(self, seat: Seat) -> Bool {
  match @phase {
    :gathering => @players[seat].place is none
    :writing(_) => @post.errand_of(seat) is not none
    :bending(morning) => morning.turn == seat and not morning.is_over()
    :guessing(round) => not round.finished.has(seat)
  }
}

// Whether a morning is under way that nobody who's there can play.
pub fn Doorstep.is_abandoned(self) -> Bool {
  @morning() is not none and not @present().any(seat => @has_stop(seat))
}

// ## Coming and going

// Starts the player's two minutes afresh.
fn Doorstep.arrive(edit self, seat: Seat, now: Moment) {
  edit player = @players[seat]
  player.is_here = true
  player.last_arrival = now
  @arrivals.add(seat)
}

fn Doorstep.go_away(edit self, seat: Seat) { @players[seat].is_here = false }

// A player who was skipped is still connected, and wakes up by doing anything but leaving.
pub fn Doorstep.wakes(self, seat: Seat, command: Command) -> Bool {
  not @players[seat].is_here and command is not :leave
}

// Records what a command shows of its player, and returns the announcement if they're back.
fn Doorstep.hear_from(
  edit self,
  seat: Seat,
  command: Command,
  now: Moment,
  unvisited: [Seat],
) -> Event? {
  wakes = @wakes(seat, command)

  // If every return gave two more minutes, a player could stall for ever.
  is_first_return = command is :come_back and (unvisited.has(seat) or not @arrivals.has(seat))
  if wakes or is_first_return { @arrive(seat, now) }
  if wakes or command is :come_back | :wake { :came_back(seat) } else { none }
}

// What's saved may be from before a restart. Between mornings, whoever hasn't returned since then
// is away. A morning that was under way at the restart still waits for them.
pub fn Doorstep.as_it_stands(take self, unvisited: [Seat]) -> Doorstep {
  claim identical(result, Doorstep { ..old self, players: result.players })
  claim result.players.size == (old @players).size and every seat, player in old @players {
    result.players[seat]
      == if result.phase is :gathering and unvisited.has(Seat(seat)) {
        Player { ..player, is_here: false }
      } else {
        player
      }
  }

  if @phase is not :gathering { return self }
  for seat, edit player in @players {
    if unvisited.has(Seat(seat)) { player.is_here = false }
  }

  self
}

// ## The two minutes

// Whether the game has moved on. What a player can do over and over mustn't count, or they could
// put off a skip for ever.
table is_move(event: Event) -> Bool {
  :started(_) or :wrote(_) or :bending_began or :bent(_, _) or :turn_passed(_)          => true
  :dawn(_) or :finished_guessing(_) or :revealed(_) or :called_off(_)                   => true
  :joined(_) or :left(_) or :came_back(_) or :skipped(_) or :said(_, _) or :named(_, _) => false
  :asked_to_free(_, _) or :freed(_) or :replaced(_, _)                                  => false
}

// A move starts everyone's two minutes afresh. A latecomer's chatter can end the writing of an
// abandoned morning, but mustn't put off a skip.
fn Doorstep.record_move(edit self, events: [Event], was_abandoned: Bool, now: Moment) {
  stays_abandoned = was_abandoned and @is_abandoned()
  if events.any(event => is_move(event)) and not stays_abandoned {
    @last_move = now
    @arrivals = Set()
  }
}

// If the clock has been set back, there's no telling how long it's been, and nobody is held up.
fn patience_left(since: Moment, now: Moment) -> Duration {
  waited = now - since
  if 0s <= waited < patience { patience - waited } else { 0s }
}

fn Doorstep.time_left(self, seat: Seat, now: Moment) -> Duration {
  claim result == @grace(seat, now)

  max(patience_left(@last_move, now), patience_left(@players[seat].last_arrival, now))
}

fn too_soon(left: Duration) -> Refusal { :too_soon(left.ms().ceil_div(1_000)) }

// Counts the others who have kept the game waiting for too long as away, and returns them.
fn Doorstep.skip(edit self, seat: Seat, now: Moment) -> List<Seat> {
  proved require not calls_off(self, seat, :skip)
  claim if fails reason {
    (old self).refusal_when_present(seat, :skip, now) == reason
  } else {
    (old self).refusal_when_present(seat, :skip, now) is none
  }

  claim if succeeds and (old self).is_present(seat) {
    keeps_company(old self, seat, :skip, now, self)
  }

  others = @awaited().filter(other => other != seat)
  soonest = others.map(other => @time_left(other, now)).min() else fail Refusal.nobody_to_skip
  if soonest > 0s { fail too_soon(soonest) }

  sleepers = others.filter(other => @time_left(other, now) == 0s)
  prove every other: Seat {
    others.has(other) == (other != seat and @is_present(other) and @holds_up(other))
  }

  prove every other in others { sleepers.has(other) == (@grace(other, now) == 0s) }
  prove every other: Seat {
    sleepers.has(other)
      == (other != seat and @is_present(other) and @holds_up(other) and @grace(other, now) == 0s)
  }

  for i, sleeper in sleepers {
    invariant every other: Seat {
      @is_present(other) == ((old self).is_present(other) and not sleepers[..i].has(other))
    }

    @go_away(sleeper)
  }

  sleepers
}

// Ends the morning with no dawn. Its notes stay sealed, and the next start gives them new ants.
fn Doorstep.call_off(edit self, now: Moment) {
  left = patience_left(@last_move, now)
  if left > 0s { fail too_soon(left) }
  @post.cancel_errands()
  @phase = :gathering
}
