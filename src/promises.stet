// What `Doorstep.act` promises of every command. Each rule compares the doorstep before a command
// with the doorstep after it, and with the events that were announced.
part of doorstep

// Dawn, or the naming of the senders, is the last thing that a command brings about.
pub spec fn climax_comes_last(events: [Event]) -> Bool {
  every i, event in events { i == events.size - 1 or event is not :dawn(_) | :revealed(_) }
}

spec fn dawn_in(events: [Event]) -> Dawn? {
  if events.last() is some(:dawn(dawn)) { dawn } else { none }
}

// The morning that's under way, or else the one that these events ended.
spec fn latest_morning(doorstep: Doorstep, events: [Event]) -> Morning? {
  if dawn_in(events) is some(dawn) { dawn.morning } else { doorstep.morning() }
}

spec fn Doorstep.is_present(self, seat: Seat) -> Bool {
  seat < @players.size and @players[seat].is_here
}

// A skip during a morning, when neither its player nor anybody who's there has a stop.
spec fn calls_off(before: Doorstep, seat: Seat, command: Command) -> Bool {
  command is :skip and before.morning() is some(morning) and every other: Seat {
    if morning.stops.has(other) { other != seat and not before.is_present(other) }
  }
}

// **Who's there,** which the rules below depend on. A player comes and goes by their own commands.
// Another's only sends them away if it's a skip, and they've kept the game waiting past their time.
// A skip that calls a morning off sends nobody away. A player whose seat is freed is then away.
spec fn keeps_company(
  before: Doorstep,
  seat: Seat,
  command: Command,
  now: Moment,
  after: Doorstep,
) -> Bool {
  every other: Seat {
    after.is_present(other)
      == if seat_freed(before, seat, command) == other {
        false
      } else if other == seat {
        command is not :leave
      } else {
        before.is_present(other)
          and (calls_off(before, seat, command)
            or not (command is :skip and before.holds_up(other) and before.grace(other, now) == 0s))
      }
  }
}

// **Time to play.** A player's two minutes start afresh when they're back from being away, and at
// their first return since the last move or since a restart. Only a move starts anybody else's.
spec fn gives_time(
  before: Doorstep,
  seat: Seat,
  command: Command,
  now: Moment,
  unvisited: [Seat],
  after: Doorstep,
) -> Bool {
  arrives = if before.is_present(seat) {
    command is :come_back and (unvisited.has(seat) or not before.arrivals.has(seat))
  } else {
    command is not :leave
  }

  every other: Seat {
    after.players.get(other)?.last_arrival
      == if other == seat and arrives { now } else { before.players.get(other)?.last_arrival }
  }
}

// The seat that an accepted command frees: its player's own, or one that has been asked for.
pub spec fn seat_freed(before: Doorstep, seat: Seat, command: Command) -> Seat? {
  :free(name) = command else return none
  owner = try before.seat_named(name)
  if owner == seat or before.requests.has(owner) { owner } else { none }
}

// **Freeing.** A seat is only freed between mornings, by its own player, or in their absence by one
// who agrees to somebody else's request. It then stays free until it's come back to.
spec fn frees_fairly(before: Doorstep, seat: Seat, command: Command, after: Doorstep) -> Bool {
  every owner: Seat {
    if seat_freed(before, seat, command) == owner {
      after.free_seats.has(owner)
        and before.phase is :gathering
        and after.phase is :gathering
        and (owner == seat or (not before.is_present(owner) and before.requests.get(owner) != seat))
    } else if after.free_seats.has(owner) {
      before.free_seats.has(owner)
    } else {
      (owner == seat and command is :come_back) or not before.free_seats.has(owner)
    }
  }
}

// **A request** is only made by another player's `free`, in the owner's absence.
spec fn asks_fairly(before: Doorstep, seat: Seat, command: Command, after: Doorstep) -> Bool {
  every owner, asker in after.requests {
    before.requests.get(owner) == asker
      or (asker == seat
        and owner != seat
        and command is :free(name)
        and before.seat_named(name) == owner
        and not before.is_present(owner))
  }
}

// No request outlasts its asker's going away, the owner's return, a start or the freeing itself.
// An asker who hasn't returned since a restart only goes away by losing their seat.
spec fn has_no_lapsed_request(
  after: Doorstep,
  seat: Seat,
  command: Command,
  unvisited: [Seat],
) -> Bool {
  every owner, asker in after.requests {
    (after.is_present(asker) or (unvisited.has(asker) and not after.free_seats.has(asker)))
      and (owner != seat or command is :leave)
      and after.phase is :gathering
      and not after.free_seats.has(owner)
  }
}

// **Turns.** Only a bend by the player in turn changes the pattern or uses a turn, and a morning
// that isn't called off can only end in a dawn on that pattern. A player who's there keeps their
// turn until they use it.
spec fn keeps_turns(
  before: Doorstep,
  seat: Seat,
  command: Command,
  after: Doorstep,
  events: [Event],
) -> Bool {
  was = before.morning() else return command is not :bend(_, _)
  if calls_off(before, seat, command) { return latest_morning(after, events) is none }
  now = latest_morning(after, events) else return false
  :bend(a, b) = command
    else return stands_still(was, now) and (now.turn == was.turn or not after.is_present(was.turn))
  before.phase is :bending(_)
    and seat == was.turn
    and now.turns_left == was.turns_left - 1
    and identical(now.stops, was.stops)
    and now.kolam.dots == was.kolam.dots
    and was.kolam.gap_between(a, b) is some(bent)
    and every gap: Gap {
      (now.kolam.is_crossing(gap) != was.kolam.is_crossing(gap)) == (gap == bent)
    }
}

spec fn stands_still(was: Morning, now: Morning) -> Bool {
  identical(now.kolam, was.kolam)
    and identical(now.stops, was.stops)
    and now.turns_left == was.turns_left
}

// **Calling off** is announced just when it happens. It leaves the doorstep between mornings, with
// every note sealed as it was, and the morning still counted.
spec fn calls_off_cleanly(
  before: Doorstep,
  seat: Seat,
  command: Command,
  after: Doorstep,
  events: [Event],
) -> Bool {
  if not calls_off(before, seat, command) {
    return every event in events { event is not :called_off(_) }
  }

  events.last() is some(:called_off(caller))
    and caller == seat
    and (every event in events { event is :came_back(_) | :called_off(_) })
    and after.phase is :gathering
    and after.post.riding() == before.post.riding()
    and after.mornings == before.mornings
}

// Nobody who's there, or who has just come back, has their morning taken away before its dawn.
spec fn spares_players(before: Doorstep, after: Doorstep, events: [Event]) -> Bool {
  morning = before.morning() else return true
  latest_morning(after, events) is not none
    or every seat, _ in morning.stops { not before.is_present(seat) and not after.is_present(seat) }
}

// **Within reach.** Only `start` begins a morning, and its turns are enough to make one line.
spec fn starts_within_reach(
  before: Doorstep,
  command: Command,
  after: Doorstep,
  events: [Event],
) -> Bool {
  if before.morning() is not none { return true }
  morning = latest_morning(after, events) else return command is not :start
  command is :start and any gaps: List<Gap> {
    puzzle.is_solution(morning.kolam, gaps) and gaps.size <= morning.turns_left
  }
}

// **The draw** is made at the start, among those who are there. A player then keeps their friend
// until they've written, or until the morning ends.
spec fn draws_everyone(
  before: Doorstep,
  seat: Seat,
  command: Command,
  after: Doorstep,
  events: [Event],
) -> Bool {
  if dawn_in(events) is not none { return true }
  if command is :start { return after.is_drawn() }
  if calls_off(before, seat, command) {
    return every writer: Seat { after.post.errand_of(writer) is none }
  }

  every writer: Seat {
    after.post.errand_of(writer)
      == if writer == seat and command is :write(_) { none } else { before.post.errand_of(writer) }
  }
}

// Everyone who's there writes, unless they have the morning off, and to somebody who's there.
spec fn Doorstep.is_drawn(self) -> Bool {
  (every writer: Seat {
    if @post.errand_of(writer) is some(friend) {
      @is_present(writer) and @is_present(friend) and not @post.has_morning_off(writer)
    } else {
      not @is_present(writer) or @post.has_morning_off(writer)
    }
  })
    and every friend: Seat {
      not @is_present(friend) or any writer: Seat {
        @is_present(writer) and (@post.errand_of(writer) == friend or @post.has_morning_off(writer))
      }
    }
}

// **Dawn** comes as soon as there's one line or no turn is left, and never before. One line brings
// the tour, which calls at every stop.
spec fn dawn_is_on_time(command: Command, after: Doorstep, events: [Event]) -> Bool {
  if dawn_in(events) is some(dawn) {
    is_due(dawn) and after.morning() is none
  } else if after.phase is :bending(morning) and command is not :leave {
    morning.turns_left > 0 and not morning.kolam.is_unbroken()
  } else {
    true
  }
}

spec fn is_due(dawn: Dawn) -> Bool {
  (dawn.morning.turns_left == 0 or dawn.morning.kolam.is_unbroken())
    and (dawn.service is :tour(_, _)) == dawn.morning.kolam.is_unbroken()
    and if dawn.service is :tour(stops, _) {
      every seat, _ in dawn.morning.stops { stops.has(seat) }
    } else {
      true
    }
}

// ## Refusals

// Why the command is refused. Any other is accepted. A player who was skipped counts as back.
pub spec fn Doorstep.refusal(self, seat: Seat, command: Command, now: Moment) -> Refusal? {
  @with_present(seat, now).refusal_when_present(seat, command, now)
}

spec fn Doorstep.with_present(self, seat: Seat, now: Moment) -> Doorstep {
  player = @players.get(seat) else return self
  if player.is_here { return self }
  back = Player { ..player, is_here: true, last_arrival: now }
  Doorstep { ..self, players: @players.with_item_at(seat, back) }
}

// What's left of a player's two minutes, which run from the game's last move and from their
// arrival. A time that's still to come, after the clock was set back, leaves nothing.
spec fn Doorstep.grace(self, seat: Seat, now: Moment) -> Duration {
  player = @players.get(seat) else return 0s
  max(grace_since(@last_move, now), grace_since(player.last_arrival, now))
}

spec fn grace_since(start: Moment, now: Moment) -> Duration {
  if 0s <= now - start < 2m { 2m - (now - start) } else { 0s }
}

spec fn Doorstep.refusal_when_present(self, seat: Seat, command: Command, now: Moment) -> Refusal? {
  match (command, @phase) {
    (:say(_) | :leave | :come_back | :wake, _) => none
    (:name_place(_), :writing(morning) | :bending(morning)) if morning.stops.has(seat) =>
      :morning_under_way
    (:name_place(_), _) => none
    (:start, _) => @start_refusal()
    (:write(_), :writing(_) | :bending(_)) if @post.errand_of(seat) is not none => none
    (:write(_), _) => :nothing_to_write
    (:bend(_, _), :bending(morning)) if seat != morning.turn or morning.turns_left == 0 =>
      :not_your_turn
    (:bend(a, b), :bending(morning)) => if morning.kolam.gap_between(a, b) is none {
      :no_such_gap
    } else {
      none
    }
    (:trace, :bending(_)) if @post.notes_by(seat).is_empty() => :no_ant
    (:trace, :bending(morning)) => if morning.has_turmeric(seat) { none } else { :no_turmeric }
    (:bend(_, _) | :trace, _) => :not_bending
    (:guess(_, name), _) if @suspect_named(name) is none => :no_such_player
    (:guess(number, name), :guessing(round)) => {
      note = round.delivered().get(number - 1) else return :no_such_note
      if note.is_by(seat) { return :own_note }
      if note.friend == @seat_named(name) { :nobody_writes_to_themself } else { none }
    }
    (:finish_guessing, :guessing(round)) => if round.finished.has(seat) {
      :already_done
    } else {
      none
    }
    (:guess(_, _) | :finish_guessing, _) => :not_guessing
    (:free(name), _) => @refusal_to_free(seat, name)
    (:skip, _) if calls_off(self, seat, command) => {
      left = grace_since(@last_move, now)
      if left > 0s { :too_soon(left.ms().ceil_div(1_000)) } else { none }
    }
    (:skip, _) => {
      others = @awaited().filter(other => other != seat)
      least = others.map(other => @grace(other, now)).min() else return :nobody_to_skip
      if least > 0s { :too_soon(least.ms().ceil_div(1_000)) } else { none }
    }
  }
}

spec fn Doorstep.refusal_to_free(self, seat: Seat, name: Name) -> Refusal? {
  if @phase is not :gathering { return :morning_under_way }
  owner = @seat_named(name) else return :no_such_player
  if @free_seats.has(owner) { return :already_free }
  if owner == seat { return none }
  if @is_present(owner) { return :still_here }
  if @requests.get(owner) == seat { :already_asked } else { none }
}

// ## Notes

// The notes that have been read out, and whose senders are still to be named.
pub spec fn Doorstep.delivered(self) -> [Note] {
  if @phase is :guessing(round) { round.delivered() } else { [] }
}

pub spec fn Doorstep.copies_held(self, note: Note) -> Int {
  copies(note, @post.riding()) + copies(note, @delivered())
}

pub spec fn answers_in(events: [Event]) -> [Answer] {
  if events.last() is some(:revealed(answers)) { answers } else { [] }
}

// **No note is lost, repeated or made up.** Each comes from a `write` to the sender's secret
// friend, and the doorstep holds it until its sender is named. Freeing a seat only leaves its
// player's name on their notes.
spec fn loses_no_note(
  before: Doorstep,
  seat: Seat,
  command: Command,
  after: Doorstep,
  events: [Event],
) -> Bool {
  if seat_freed(before, seat, command) is some(owner) {
    return before.players.get(owner) is some(player)
      and post.is_disowning(before.post.riding(), after.post.riding(), owner, player.name)
  }

  every note: Note {
    after.copies_held(note) + copies(note, answers_in(events).map(answer => answer.note))
      == before.copies_held(note) + if writes(before, seat, command, note) { 1 } else { 0 }
  }
}

spec fn writes(before: Doorstep, seat: Seat, command: Command, note: Note) -> Bool {
  command is :write(text)
    and note.text == text
    and note.is_by(seat)
    and before.post.errand_of(seat) == note.friend
}

// **Delivery.** A note is only opened by a dawn at which its ant reaches its stop. Only the start
// of a new morning moves an ant.
spec fn opens_notes_on_arrival(
  before: Doorstep,
  seat: Seat,
  command: Command,
  after: Doorstep,
  events: [Event],
) -> Bool {
  // `loses_no_note` says all that freeing a seat does to the notes.
  if seat_freed(before, seat, command) is not none { return after.phase is :gathering }
  ants_stay = command is :start or every note in before.post.riding() {
    after.post.riding().has(note) or (dawn_in(events) is not none and after.delivered().has(note))
  }

  dawn = dawn_in(events)
    else return ants_stay and (after.phase is not :guessing(_) or before.phase is :guessing(_))
  ants_stay and is_settled_by(dawn, after)
}

// The notes that arrived are open and the rest are sealed. After the tour, none is left.
spec fn is_settled_by(dawn: Dawn, after: Doorstep) -> Bool {
  (every note in after.delivered() { reaches_friend(note, dawn.morning) })
    and (every note in after.post.riding() { not reaches_friend(note, dawn.morning) })
    and (dawn.service is :rides(_) or after.post.riding().is_empty())
}

spec fn reaches_friend(note: Note, morning: Morning) -> Bool {
  morning.stops.get(note.friend) is some(stop) and morning.kolam.leads_to(note.ant, stop)
}

// **Unsigned.** The guessing goes on until everyone who's there has said for themself that they're
// done. Only then are senders named, and just those of the delivered notes. A note is missed
// exactly when its friend hasn't said so.
spec fn names_senders_when_done(
  before: Doorstep,
  seat: Seat,
  command: Command,
  after: Doorstep,
  events: [Event],
) -> Bool {
  :guessing(round) = before.phase else return events.last() is not some(:revealed(_))
  if events.last() is some(:revealed(answers)) {
    after.phase is :gathering
      and answers.map(answer => answer.note) == round.delivered()
      and (every answer in answers {
        answer.is_missed
          != (round.finished.has(answer.note.friend)
            or (answer.note.friend == seat and command is :finish_guessing))
      })
      and (any other: Seat { after.is_present(other) })
      and every other: Seat {
        if after.is_present(other) {
          round.finished.has(other) or (other == seat and command is :finish_guessing)
        }
      }
  } else {
    after.phase is :guessing(now) and now.delivered() == round.delivered() and every other: Seat {
      now.finished.has(other)
        == (round.finished.has(other) or (other == seat and command is :finish_guessing))
    }
  }
}

// ## Secrets

// Whether the two differ only in what the viewer mustn't know.
pub spec fn Doorstep.is_alike(self, other: Doorstep, viewer: Seat) -> Bool {
  @players == other.players
    and @mornings == other.mornings
    and @last_move == other.last_move
    and @free_seats == other.free_seats
    and identical(@requests, other.requests)
    and @replaced_names == other.replaced_names
    and @post.is_alike(other.post, viewer)
    and match (@phase, other.phase) {
      (:guessing(round), :guessing(other_round)) => round.is_alike(other_round, viewer)
      else => identical(@phase, other.phase)
    }
}
