// One doorstep, and how a command takes its mornings forward. Nothing here waits or prints.
part presence, seating, promises, proofs/doorstep

import random { Rng }
import server/store
import ./dawn { Dawn }
import ./grid { Dot, Gap }
import ./guessing { Answer, Round }
import ./morning { Bend, Morning }
import ./post { copies, Note, Post, Sender }
import ./puzzle { Company }
import ./refusal { Refusal }
import ./seat { max_players, Seat }
import ./words { Message, Name, Place }

pub data Player {
  name: Name,
  place: Place? = none,
  is_here: Bool = true,
  last_arrival: Moment = Moment.epoch(),
}

pub type Phase = gathering | writing(Morning) | bending(Morning) | guessing(Round)

pub type Command =
  | say(Message)
  | leave
  | come_back  // on a new connection
  | wake
  | name_place(Place)
  | start
  | write(Message)
  | bend(Dot, Dot)
  | trace
  | guess(number: Int, suspect: Name)
  | finish_guessing
  | skip
  | free(Name)

// Something that happened, which the whole doorstep may know.
pub type Event =
  | joined(Seat)
  | replaced(Seat, old_name: Name)
  | left(Seat)
  | came_back(Seat)
  | skipped(List<Seat>)
  | called_off(Seat)
  | said(Seat, Message)
  | named(Seat, Place)
  | started(Seat)
  | wrote(Seat)
  | bending_began
  | bent(Seat, Bend)
  | turn_passed(Seat)
  | dawn(Dawn)
  | finished_guessing(Seat)
  | revealed(List<Answer>)
  | asked_to_free(asker: Seat, owner: Seat)
  | freed(Seat)

pub type Doorstep {
  pub readonly players: List<Player> = [],
  pub readonly phase: Phase = :gathering,
  pub readonly mornings: Int = 0,  // how many have been started
  pub readonly post: Post = Post(),
  last_move: Moment = Moment.epoch(),
  pub readonly free_seats: List<Seat> = [],  // in the order that they were freed
  requests: Map<Seat, Seat> = Map(),         // for a seat, who has asked to free it
  replaced_names: List<Name> = [],           // the latest last, and none twice

  // Who has arrived since the last move. Their times can't tell, as they may tie with the move's.
  arrivals: Set<Seat> = Set(),
} where players.size <= max_players
  // **Every sealed note rides,** on each morning until it's delivered.
  claim match @phase {
    :writing(morning) | :bending(morning) => @post.is_riding_on(morning.kolam, morning.stops)
    :gathering | :guessing(_) => true
  }

pub Doorstep is store.Row

pub fn Doorstep.new() -> Doorstep { Doorstep {} }

// ## How things stand

pub fn Doorstep.name(self, seat: Seat) -> Name { @players[seat].name }

pub fn Doorstep.names(self) -> List<Name> { @players.map(player => player.name) }

pub fn Doorstep.name_of(self, sender: Sender) -> Name { sender.name_among(@names()) }

pub fn Doorstep.place(self, seat: Seat) -> Place {
  @players[seat].place else panic("this is only asked about a player who has had a stop")
}

pub fn Doorstep.seats(self) -> List<Seat> {
  claim every seat: Seat { result.has(seat) == (seat < @players.size) }
  claim result.all_distinct(seat => seat)

  List.filled_by(@players.size, i => Seat(i))
}

pub fn Doorstep.morning(self) -> Morning? {
  match @phase {
    :writing(morning) | :bending(morning) => morning
    :gathering | :guessing(_) => none
  }
}

pub fn Doorstep.has_stop(self, seat: Seat) -> Bool {
  @morning() is some(morning) and morning.stops.has(seat)
}

pub fn Doorstep.start_refusal(self) -> Refusal? {
  if @phase is not :gathering { return :morning_under_way }
  if Company.of(@present().size) is none { return :too_few_players }
  if @awaited().is_empty() { none } else { :places_missing }
}

// ## Commands

// `unvisited` has the seats that nobody had connected to since the server started, until this
// command. If this fails, discard the doorstep, since it may be partly changed.
pub fn Doorstep.act(
  edit self,
  seat: Seat,
  command: Command,
  now: Moment,
  unvisited: [Seat],
  edit rng: Rng,
) -> List<Event> {
  // promises.stet says what each of these rules means. They start from the doorstep as it stands.
  spec before = (old self).as_it_stands(unvisited)
  claim @players.map(player => player.name) == (old @players).map(player => player.name)
  claim if fails reason {
    before.refusal(seat, command, now) == reason
  } else {
    before.refusal(seat, command, now) is none
  }

  claim if succeeds { climax_comes_last(result) }
  claim if succeeds { keeps_company(before, seat, command, now, self) }
  claim if succeeds { gives_time(before, seat, command, now, unvisited, self) }
  claim if succeeds { frees_fairly(before, seat, command, self) }
  claim if succeeds { asks_fairly(before, seat, command, self) }
  claim if succeeds { has_no_lapsed_request(self, seat, command, unvisited) }
  claim if succeeds { keeps_turns(before, seat, command, self, result) }
  claim if succeeds { calls_off_cleanly(before, seat, command, self, result) }
  claim if succeeds { spares_players(before, self, result) }
  claim if succeeds { starts_within_reach(before, command, self, result) }
  claim if succeeds { draws_everyone(before, seat, command, self, result) }
  claim if succeeds { dawn_is_on_time(command, self, result) }
  claim if succeeds { loses_no_note(before, seat, command, self, result) }
  claim if succeeds { opens_notes_on_arrival(before, seat, command, self, result) }
  claim if succeeds { names_senders_when_done(before, seat, command, self, result) }

  // The senders aren't held back once everyone who's there has finished.
  claim if succeeds and @phase is :guessing(round) and any other: Seat { @is_present(other) } {
    any other: Seat { @is_present(other) and not round.finished.has(other) }
  }

  self = @as_it_stands(unvisited)
  was_abandoned = @is_abandoned()
  var events = List<Event>()
  if @hear_from(seat, command, now, unvisited) is some(event) { events.push(event) }
  proof if before.wakes(seat, command) {
    alike_wait_alike(self, before.with_present(seat, now), seat)
  }

  if @carry_out(seat, command, now, edit rng) is some(event) { events.push(event) }
  @drop_lapsed_requests(seat, command, unvisited)
  while @move_on(edit rng) is some(event) {
    // Dawn and the naming both leave the doorstep at rest, so no event follows either.
    invariant climax_comes_last(events)
    invariant if events.last() is some(:dawn(_) | :revealed(_)) { @is_at_rest() }
    invariant keeps_company(before, seat, command, now, self)
    invariant gives_time(before, seat, command, now, unvisited, self)
    invariant frees_fairly(before, seat, command, self)
    invariant asks_fairly(before, seat, command, self)
    invariant has_no_lapsed_request(self, seat, command, unvisited)
    invariant keeps_turns(before, seat, command, self, events)
    invariant calls_off_cleanly(before, seat, command, self, events)
    invariant starts_within_reach(before, command, self, events)
    invariant draws_everyone(before, seat, command, self, events)
    invariant if dawn_in(events) is some(dawn) { is_due(dawn) and @morning() is none }

    // A step only moves notes along: from the post to the round, and from there to the answers.
    invariant loses_no_note(before, seat, command, self, events)
    invariant opens_notes_on_arrival(before, seat, command, self, events)
    invariant names_senders_when_done(before, seat, command, self, events)

    events.push(event)
  }

  @record_move(events, was_abandoned, now)
  events
}

fn Doorstep.carry_out(
  edit self,
  seat: Seat,
  command: Command,
  now: Moment,
  edit rng: Rng,
) -> Event? {
  proved require command is :leave or @is_present(seat)
  claim if fails reason {
    (old self).refusal_when_present(seat, command, now) == reason
  } else {
    (old self).refusal_when_present(seat, command, now) is none
  }

  claim if succeeds { result is not some(:dawn(_) | :revealed(_)) }
  claim if succeeds { keeps_company(old self, seat, command, now, self) }
  claim every other: Seat {
    @players.get(other)?.last_arrival == (old @players).get(other)?.last_arrival
  }

  claim if succeeds { frees_fairly(old self, seat, command, self) }
  claim if succeeds { asks_fairly(old self, seat, command, self) }
  claim if succeeds { keeps_turns(old self, seat, command, self, []) }
  claim if succeeds {
    calls_off_cleanly(
      old self,
      seat,
      command,
      self,
      if result is some(event) { [event] } else { [] },
    )
  }

  claim if succeeds { starts_within_reach(old self, command, self, []) }
  claim if succeeds { draws_everyone(old self, seat, command, self, []) }
  claim if succeeds { loses_no_note(old self, seat, command, self, []) }
  claim if succeeds { opens_notes_on_arrival(old self, seat, command, self, []) }
  claim if succeeds { names_senders_when_done(old self, seat, command, self, []) }

  match command {
    :say(message) => :said(seat, message)
    :leave => {
      @go_away(seat)
      :left(seat)
    }
    :come_back => {
      @free_seats.retain(free => free != seat)  // Only a new key can bring a player back to one.
      none
    }
    :wake => none  // `hear_from` has done all that it asks.
    :name_place(place) => {
      if @has_stop(seat) { fail Refusal.morning_under_way }
      @players[seat].place = place
      :named(seat, place)
    }
    :start => {
      @start(edit rng)
      :started(seat)
    }
    :write(text) => {
      morning = @morning() else fail Refusal.nothing_to_write

      // A late note's ant starts as the others did, or its spot would show whose it is.
      @post.write(seat, text, morning.opening(), morning.stops, edit rng)
      :wrote(seat)
    }
    :bend(a, b) => {
      present = @present()
      :bending(morning) = edit @phase else fail Refusal.not_bending
      bend = morning.bend(seat, a, b)
      _ = morning.pass_turn(present)
      :bent(seat, bend)
    }
    :trace => {
      :bending(morning) = edit @phase else fail Refusal.not_bending
      if @post.notes_by(seat).is_empty() { fail Refusal.no_ant }
      morning.trace(seat)
      none
    }
    :guess(number, name) => {
      suspect = @suspect_named(name) else fail Refusal.no_such_player
      :guessing(round) = edit @phase else fail Refusal.not_guessing
      round.guess(seat, number, suspect)
      none  // The number of guesses that a player makes would hint at how many notes they wrote.
    }
    :finish_guessing => {
      :guessing(round) = edit @phase else fail Refusal.not_guessing
      round.finish(seat)
      :finished_guessing(seat)
    }
    :skip if @is_abandoned() => {
      @call_off(now)
      :called_off(seat)
    }
    :skip => :skipped(@skip(seat, now))
    :free(name) => @free(seat, name)
  }
}

// ## Mornings

fn Doorstep.start(edit self, edit rng: Rng) {
  claim if succeeds { @is_drawn() }

  if @start_refusal() is some(reason) { fail reason }
  writers = @present()
  company = Company(writers.size)
  residents = @seats().filter(seat => @players[seat].place is not none)
  morning = Morning(company, residents, writers[rng.below(company)], edit rng)
  @post.ride_again(morning.kolam, morning.stops, edit rng)
  @post.hand_out_errands(writers, edit rng)

  // The post's claims are about `writers`, who are just the players who are there.
  prove every seat: Seat { writers.has(seat) == @is_present(seat) }
  prove every friend in writers {
    any writer in writers {
      @post.errand_of(writer) == friend or @post.has_morning_off(writer)
    }
  }

  @mornings += 1
  @phase = :writing(morning)
}

// Takes the morning's next step, unless it's waiting for somebody. An empty doorstep stays as it
// is.
fn Doorstep.move_on(edit self, edit rng: Rng) -> Event? {
  claim @players == old @players
  claim @free_seats == old @free_seats and identical(@requests, old @requests)
  claim result is not some(:called_off(_))
  claim if result is none { identical(self, old self) }
  claim if (old self).is_at_rest() { result is none }
  claim if result is some(:dawn(_) | :revealed(_)) { @is_at_rest() }
  claim if result is some(:dawn(dawn)) {
    is_due(dawn)
      and @morning() is none
      and (old self).morning() is some(was)
      and identical(was, dawn.morning)
  } else if (old self).morning() is some(was) {
    @morning() is some(now)
      and stands_still(was, now)
      and (now.turn == was.turn or not @is_present(was.turn))
  } else {
    @morning() is none
  }

  claim match result {
    some(:dawn(dawn)) => is_settled_by(dawn, self)
      and (every note: Note {
        copies(note, @post.riding()) + copies(note, @delivered())
          == copies(note, (old @post).riding())
      })
      and every note in (old @post).riding() { @post.riding().has(note) or @delivered().has(note) }
    some(:revealed(answers)) => identical(@post, old @post)
      and @phase is :gathering
      and old @phase is :guessing(round)
      and answers.map(answer => answer.note) == round.delivered()
      and (every answer in answers { answer.is_missed != round.finished.has(answer.note.friend) })
      and every seat: Seat {
        if @is_present(seat) { round.finished.has(seat) }
      }
    else => identical(@post, old @post)
      and (old @phase is not :guessing(_) or result is none)
      and (@phase is not :guessing(_) or result is none)
  }

  claim if result is none and @phase is :bending(morning) and morning.is_over() {
    every seat: Seat { not @is_present(seat) }
  }

  claim if result is none and @phase is :guessing(round) and any seat: Seat { @is_present(seat) } {
    any seat: Seat { @is_present(seat) and not round.finished.has(seat) }
  }

  present = @present()
  if present.is_empty() or not @awaited().is_empty() { return none }
  match @phase {
    :gathering => none
    :writing(morning) => {
      @phase = :bending(morning)
      :bending_began
    }
    :bending(morning) if morning.is_over() => {
      outcome = @post.deliver(morning.kolam, morning.stops, edit rng)
      journeys = dawn.watch(morning, outcome.traffic())
      @phase = if outcome.notes.is_empty() { :gathering } else { :guessing(Round(outcome.notes)) }
      :dawn(journeys)
    }
    :bending(morning) => {
      var passed = morning
      if not passed.pass_turn(present) { return none }
      @phase = :bending(passed)
      :turn_passed(passed.turn)
    }
    :guessing(round) => {
      answers = try round.reveal(present, @names())
      @phase = :gathering
      :revealed(answers)
    }
  }
}
