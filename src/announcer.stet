// Puts events into words, in the manner of a tram conductor. The whole doorstep hears all of it.
import ./dawn { Dawn, Ride }
import ./doorstep { Doorstep, Event }
import ./guessing { Answer }
import ./morning { Bend }
import ./prose { wrap }
import ./seat { Seat }
import ./view

// After news that `reprints`, each player is shown how things stand.
pub data News { text: Text, reprints: Bool = false }

fn aside(text: Str) -> News { News { text: wrap(text) } }

fn headline(text: Str) -> News { News { text: "\n{wrap(text)}", reprints: true } }

// If the last player with a stop has gone, those who are left have to be shown what they can do.
fn departure(doorstep: Doorstep, seats: [Seat], text: Str) -> News {
  reprints = doorstep.is_abandoned() and seats.any(seat => doorstep.has_stop(seat))
  News { text: wrap(text), reprints }
}

pub fn announce(doorstep: Doorstep, event: Event) -> News {
  match event {
    :joined(seat) => aside("{doorstep.name(seat)} sits down on the doorstep.")
    :replaced(seat, old_name) => News {
      text: wrap(
        "{doorstep.name(seat)} sits down in {old_name}'s old seat. Any notes for {old_name} go back to their writers.",
        :one_liner,
      ),
    }
    :left(seat) => departure(doorstep, [seat], "{doorstep.name(seat)} steps indoors.")
    :came_back(seat) => aside("{doorstep.name(seat)} is back.")
    :skipped(seats) => departure(
      doorstep,
      seats,
      "We go on without {view.names(doorstep, seats)}, who can type: wake",
    )
    :called_off(seat) =>
      headline("{doorstep.name(seat)} calls off the morning. Sealed notes ride again tomorrow.")
    :said(seat, message) => News { text: wrap("{doorstep.name(seat)} says: {message}", :remark) }
    :named(seat, place) => {
      is_ready = doorstep.start_refusal() is none
      aside(
        "{doorstep.name(seat)} names a dot: {place}.{if is_ready { " " + view.ready } else { "" }}"
      )
    }
    :started(seat) => headline(
      "Ding ding! {doorstep.name(seat)} brings out the rice flour for morning {doorstep.mornings}."
    )
    :wrote(seat) => aside("{doorstep.name(seat)} folds a note, and an ant carries it off.")
    :bending_began => headline(
      "Ding ding! The ants are at their posts. At dawn each follows its own loop, straight on at every "
        + "X, and delivers if that loop runs beside its stop. One unbroken line delivers everything."
    )
    :bent(seat, bend) => headline("{doorstep.name(seat)} {describe(bend)}")
    :turn_passed(seat) => headline("The flour passes to {doorstep.name(seat)}.")
    :dawn(dawn) => News { text: announce_dawn(doorstep, dawn), reprints: true }
    :finished_guessing(seat) => aside("{doorstep.name(seat)} has finished guessing.")
    :revealed(answers) => News { text: announce_senders(doorstep, answers), reprints: true }
    :asked_to_free(asker, owner) => {
      name = doorstep.name(owner)
      aside("{doorstep.name(asker)} asks to free {name}'s seat. To agree, type: free {name}")
    }
    :freed(seat) => aside("{doorstep.name(seat)}'s seat is free.")
  }
}

fn describe(bend: Bend) -> Text {
  shape = if bend.is_crossing { "a crossing" } else { "a pair of curves" }
  effect = match (bend.loops_after - bend.loops_before).sign() {
    -1 => "Two loops join."
    1 => "A loop parts in two."
    else => "The same loop takes a new way round."
  }

  "makes {shape} between {bend.gap.first.name()} and {bend.gap.second.name()}. {effect}"
}

// ## Dawn

fn announce_dawn(doorstep: Doorstep, dawn: Dawn) -> Text {
  service = match dawn.service {
    :rides(rides) => announce_rides(doorstep, rides)
    :tour(stops, friends) => announce_tour(doorstep, stops, friends)
  }

  "\n{view.picture(dawn.morning, dawn.ants)}\n\n{service.join("\n")}\n"
}

fn announce_rides(doorstep: Doorstep, rides: [Ride]) -> List<Text> {
  var lines: List<Text> = [
    "Ding ding! Dawn. Stand clear of the rice flour for the morning service.",
  ]
  for i, ride in rides {
    lines.push(wrap("Ant {i + 1}, from {ride.from.name()}: {route(doorstep, ride)}", :item))
  }

  stranded = rides.count(ride => not ride.is_delivery)
  if stranded > 0 {
    lines.push(
      "We regret the delay to {stranded.with_noun("note", "notes")}. Still sealed, and riding again tomorrow."
    )
  }

  lines
}

fn route(doorstep: Doorstep, ride: Ride) -> Text {
  last = ride.stops.last() else return "A scenic circle, calling nowhere."
  places = ride.stops.map(seat => doorstep.place(seat)).join(", ")
  if ride.is_delivery {
    "{places}, a delivery for {doorstep.name(last)}."
  } else {
    "{places}, and round again."
  }
}

fn announce_tour(doorstep: Doorstep, stops: [Seat], friends: [Seat]) -> List<Text> {
  var lines: List<Text> = [
    "Ding ding ding! ONE UNBROKEN LINE before morning!",
    "All ants are coupled together for the grand tour, calling at every stop:",
  ]
  for seat in stops {
    call: Text = match friends.count(friend => friend == seat) {
      0 => "a wave for"
      1 => "a delivery for"
      count => "{count} deliveries for"
    }

    lines.push(wrap("{doorstep.place(seat)}, {call} {doorstep.name(seat)}.", :item))
  }

  lines + ["This line has no end. Thank you for riding."]
}

// ## The senders

fn announce_senders(doorstep: Doorstep, answers: [Answer]) -> Text {
  var lines: List<Text> = ["", "Ding ding! Tickets, please. Here is who sent what."]
  for i, answer in answers {
    (friend, sender) = (doorstep.name(answer.note.friend), doorstep.name_of(answer.note.sender))
    guessers = view.names(doorstep, answer.guessed_by)
    lines.push(wrap("Note {i + 1}, for {friend}, was from {sender}. Guessed by {guessers}.", :item))
  }

  scores = doorstep.seats().map(seat => answers.count(answer => answer.guessed_by.has(seat)))
  if scores.max() is some(best) and best > 0 {
    winners = view.names(doorstep, doorstep.seats().filter(seat => scores[seat] == best))
    lines.push(wrap("The ticket inspector's cap goes to {winners}, with {best} right."))
  }

  lines.push("All change, please. The doorstep is swept for tomorrow.\n")
  lines.join("\n")
}
