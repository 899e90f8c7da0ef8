// Puts events into words, in the manner of a tram conductor. The whole doorstep hears all of it.
import ./doorstep { Doorstep, Event }
import ./morning { Bend }
import ./prose { wrap }
import ./view

// After news that `reprints`, each player is shown how things stand.
pub data News { text: Text, reprints: Bool = false }

fn aside(text: Str) -> News { News { text: wrap(text) } }

fn headline(text: Str) -> News { News { text: "\n{wrap(text)}", reprints: true } }

pub fn announce(doorstep: Doorstep, event: Event) -> News {
  match event {
    :joined(seat) => aside("{doorstep.name(seat)} sits down on the doorstep.")
    :left(seat) => aside("{doorstep.name(seat)} steps indoors.")
    :came_back(seat) => aside("{doorstep.name(seat)} is back.")
    :said(seat, message) => aside("{doorstep.name(seat)} says: {message}")
    :named(seat, place) => {
      is_ready = doorstep.start_refusal() is none
      aside(
        "{doorstep.name(seat)} names a dot: {place}.{if is_ready { " " + view.ready } else { "" }}"
      )
    }
    :started(seat) => headline(
      "Ding ding! {doorstep.name(seat)} brings out the rice flour for morning {doorstep.mornings}."
    )
    :wrote(seat) => aside("{doorstep.name(seat)} folds a note, and an ant carries it off.")
    :bending_began => headline("Ding ding! The ants are at their posts, and the sky is still dark.")
    :bent(seat, bend) => headline("{doorstep.name(seat)} {describe(bend)}")
    :turn_passed(seat) => headline("The flour passes to {doorstep.name(seat)}.")
    :dawn => headline("Ding ding! Dawn.")
  }
}

fn describe(bend: Bend) -> Text {
  shape = if bend.is_crossing { "a crossing" } else { "a pair of curves" }
  effect = match (bend.loops_after - bend.loops_before).sign() {
    -1 => "Two loops join."
    1 => "A loop parts in two."
    else => "The same loop takes a new way round."
  }

  "makes {shape} between {bend.gap.first.name()} and {bend.gap.second.name()}. {effect}"
}
