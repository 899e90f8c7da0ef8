// Proves that what a player is sent doesn't depend on the others' secrets. Nothing calls this code.
// Most proofs take two doorsteps that are alike to one viewer. They may differ in all of the
// others' sealed notes, secret friends and guesses, and in which of the others wrote each delivered
// note.
import ./announcer
import ./doorstep { Command, Doorstep, Event }
import ./seat { Seat }
import ./state { State, Visitor }
import ./view
import ./words { Name }

pub proof fn look_keeps_secrets(a: Doorstep, b: Doorstep, viewer: Seat) {
  require a.is_alike(b, viewer)
  claim if view.look(a, viewer) returns text and view.look(b, viewer) returns other {
    text == other
  }

  view.views_are_alike(a, b, viewer)
}

// Who is counted away after a restart depends on no secret, so the other proofs still apply.
pub proof fn restarts_keep_secrets(a: Doorstep, b: Doorstep, viewer: Seat, unvisited: [Seat]) {
  require a.is_alike(b, viewer)
  claim a.as_it_stands(unvisited).is_alike(b.as_it_stands(unvisited), viewer)
}

// An announcement tells no more than its event does.
pub proof fn news_keeps_secrets(a: Doorstep, b: Doorstep, viewer: Seat, event: Event) {
  require a.is_alike(b, viewer)
  claim if announcer.announce(a, event) returns news
      and announcer.announce(b, event) returns other {
    news == other
  }

  doorstep.alike_wait_alike(a, b, viewer)
}

// `Doorstep.act` claims that this is the refusal that it gives.
pub proof fn refusals_keep_secrets(
  a: Doorstep,
  b: Doorstep,
  viewer: Seat,
  command: Command,
  now: Moment,
) {
  require a.is_alike(b, viewer)
  claim a.refusal(viewer, command, now) == b.refusal(viewer, command, now)

  doorstep.alike_refuse_alike(a, b, viewer, command, now)
}

// Whoever joins is refused, or given their seat, whatever anybody's secrets are.
pub proof fn joining_keeps_secrets(
  a: Doorstep,
  b: Doorstep,
  viewer: Seat,
  name: Name,
  replacing: Str?,
) {
  require a.is_alike(b, viewer)
  claim if a.vacancy_for(name, replacing) returns vacancy {
    b.vacancy_for(name, replacing) returns other and other == vacancy
  }

  claim if a.vacancy_for(name, replacing) fails reason {
    b.vacancy_for(name, replacing) fails other and other == reason
  }
}

pub proof fn replies_keep_secrets(a: Doorstep, b: Doorstep, viewer: Seat, command: Command) {
  require a.is_alike(b, viewer)
  claim if view.acknowledge(a, viewer, command) returns text
      and view.acknowledge(b, viewer, command) returns other {
    text == other
  }

  view.views_are_alike(a, b, viewer)
}

// What a returning player is handed depends on nothing but their own missed notes, and
// `keeps_missed` says that those have had their senders named. The states may differ in all else.
pub fn missed_notes_keep_secrets(edit a: State, edit b: State, visitor: Visitor) -> Bool {
  proved require a.missed_by(visitor.code, visitor.seat) == b.missed_by(visitor.code, visitor.seat)
  claim if succeeds { result }

  a.hand_over_missed(visitor) == b.hand_over_missed(visitor)
}
