// Puts events into words, in the manner of a tram conductor. The whole doorstep hears all of it.
import ./doorstep { Doorstep, Event }
import ./prose { wrap }

pub data News { text: Text }

pub fn announce(doorstep: Doorstep, event: Event) -> News {
  match event {
    :joined(seat) => News { text: "{doorstep.name(seat)} sits down on the doorstep." }
    :left(seat) => News { text: "{doorstep.name(seat)} steps indoors." }
    :came_back(seat) => News { text: "{doorstep.name(seat)} is back." }
    :said(seat, message) => News { text: wrap("{doorstep.name(seat)} says: {message}") }
  }
}
