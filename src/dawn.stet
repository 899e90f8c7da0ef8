// The ants' journeys at dawn, as everyone sees them. Nothing here says who wrote a note, what it
// says, or whom an undelivered one is for.
import ./grid { Arc, Dot }
import ./morning { Morning }
import ./post { Traffic }
import ./seat { Seat }

// The stops that an ant calls at, in order. A delivery is made at the last of them.
pub data Ride { from: Dot, stops: List<Seat>, is_delivery: Bool }

pub type Service =
  | rides(List<Ride>)                             // The deliveries come first, in the notes' order.
  | tour(stops: List<Seat>, friends: List<Seat>)  // There's one line, so the ants go together.

// Where the ants waited is now shown to all. Who bent the line toward which is a clue to the
// senders.
pub data Dawn { morning: Morning, ants: List<Arc>, service: Service }

// Returns each stop on an ant's loop once, in the order that the ant first reaches them.
fn stops_along(morning: Morning, ant: Arc) -> List<Seat> {
  claim every seat: Seat {
    result.has(seat) == (morning.stops.get(seat) is some(dot) and morning.kolam.leads_to(ant, dot))
  }

  var stops = List<Seat>()
  line = morning.kolam.loop_through(ant)
  for i, arc in line {
    invariant every seat: Seat {
      stops.has(seat) == any j in 0..i { morning.stops.get(seat) == line[j].dot }
    }

    spec before = stops
    for seat, dot in morning.stops {
      invariant every other: Seat {
        stops.has(other)
          == (before.has(other) or (morning.stops.get(other) == arc.dot and not _rest.has(other)))
      }

      if dot == arc.dot { stops.push_unique(seat) }
    }
  }

  stops
}

pub fn watch(morning: Morning, traffic: Traffic) -> Dawn {
  claim identical(result.morning, morning)

  // **The tour.** The ants go together just when there's one line, and they call at every stop.
  claim (result.service is :tour(_, _)) == morning.kolam.is_unbroken()
  claim if result.service is :tour(stops, friends) {
    friends == traffic.deliveries.map(delivery => delivery.friend)
      and every seat, dot in morning.stops {
        if morning.kolam.dots.has(dot) { stops.has(seat) }
      }
  }

  ants = traffic.deliveries.map(delivery => delivery.ant) + traffic.stranded
  if morning.kolam.is_one_line() {
    stops = stops_along(morning, morning.kolam.arcs()[0])
    return Dawn {
      morning,
      ants,
      service: :tour(stops, traffic.deliveries.map(delivery => delivery.friend)),
    }
  }

  var rides = List<Ride>()
  for delivery in traffic.deliveries {
    stops = stops_along(morning, delivery.ant)
    last = stops.find(delivery.friend) else panic("a delivered note's loop passes its friend")
    rides.push(Ride { from: delivery.ant.dot, stops: stops[..last + 1], is_delivery: true })
  }

  for ant in traffic.stranded {
    rides.push(Ride { from: ant.dot, stops: stops_along(morning, ant), is_delivery: false })
  }

  Dawn { morning, ants, service: :rides(rides) }
}
