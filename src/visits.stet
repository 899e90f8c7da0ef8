// A visit is one connection's stay in a seat. It begins with a join or a return.
part of state

// A connection's right to act for one seat. Only this module can make one.
pub type Visitor {
  pub readonly code: Text,
  pub readonly seat: Seat,
  name: Name,
  latch: Latch,  // as it was when they arrived
  news_heard: Int,
  has_looked: Bool = false,
}

// Everything that a visitor does or sees goes through this check.
fn State.house_of(self, visitor: Visitor) -> House {
  claim if succeeds {
    result.latches[visitor.seat].key_hash == visitor.latch.key_hash
  }

  house = @houses.get(visitor.code) else fail Refusal.swept
  latch = house.latches[visitor.seat]
  if latch.key_hash != visitor.latch.key_hash { fail Refusal.seat_freed(visitor.name) }
  if latch.visit != visitor.latch.visit { fail Refusal.seat_taken_over }
  house
}

pub fn State.come_back(edit self, code: Str, key: Str, now: Moment) -> Visitor {
  house = @houses.get(code) else fail Refusal.no_such_doorstep
  key_hash = sha256.sha256(key)
  seat: Seat =
    house.latches.find_where(latch => latch.key_hash == key_hash) else fail Refusal.wrong_key
  news_heard = house.news_count
  @welcome_back(code, house, seat, now)
  @admit(code, seat, news_heard)
}

fn State.welcome_back(edit self, code: Str, take house: House, seat: Seat, now: Moment) {
  proved require @houses.row(code) is some(saved) and identical(saved.doorstep, house.doorstep)

  house.latches[seat].visit += 1
  @apply(code, house, seat, :come_back, now)
}

// The last step of every arrival, since the rules before it ask whether the seat has been visited.
// `news_heard` is the count from before the arrival, so that the visitor hears what it brought.
fn State.admit(edit self, code: Str, seat: Seat, news_heard: Int) -> Visitor {
  claim identical(self, State { ..old self, visited: @visited })

  var visited = @visited.get(code) else Set()
  visited.add(seat)
  @visited.put(code, visited)
  (name, latch) = @houses.read(code, house => (house.doorstep.name(seat), house.latches[seat]))
    else panic("it has just been saved")
  Visitor { code, seat, name, latch, news_heard }
}

// The seats that nobody has connected to since the server started.
fn State.unvisited(self, code: Str, doorstep: Doorstep) -> List<Seat> {
  visited = @visited.get(code) else Set()
  doorstep.seats().filter(seat => not visited.has(seat))
}
