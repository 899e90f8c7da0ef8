import ./grid { Arc, Dot }
import ./post { Note }

const now = Moment.epoch()

pub fn empty_state() -> State { State {} }

pub fn doorstep_of(state: State, visitor: Visitor) -> Doorstep { state.house_of(visitor).doorstep }

pub fn plant(edit state: State, visitor: Visitor, secrets: doorstep.Secrets) {
  var house = state.house_of(visitor)
  doorstep.plant(edit house.doorstep, secrets)
  state.houses.put(visitor.code, house)
}

test "a listener who falls far behind is told so, and then hears the rest in order" {
  var state = State {}
  var mina = state.open_doorstep("Mina", "key", now)
  _ = state.catch_up(edit mina)
  for i in 0..150 { _ = state.act(mina, :say("{i}"), now) }

  lines = state.catch_up(edit mina).lines().map(line => copy line)
  expect lines[0].contains("You fell behind")
  expect lines[1..] == List.filled_by(100, i => "Mina says: {50 + i}")
  expect state.news.size() == max_news_kept and not state.has_news_for(mina)
}

test "a tin keeps its owner's latest hundred notes" {
  var state = State {}
  mina = state.open_doorstep("Mina", "key", now)
  ravi = state.join(mina.code, "Ravi", "other key", now)
  ant = Arc { dot: Dot { row: 0, column: 0 }, corner: :north_east }
  answers = List.filled_by(101, i => Answer {
    note: Note { sender: 1, friend: 0, text: "{i}", ant },
    guessed_by: [],
  })

  state.save(mina.code, state.house_of(mina), [:revealed(answers)], now)
  expect state.keepsakes(mina).map(kept => kept.text) == List.filled_by(100, i => "{i + 1}")
  expect state.keepsakes(mina)[0].sender == "Ravi" and state.keepsakes(ravi) == []
}

test "a full street sweeps an unplayed doorstep after a day, and a played one after a year" {
  var state = State {}
  mina = state.open_doorstep("Mina", "key", now)
  for visitor in [
    mina,
    state.join(mina.code, "Ravi", "r", now),
    state.join(mina.code, "Tom", "t", now),
  ] {
    _ = state.act(visitor, :name_place("Home"), now)
  }

  _ = state.act(mina, :start, now)
  idler = state.open_doorstep("Idler", "key", now + 1h)
  expect state.open_doorstep("Zoe", "key", now + 24h, room: 2) fails :street_full
  zoe = state.open_doorstep("Zoe", "key", now + 26h, room: 2)
  expect state.has_news_for(idler) and state.news.count_under(idler.code) == 0
  expect state.look(idler) fails :swept

  _ = state.act(zoe, :say("still here"), now + 24h * 365)
  expect state.open_doorstep("Anu", "key", now + 24h * 365, room: 2) fails :street_full
  _ = state.open_doorstep("Anu", "key", now + 24h * 365 + 1s, room: 3)
  expect state.look(mina) succeeds
  _ = state.open_doorstep("Ben", "key", now + 24h * 365 + 1s, room: 3)
  expect state.look(mina) fails :swept
}

test "a connection whose seat was taken over can't see or do anything more" {
  var state = State {}
  var first = state.open_doorstep("Mina", "key", now)
  second = state.come_back(first.code, "key", now)
  expect state.look(first) fails :seat_taken_over
  expect state.keepsakes(first) fails :seat_taken_over
  expect state.catch_up(edit first) fails :seat_taken_over
  expect state.act(first, :say("boo"), now) fails :seat_taken_over
  expect state.keepsakes(second) == []
}

test "the secret draw can't be told from what the players did" {
  var state = State {}, friends = Set<Seat>()
  for _ in 0..30 {
    mina = state.open_doorstep("Mina", "key", now)
    others = doorstep.names[1..3].map(name => state.join(mina.code, name, name, now))
    for visitor in [mina] + others { _ = state.act(visitor, :name_place("Home"), now) }
    _ = state.act(mina, :start, now)
    friends.add(doorstep_of(state, mina).post.errand_of(0) else panic("she has a friend"))
  }

  expect friends == Set.of([1, 2])
}
