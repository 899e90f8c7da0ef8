test "a listener who falls far behind is told so, and then hears the rest in order" {
  var state = State {}
  var mina = state.open_doorstep("Mina", "key", now)
  _ = state.catch_up(edit mina)
  for i in 0..150 { _ = state.act(mina, :say("{i}"), now) }

  lines = state.catch_up(edit mina).lines().map(line => copy line)
  expect lines[0].contains("You fell behind")
  expect lines[1..101] == List.filled_by(100, i => "Mina says: {50 + i}")
  expect lines[101..].join("\n") == state.look(mina)
  expect state.news.size() == max_news_kept and not state.has_news_for(mina)
}

test "a player whose return ends the guessing is told who sent what" {
  var friends = Friends(3)
  friends.start_and_write()
  friends.make_one_line()
  friends.act("Mina", :finish_guessing)
  friends.all_leave()

  _ = friends.come_back("Mina")
  expect friends.doorstep().phase is :gathering
  expect friends.hear("Mina").contains("Here is who sent what.")
}

test "a listener who has missed the start of a morning is still told their secret friend" {
  var friends = Friends(3)
  _ = friends.hear("Mina")
  friends.act("Ravi", :start)
  for _ in 0..max_news_kept { friends.act("Ravi", :say("la")) }
  expect friends.hear("Mina").contains("Your secret friend is")
}

test "however far behind a listener is, they end up seeing the game as it stands" {
  var friends = Friends(3)
  _ = friends.hear("Mina")
  if each(false, true) {
    friends.start_and_write()
    friends.make_one_line()
  } else {
    friends.act("Ravi", :start)
  }

  for _ in 0..each(0, 99, 100, 101, 250) { friends.act("Ravi", :say("la")) }
  expect friends.hear("Mina").ends_with("{friends.look("Mina")}\n")
}

fn Friends.announced_since(self, count: Int) -> List<News> {
  @state.news.all().under(@code).from((@code, count)).values()
}

fn Friends.news_count(self) -> Int { @state.houses.get(@code)?.news_count else 0 }

test "whoever is there is sent all that's announced, even what their own arrival brings" (
  seed: u32,
) {
  var rng = random.new(seed), friends = Friends(3)
  for serial in 0..40 {
    names = friends.doorstep().names()
    if rng.chance(0.2) {
      for name in names { friends.act(name, :leave) }
    }

    for name in names { _ = friends.hear(name) }
    before = friends.doorstep()
    var count = friends.news_count()
    (seat, command) = doorstep.pick_move(before, serial, edit rng)
    if serial == 20 {
      friends.join("Zoe", "Zoe")
      count += 1  // Nobody needs to be told that they've arrived.
    } else if not before.players[seat].is_here {
      _ = friends.come_back(names[seat])
      count += 1
    } else {
      friends.act(names[seat], command) catch _ { continue }
    }

    for listener in friends.present() {
      heard = friends.hear(listener)
      for news in friends.announced_since(count) { expect heard.contains(news.text) }
    }
  }
}

// ## Abandoned mornings

const call_off_hint = "Everyone in this morning is away. To call it off, type: skip\n"
const called_off = "Asha calls off the morning. Sealed notes ride again tomorrow.\n"

const latecomers: List<Name> = ["Asha", "Ben", "Cleo"]

// Mina, Ravi and Tom start a morning, the first `writers` of them write, and they all quit.
fn with_morning_abandoned(writers: Int = 3) -> Friends {
  var friends = Friends(3)
  friends.act("Mina", :start)
  for name in doorstep.names[..writers] { friends.act(name, :write("Secret of {name}.")) }
  friends.all_leave()
  friends
}

// After that, three more have joined and named a place.
fn with_latecomers() -> Friends {
  var friends = with_morning_abandoned()
  for name in latecomers { friends.join(name, name) }
  for name in latecomers { friends.act(name, :name_place("Ferry Steps")) }
  friends
}

test "latecomers can call off a morning that its players have left, two minutes after its last move" {
  var friends = with_latecomers()
  friends.now += 30s
  expect friends.act("Asha", :skip) fails :too_soon(90)
  expect "{friends.look("Asha")}\n".ends_with(call_off_hint)

  friends.now += 90s
  friends.act("Asha", :skip)
  for name in latecomers {
    heard = friends.hear(name)
    expect heard.contains(called_off) and heard.ends_with("{view.ready}\n")
    expect not heard.contains("Secret of")
  }
}

test "a latecomer to a morning that was left half written is told how to call it off" {
  var friends = with_morning_abandoned(writers: 1)
  friends.join("Asha")
  expect friends.hear("Asha") == "Asha sits down on the doorstep.\n{call_off_hint}"
}

test "the notes of a morning that was called off are delivered with the next one's" {
  var friends = with_latecomers()
  friends.now += 2m
  friends.act("Asha", :skip)
  friends.start_and_write()
  friends.make_one_line()
  heard = friends.hear("Asha")
  expect heard.contains("for morning 2.") and heard.count("a delivery for") == 6
  expect heard.count("\"Secret of") == 3 and heard.count("\"Be well.\"") == 3

  friends.finish_guessing()
  senders = friends.hear("Asha")
  lines = heard.lines()
  for name in doorstep.names[..3] {
    at = lines.find("    \"Secret of {name}.\"") else panic("it was read aloud")
    expect senders.contains("{lines[at - 1].trim_suffix(":")}, was from {name}.")
  }
}

test "a morning goes on if one of its players is back, and it takes a second skip to call it off" {
  var friends = with_latecomers()
  friends.now += 1h
  _ = friends.come_back("Tom")
  expect friends.look("Tom").contains("Your turn.")
  expect friends.hear("Asha").ends_with("It's Tom's turn.\n")
  friends.now += 119s
  expect friends.act("Asha", :skip) fails :too_soon(1)

  friends.now += 1s
  friends.act("Asha", :skip)
  heard = friends.hear("Asha")
  expect heard.starts_with("We go on without Tom") and heard.ends_with(call_off_hint)
  expect friends.look("Tom").ends_with("is away.\nYou were skipped. To join in, type: wake")
  expect friends.act("Tom", :skip) fails :nobody_to_skip

  friends.act("Asha", :skip)
  expect friends.hear("Asha").contains(called_off)
}

test "whoever is there is shown a way on, as soon as a morning waits for nobody" (seed: u32) {
  var rng = random.new(seed), friends = Friends(3), was_stuck = false
  friends.act("Mina", :start)
  friends.join("Zoe")
  for serial in 0..30 {
    friends.now = now + 70s * serial
    (seat, command) = doorstep.pick_move(friends.doorstep(), serial, edit rng)
    friends.act(doorstep.names[seat], if rng.chance(0.4) { :leave } else { command }) catch _ {
      continue
    }

    after = friends.doorstep()
    is_stuck = after.morning() is not none and after.awaited().is_empty()
    for player in after.players {
      heard = friends.hear(player.name)
      if not player.is_here { continue }
      expect "{friends.look(player.name)}\n".ends_with(call_off_hint) == is_stuck
      if is_stuck and not was_stuck { expect heard.ends_with(call_off_hint) }
    }

    was_stuck = is_stuck
  }
}
