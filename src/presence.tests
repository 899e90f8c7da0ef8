test "a silent player can be skipped after two minutes, which talking doesn't prolong" {
  var game = Game(3)
  game.start_and_write()
  sleeper = game.morning().turn
  other: Seat = (sleeper + 1) % 3
  game.now += 119_500ms
  game.act(sleeper, :say("hmm"))
  expect game.act(other, :skip) fails :too_soon(1)
  game.now += each(500ms, -24h)
  expect game.act(sleeper, :skip) fails :nobody_to_skip
  game.act(other, :skip)
  expect game.doorstep.awaited() == [other] and game.morning().turns_left == 6

  // The next player gets two minutes of their own.
  expect game.act((other + 1) % 3, :skip) fails :too_soon(120)
  game.act(sleeper, :say("sorry!"))
  expect game.doorstep.present() == [0, 1, 2]
}

test "a player can't keep the turn for ever by typing wake" {
  var game = Game(3)
  game.start_and_write()
  staller = game.morning().turn
  game.now += 100s
  game.act(staller, :wake)
  game.now += 20s
  expect game.act((staller + 1) % 3, :skip) succeeds
}

test "while the game stands still, nothing that anyone does puts off a skip, or hastens it" (
  seed: u32,
) {
  var rng = random.new(seed), game = waiting_game(Stage.all[rng.below(Stage.all.size)])
  sleeper = rng.choice(game.doorstep.awaited()) else panic("it's waiting for somebody")
  skipper: Seat = (sleeper + 1) % 4
  idling: List<Command> = [
    :say("hmm"),
    :wake,
    :leave,
    :trace,
    :guess(1, "Tom"),
    :name_place("Elsewhere"),
    :skip,
  ]
  for _ in 0..11 {
    game.now += 10s
    seat: Seat = rng.below(4)
    command = idling[rng.below(idling.size)]
    if seat == sleeper and command is :leave | :name_place(_) { continue }
    if rng.chance(0.1) and game.doorstep.players.size < max_players {
      _ = game.doorstep.join(names[game.doorstep.players.size], game.now)
    }

    game.act(seat, command) catch _ {}
  }

  expect game.act(skipper, :skip) fails :too_soon(10)
  game.now += 10s
  game.act(skipper, :skip)
  expect not game.doorstep.players[sleeper].is_here
}

test "a note, a bend or the end of somebody's guessing gives the others two more minutes" {
  var game = waiting_game(each(Stage.writing, :bending, :guessing))
  mover = game.doorstep.awaited()[0]
  game.now += 1h
  match game.doorstep.phase {
    :writing(_) => game.act(mover, :write("Be well."))
    :bending(_) => game.bend(0)
    else => game.act(mover, :finish_guessing)
  }

  expect game.act(mover, :skip) fails :too_soon(120)
}

test "a player who arrives is given two minutes of their own" {
  var game = waiting_game(each(Stage.writing, :guessing))
  game.act(2, :leave)
  game.now += 1h
  game.act(2, each(Command.come_back, Command.wake))
  game.now += 119s
  game.act(0, :skip) catch _ {}
  expect game.doorstep.players[2].is_here
  game.now += 1s
  game.act(0, :skip)
  expect not game.doorstep.players[2].is_here
}

test "a newcomer who names no place can't put off a skip by returning" {
  var game = waiting_game(:gathering)
  game.now += 100s
  game.act(3, :come_back)
  expect game.act(0, :skip) fails :too_soon(20)
}
