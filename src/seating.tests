import ./view

type Lapse = asker_is_skipped | asker_frees_own_seat | morning_starts

test "a request to free a seat lapses when its asker is skipped or frees their own, or at a start" {
  var game = Game(5)
  game.act(3, :leave)
  asha = game.doorstep.join("Asha", game.now)
  game.act(asha, :free("Zoe"))
  match each(Lapse.all) {
    :asker_is_skipped => {
      game.now += 2m
      game.act(0, :skip)
    }
    :asker_frees_own_seat => game.act(asha, :free("Asha"))
    :morning_starts => {
      game.act(asha, :name_place("Ferry Steps"))
      _ = game.deliver_all()
      for seat in game.doorstep.present() { game.act(seat, :finish_guessing) }
    }
  }

  game.act(0, :free("Zoe"))
  expect game.last_news() == "Mina asks to free Zoe's seat. To agree, type: free Zoe"
}

test "a request is for one seat, and outlasts the comings and goings of others" {
  var game = Game(5)
  for seat in 2..5 { game.act(seat, :leave) }
  game.act(0, :free("Zoe"))
  game.act(1, :free("Tom"))
  game.act(0, :free("Anu"))
  expect game.doorstep.free_seats == []
  game.act(4, :come_back)
  game.act(1, :leave)
  game.act(4, :free("zoe"))
  expect game.doorstep.free_seats == [3] and game.last_news() == "Zoe's seat is free."
}

test "a request stands if a skipped player, who is already away, hangs up" {
  var game = Game(4)
  game.act(3, :leave)
  game.act(0, :free("Zoe"))
  game.act(3, :leave)
  game.act(1, :free("Zoe"))
  expect game.doorstep.free_seats == [3]
}

test "no seat is freed from a morning's start until its guessing is over" {
  var game = waiting_game(each(Stage.writing, :bending, :guessing))
  game.act(3, :leave)
  expect game.act(0, :free(each("Zoe", "Mina", "Kit"))) fails :morning_under_way
}

test "a free seat keeps its stop, but isn't in the draw" {
  var game = Game(4)
  game.act(3, :free("Zoe"))
  game.start_and_write()
  expect view.look(game.doorstep, 0).contains("Zoe's Gate: Zoe (seat free)\n")
  expect secrets_of(game.doorstep).post.sealed.map(note => note.friend).sorted() == [0, 1, 2]
}
