const now = Moment.epoch()

test "a listener who falls far behind is told so, and then hears the rest in order" {
  var state = State {}
  var mina = state.open_doorstep("Mina", "key", now)
  _ = state.catch_up(edit mina)
  for i in 0..150 { _ = state.act(mina, :say("{i}"), now) }

  lines = state.catch_up(edit mina).lines().map(line => copy line)
  expect lines[0].contains("You fell behind")
  expect lines[1..] == List.filled_by(100, i => "Mina says: {50 + i}")
  expect state.news.size() == max_news_kept and not state.has_news_for(mina)
}
