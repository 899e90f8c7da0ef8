import ./puzzle

// All that a Post keeps private, for tests that put other secrets in its place.
pub data Contents { errands: Map<Seat, Seat>, sealed: List<Note> }

pub fn contents_of(post: Post) -> Contents {
  Contents { errands: post.errands, sealed: post.sealed }
}

pub fn plant(edit post: Post, contents: Contents) {
  post.errands = contents.errands
  post.sealed = contents.sealed
}

fn stops_on(kolam: Kolam, players: [Seat]) -> Stops {
  Map.of(players, seat => (seat, kolam.dots[seat]))
}

test "all nine ways to pair up four friends come up" {
  var rng = random.new(1)
  draws = Set.of(List.filled_by(200, _ => draw_friends([0, 2, 3, 7], edit rng)))
  expect draws.size == 9
}

test "everyone writes once and is written to once, and each ant starts astray" (seed: u32) {
  var rng = random.new(seed), post = Post()
  players: List<Seat> = [0, 1, 4, 6]
  kolam = puzzle.lay_out(4, edit rng).kolam
  stops = stops_on(kolam, players)
  post.hand_out_errands(players, edit rng)
  for writer in players {
    post.write(writer, "from {writer}", kolam, stops, edit rng)
    expect post.write(writer, "again", kolam, stops, edit rng) fails :nothing_to_write
    expect post.notes_by(writer).map(note => note.text) == ["from {writer}"]
  }

  expect post.sealed.map(note => note.friend).sorted() == players
  expect post.sealed.all(note => is_astray(note, kolam, stops))

  tomorrow = puzzle.lay_out(3, edit rng).kolam
  post.ride_again(tomorrow, stops_on(tomorrow, players), edit rng)
  expect post.sealed.all(note => is_astray(note, tomorrow, stops_on(tomorrow, players)))
}

fn is_astray(note: Note, kolam: Kolam, stops: Stops) -> Bool {
  kolam.dots.has(note.ant.dot)
    and not kolam.loop_through(note.ant).any(arc => stops.get(note.friend) == arc.dot)
}

test "a player with ten notes riding gets a morning off" {
  var rng = random.new(1), post = Post()
  kolam = Kolam(grid.dots_in("ooo"))
  for _ in 0..max_riding {
    post.hand_out_errands([0, 1, 2], edit rng)
    post.write(0, "hello", kolam, stops_on(kolam, [0, 1, 2]), edit rng)
  }

  post.hand_out_errands([0, 1, 2], edit rng)
  expect post.errands.keys() == [1, 2]
}

test "a note that's stranded today is delivered on a morning when the loops meet" {
  var rng = random.new(1), post = Post(), kolam = Kolam(grid.dots_in("ooo"))
  stops = stops_on(kolam, [0, 1, 2])
  post.hand_out_errands([0, 1, 2], edit rng)
  post.write(0, "hello", kolam, stops, edit rng)
  today = post.deliver(kolam, stops, edit rng)
  expect today.notes == [] and today.stranded.size == 1 and post.errand_of(1) is none

  post.ride_again(kolam, stops, edit rng)
  tomorrow = post.deliver(puzzle.after_bends(kolam, kolam.gaps()), stops, edit rng)
  expect tomorrow.notes.map(note => note.text) == ["hello"] and post.sealed == []
}

test "the order of the deliveries isn't the order of writing" {
  var rng = random.new(1), orders = Set<List<Sender>>()
  kolam = Kolam(grid.dots_in("ooo"))
  one_line = puzzle.after_bends(kolam, kolam.gaps())
  for _ in 0..60 {
    var post = Post()
    post.hand_out_errands([0, 1, 2], edit rng)
    for writer in 0..3 {
      post.write(writer, "hello", kolam, stops_on(kolam, [0, 1, 2]), edit rng)
    }

    orders.add(
      post.deliver(one_line, stops_on(kolam, [0, 1, 2]), edit rng).notes.map(note => note.sender)
    )
  }

  expect orders.size == 6
}

test "the order of the stranded ants isn't the order of writing" {
  var rng = random.new(1)
  kolam = Kolam(grid.dots_in("ooo"))
  sealed = List.filled_by(3, i => Note {
    sender: :seated(i),
    friend: (i + 1) % 3,
    text: "hello",
    ant: Arc { dot: kolam.dots[i], corner: :north_east },
  })

  orders = List.filled_by(60, _ => {
    var post = Post { sealed }
    post.deliver(kolam, stops_on(kolam, [0, 1, 2]), edit rng).stranded
  })

  expect Set.of(orders).size == 6
}

test "where an ant starts doesn't depend on who wrote its note, or on what it says" (seed: u32) {
  var layout_rng = random.new(seed)
  kolam = puzzle.lay_out(4, edit layout_rng).kolam
  stops = stops_on(kolam, [0, 1, 2, 3])
  notes: List<(Seat, Message)> = [(1, "hello"), (2, "hello"), (3, "hello from far away")]
  spots = notes.map(((writer, text)) => {
    var rng = random.new(seed), post = Post { errands: Map.of_pairs([(writer, Seat(0))]) }
    post.write(writer, text, kolam, stops, edit rng)
    today = post.sealed[0].ant
    post.ride_again(kolam, stops, edit rng)
    (today, post.sealed[0].ant)
  })

  expect spots[1] == spots[0] and spots[2] == spots[0]
}
