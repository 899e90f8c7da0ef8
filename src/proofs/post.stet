// Why two posts whose ants ride alike make the same traffic at dawn.
part of post

spec fn unsigned(notes: [Note]) -> [Delivery] { notes.map(note => note.delivery()) }

proof fn shuffle_is_blind(notes: [Note], swaps: [Int]) {
  about unsigned(random.apply_swaps(notes, swaps))
  claim unsigned(random.apply_swaps(notes, swaps)) == random.apply_swaps(unsigned(notes), swaps)
}

proof fn filter_is_blind(a: [Note], b: [Note], kolam: Kolam, stops: Stops) {
  require ride_alike(a, b, kolam, stops)
  claim unsigned(a.filter(note => arrives(note, kolam, stops)))
    == unsigned(b.filter(note => arrives(note, kolam, stops)))
  claim a.filter(note => not arrives(note, kolam, stops)).map(note => note.ant)
    == b.filter(note => not arrives(note, kolam, stops)).map(note => note.ant)

  if a.size > 0 {
    filter_is_blind(a[..a.size - 1], b[..b.size - 1], kolam, stops)
  }
}
