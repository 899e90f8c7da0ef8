// Returns a gap whose bend changes the number of loops by `change`, or else one that comes closest.
pub fn gap_that_changes_loops(kolam: Kolam, change: Int) -> Gap {
  wanted = kolam.loops().size + change
  gap = kolam.gaps().min_by(gap => (after_bends(kolam, [gap]).loops().size - wanted).abs())
    else panic("a kolam has gaps")

  // Some bend always joins two loops.
  if change == -1 { expect after_bends(kolam, [gap]).loops().size == wanted }
  gap
}

test "a morning has several loops, and enough turns to join them" (company: Company, seed: u32) {
  var rng = random.new(seed)
  puzzle = lay_out(company, edit rng)
  loop_count = puzzle.kolam.loops().size
  expect loop_count > 4 and company < loop_count - 1 < 2 * company
  expect puzzle.solution.size == loop_count - 1
  expect after_bends(puzzle.kolam, puzzle.solution).loops().size == 1
}

test "every layout has room for eight stops, fits a terminal, and often makes a good pattern" {
  layout = each(Layout.all)
  dots = grid.dots_in(layout.picture)
  expect dots.size >= 8 and dots.all(dot => dot.row < 5 and dot.column < 7)
  expect is_solution(Kolam(dots), joining_bends(Kolam(dots)))

  var rng = random.new(1)
  patterns = List.filled_by(200, _ => symmetric_pattern(dots, edit rng))
  for company in layout.fewest..=layout.most {
    expect patterns.count(kolam => is_inviting(kolam, company)) >= 4
  }
}

test "the check refuses bends that leave two loops, or that no player could make" {
  kolam = Kolam(grid.dots_in("ooo"))
  [left, right] = kolam.gaps()[..] else panic("it has two gaps")
  expect is_solution(kolam, [left, right])
  expect not is_solution(kolam, [left]) and not is_solution(kolam, [left, right, left])
  expect not is_solution(kolam, [left, right, Gap { first: left.first, second: right.second }])
}
