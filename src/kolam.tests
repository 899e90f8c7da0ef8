// Bit i of `bits` says whether gap i is a crossing.
fn pattern(picture: Str, bits: u64) -> Kolam {
  var kolam = Kolam(grid.dots_in(picture))
  for i, gap in kolam.gaps() {
    if ((bits >> i) & 1) == 1 { kolam.bend(gap) }
  }

  kolam
}

// A second way to count the loops, which treats the line as a ball that rolls diagonally and
// bounces off each pair of curves. A dot is at twice its column and row.
fn count_by_rolling(kolam: Kolam) -> Int {
  open = Set.of(
    kolam.crossings.map(
      gap => (gap.first.column + gap.second.column, gap.first.row + gap.second.row)
    )
  )
  var seen = Set<(Int, Int)>(), count = 0
  for dot in kolam.dots {
    for (start_dx, start_dy) in [(1, 1), (1, -1), (-1, 1), (-1, -1)] {
      var x = 2 * dot.column - start_dx, y = 2 * dot.row, dx = start_dx, dy = start_dy
      if not seen.has((2 * x + dx, 2 * y + dy)) { count += 1 }
      while seen.add((2 * x + dx, 2 * y + dy)) {
        x += dx
        y += dy
        if open.has((x, y)) { continue }
        if x % 2 == 0 { dy = -dy } else { dx = -dx }
      }
    }
  }

  count
}

test "with no crossings, each dot has its own ring" {
  kolam = pattern("ooo\nooo", 0)
  expect kolam.loops().map(arcs => arcs.size) == [4, 4, 4, 4, 4, 4]
  expect not kolam.is_one_line()
}

test "a rectangle of crossings has as many loops as its sides' greatest common divisor" {
  (rows, columns) = (each(1..=5), each(1..=6))
  kolam = pattern(("o".repeat(columns) + "\n").repeat(rows), ~u64(0))
  expect kolam.loops().size == rows.gcd(columns)
}

test "only two of the kolam's dots that are side by side have a gap" {
  kolam = pattern("oo\no.", 0)
  [corner, right, below] = kolam.dots[..] else panic("it has three dots")
  expect kolam.gaps().size == 2
  expect kolam.gap_between(right, corner) == Gap { first: corner, second: right }
  expect kolam.gap_between(right, below) is none and kolam.gap_between(right, right) is none
  expect kolam.gap_between(right, Dot { row: 1, column: 1 }) is none
}

test "every arc is in one loop, and the loops are those of a rolling ball" (bits: u64) {
  kolam = pattern(".ooo.\noo.oo\nooooo\n.ooo.", bits)
  loops = kolam.loops()
  expect loops.size == count_by_rolling(kolam)
  expect kolam.is_one_line() == (loops.size == 1)
  expect loops.sum(arcs => arcs.size) == 4 * kolam.dots.size
  expect kolam.arcs().all(arc => loops.any(arcs => arcs.has(arc)))
}

test "a bend joins two loops, parts one or only reroutes it, and some bend always joins" {
  kolam = pattern("ooo\nooo", u64(each(0..128)))
  changes = kolam.gaps().map(gap => {
    var bent = copy kolam
    bent.bend(gap)
    bent.loops().size - kolam.loops().size
  })

  expect changes.all(change => -1 <= change <= 1)
  expect changes.has(-1) != kolam.is_one_line()
}
