fn dot(name: Str) -> Dot { Dot.from_name(name) else panic("that isn't a dot") }

fn sample() -> Kolam {
  var kolam = Kolam(grid.dots_in("ooo\nooo"))
  for (a, b) in [("a1", "b1"), ("a1", "a2"), ("b2", "c2"), ("c1", "c2")] {
    kolam.bend(kolam.gap_between(dot(a), dot(b)) else panic("that isn't a gap"))
  }

  kolam
}

test "crossings and curves" {
  expect draw(sample()) == """
           a       b       c
           _       _       _
        .-' '-. .-' '-. .-' '-.
     1  (  o   X   o  ) (  o  )
        '-. .-' '-._.-' '-. .-'
           X       _       X
        .-' '-. .-' '-. .-' '-.
     2  (  o  ) (  o   X   o  )
        '-._.-' '-._.-' '-._.-'
    """
}

test "stops, an ant and its tinted loop" {
  ant = Arc { dot: dot("b1"), corner: :north_east }
  marks = Marks { stops: [(dot("c2"), 1)], ants: [ant], tinted: sample().loop_through(ant) }
  expect draw(sample(), marks) == """
           a       b       c
           _       _       _
        ### ### ### #@# .-' '-.
     1  (  o   X   o  ) (  o  )
        ### ### ###_### '-. .-'
           X       _       X
        ### ### .-' '-. .-' '-.
     2  (  o  ) (  o   X   1  )
        ###_### '-._.-' '-._.-'
    """
}

test "the picture shows each gap as it is, and nothing touches a dot" (bits: u64) {
  var kolam = Kolam(grid.dots_in(".ooo.\noo.oo\nooooo\n.ooo."))
  for i, gap in kolam.gaps() {
    if ((bits >> i) & 1) == 1 { kolam.bend(gap) }
  }

  picture = draw(kolam, Marks { ants: kolam.arcs() })
  lines = picture.lines()
  for spot in kolam.dots {
    (y, x) = (3 + 4 * spot.row, 7 + 8 * spot.column)
    expect lines[y][x - 2..x + 3] == "  o  "

    // An underscore is at the very bottom of its line, so it's well clear of the dot above.
    expect lines[y - 1][x] == ' ' and lines[y + 1][x] is ' ' | '_'
  }

  for gap in kolam.gaps() {
    y = 3 + 2 * (gap.first.row + gap.second.row)
    x = 7 + 4 * (gap.first.column + gap.second.column)
    expect (lines[y][x] == 'X') == kolam.is_crossing(gap)
  }
}
