// Why it makes no difference where an ant starts on one unbroken line, or which way it faces.
part of kolam

spec fn turned_around(step: Step) -> Step { Step { ..step, is_clockwise: not step.is_clockwise } }

// An ant that turns around walks back the way that it came.
proof fn lines_run_both_ways(kolam: Kolam, step: Step) {
  claim kolam.step_after(turned_around(kolam.step_after(step))) == turned_around(step)
}

proof fn loop_has_no_ends(kolam: Kolam, line: [Step], step: Step) {
  require kolam.is_loop(line)
  claim line.has(step) == line.has(kolam.step_after(step))

  if line.find(kolam.step_after(step)) is some(i) {
    lines_never_merge(kolam, line[if i > 0 { i - 1 } else { line.size - 1 }], step)
  }
}

// Two arcs that are joined are on the same loops, whichever way those are walked.
proof fn joined_arcs_share_a_loop(kolam: Kolam, line: [Step], step: Step) {
  require kolam.is_loop(line)
  claim passes(line, step.arc) == passes(line, kolam.step_after(step).arc)

  next = kolam.step_after(step)
  lines_run_both_ways(kolam, step)
  loop_has_no_ends(kolam, line, step)
  loop_has_no_ends(kolam, line, turned_around(next))
}

// A loop passes all of another loop's arcs, or none of them.
proof fn loops_never_partly_overlap(kolam: Kolam, line: [Step], other: [Step], i: Int) {
  require kolam.is_loop(line), kolam.is_loop(other), 0 <= i < other.size
  claim passes(line, other[i].arc) == passes(line, other[0].arc)

  if i > 0 {
    loops_never_partly_overlap(kolam, line, other, i - 1)
    joined_arcs_share_a_loop(kolam, line, other[i - 1])
  }
}

proof fn one_line_from_anywhere(kolam: Kolam, line: [Step]) {
  require kolam.is_loop(line)
  claim if kolam.is_unbroken() and kolam.dots.has(line[0].arc.dot) { kolam.is_covered_by(line) }

  prove every whole: List<Step> {
    if kolam.is_loop(whole) and kolam.is_covered_by(whole) and kolam.dots.has(line[0].arc.dot) {
      kolam.is_covered_by(line)
    }
  } by {
    prove every i in 0..whole.size { passes(line, whole[i].arc) == passes(line, whole[0].arc) } by {
      loops_never_partly_overlap(kolam, line, whole, i)
    }

    prove passes(whole, Arc { dot: line[0].arc.dot, corner: line[0].arc.corner })
    prove passes(line, line[0].arc)
  }
}
