// Lays out the pattern that a morning starts with.
import random { Rng }
import ./grid { Dot, Gap }
import ./kolam { Kolam }

// How many are playing. A larger company gets more dots and more loops.
pub type Company = Int where 3 <= it <= 8

// Each of these is the same when it's mirrored either way, and all of its dots are connected.
pub table Layout | fewest: Int | most: Int | title: Str    | picture: Str {
  mat            | 3           | 3         | "the Mat"     | "oooo\noooo\noooo"
  lamp           | 3           | 3         | "the Lamp"    | "..o..\n.ooo.\nooooo\n.ooo.\n..o.."
  jasmine        | 3           | 4         | "the Jasmine" | ".ooo.\nooooo\nooooo\n.ooo."
  tile           | 3           | 4         | "the Tile"    | "oooo\noooo\noooo\noooo"
  well           | 4           | 5         | "the Well"    | ".ooo.\nooooo\noo.oo\nooooo\n.ooo."
  lotus          | 4           | 6         | "the Lotus"   | "..ooo..\n.ooooo.\nooooooo\n.ooooo.\n..ooo.."
  moth           | 5           | 7         | "the Moth"    | "ooo.ooo\nooooooo\n.ooooo.\nooooooo\nooo.ooo"
  pond           | 6           | 8         | "the Pond"    | ".ooooo.\nooooooo\nooooooo\nooooooo\n.ooooo."
  terrace        | 7           | 8         | "the Terrace" | "ooooooo\nooooooo\nooooooo\nooooooo\nooooooo"
}

// Bending the gaps in `solution` makes one line. The players are never shown them.
pub data Puzzle { layout: Layout, kolam: Kolam, solution: List<Gap> }

pub fn turns_for(company: Company) -> Int { 2 * company }

// A bend joins at most two loops, so with this many, everyone has a turn before there's one line.
// It's also more than the four that can pass one dot, so every ant can start away from its stop.
fn fewest_loops(company: Company) -> Int { company + 2 }

pub fn after_bends(kolam: Kolam, gaps: [Gap]) -> Kolam {
  var bent = copy kolam
  for gap in gaps { bent.bend(gap) }
  bent
}

// Whether these are bends that players could make, and they leave one unbroken line.
pub fn is_solution(kolam: Kolam, gaps: [Gap]) -> Bool {
  gaps.all(gap => kolam.gap_between(gap.first, gap.second) == gap)
    and after_bends(kolam, gaps).is_one_line()
}

pub fn lay_out(company: Company, edit rng: Rng) -> Puzzle {
  // **Within reach.** This holds because a pattern that fails the check is drawn again.
  claim is_solution(result.kolam, result.solution) and result.solution.size <= turns_for(company)

  layout = rng.choice(Layout.all.filter(each => each.fewest <= company <= each.most))
    else panic("every company has a layout")
  loop {
    kolam = symmetric_pattern(grid.dots_in(layout.picture), edit rng)
    if not is_inviting(kolam, company) { continue }
    solution = joining_bends(kolam)
    if solution.size <= turns_for(company) and is_solution(kolam, solution) {
      return Puzzle { layout, kolam, solution }
    }
  }
}

// A pattern is dull if it leaves no turn to spare, or if it's mostly rings around single dots.
fn is_inviting(kolam: Kolam, company: Company) -> Bool {
  loops = kolam.loops()
  fewest_loops(company) <= loops.size <= fewest_loops(company) + 1
    and 2 * loops.count(arcs => arcs.size == 4) < loops.size
}

// Like a real kolam, it's the same when it's turned halfway around, and often when it's mirrored.
fn symmetric_pattern(dots: [Dot], edit rng: Rng) -> Kolam {
  var kolam = Kolam(copy dots)
  height = dots.map(dot => dot.row).max() else 0
  width = dots.map(dot => dot.column).max() else 0
  is_mirrored = rng.chance(0.5)
  var choices = Map<(Int, Int), Bool>()
  for gap in kolam.gaps() {
    down = gap.first.row + gap.second.row - height
    right = gap.first.column + gap.second.column - width
    twins = if is_mirrored {
      (down.abs(), right.abs())
    } else {
      max((down, right), (-down, -right))
    }

    if choices.get_or_insert(twins, rng.chance(0.6)) { kolam.bend(gap) }
  }

  kolam
}

// Bending a gap where two different loops meet always joins them, so one pass joins them all.
fn joining_bends(kolam: Kolam) -> List<Gap> {
  var joined = copy kolam, loop_count = kolam.loops().size, bends = List<Gap>()
  for gap in kolam.gaps() {
    trial = after_bends(joined, [gap])
    if trial.loops().size < loop_count {
      joined = trial
      loop_count -= 1
      bends.push(gap)
    }
  }

  bends
}
