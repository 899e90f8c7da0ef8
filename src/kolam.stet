// The pattern, and the loops in it.
//
// Two lines meet in every gap. Either they cross, and each goes on around the other dot, or they
// are a pair of curves, and each stays with its own dot. On a side with no neighbor, a line curves.
part proofs/kolam

import server/store
import ./grid { Arc, Corner, Dot, Gap, Side, Step }

pub type Kolam { pub readonly dots: List<Dot>, crossings: Set<Gap> = Set() }

pub Kolam is store.Row

// Every gap starts as a pair of curves, so each dot has a ring of its own.
pub fn Kolam.new(take dots: List<Dot>) -> Kolam { Kolam { dots } }

// Returns none unless both are dots of this kolam, and side by side.
pub fn Kolam.gap_between(self, a: Dot, b: Dot) -> Gap? {
  claim (result is not none)
    == (@dots.has(a) and @dots.has(b) and (a.row - b.row).abs() + (a.column - b.column).abs() == 1)

  if @dots.has(a) and @dots.has(b) { grid.gap_between(a, b) } else { none }
}

pub fn Kolam.gaps(self) -> List<Gap> {
  @dots.flat_map(
    dot => [Side.east, :south].filter_map(side => @gap_between(dot, try dot.beside(side)))
  )
}

pub fn Kolam.arcs(self) -> List<Arc> {
  claim every arc in result { @dots.has(arc.dot) }

  @dots.flat_map(dot => dot.arcs())
}

pub fn Kolam.is_crossing(self, gap: Gap) -> Bool { @crossings.has(gap) }

// Turns a crossing into a pair of curves, or a pair of curves into a crossing.
pub fn Kolam.bend(edit self, gap: Gap) {
  // One gap changes, and nothing else does.
  claim @dots == old @dots
  claim every other: Gap {
    @is_crossing(other) == ((old self).is_crossing(other) != (other == gap))
  }

  if not @crossings.add(gap) { @crossings.swap_remove(gap) }
}

// Returns the neighbor on that side of the dot, if the lines between them cross.
pub fn Kolam.across(self, dot: Dot, side: Side) -> Dot? {
  neighbor = try dot.beside(side)
  if @is_crossing(try @gap_between(dot, neighbor)) { neighbor } else { none }
}

// Where an ant goes next.
pub fn Kolam.step_after(self, step: Step) -> Step {
  // A line never strays from the kolam's own dots.
  claim if @dots.has(step.arc.dot) { @dots.has(result.arc.dot) }

  (side, corner) = grid.ahead(step.arc.corner, step.is_clockwise)
  dot = @across(step.arc.dot, side)
    else return Step { ..step, arc: Arc { dot: step.arc.dot, corner } }
  Step {
    arc: Arc { dot, corner: grid.opposite(step.arc.corner) },
    is_clockwise: not step.is_clockwise,
  }
}

// Lines never merge: two ants that are apart are still apart after a step.
pub proof fn lines_never_merge(kolam: Kolam, a: Step, b: Step) {
  claim if kolam.step_after(a) == kolam.step_after(b) { a == b }
}

// A number of its own for each step that there could be.
spec fn serial_number(step: Step) -> Int {
  arc = (step.arc.dot.row * 26 + step.arc.dot.column) * 4 + Int(step.arc.corner)
  arc * 2 + if step.is_clockwise { 1 } else { 0 }
}

const possible_steps = 26 * 26 * 4 * 2

// Whether these steps follow the line, and the last one leads back to the first.
pub spec fn Kolam.is_loop(self, steps: [Step]) -> Bool {
  steps.size > 0
    and @step_after(steps[steps.size - 1]) == steps[0]
    and every i in 1..steps.size { steps[i] == @step_after(steps[i - 1]) }
}

// Returns the steps that an ant takes from `start` until it's back there.
pub fn Kolam.loop_from(self, start: Step) -> List<Step> {
  // **Lines always close,** whatever the dots and the crossings are.
  claim terminates
  claim never panics
  claim @is_loop(result) and result[0] == start

  var steps: List<Step> = [start], next = @step_after(start)
  while next != start {
    invariant steps.size > 0 and steps[0] == start and next == @step_after(steps[steps.size - 1])
    invariant every i in 1..steps.size { steps[i] == @step_after(steps[i - 1]) }

    // No step is taken twice.
    invariant steps.all_distinct(step => serial_number(step))
    decreases possible_steps - steps.size

    // The ant can't rejoin its path partway along, and there are only so many steps to take.
    prove every i in 1..steps.size { steps[i] != next } by {
      lines_never_merge(self, steps[i - 1], steps[steps.size - 1])
    }

    steps.push(next)
    proof pigeonhole_in_range(steps, step => serial_number(step), 0, possible_steps)
    next = @step_after(next)
  }

  steps
}

// Returns the arcs of the loop that this arc is part of.
pub fn Kolam.loop_through(self, arc: Arc) -> List<Arc> {
  claim every dot: Dot { result.any(each => each.dot == dot) == @leads_to(arc, dot) }
  claim if @dots.has(arc.dot) {
    every each in result { @dots.has(each.dot) }
  }

  @loop_from(Step { arc, is_clockwise: true }).map(step => step.arc)
}

// Where an ant is after that many steps.
pub spec fn Kolam.walk(self, start: Step, count: Int) -> Step {
  if count <= 0 { start } else { @step_after(@walk(start, count - 1)) }
}

proof fn walk_stays_on_loop(kolam: Kolam, steps: [Step], count: Int) {
  require kolam.is_loop(steps)
  claim steps.has(kolam.walk(steps[0], count))
  claim if 0 <= count < steps.size { kolam.walk(steps[0], count) == steps[count] }

  if count > 0 { walk_stays_on_loop(kolam, steps, count - 1) }
}

// Whether an ant that follows the line from this arc ever walks beside the dot.
pub fn Kolam.leads_to(self, arc: Arc, dot: Dot) -> Bool {
  claim never panics
  claim terminates
  claim result == any count: Int {
    @walk(Step { arc, is_clockwise: true }, count).arc.dot == dot
  }

  // One unbroken line leads from anywhere on the kolam to every dot.
  claim if @is_unbroken() and @dots.has(arc.dot) and @dots.has(dot) { result }

  steps = @loop_from(Step { arc, is_clockwise: true })
  proof one_line_from_anywhere(self, steps)
  prove if @is_covered_by(steps) and @dots.has(dot) {
    passes(steps, Arc { dot, corner: :north_east })
  }

  // The walk never leaves the loop, and it reaches each of the loop's steps.
  prove every count: Int { steps.has(@walk(steps[0], count)) } by {
    walk_stays_on_loop(self, steps, count)
  }

  prove every i in 0..steps.size { @walk(steps[0], i) == steps[i] }

  steps.any(step => step.arc.dot == dot)
}

pub fn Kolam.loops(self) -> List<List<Arc>> {
  claim every arcs in result {
    every arc in arcs { @dots.has(arc.dot) }
  }

  var loops = List<List<Arc>>(), seen = Set<Arc>()
  for arc in @arcs() {
    if seen.has(arc) { continue }
    found = @loop_through(arc)
    seen.extend(found)
    loops.push(found)
  }

  loops
}

spec fn passes(steps: [Step], arc: Arc) -> Bool {
  any step in steps { step.arc == arc }
}

spec fn Kolam.is_covered_by(self, steps: [Step]) -> Bool {
  every dot in @dots {
    every corner: Corner { passes(steps, Arc { dot, corner }) }
  }
}

// Whether one unbroken line goes all the way around every dot.
pub spec fn Kolam.is_unbroken(self) -> Bool {
  @dots.size > 0 and any steps: List<Step> { @is_loop(steps) and @is_covered_by(steps) }
}

pub fn Kolam.is_one_line(self) -> Bool {
  claim never panics
  claim terminates
  claim result == @is_unbroken()

  first = @dots.first() else return false
  line = @loop_from(Step { arc: Arc { dot: first, corner: :north_east }, is_clockwise: true })
  proof one_line_from_anywhere(self, line)
  @dots.all(dot => Corner.all.all(corner => line.any(step => step.arc == Arc { dot, corner })))
}
