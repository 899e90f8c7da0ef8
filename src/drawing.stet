// Prints a kolam in plain characters.
import ./grid { Arc, Corner, Dot, Side }
import ./kolam { Kolam }

// Each dot has a tile, whose edges it shares with its neighbors. A character is about twice as tall
// as it's wide, so this looks square.
const tile_width = 8
const tile_height = 4

// What to draw besides the lines.
pub data Marks {
  stops: List<(Dot, Int)> = [],  // named dots, each with a number from 1 to 9
  ants: List<Arc> = [],
  tinted: List<Arc> = [],
}

// Some characters, and how far they start from their dot.
data Stroke { down: Int, right: Int, text: Str }

table arc_stroke(corner: Corner) -> Stroke {
  :north_east => Stroke { down: -1, right: 1, text: "'-." }
  :south_east => Stroke { down: 1, right: 1, text: ".-'" }
  :south_west => Stroke { down: 1, right: -3, text: "'-." }
  :north_west => Stroke { down: -1, right: -3, text: ".-'" }
}

table side_stroke(side: Side, is_crossing: Bool) -> Stroke {
  :north | true  => Stroke { down: -2, right: 0, text: "X" }
  :east  | true  => Stroke { down: 0, right: 4, text: "X" }
  :south | true  => Stroke { down: 2, right: 0, text: "X" }
  :west  | true  => Stroke { down: 0, right: -4, text: "X" }
  :north | false => Stroke { down: -2, right: 0, text: "_" }
  :east  | false => Stroke { down: 0, right: 3, text: ")" }
  :south | false => Stroke { down: 1, right: 0, text: "_" }
  :west  | false => Stroke { down: 0, right: -3, text: "(" }
}

type Canvas { lines: List<List<u8>> }

fn Canvas.paint(edit self, dot: Dot, stroke: Stroke) {
  y = dot.row * tile_height + tile_height / 2 + stroke.down
  x = dot.column * tile_width + tile_width / 2 + stroke.right
  for i, mark in stroke.text.bytes { @lines[y][x + i] = mark }
}

fn Canvas.paint_arc(edit self, arc: Arc, marks: Marks) {
  stroke = arc_stroke(arc.corner)
  @paint(arc.dot, if marks.tinted.has(arc) { Stroke { ..stroke, text: "###" } } else { stroke })
  if marks.ants.has(arc) {
    @paint(arc.dot, Stroke { ..stroke, right: stroke.right + 1, text: "@" })
  }
}

pub fn draw(kolam: Kolam, marks: Marks = Marks {}) -> Text {
  rows = kolam.dots.map(dot => dot.row + 1).max() else 0
  columns = kolam.dots.map(dot => dot.column + 1).max() else 0
  blank = List.filled(columns * tile_width, u8(' '))
  var canvas = Canvas { lines: List.filled(rows * tile_height, blank) }
  for dot in kolam.dots {
    canvas.paint(dot, Stroke { down: 0, right: 0, text: "o" })
    for arc in dot.arcs() { canvas.paint_arc(arc, marks) }
    for side in Side.all {
      canvas.paint(dot, side_stroke(side, kolam.across(dot, side) is not none))
    }
  }

  for (dot, number) in marks.stops {
    canvas.paint(dot, Stroke { down: 0, right: 0, text: "{number}" })
  }

  var picture = "   "
  for column in 0..columns {
    picture.add("{grid.column_letter(column)}".pad_start(if column == 0 { 5 } else { tile_width }))
  }

  for y, line in canvas.lines {
    label: Text = if y % tile_height == tile_height / 2 { "{y / tile_height + 1}" } else { "" }
    picture.add("\n{label.pad_start(2)} {line.utf8_lossy()}".trim_end())
  }

  picture
}
