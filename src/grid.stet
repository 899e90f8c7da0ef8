// Where things are on a doorstep: the dots, the gaps between them, and the arcs around them.

pub type Coordinate = Int where 0 <= it < 26  // A column is named by one letter.

pub data Dot { row: Coordinate, column: Coordinate }

// The space between two dots that are side by side. `first` is the upper one or the left one.
pub data Gap { first: Dot, second: Dot }

pub table Side | rows: Int | columns: Int {
  north        | -1        | 0
  east         | 0         | 1
  south        | 1         | 0
  west         | 0         | -1
}

pub table Corner | label: Str {
  north_east     | "upper right"
  south_east     | "lower right"
  south_west     | "lower left"
  north_west     | "upper left"
}

// A quarter of the way around a dot, from the middle of one side to the middle of the next. Every
// line is made of arcs, which is why none touches a dot.
pub data Arc { dot: Dot, corner: Corner }

// An arc, and the way that an ant walks along it.
pub data Step { arc: Arc, is_clockwise: Bool }

pub table opposite(corner: Corner) -> Corner {
  :north_east => :south_west
  :south_east => :north_west
  :south_west => :north_east
  :north_west => :south_east
}

// The side of the dot where a step ends, and the corner that lies beyond it around the same dot.
pub table ahead(corner: Corner, is_clockwise: Bool) -> (Side, Corner) {
  :north_east | true  => (:east, :south_east)
  :south_east | true  => (:south, :south_west)
  :south_west | true  => (:west, :north_west)
  :north_west | true  => (:north, :north_east)
  :north_east | false => (:north, :north_west)
  :south_east | false => (:east, :north_east)
  :south_west | false => (:south, :south_east)
  :north_west | false => (:west, :south_west)
}

pub fn Dot.beside(self, side: Side) -> Dot? {
  Dot {
    row: try Coordinate.of(@row + side.rows),
    column: try Coordinate.of(@column + side.columns),
  }
}

// Returns none unless the dots are side by side.
pub fn gap_between(a: Dot, b: Dot) -> Gap? {
  // It's the same gap in whichever order its dots are named.
  claim if result is some(gap) {
    gap.first == Dot { row: min(a.row, b.row), column: min(a.column, b.column) }
      and gap.second == Dot { row: max(a.row, b.row), column: max(a.column, b.column) }
  }

  match (b.row - a.row, b.column - a.column) {
    (0, 1) | (1, 0) => Gap { first: a, second: b }
    (0, -1) | (-1, 0) => Gap { first: b, second: a }
    else => none
  }
}

pub fn Dot.arcs(self) -> List<Arc> { Corner.all.map(corner => Arc { dot: self, corner }) }

// Reads a picture in which each `o` is a dot.
pub fn dots_in(picture: Str) -> List<Dot> {
  var dots = List<Dot>()
  for row, line in picture.lines() {
    for column, mark in line.bytes {
      if mark == 'o' { dots.push(Dot { row, column }) }
    }
  }

  dots
}

// A dot is named as on a chessboard, but from the top, so `b3` is the second dot of the third row.
pub fn Dot.name(self) -> Text { "{column_letter(@column)}{@row + 1}" }

pub fn column_letter(column: Coordinate) -> Char { Char(u8(Int(u8('a')) + column)) }

pub fn Dot.from_name(name: Str) -> Dot? {
  letter = (try name.get(0)).lower_ascii()
  column = try Coordinate.of(Int(letter) - Int(u8('a')))
  number = try name.bytes[1..].parse_digits(10)
  Dot { row: try Coordinate.of(number - 1), column }
}

expect Dot.from_name("B3") == Dot { row: 2, column: 1 }
expect ["", "b", "3b", "b0", "b27", "b-1", "é1"].all(name => Dot.from_name(name) is none)

test "a dot's name reads back as that dot" (dot: Dot) { expect Dot.from_name(dot.name()) == dot }
