// The words that mazes and notebooks share.

pub const max_length = 8

// A maze's width or height, in squares.
pub type Length = Int where 2 <= it <= max_length

pub type Coordinate = Int where 0 <= it < max_length

// How far one square can be from another, along a row or a column.
pub type Shift = Int where -max_length < it < max_length

// A square's true place in a maze, from 0 at the north-west corner.
pub data Spot { column: Coordinate, row: Coordinate }

pub table Direction | column_change: Shift | row_change: Shift | arrow: Char {
  north             | 0                    | -1                | '^'
  east              | 1                    | 0                 | '>'
  south             | 0                    | 1                 | 'v'
  west              | -1                   | 0                 | '<'
}

pub table opposite(direction: Direction) -> Direction {
  :north => :south
  :east  => :west
  :south => :north
  :west  => :east
}

// Returns none if that's outside the largest maze.
pub fn Spot.moved(self, columns: Shift, rows: Shift) -> Spot? {
  Spot { column: try Coordinate.of(@column + columns), row: try Coordinate.of(@row + rows) }
}

// A maze has at most one of each, so an explorer who meets one again knows where they are.
pub table Landmark | letter: Char {
  treasure         | 'T'
  exit             | 'X'
  bell             | 'B'
  mushroom         | 'M'
  statue           | 'S'
  well             | 'W'
}
