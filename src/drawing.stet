// Mazes as lines of text. A square is three characters wide, with its symbol in the middle:
//
//     +---+---+
//     | T   X |
//     +   +---+
//     |     W |
//     +---+---+
import error
import ./grid { Coordinate, Direction, Landmark, Length, Spot }
import ./plan { Plan, Square, Tile, TrapdoorNumber }

pub table Edge | across: Str | down: Str {
  wall         | "---"       | "|"
  open         | "   "       | " "
  unknown      | "..."       | ":"
}

// Draws a grid from each square's three characters, and from the edges to its west and north.
// Those are also asked for one column and one row past the end.
pub fn draw_grid(
  width: Int,
  height: Int,
  square: fn(Int, Int) -> Text,
  west_edge: fn(Int, Int) -> Edge,
  north_edge: fn(Int, Int) -> Edge,
) -> List<Text> {
  var lines = List<Text>()
  for row in 0..=height {
    var edges = "+"
    for column in 0..width { edges.add("{north_edge(column, row).across}+") }
    lines.push(edges)
    if row == height { break }

    var squares = ""
    for column in 0..width {
      squares.add("{west_edge(column, row).down}{square(column, row)}")
    }

    lines.push(squares + west_edge(width, row).down)
  }

  lines
}

fn symbol(tile: Tile) -> Text {
  match tile {
    :floor => " "
    :landmark(landmark) => "{landmark.letter}"
    :stream(flow) => "{flow.arrow}"
    :trapdoor(number) => "{number}"
  }
}

fn square_at(plan: Plan, column: Int, row: Int) -> Square? {
  plan.squares.get(Spot { column: try Coordinate.of(column), row: try Coordinate.of(row) })
}

pub fn draw(plan: Plan) -> List<Text> { draw_marked(plan, position: none, visited: Set()) }

// Puts `@` before the symbol at `position`, and `.` after those of the visited squares.
pub fn draw_marked(plan: Plan, position: Spot?, visited: Set<Spot>) -> List<Text> {
  draw_grid(
    plan.width,
    plan.height,
    (column, row) => {
      spot = Spot { column, row }
      tile = plan.tile(spot) else panic("a plan fills its rectangle")
      before = if spot == position { '@' } else { ' ' }
      after = if visited.has(spot) { '.' } else { ' ' }
      "{before}{symbol(tile)}{after}"
    },
    (column, row) => if square_at(plan, column - 1, row)?.has_east_wall == false {
      :open
    } else {
      :wall
    },
    (column, row) => if square_at(plan, column, row - 1)?.has_south_wall == false {
      :open
    } else {
      :wall
    },
  )
}

fn tile_for(written: Char) -> Tile? {
  claim if result is some(tile) { stands_for(written, tile) }

  if written == ' ' { return :floor }
  if Landmark.all.first_where(it => it.letter == written) is some(it) { return :landmark(it) }
  if Direction.all.first_where(it => it.arrow == written) is some(it) { return :stream(it) }
  :trapdoor(try TrapdoorNumber.of(try written.to_digit(10)))
}

// Its numbers count from 1, as a person does.
fn misdrawn(line: Int, character: Int) -> error.Error {
  error.bad_request(
    "Character {character + 1} of line {line + 1} doesn't belong there.",
    code: "bad_drawing",
  )
}

// The character that's this far east and south of the middle of a square.
spec fn written_by(written: [List<Char>], spot: Spot, east: Int, south: Int) -> Char? {
  written.get(2 * spot.row + 1 + south)?.get(4 * spot.column + 2 + east)
}

// README.md's table of symbols, written out again so that a slip in the code's isn't shared.
spec fn stands_for(letter: Char, tile: Tile) -> Bool {
  match tile {
    :floor => letter == ' '
    :landmark(:treasure) => letter == 'T'
    :landmark(:exit) => letter == 'X'
    :landmark(:bell) => letter == 'B'
    :landmark(:mushroom) => letter == 'M'
    :landmark(:statue) => letter == 'S'
    :landmark(:well) => letter == 'W'
    :stream(:north) => letter == '^'
    :stream(:east) => letter == '>'
    :stream(:south) => letter == 'v'
    :stream(:west) => letter == '<'
    :trapdoor(number) => Int(letter) == Int('0') + number
  }
}

// The square next to this one, unless a wall is drawn between them or the maze ends there.
spec fn drawn_beyond(
  written: [List<Char>],
  width: Int,
  height: Int,
  from: Spot,
  side: Direction,
) -> Spot? {
  match side {
    :north if from.row > 0 and written_by(written, from, 0, -1) != '-' => from.moved(0, -1)
    :east if from.column < width - 1 and written_by(written, from, 2, 0) != '|' => from.moved(1, 0)
    :south if from.row < height - 1 and written_by(written, from, 0, 1) != '-' => from.moved(0, 1)
    :west if from.column > 0 and written_by(written, from, -2, 0) != '|' => from.moved(-1, 0)
    else => none
  }
}

// The plan fills its rectangle, and each square has the symbol and the walls that are drawn there.
spec fn is_drawn_in(written: [List<Char>], plan: Plan) -> Bool {
  every spot: Spot {
    if spot.column < plan.width and spot.row < plan.height {
      plan.tile(spot) is some(tile)
        and written_by(written, spot, 0, 0) is some(letter)
        and stands_for(letter, tile)
        and every side: Direction {
          plan.beyond(spot, side) == drawn_beyond(written, plan.width, plan.height, spot, side)
        }
    } else {
      not plan.squares.has(spot)
    }
  }
}

// Reads a drawing of this size, which has to be just as `draw` would write it.
pub fn read_plan(lines: [Text], width: Length, height: Length) -> Plan {
  claim if succeeds { result.width == width and result.height == height }
  claim if succeeds { is_drawn_in(lines.map(line => line.char_list()), result) }

  (line_count, line_size) = (2 * height + 1, 4 * width + 1)
  if lines.size != line_count or lines.any(line => line.char_count() != line_size) {
    fail error.bad_request(
      "This duel's drawings have {line_count} lines of {line_size} characters.",
      code: "wrong_size",
    )
  }

  written = lines.map(line => line.char_list())
  var plan = Plan { width, height, squares: Map() }
  for row in 0..height {
    invariant is_read_up_to(written, plan, 0, row)

    for column in 0..width {
      invariant is_read_up_to(written, plan, column, row)

      (line, at) = (2 * row + 1, 4 * column + 2)
      plan.squares[Spot { column, row }] = Square {
        tile: tile_for(written[line][at]) else fail misdrawn(line, at),
        has_east_wall: column == width - 1 or written[line][at + 2] == '|',
        has_south_wall: row == height - 1 or written[line + 1][at] == '-',
      }
    }
  }

  // This finds every stray character, half of a wall, and gap in the outer wall.
  for line, expected in draw(plan) {
    for at, character in expected.char_list() {
      if written[line][at] != character { fail misdrawn(line, at) }
    }
  }

  plan
}

// The plan has just the squares that come before this column and row, each as it's drawn.
spec fn is_read_up_to(written: [List<Char>], plan: Plan, column: Int, row: Int) -> Bool {
  every spot: Spot {
    if spot.column < plan.width and (spot.row < row or (spot.row == row and spot.column < column)) {
      plan.squares.get(spot) is some(square)
        and written_by(written, spot, 0, 0) is some(letter)
        and stands_for(letter, square.tile)
        and square.has_east_wall
          == (spot.column == plan.width - 1 or written_by(written, spot, 2, 0) == '|')
        and square.has_south_wall
          == (spot.row == plan.height - 1 or written_by(written, spot, 0, 1) == '-')
    } else {
      not plan.squares.has(spot)
    }
  }
}
