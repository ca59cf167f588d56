// Mazes for the tests, and walks through them.
import random
import ./drawing
import ./expedition { Expedition }
import ./grid { Direction, Landmark, Length, Spot }
import ./layout { Layout }
import ./maze { Maze }
import ./plan { Plan, Square, Tile }

// The stream bends, and ends at the well. The north-east corner is closed but for its trapdoor.
pub const river_cave: List<Text> = [
  "+---+---+---+---+",
  "| T   >   v | 1 |",
  "+   +---+   +   +",
  "|       | W |   |",
  "+---+   +   +---+",
  "| 1           X |",
  "+---+---+---+---+",
]

// It's the size of the river cave. From any start, `out_of_the_hall` gets out.
pub const open_hall: List<Text> = [
  "+---+---+---+---+",
  "| T             |",
  "+   +   +   +   +",
  "|               |",
  "+   +   +   +   +",
  "|             X |",
  "+---+---+---+---+",
]

pub const out_of_the_hall = "nnwwwsseee"

// It's the size of the river cave. One stream has two squares, and the other ends at the exit.
pub const bell_hall: List<Text> = [
  "+---+---+---+---+",
  "| T   B         |",
  "+   +   +   +   +",
  "|     >   >     |",
  "+   +   +   +   +",
  "| X   <         |",
  "+---+---+---+---+",
]

// It's the size of the river cave. One stream flows onto a trapdoor, and the other onto the bell.
pub const backwater: List<Text> = [
  "+---+---+---+---+",
  "| T   1   <     |",
  "+   +   +   +   +",
  "|     B   <     |",
  "+   +   +   +   +",
  "| X           1 |",
  "+---+---+---+---+",
]

// It's the size of the river cave. One stream winds round to the statue, and the other flows onto
// the treasure.
pub const whirlpool: List<Text> = [
  "+---+---+---+---+",
  "| M   S   v     |",
  "+   +   +   +   +",
  "|     ^   <   T |",
  "+   +   +   +   +",
  "| X           ^ |",
  "+---+---+---+---+",
]

// From any start, "nww" fetches the treasure, and then "see" gets out.
pub const plain_room: List<Text> = open_room(["T..", "..X"])

// From any start, "nwse" gets out on its last step.
pub const tiny_room: List<Text> = open_room(["T.", ".X"])

// A drawing's width and height, in squares.
pub fn size_of(lines: [Text]) -> (Length, Length) { (lines[0].size / 4, lines.size / 2) }

pub fn plan_of(lines: [Text]) -> Plan {
  (width, height) = size_of(lines)
  drawing.read_plan(lines, width, height)
}

pub fn layout_of(lines: [Text]) -> Layout { Layout(plan_of(lines)) }

pub fn maze_of(lines: [Text]) -> Maze { Maze(layout_of(lines)) }

// Draws a maze that has no inner walls, from a character for each square. A dot is floor.
pub fn open_room(rows: [Str]) -> List<Text> {
  width = rows[0].size
  outer_wall = "+" + "---+".repeat(width)
  var lines: List<Text> = [outer_wall]
  for at, row in rows {
    lines.push("| {row.replace(".", " ").char_list().map(symbol => "{symbol}").join("   ")} |")
    lines.push(if at == rows.size - 1 { outer_wall } else { "+" + "   +".repeat(width) })
  }

  lines
}

// Returns a plan with a treasure and an exit, which may or may not be a fair maze.
pub fn random_plan(edit rng: random.Rng) -> Plan {
  (width, height) = (2 + rng.below(7), 2 + rng.below(7))
  var tiles: List<Tile> = [:landmark(:treasure), :landmark(:exit)]
  for landmark in Landmark.all[2..2 + rng.below(5)] { tiles.push(:landmark(landmark)) }
  for number in 1..=rng.below(4) { tiles.grow_by(2, :trapdoor(number)) }
  for _ in 0..rng.below(6) { tiles.push(:stream(Direction.all[rng.below(4)])) }
  tiles.truncate(width * height)
  tiles.grow_to(width * height, :floor)
  rng.shuffle(edit tiles)

  var squares = Map<Spot, Square>()
  for at, tile in tiles {
    (column, row) = (at % width, at / width)
    squares[Spot { column, row }] = Square {
      tile,
      has_east_wall: column == width - 1 or rng.below(4) == 0,
      has_south_wall: row == height - 1 or rng.below(4) == 0,
    }
  }

  Plan { width, height, squares }
}

// The game's rule for a step, written slowly and with none of the program's helpers. Returns the
// squares that the explorer passes over, in order, which is none for a wall. It gives up on a
// stream after 100 squares, and stops in one that flows into a wall.
pub fn plain_step(plan: Plan, from: Spot, direction: Direction) -> List<Spot> {
  var passed = List<Spot>(), at = from, heading = direction
  while passed.size < 100 {
    (column, row) = (Int(at.column), Int(at.row))
    at = match heading {
      :north if row > 0 and not plan.squares[Spot { column, row: row - 1 }].has_south_wall => Spot {
        column,
        row: row - 1,
      }
      :west
        if column > 0 and not plan.squares[Spot { column: column - 1, row }].has_east_wall => Spot {
          column: column - 1,
          row,
        }
      :south if not plan.squares[at].has_south_wall => Spot { column, row: row + 1 }
      :east if not plan.squares[at].has_east_wall => Spot { column: column + 1, row }
      else => break
    }

    passed.push(at)
    tile = plan.squares[at].tile
    if tile is :trapdoor(_) {
      for spot, square in plan.squares {
        if square.tile == tile and spot != at { passed.push(spot) }
      }
    }

    :stream(flow) = tile else break
    heading = flow
  }

  passed
}

// Reads steps such as "nne".
pub fn steps_of(letters: Str) -> List<Direction> {
  letters.bytes.map(letter => Direction.all["nesw".find(letter) else panic("not a direction")])
}

pub fn random_maze(edit rng: random.Rng) -> Maze {
  loop {
    return Maze(Layout(random_plan(edit rng))) catch _ { continue }
  }
}

// Any square that isn't a stream, even the treasure's.
pub fn random_start(edit rng: random.Rng, plan: Plan) -> Spot {
  rng.choice(plan.squares.keys().filter(spot => plan.is_dry(spot))) else panic("no dry land")
}

pub fn explore(layout: Layout, start: Spot, steps: [Direction]) -> Expedition {
  var expedition = Expedition(layout, start)
  for direction in steps { expedition.step(direction) }
  expedition
}

// Walks through the river cave, starting just south of the treasure.
pub fn explore_cave(letters: Str) -> Expedition {
  explore(layout_of(river_cave), Spot { column: 0, row: 1 }, steps_of(letters))
}
