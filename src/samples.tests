// Mazes for the tests.
import random
import ./drawing
import ./grid { Direction, Landmark, Length, Spot }
import ./plan { Plan, Square, Tile }

// The stream bends, and ends at the well. The north-east corner is closed but for its trapdoor.
pub const river_cave: List<Text> = [
  "+---+---+---+---+",
  "| T   >   v | 1 |",
  "+   +---+   +   +",
  "|       | W |   |",
  "+---+   +   +---+",
  "| 1           X |",
  "+---+---+---+---+",
]

pub fn plan_of(lines: [Text]) -> Plan {
  drawing.read_plan(lines, lines[0].size / 4, lines.size / 2)
}

// Returns a plan with a treasure and an exit, which may or may not be a fair maze.
pub fn random_plan(edit rng: random.Rng) -> Plan {
  (width, height) = (2 + rng.below(7), 2 + rng.below(7))
  var tiles: List<Tile> = [:landmark(:treasure), :landmark(:exit)]
  for landmark in Landmark.all[2..2 + rng.below(5)] { tiles.push(:landmark(landmark)) }
  for number in 1..=rng.below(4) { tiles.grow_by(2, :trapdoor(number)) }
  for _ in 0..rng.below(6) { tiles.push(:stream(Direction.all[rng.below(4)])) }
  tiles.truncate(width * height)
  tiles.grow_to(width * height, :floor)
  rng.shuffle(edit tiles)

  var squares = Map<Spot, Square>()
  for at, tile in tiles {
    (column, row) = (at % width, at / width)
    squares[Spot { column, row }] = Square {
      tile,
      has_east_wall: column == width - 1 or rng.below(4) == 0,
      has_south_wall: row == height - 1 or rng.below(4) == 0,
    }
  }

  Plan { width, height, squares }
}
