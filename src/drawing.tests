import random
import ./samples { plan_of, random_plan, river_cave }

test "a drawing's symbols and walls are read" {
  squares = plan_of(river_cave).squares
  expect squares.size == 12
  expect squares[Spot { column: 0, row: 0 }].tile == :landmark(:treasure)
  expect squares[Spot { column: 1, row: 0 }]
    == Square { tile: :stream(:east), has_east_wall: false, has_south_wall: true }
  expect squares[Spot { column: 3, row: 0 }]
    == Square { tile: :trapdoor(1), has_east_wall: true, has_south_wall: false }
}

test "a plan reads back from its drawing" (seed: u64) {
  var rng = random.new(seed)
  plan = random_plan(edit rng)
  expect read_plan(draw(plan), plan.width, plan.height) == plan
}

// Returns why the river cave is refused once one of its lines is replaced.
fn refusal(at: Int, line: Str) -> Text {
  var lines = copy river_cave
  lines[at] = line
  _ = read_plan(lines, 4, 3) catch e { return e.public_message() }
  "accepted"
}

test "a slip of the pen is pointed out" {
  expect refusal(1, "| Q   >   v | 1 |") == "Character 3 of line 2 doesn't belong there."
  expect refusal(1, "| é   >   v | 1 |") == "Character 3 of line 2 doesn't belong there."
  expect refusal(1, "| T   >   v | 0 |") == "Character 15 of line 2 doesn't belong there."
  expect refusal(1, "|T    >   v | 1 |") == "Character 2 of line 2 doesn't belong there."
  expect refusal(2, "+   +-- +   +   +") == "Character 8 of line 3 doesn't belong there."
}

test "the outer wall has no gaps" {
  expect refusal(0, "+   +---+---+---+") == "Character 2 of line 1 doesn't belong there."
  expect refusal(5, "  1           X |") == "Character 1 of line 6 doesn't belong there."
  expect refusal(5, "| 1           X  ") == "Character 17 of line 6 doesn't belong there."
  expect refusal(6, "+---+---+---+   +") == "Character 14 of line 7 doesn't belong there."
}

test "a drawing of another size is refused" {
  expect refusal(3, "") == "This duel's drawings have 7 lines of 17 characters."
  expect read_plan(river_cave, 4, 4) fails error.Error { status: 400, .. }
  expect read_plan([], 2, 2) fails error.Error { status: 400, .. }
}
