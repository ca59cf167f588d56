import random
import ./plan { Plan }
import ./samples { maze_of, open_room, plain_step, random_plan, river_cave }

fn verdict(lines: [Text]) -> Text {
  _ = maze_of(lines) catch e { return e.public_message() }
  "accepted"
}

test "a maze needs a treasure and an exit" {
  expect verdict(river_cave) == "accepted"
  expect verdict(open_room(["T..", "..."])) == "The maze has no exit."
  expect verdict(open_room(["X..", "..."])) == "The maze has no treasure."
}

test "a square that's walled in is refused, since an explorer could start there" {
  expect verdict(["+---+---+", "| T   X |", "+   +---+", "|   |   |", "+---+---+"])
    == "At column 2, row 2: an explorer here could never reach the treasure."
}

test "a stream with no way back is refused" {
  expect verdict(open_room(["T>.", ".>X"]))
    == "At column 3, row 1: an explorer here could never reach the treasure."
  expect verdict(open_room(["X>.", ".>T"]))
    == "At column 3, row 1: an explorer here could never reach the exit."
  expect verdict(open_room(["T>.", ".<X"])) == "accepted"
}

test "a trapdoor into a closed cell is refused" {
  expect verdict(["+---+---+", "| T   X |", "+   +---+", "| 1 | 1 |", "+---+---+"])
    == "At column 2, row 2: an explorer here could never reach the treasure."
}

// The spec's rule, by a search forward from each square.
fn is_fair(plan: Plan) -> Bool {
  for start, square in plan.squares {
    if square.tile is :stream(_) { continue }
    var found: List<Spot> = [start], done = 0
    while done < found.size {
      for direction in Direction.all {
        if plain_step(plan, found[done], direction).last() is some(end) { found.push_unique(end) }
      }

      done += 1
    }

    tiles = found.map(spot => plan.squares[spot].tile)
    if not (tiles.has(:landmark(:treasure)) and tiles.has(:landmark(:exit))) { return false }
  }

  true
}

test "just the fair mazes are accepted" {
  var rng = random.new(1), accepted = 0, refused = 0
  for _ in 0..1_500 {
    layout = Layout(random_plan(edit rng)) catch _ { continue }
    _ = Maze(layout) catch _ {
      expect not is_fair(layout.plan)
      refused += 1
      continue
    }

    expect is_fair(layout.plan)
    accepted += 1
  }

  expect accepted > 100 and refused > 100
}
