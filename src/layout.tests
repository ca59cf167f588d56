import random
import ./samples { layout_of, open_room, plain_step, random_plan, river_cave }

fn at(column: Int, row: Int) -> Spot { Spot { column, row } }

test "a wall stops a step, from either side" {
  cave = layout_of(river_cave)
  expect cave.after_step(at(0, 1), :east) == at(1, 1)
  expect cave.after_step(at(1, 1), :east) == at(1, 1)
  expect cave.after_step(at(2, 1), :west) == at(2, 1)
  expect cave.after_step(at(0, 0), :north) == at(0, 0)
}

test "a stream carries an explorer to its end, even one who wades against it" {
  cave = layout_of(river_cave)
  expect cave.after_step(at(0, 0), :east) == at(2, 1)
  expect cave.after_step(at(2, 1), :north) == at(2, 1)
}

test "trapdoors work both ways" {
  cave = layout_of(river_cave)
  expect cave.after_step(at(1, 2), :west) == at(3, 0)
  expect cave.after_step(at(3, 1), :north) == at(0, 2)
}

test "a stream that ends on a trapdoor drops the explorer through it" {
  expect layout_of(open_room(["T>1", "1.X"])).after_step(at(0, 0), :east) == at(0, 1)
}

fn refusal(rows: [Str]) -> Text {
  _ = layout_of(open_room(rows)) catch e { return e.public_message() }
  "accepted"
}

test "a plan that makes no sense is refused, with the square at fault" {
  expect refusal(["T>>", "..X"]) == "At column 3, row 1: this stream flows into a wall."
  expect refusal(["T><", "..X"]) == "At column 2, row 1: this stream flows in a circle."
  expect refusal(["TW.", "W.X"]) == "At column 2, row 1: a maze can have only one well."

  unpaired = "At column 2, row 1: this trapdoor needs exactly one other with its number."
  expect refusal(["T12", "..X"]) == unpaired
  expect refusal(["T11", "1.X"]) == unpaired
}

test "every step ends where the plain rule says" (seed: u64) {
  var rng = random.new(seed)
  layout = Layout(random_plan(edit rng)) catch _ { return }
  for from in layout.plan.squares.keys() {
    for direction in Direction.all {
      expected = plain_step(layout.plan, from, direction).last() else from
      expect layout.after_step(from, direction) == expected
    }
  }
}
