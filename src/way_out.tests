import random
import ./grid { Landmark, Spot }
import ./plan { Plan }
import ./samples { maze_of, open_room, plain_step, random_maze, random_start, river_cave }

// Its column and row count from 1.
fn steps_from(lines: [Text], column: Int, row: Int, has_treasure: Bool = false) -> Int {
  at = Spot { column: column - 1, row: row - 1 }
  fewest_steps(maze_of(lines), Progress { at, has_treasure })
}

test "the way out goes by the treasure, and takes streams and trapdoors as they come" {
  expect steps_from(river_cave, 2, 2) == 5 and steps_from(river_cave, 3, 3) == 7
  expect steps_from(river_cave, 4, 2) == 8
  expect steps_from(river_cave, 1, 1, has_treasure: true) == 3
}

test "starting on the exit is no help, and starting on a trapdoor doesn't spring it" {
  expect steps_from(open_room(["T..", "..X"]), 3, 2) == 6
  expect steps_from(open_room(["T1.", "X.1"]), 3, 2) == 4
}

test "an explorer who is out has no steps to go" {
  out = Progress { at: Spot { column: 3, row: 2 }, has_treasure: true, has_escaped: true }
  expect fewest_steps(maze_of(river_cave), out) == 0
}

// A plain search for one landmark, which returns its square and the fewest steps to it.
fn search(plan: Plan, start: Spot, goal: Landmark) -> (Spot, Int) {
  var found: List<(Spot, Int)> = [(start, 0)], done = 0
  loop {
    (spot, steps) = found[done]
    if plan.squares[spot].tile == :landmark(goal) { return (spot, steps) }
    for direction in Direction.all {
      end = plain_step(plan, spot, direction).last() else continue
      if not found.any(it => it.0 == end) { found.push((end, steps + 1)) }
    }

    done += 1
  }
}

test "the fewest steps are those to the treasure, and then those from there to the exit" {
  var rng = random.new(3)
  for _ in 0..100 {
    maze = random_maze(edit rng)
    plan = maze.layout.plan
    at = random_start(edit rng, plan)
    (treasure, to_treasure) = search(plan, at, :treasure)
    to_exit = search(plan, treasure, :exit).1
    expect fewest_steps(maze, Progress { at, has_treasure: at == treasure })
      == to_treasure + to_exit

    if plan.tile(at) != :landmark(:exit) {
      expect fewest_steps(maze, Progress { at, has_treasure: true }) == search(plan, at, :exit).1
    }
  }
}
