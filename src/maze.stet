// A maze that has been accepted, because nobody can get stuck in it.
import error
import server/store
import ./grid { Direction, Landmark, Spot }
import ./layout { flaw_at, Layout }

// Whether some walk of at most `steps` steps ends on the goal.
pub spec fn can_reach(layout: Layout, from: Spot, goal: Landmark, steps: Int) -> Bool {
  decreases steps

  if layout.plan.tile(from) == :landmark(goal) { return true }
  steps > 0 and any direction: Direction {
    can_reach(layout, layout.after_step(from, direction), goal, steps - 1)
  }
}

// Squares that lead to a goal, each with a number of steps that's enough to get there.
type Distances = Map<Spot, Size>

// The distances are kept as evidence, since they can be tested quickly whenever a maze is loaded.
pub type Maze { pub readonly layout: Layout, to_treasure: Distances, to_exit: Distances }
  claim leads_to(@layout, @to_treasure, :treasure) and covers(@layout, @to_treasure)
  claim leads_to(@layout, @to_exit, :exit) and covers(@layout, @to_exit)

pub Maze is store.Row
pub Maze is Equal

// Each of these squares is the goal, or has a step to one that's nearer.
spec fn leads_to(layout: Layout, distances: Distances, goal: Landmark) -> Bool {
  every spot, distance in distances {
    layout.plan.tile(spot) == :landmark(goal) or any direction in Direction.all {
      distances.get(layout.after_step(spot, direction)) is some(next) and next < distance
    }
  }
}

spec fn covers(layout: Layout, distances: Distances) -> Bool {
  every spot, _ in layout.plan.squares {
    if layout.plan.is_dry(spot) { distances.has(spot) }
  }
}

// From every square that an explorer can stand on, there's a way to the treasure and to the exit.
pub proof fn nobody_gets_stuck(maze: Maze, from: Spot) {
  require maze.layout.plan.is_dry(from)
  claim any steps: Size { can_reach(maze.layout, from, :treasure, steps) }
  claim any steps: Size { can_reach(maze.layout, from, :exit, steps) }

  distance_is_enough(maze.layout, maze.to_treasure, :treasure, from, maze.to_treasure[from])
  distance_is_enough(maze.layout, maze.to_exit, :exit, from, maze.to_exit[from])
}

proof fn distance_is_enough(
  layout: Layout,
  distances: Distances,
  goal: Landmark,
  from: Spot,
  steps: Int,
) {
  require leads_to(layout, distances, goal)
  require distances.get(from) is some(distance) and distance <= steps
  claim can_reach(layout, from, goal, steps)
  decreases steps

  prove every direction: Direction {
    if distances.get(layout.after_step(from, direction)) is some(next) and next < steps {
      can_reach(layout, layout.after_step(from, direction), goal, steps - 1)
    }
  } by {
    distance_is_enough(layout, distances, goal, layout.after_step(from, direction), steps - 1)
  }
}

// Accepts the layout, or else says where an explorer would be stuck.
pub fn Maze.new(layout: Layout) -> Maze {
  claim if succeeds { identical(result.layout, layout) }

  Maze { layout, to_treasure: measure(layout, :treasure), to_exit: measure(layout, :exit) }
}

fn measure(layout: Layout, goal: Landmark) -> Distances {
  claim if succeeds { leads_to(layout, result, goal) and covers(layout, result) }

  dry = layout.plan.squares.keys().filter(spot => layout.plan.is_dry(spot))
  goal_spot = dry.first_where(spot => layout.plan.tile(spot) == :landmark(goal))
    else fail error.bad_request("The maze has no {goal}.", code: "missing_landmark")

  var distances = Distances()
  distances[goal_spot] = 0
  while next_to_measure(layout, dry, distances) is some((spot, direction)) {
    invariant leads_to(layout, distances, goal)

    distances[spot] = distances[layout.after_step(spot, direction)] + 1
  }

  if dry.first_where(spot => not distances.has(spot)) is some(spot) {
    fail flaw_at(spot, "an explorer here could never reach the {goal}", "unreachable")
  }

  distances
}

// Finds a step from a square that has no distance yet to one that has.
fn next_to_measure(layout: Layout, dry: [Spot], distances: Distances) -> (Spot, Direction)? {
  claim if result is some((spot, _)) { not distances.has(spot) }

  for spot in dry {
    if distances.has(spot) { continue }
    for direction in Direction.all {
      if distances.has(layout.after_step(spot, direction)) { return (spot, direction) }
    }
  }

  none
}
