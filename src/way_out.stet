// How far it is to the way out, for someone who knows the maze. A Maze's own distances won't do,
// since they're only enough, and may not be the fewest.
import ./grid { Direction }
import ./layout { Layout }
import ./maze { Maze }
import ./progress { Progress }

// Whether some walk of at most `steps` steps gets the explorer out with the treasure.
pub spec fn can_get_out(layout: Layout, from: Progress, steps: Int) -> Bool {
  decreases steps

  if from.has_escaped { return steps >= 0 }
  steps > 0 and any direction in Direction.all {
    can_get_out(layout, from.after(layout, direction), steps - 1)
  }
}

pub spec fn is_fewest(layout: Layout, from: Progress, steps: Int) -> Bool {
  can_get_out(layout, from, steps) and not can_get_out(layout, from, steps - 1)
}

pub fn fewest_steps(maze: Maze, from: Progress) -> Size {
  require maze.layout.plan.is_dry(from.at)
  claim is_fewest(maze.layout, from, result)

  var reached = Set.of([from]), steps = 0
  while not reached.any(progress => progress.has_escaped) {
    reached = one_step_on(maze.layout, reached)
    steps += 1
  }

  steps
}

// Everywhere that one step can lead from any of these.
fn one_step_on(layout: Layout, starts: Set<Progress>) -> Set<Progress> {
  var ends = Set<Progress>()
  for start in starts {
    for direction in Direction.all { ends.add(start.after(layout, direction)) }
  }

  ends
}
