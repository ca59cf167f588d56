// How far it is to the way out, for someone who knows the maze. A Maze's own distances won't do,
// since they're only enough, and may not be the fewest.
import ./grid { Direction }
import ./layout { Layout }
import ./maze { Maze }
import ./progress { Progress }

// Whether some walk of at most `steps` steps gets the explorer out with the treasure.
pub spec fn can_get_out(layout: Layout, from: Progress, steps: Int) -> Bool {
  decreases steps

  if from.has_escaped { return steps >= 0 }
  steps > 0 and any direction in Direction.all {
    can_get_out(layout, from.after(layout, direction), steps - 1)
  }
}

pub spec fn is_fewest(layout: Layout, from: Progress, steps: Int) -> Bool {
  can_get_out(layout, from, steps) and not can_get_out(layout, from, steps - 1)
}

pub fn fewest_steps(maze: Maze, from: Progress) -> Size {
  require maze.layout.plan.is_dry(from.at)
  claim is_fewest(maze.layout, from, result)

  layout = maze.layout
  var reached: List<Progress> = [from], steps = 0
  while not reached.any(progress => progress.has_escaped) {
    invariant steps >= 0 and not can_get_out(layout, from, steps - 1)
    invariant every total: Int {
      if total >= steps {
        can_get_out(layout, from, total) == any_can_get_out(layout, reached, total - steps)
      }
    }

    reached = one_step_on(layout, reached)
    steps += 1
  }

  steps
}

spec fn any_can_get_out(layout: Layout, starts: [Progress], steps: Int) -> Bool {
  any start in starts { can_get_out(layout, start, steps) }
}

// Everywhere that one step can lead from any of these.
fn one_step_on(layout: Layout, starts: [Progress]) -> List<Progress> {
  proved require every start in starts { not start.has_escaped }
  claim every steps: Int {
    any_can_get_out(layout, result, steps) == any_can_get_out(layout, starts, steps + 1)
  }

  ends = starts.flat_map(start => Direction.all.map(direction => start.after(layout, direction)))
  reached = Set.of(ends).keys()
  prove every start in starts {
    every direction in Direction.all { reached.has(start.after(layout, direction)) }
  }

  prove every end in reached {
    any start in starts {
      any direction in Direction.all { end == start.after(layout, direction) }
    }
  }

  reached
}
