// The game's rule for getting out, apart from the referee that applies it. Claims compare the two.
import ./grid { Direction, Spot }
import ./layout { Layout }

pub data Progress { at: Spot, has_treasure: Bool = false, has_escaped: Bool = false }

// An explorer is out once a step ends on the exit, after an earlier one ended on the treasure.
pub fn Progress.after(self, layout: Layout, direction: Direction) -> Progress {
  at = layout.after_step(@at, direction)
  tile = layout.plan.tile(at)
  Progress {
    at,
    has_treasure: @has_treasure or tile == :landmark(:treasure),
    has_escaped: @has_escaped or (@has_treasure and tile == :landmark(:exit)),
  }
}

pub spec fn progress_after(layout: Layout, start: Spot, steps: [Direction]) -> Progress {
  last = steps.last() else return Progress { at: start }
  progress_after(layout, start, steps[..steps.size - 1]).after(layout, last)
}

// Where each of these steps ends.
pub spec fn positions_after(layout: Layout, start: Spot, steps: [Direction]) -> [Spot] {
  claim result.size == steps.size

  if steps.is_empty() { return [] }
  earlier = steps[..steps.size - 1]
  positions_after(layout, start, earlier) + [progress_after(layout, start, steps).at]
}

// Whether this step is into a stream whose arrow points back at `from`, and ends there.
pub spec fn is_pushed_back(layout: Layout, from: Spot, direction: Direction) -> Bool {
  layout.plan.beyond(from, direction) is some(next)
    and layout.plan.tile(next) is some(:stream(flow))
    and layout.plan.beyond(next, flow) == from
    and layout.after_step(from, direction) == from
}

// Where each fragment begins: at the start, and wherever a stream or a trapdoor leaves the
// explorer, unless that step was a known ride or pushed them straight back.
pub spec fn origins_after(
  layout: Layout,
  start: Spot,
  steps: [Direction],
  known_rides: [Bool],
) -> [Spot] {
  last = steps.last() else return [start]
  is_known = known_rides.last() else return [start]
  earlier = steps[..steps.size - 1]
  from = progress_after(layout, start, earlier).at
  is_carried = layout.plan.beyond(from, last) is some(next)
    and layout.plan.tile(next) is some(:stream(_) | :trapdoor(_))
    and not is_pushed_back(layout, from, last)
  origins_after(layout, start, earlier, known_rides[..known_rides.size - 1])
    + if is_carried and not is_known { [layout.after_step(from, last)] } else { [] }
}

// This is a loop so that it can be run when a race is loaded.
pub fn gets_out(layout: Layout, start: Spot, steps: [Direction]) -> Bool {
  claim result == progress_after(layout, start, steps).has_escaped

  var progress = Progress { at: start }
  for done, direction in steps {
    invariant progress == progress_after(layout, start, steps[..done])

    progress = progress.after(layout, direction)
  }

  progress.has_escaped
}
