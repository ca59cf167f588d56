// The game's rule for getting out, apart from the referee that applies it. Claims compare the two.
import ./grid { Direction, Spot }
import ./layout { Layout }

pub data Progress { at: Spot, has_treasure: Bool = false, has_escaped: Bool = false }

// An explorer is out once a step ends on the exit, after an earlier one ended on the treasure.
pub fn Progress.after(self, layout: Layout, direction: Direction) -> Progress {
  at = layout.after_step(@at, direction)
  tile = layout.plan.tile(at)
  Progress {
    at,
    has_treasure: @has_treasure or tile == :landmark(:treasure),
    has_escaped: @has_escaped or (@has_treasure and tile == :landmark(:exit)),
  }
}

pub spec fn progress_after(layout: Layout, start: Spot, steps: [Direction]) -> Progress {
  last = steps.last() else return Progress { at: start }
  progress_after(layout, start, steps[..steps.size - 1]).after(layout, last)
}

// This is a loop so that it can be run when a race is loaded.
pub fn gets_out(layout: Layout, start: Spot, steps: [Direction]) -> Bool {
  claim result == progress_after(layout, start, steps).has_escaped

  var progress = Progress { at: start }
  for done, direction in steps {
    invariant progress == progress_after(layout, start, steps[..done])

    progress = progress.after(layout, direction)
  }

  progress.has_escaped
}
