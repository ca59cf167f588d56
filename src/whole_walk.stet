// What the referee makes of a whole list of steps, and the proof that its records of them are true.
// The claims on every replay and report rest on this. Nothing runs this code.
part of expedition

// What the real referee makes of these steps. To a proof, it's none if the referee would panic.
pub spec fn expedition_after(layout: Layout, start: Spot, steps: [Direction]) -> Expedition? {
  claim if result is some(it) {
    it.is_in(layout) and it.progress() == progress_after(layout, start, steps)
  }

  last = steps.last() else return begun(layout, start)
  stepped(try expedition_after(layout, start, steps[..steps.size - 1]), last)
}

fn begun(layout: Layout, start: Spot) -> Expedition? {
  if layout.plan.is_dry(start) { Expedition(layout, start) } else { none }
}

fn stepped(expedition: Expedition, direction: Direction) -> Expedition? {
  var next = copy expedition
  next.step(direction)
  next
}

// Where each of these steps ends.
pub spec fn positions_after(layout: Layout, start: Spot, steps: [Direction]) -> [Spot] {
  claim result.size == steps.size

  if steps.is_empty() { return [] }
  earlier = steps[..steps.size - 1]
  positions_after(layout, start, earlier) + [progress_after(layout, start, steps).at]
}

// Where each fragment begins: at the start, and wherever a stream or a trapdoor leaves the
// explorer, unless that step was a known ride or pushed them straight back.
pub spec fn origins_after(
  layout: Layout,
  start: Spot,
  steps: [Direction],
  known_rides: [Bool],
) -> [Spot] {
  last = steps.last() else return [start]
  is_known = known_rides.last() else return [start]
  earlier = steps[..steps.size - 1]
  from = progress_after(layout, start, earlier).at
  is_carried = layout.plan.beyond(from, last) is some(next)
    and layout.plan.tile(next) is some(:stream(_) | :trapdoor(_))
    and not is_pushed_back(layout, from, last)
  origins_after(layout, start, earlier, known_rides[..known_rides.size - 1])
    + if is_carried and not is_known { [layout.after_step(from, last)] } else { [] }
}

// Whether each step was told as a known ride.
pub spec fn Expedition.known_rides(self) -> [Bool] {
  @journal.map(entry => entry.insight == :known_ride)
}

// Laid on the maze at these origins, the notebook's fragments are true, and put its explorer here.
pub spec fn fits_maze(notebook: Notebook, origins: [Spot], plan: Plan, position: Spot) -> Bool {
  here = notebook.here
  origins.size == notebook.fragments.size
    and origins[here.fragment].moved(here.at.east, here.at.south) == position
    and every fragment, marks in notebook.fragments {
      every mark in marks {
        origins[fragment].moved(mark.at.east, mark.at.south) is some(spot)
          and is_true(plan, spot, mark.fact)
      }
    }
}

// The referee's record of a walk is what really happened.
pub proof fn records_are_true(layout: Layout, start: Spot, steps: [Direction]) {
  spec walked = expedition_after(layout, start, steps)
  claim if walked is some(it) { it.journal.size == steps.size }
  claim if walked is some(it) { it.positions == positions_after(layout, start, steps) }
  claim if walked is some(it) {
    it.origins == origins_after(layout, start, steps, it.known_rides())
  }

  claim if walked is some(it) { fits_maze(it.notebook, it.origins, layout.plan, it.at) }

  decreases steps.size

  if not steps.is_empty() { records_are_true(layout, start, steps[..steps.size - 1]) }
}
