// Proves that two walks which feel the same leave the same notebook and journal, whatever mazes
// they were in and wherever they began. Nothing runs this code.
part of expedition

// What an explorer may learn is stated here, and not by `Ground` or `Feeling`, so that adding a
// secret to one of those breaks the proof.
spec fn feel_alike(a: Tile?, b: Tile?) -> Bool {
  a == b or (a is some(:trapdoor(_)) and b is some(:trapdoor(_)))
}

// Both steps hit a wall, or both enter squares that feel alike and end on squares that feel alike.
spec fn steps_feel_alike(a: Layout, from_a: Spot, b: Layout, from_b: Spot, way: Direction) -> Bool {
  match (a.plan.beyond(from_a, way), b.plan.beyond(from_b, way)) {
    (none, none) => true
    (some(next_a), some(next_b)) => feel_alike(a.plan.tile(next_a), b.plan.tile(next_b))
      and feel_alike(a.plan.tile(a.after_step(from_a, way)), b.plan.tile(b.after_step(from_b, way)))
    else => false
  }
}

pub spec fn walks_feel_alike(
  a: Layout,
  start_a: Spot,
  b: Layout,
  start_b: Spot,
  steps: [Direction],
) -> Bool {
  last = steps.last() else return feel_alike(a.plan.tile(start_a), b.plan.tile(start_b))
  earlier = steps[..steps.size - 1]
  (at_a, at_b) = (progress_after(a, start_a, earlier).at, progress_after(b, start_b, earlier).at)
  walks_feel_alike(a, start_a, b, start_b, earlier) and steps_feel_alike(a, at_a, b, at_b, last)
}

pub spec fn Expedition.tells_same_as(self, other: Expedition) -> Bool {
  identical(@notebook, other.notebook)
    and @journal == other.journal
    and @has_treasure == other.has_treasure
    and @has_escaped == other.has_escaped
}

pub proof fn only_feelings_are_told(
  a: Layout,
  start_a: Spot,
  b: Layout,
  start_b: Spot,
  steps: [Direction],
) {
  require walks_feel_alike(a, start_a, b, start_b, steps)
  claim if expedition_after(a, start_a, steps) is some(in_a)
      and expedition_after(b, start_b, steps) is some(in_b) {
    in_a.tells_same_as(in_b)
  }

  decreases steps.size

  if steps.last() is some(last) {
    earlier = steps[..steps.size - 1]
    only_feelings_are_told(a, start_a, b, start_b, earlier)
    progress_is_alike(a, start_a, b, start_b, earlier)
    if expedition_after(a, start_a, earlier) is some(in_a)
        and expedition_after(b, start_b, earlier) is some(in_b) {
      step_tells_only_feelings(in_a, in_b, last)
    }
  }
}

proof fn step_tells_only_feelings(a: Expedition, b: Expedition, direction: Direction) {
  require a.tells_same_as(b) and feel_alike(a.layout.plan.tile(a.at), b.layout.plan.tile(b.at))
  require steps_feel_alike(a.layout, a.at, b.layout, b.at, direction)
  claim if stepped(a, direction) is some(next_a) and stepped(b, direction) is some(next_b) {
    next_a.tells_same_as(next_b)
  }
}

pub proof fn progress_is_alike(
  a: Layout,
  start_a: Spot,
  b: Layout,
  start_b: Spot,
  steps: [Direction],
) {
  require walks_feel_alike(a, start_a, b, start_b, steps)

  spec in_a = progress_after(a, start_a, steps)
  spec in_b = progress_after(b, start_b, steps)
  claim feel_alike(a.plan.tile(in_a.at), b.plan.tile(in_b.at))
    and in_a.has_treasure == in_b.has_treasure
    and in_a.has_escaped == in_b.has_escaped

  decreases steps.size

  if not steps.is_empty() {
    progress_is_alike(a, start_a, b, start_b, steps[..steps.size - 1])
  }
}
