// What a player may know of a race, and the proof that their walk tells them no more. Nothing runs
// this code.
part of race

// The two agree on all that this player may know without walking. They may differ in the maze that
// the player explores, in both starts, in which ways the rival has gone, and in any new field.
pub spec fn Race.looks_like(self, other: Race, side: Side) -> Bool {
  @began == other.began
    and @latest_day == other.latest_day
    and @explorers.host.has_counts_of(other.explorers.host)
    and @explorers.guest.has_counts_of(other.explorers.guest)
    and @explorers.of(side).steps == other.explorers.of(side).steps
    and identical(@explorers.of(side.rival()).maze, other.explorers.of(side.rival()).maze)
}

spec fn Explorer.has_counts_of(self, other: Explorer) -> Bool {
  @steps_per_day == other.steps_per_day
    and @gifted_steps == other.gifted_steps
    and @steps.size == other.steps.size
    and @escaped_on == other.escaped_on
    and @gave_up == other.gave_up
}

// The rival has gone the same way in both, through the maze that this player built.
pub spec fn Race.has_same_rival_walk(self, other: Race, side: Side) -> Bool {
  (rival, other_rival) = (@explorers.of(side.rival()), other.explorers.of(side.rival()))
  rival.start == other_rival.start and rival.steps == other_rival.steps
}

// The steps that this player has taken here would have felt the same in the other race.
pub spec fn Race.feels_like(self, other: Race, side: Side) -> Bool {
  @explorers.of(side).feels_like(other.explorers.of(side), @explorers.of(side).steps)
}

spec fn Explorer.feels_like(self, other: Explorer, steps: [Direction]) -> Bool {
  walks_feel_alike(@maze.layout, @start, other.maze.layout, other.start, steps)
}

pub proof fn findings_are_alike(a: Race, b: Race, side: Side) {
  require a.looks_like(b, side) and a.feels_like(b, side)
  claim if a.findings(side) returns in_a and b.findings(side) returns in_b { identical(in_a, in_b) }

  (own, other) = (a.explorers.of(side), b.explorers.of(side))
  only_feelings_are_told(own.maze.layout, own.start, other.maze.layout, other.start, own.steps)
}

// Two walks that feel the same stop after the same step, and are told in the same way.
pub proof fn walks_are_alike(
  a: Race,
  a_after: Race,
  a_told: [Entry],
  b: Race,
  b_after: Race,
  b_told: [Entry],
  side: Side,
  steps: [Direction],
) {
  require a_after.is_after_walk(a, side, steps, a_told)
    and b_after.is_after_walk(b, side, steps, b_told)
  require a.looks_like(b, side) and a_after.feels_like(b_after, side)

  spec own = a_after.explorers.of(side)
  spec other = b_after.explorers.of(side)
  claim a_told == b_told
    and own.steps == other.steps
    and (own.escaped_on is none) == (other.escaped_on is none)

  common = a.explorers.of(side).steps + steps[..min(a_told.size, b_told.size)]
  prove common == own.steps[..common.size]
  start_feels_alike(own, other, own.steps, common.size)
  progress_is_alike(own.maze.layout, own.start, other.maze.layout, other.start, common)
  prove a_told.size == b_told.size
  only_feelings_are_told(own.maze.layout, own.start, other.maze.layout, other.start, own.steps)
}

proof fn start_feels_alike(a: Explorer, b: Explorer, steps: [Direction], count: Int) {
  require a.feels_like(b, steps) and 0 <= count <= steps.size
  claim a.feels_like(b, steps[..count])
  decreases steps.size

  if count < steps.size { start_feels_alike(a, b, steps[..steps.size - 1], count) }
}
