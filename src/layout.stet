// A plan whose streams, trapdoors and landmarks make sense, and where a step in it leads.
import error
import server/store
import ./grid { Direction, max_length, opposite, Spot }
import ./plan { Plan }

// `landings` has the square where each stream and trapdoor leaves an explorer.
pub type Layout { pub readonly plan: Plan, landings: Map<Spot, Spot> }
  // No landmark is in two places.
  // allow(slow-guard): a maze has at most 64 squares.
  claim every spot, square in @plan.squares {
    if square.tile is :landmark(_) {
      every other_spot, other in @plan.squares {
        if other.tile == square.tile { other_spot == spot }
      }
    }
  }
  // Only streams and trapdoors carry an explorer, and always to dry land.
  claim every spot, square in @plan.squares { @landings.has(spot) == square.tile.carries() }
  claim every _, landing in @landings { @plan.is_dry(landing) }
  // Each carries them to where the plan says.
  // allow(slow-guard): a maze has at most 64 squares.
  claim every spot, landing in @landings { comes_to_rest(@plan, spot, landing) }

pub Layout is store.Row
pub Layout is Equal

// A ride never passes a square twice.
const longest_ride = max_length * max_length

// The game's rule for a step, in terms of the plan alone.
pub spec fn is_step(plan: Plan, from: Spot, direction: Direction, end: Spot) -> Bool {
  next = plan.beyond(from, direction) else return end == from
  comes_to_rest(plan, next, end)
}

// Whether one who enters this square is left on `end`, after any stream and then any trapdoor.
spec fn comes_to_rest(plan: Plan, entry: Spot, end: Spot) -> Bool {
  shore = downstream(plan, entry, longest_ride)
  match plan.tile(shore) {
    some(:stream(_)) => false
    some(:trapdoor(_)) => are_twins(plan, shore, end)
    else => end == shore
  }
}

// Follows the arrows for this many squares, or until dry land or a wall. Only claims call this. It
// isn't a spec function, since its loop has to run when a layout is loaded.
fn downstream(plan: Plan, entry: Spot, length: Int) -> Spot {
  var at = entry
  for _ in 0..length {
    if plan.tile(at) is some(:stream(flow)) { at = plan.beyond(at, flow) else at }
  }

  at
}

// Whether these two squares, and no others, have the same tile.
spec fn are_twins(plan: Plan, a: Spot, b: Spot) -> Bool {
  a != b and plan.tile(a) == plan.tile(b) and every spot, square in plan.squares {
    if square.tile == plan.tile(a) { spot == a or spot == b }
  }
}

// Refuses a maze, and names the square that's at fault, counting from 1.
pub fn flaw_at(spot: Spot, problem: error.Sentence, code: error.Sentence) -> error.Error {
  error.bad_request("At column {spot.column + 1}, row {spot.row + 1}: {problem}.", code)
}

pub fn Layout.new(plan: Plan) -> Layout {
  claim if succeeds { identical(result.plan, plan) }

  var landings = Map<Spot, Spot>()
  for spot, square in plan.squares {
    if square.tile is :landmark(landmark) and not others_like(plan, spot).is_empty() {
      fail flaw_at(spot, "a maze can have only one {landmark}", "repeated_landmark")
    }

    if square.tile.carries() { landings[spot] = landing_from(plan, spot) }
  }

  Layout { plan, landings }
}

// Returns the other squares that have this one's tile.
fn others_like(plan: Plan, spot: Spot) -> List<Spot> {
  plan.squares.keys().filter(other => other != spot and plan.tile(other) == plan.tile(spot))
}

// Follows any stream to its end, and then falls through any trapdoor that's there.
fn landing_from(plan: Plan, entry: Spot) -> Spot {
  claim if succeeds and plan.squares.has(entry) { plan.is_dry(result) }
  claim if succeeds { comes_to_rest(plan, entry, result) }

  var at = entry, passed = Set<Spot>()
  while plan.tile(at) is some(:stream(flow)) {
    invariant passed.size <= longest_ride and at == downstream(plan, entry, passed.size)

    if passed.has(at) {
      fail flaw_at(at, "this stream flows in a circle", "circling_stream")
    }

    passed.add(at)
    proof pigeonhole_in_range(passed.keys(), it => it.row * max_length + it.column, 0, longest_ride)
    at = plan.beyond(at, flow)
      else fail flaw_at(at, "this stream flows into a wall", "blocked_stream")
  }

  proof ride_ends_on_shore(plan, entry, passed.size, longest_ride)
  if plan.tile(at) is not some(:trapdoor(_)) { return at }
  twins = others_like(plan, at)
  [twin] = twins else fail flaw_at(
    at,
    "this trapdoor needs exactly one other with its number",
    "unpaired_trapdoor",
  )

  twin
}

proof fn ride_ends_on_shore(plan: Plan, entry: Spot, length: Int, longer: Int) {
  require 0 <= length <= longer
  require plan.tile(downstream(plan, entry, length)) is not some(:stream(_))
  claim downstream(plan, entry, longer) == downstream(plan, entry, length)
}

// Returns where an explorer stands after trying a step, which is `from` if there's a wall.
pub fn Layout.after_step(self, from: Spot, direction: Direction) -> Spot {
  claim is_step(@plan, from, direction, result)
  claim if @plan.is_dry(from) { @plan.is_dry(result) }

  next = @plan.beyond(from, direction) else return from
  proof if not @landings.has(next) { ride_ends_on_shore(@plan, next, 0, longest_ride) }
  @landings.get(next) else next
}

pub spec fn Layout.lands_on(self, entrance: Spot, landing: Spot) -> Bool {
  @landings.get(entrance) == landing
}

// A trapdoor's twin leads back to it.
pub proof fn trapdoors_work_both_ways(layout: Layout, a: Spot, b: Spot) {
  require layout.plan.tile(a) is some(:trapdoor(_)) and layout.lands_on(a, b)
  claim layout.lands_on(b, a)

  ride_ends_on_shore(layout.plan, a, 0, longest_ride)
  ride_ends_on_shore(layout.plan, b, 0, longest_ride)
}

// Whether this step is into a stream whose arrow points back at `from`, and ends there.
pub spec fn is_pushed_back(layout: Layout, from: Spot, direction: Direction) -> Bool {
  layout.plan.beyond(from, direction) is some(next)
    and layout.plan.tile(next) is some(:stream(flow))
    and layout.plan.beyond(next, flow) == from
    and layout.after_step(from, direction) == from
}

// A stream that flows straight back leaves an explorer where they stood, unless that's a trapdoor.
pub proof fn streams_push_back(layout: Layout, from: Spot, direction: Direction, next: Spot) {
  require layout.plan.is_dry(from) and layout.plan.beyond(from, direction) == next
  require layout.plan.tile(next) == :stream(opposite(direction))

  spec end = layout.after_step(from, direction)
  claim layout.plan.beyond(next, opposite(direction)) == from
  claim (end == from) == (layout.plan.tile(end) is not some(:trapdoor(_)))

  prove downstream(layout.plan, next, 1) == from
  ride_ends_on_shore(layout.plan, next, 1, longest_ride)
}

// The rule allows only one end to a step, and that's the one that the referee gives.
pub proof fn steps_go_as_planned(layout: Layout, from: Spot, direction: Direction, end: Spot) {
  claim is_step(layout.plan, from, direction, end) == (layout.after_step(from, direction) == end)
}
