// A plan whose streams, trapdoors and landmarks make sense, and where a step in it leads.
import error
import server/store
import ./grid { Direction, Spot }
import ./plan { Plan }

// `landings` has the square where each stream and trapdoor leaves an explorer.
pub type Layout { pub readonly plan: Plan, landings: Map<Spot, Spot> }
  // No landmark is in two places.
  // allow(slow-guard): a maze has at most 64 squares.
  claim every spot, square in @plan.squares {
    if square.tile is :landmark(_) {
      every other_spot, other in @plan.squares {
        if other.tile == square.tile { other_spot == spot }
      }
    }
  }
  // Only streams and trapdoors carry an explorer, and always to dry land.
  claim every spot, square in @plan.squares { @landings.has(spot) == square.tile.carries() }
  claim every _, landing in @landings { @plan.is_dry(landing) }

pub Layout is store.Row
pub Layout is Equal

// Refuses a maze, and names the square that's at fault, counting from 1.
pub fn flaw_at(spot: Spot, problem: error.Sentence, code: error.Sentence) -> error.Error {
  error.bad_request("At column {spot.column + 1}, row {spot.row + 1}: {problem}.", code)
}

pub fn Layout.new(plan: Plan) -> Layout {
  claim if succeeds { identical(result.plan, plan) }

  var landings = Map<Spot, Spot>()
  for spot, square in plan.squares {
    if square.tile is :landmark(landmark) and not others_like(plan, spot).is_empty() {
      fail flaw_at(spot, "a maze can have only one {landmark}", "repeated_landmark")
    }

    if square.tile.carries() { landings[spot] = landing_from(plan, spot) }
  }

  Layout { plan, landings }
}

// Returns the other squares that have this one's tile.
fn others_like(plan: Plan, spot: Spot) -> List<Spot> {
  plan.squares.keys().filter(other => other != spot and plan.tile(other) == plan.tile(spot))
}

// Follows any stream to its end, and then falls through any trapdoor that's there.
fn landing_from(plan: Plan, entry: Spot) -> Spot {
  claim if succeeds and plan.squares.has(entry) { plan.is_dry(result) }

  var at = entry, passed = Set<Spot>()
  while plan.tile(at) is some(:stream(flow)) {
    if passed.has(at) {
      fail flaw_at(at, "this stream flows in a circle", "circling_stream")
    }

    passed.add(at)
    at = plan.beyond(at, flow)
      else fail flaw_at(at, "this stream flows into a wall", "blocked_stream")
  }

  if plan.tile(at) is not some(:trapdoor(_)) { return at }
  twins = others_like(plan, at)
  [twin] = twins else fail flaw_at(
    at,
    "this trapdoor needs exactly one other with its number",
    "unpaired_trapdoor",
  )

  twin
}

// Returns where an explorer stands after trying a step, which is `from` if there's a wall.
pub fn Layout.after_step(self, from: Spot, direction: Direction) -> Spot {
  claim if @plan.is_dry(from) { @plan.is_dry(result) }

  next = @plan.beyond(from, direction) else return from
  @landings.get(next) else next
}
