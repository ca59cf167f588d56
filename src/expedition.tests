import random
import ./grid { Landmark }
import ./samples { explore_cave, plain_step, random_maze, random_start }

test "an explorer feels walls, landmarks, streams and trapdoors" {
  expect explore_cave("wnessww").journal.map(entry => entry.feeling) == [
    :bumped,
    :walked(:landmark(:treasure)),
    :carried(entered: :stream(:east), landed: :landmark(:well)),
    :walked(:floor),
    :bumped,
    :walked(:floor),
    :carried(entered: :trapdoor, landed: :trapdoor),
  ]
}

test "the exit lets out only an explorer who has the treasure" {
  expect not explore_cave("esee").has_escaped
  expect explore_cave("nes").has_treasure and not explore_cave("nes").has_escaped
  expect explore_cave("nese").has_escaped
}

// A slow notebook that's kept in true positions. Each fact has the number of its fragment.
type Model {
  facts: List<(Int, Spot, Fact)> = [],
  rides: List<ModelRide> = [],
  fragment: Int = 0,
  begun: Int = 1,
  pushed_back: Int = 0,
}

// The square that was stepped onto, its twin if it's a trapdoor, and the fragments that the ride
// left and landed in.
data ModelRide { onto: Spot, twin: Spot?, left: Int, landed_in: Int }

fn Model.touch(edit self, plan: Plan, spot: Spot) {
  ground: Ground = match plan.squares[spot].tile {
    :trapdoor(_) => :trapdoor
    :stream(flow) => :stream(flow)
    :landmark(landmark) => :landmark(landmark)
    :floor => :floor
  }

  @facts.push((@fragment, spot, :ground(ground)))
  if ground is not :landmark(_) { return }
  meeting = @facts.filter(it => it.1 == spot and it.2 is :ground(_)).map(it => it.0)
  @fragment = meeting.min() else panic("one was just added")
  for edit it in @facts {
    if meeting.has(it.0) { it.0 = @fragment }
  }

  for edit ride in @rides {
    if meeting.has(ride.left) { ride.left = @fragment }
    if meeting.has(ride.landed_in) { ride.landed_in = @fragment }
  }
}

// The fragment where a ride from this square of the current one ended last time.
fn Model.recall(self, onto: Spot) -> Int? {
  for _, ride in reverse @rides {
    if ride.onto == onto and ride.left == @fragment { return ride.landed_in }
    if ride.twin == onto and ride.landed_in == @fragment { return ride.left }
  }

  none
}

// Returns whether the step repeated a ride.
fn Model.step(edit self, plan: Plan, from: Spot, direction: Direction) -> Bool {
  passed = plain_step(plan, from, direction)
  @facts.push(
    (@fragment, from, if passed.is_empty() { :wall(direction) } else { :opening(direction) })
  )
  if passed.size > 0 { @touch(plan, passed[0]) }
  if passed.size <= 1 { return false }

  recalled = @recall(passed[0])
  twin = if plan.squares[passed[0]].tile is :trapdoor(_) { some(passed[1]) } else { none }
  if twin is none and passed == [passed[0], from] {
    @rides.push(ModelRide { onto: passed[0], twin, left: @fragment, landed_in: @fragment })
    @pushed_back += 1
    return recalled is not none
  }

  landed_in = recalled else @begun
  @rides.push(ModelRide { onto: passed[0], twin, left: @fragment, landed_in })
  @fragment = landed_in
  if recalled is not none { return true }
  @begun += 1
  @touch(plan, passed[passed.size - 1])
  false
}

test "the notebook has all that was felt and no more, and joins whenever a landmark allows" {
  var rng = random.new(2), joins = 0, known_rides = 0, pushed_back = 0
  for _ in 0..250 {
    layout = random_maze(edit rng).layout
    start = random_start(edit rng, layout.plan)
    var expedition = Expedition(layout, start), model = Model {}
    model.touch(layout.plan, start)
    var origins: List<Spot> = [start]
    for _ in 0..rng.below(150) {
      direction = Direction.all[rng.below(4)]
      is_repeat = model.step(layout.plan, expedition.at, direction)
      expedition.step(direction)
      told = expedition.journal.last() else panic("a step adds a line")
      expect (told.insight == :known_ride) == is_repeat
      if model.begun > origins.size { origins.push(expedition.at) }
    }

    var shown = List<(Int, Spot, Fact)>()
    for fragment, marks in expedition.notebook.fragments {
      for mark in marks {
        spot = origins[fragment].moved(mark.at.east, mark.at.south) else panic("outside the maze")
        shown.push((fragment, spot, mark.fact))
      }
    }

    expect Set.of(shown) == Set.of(model.facts) and Set.of(shown).size == shown.size
    here = expedition.notebook.here
    expect here.fragment == model.fragment and expedition.origins == origins
    expect origins[here.fragment].moved(here.at.east, here.at.south) == expedition.at
    joins += expedition.journal.count(entry => entry.insight == :joined_fragments)
    known_rides += expedition.journal.count(entry => entry.insight == :known_ride)
    pushed_back += model.pushed_back
  }

  expect joins > 200 and known_rides > 200 and pushed_back > 100
}
