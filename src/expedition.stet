// The referee: one explorer's walk through one maze. It knows where they really are, and tells them
// and their notebook only what they feel.
part whole_walk, secrecy/expedition

import ./grid { Direction, opposite, Spot }
import ./layout { is_pushed_back, Layout, streams_push_back, trapdoors_work_both_ways }
import ./notebook { Fact, Feeling, Ground, Insight, Notebook, Truth }
import ./plan { Plan, Tile }
import ./progress { Progress, progress_after }

pub type Milestone = took_treasure | escaped

// One line of the explorer's journal.
pub data Entry { direction: Direction, feeling: Feeling, insight: Insight?, milestone: Milestone? }

pub type Expedition {
  layout: Layout,
  at: Spot,
  pub readonly positions: List<Spot> = [],  // where each step ended
  pub readonly origins: List<Spot>,         // where each fragment began
  pub readonly notebook: Notebook,
  pub readonly journal: List<Entry> = [],
  pub readonly has_treasure: Bool = false,
  pub readonly has_escaped: Bool = false,
  truth: ProofOnly<Truth>,
}
  // The explorer is on a square that `nobody_gets_stuck` covers.
  claim @layout.plan.is_dry(@at)
  // The notebook has only what the explorer has felt, in the right places, and all of that is true.
  claim @notebook.agrees(@truth, @at)
  claim every it in @truth.felt { is_true(@layout.plan, it.0, it.1) }
  claim every it in @truth.rides { @layout.lands_on(it.0, it.1) }
  claim @truth.origins == @origins and @origins.size == @notebook.fragments.size

spec fn is_true(plan: Plan, spot: Spot, fact: Fact) -> Bool {
  match fact {
    :wall(direction) => plan.beyond(spot, direction) is none
    :opening(direction) => plan.beyond(spot, direction) is not none
    :ground(:floor) => plan.tile(spot) == :floor
    :ground(:landmark(landmark)) => plan.tile(spot) == :landmark(landmark)
    :ground(:stream(flow)) => plan.tile(spot) == :stream(flow)
    :ground(:trapdoor) => plan.tile(spot) is some(:trapdoor(_))
  }
}

// All that one step lets an explorer feel: the side that they tried, the square that they stepped
// onto, and the one where they ended up.
spec fn felt_in_step(layout: Layout, from: Spot, direction: Direction) -> [(Spot, Fact)] {
  next = layout.plan.beyond(from, direction) else return [(from, :wall(direction))]
  end = layout.after_step(from, direction)
  [
    (from, :opening(direction)),
    (next, :ground(ground_at(layout.plan, next))),
    (end, :ground(ground_at(layout.plan, end))),
  ]
}

// The entrance and landing of any ride in this step. A trapdoor counts both ways.
spec fn rides_in_step(layout: Layout, from: Spot, direction: Direction) -> [(Spot, Spot)] {
  next = layout.plan.beyond(from, direction) else return []
  end = layout.after_step(from, direction)
  match layout.plan.tile(next) {
    some(:stream(_)) => [(next, end)]
    some(:trapdoor(_)) => [(next, end), (end, next)]
    else => []
  }
}

pub spec fn Expedition.is_in(self, layout: Layout) -> Bool { identical(@layout, layout) }

pub fn Expedition.progress(self) -> Progress {
  Progress { at: @at, has_treasure: @has_treasure, has_escaped: @has_escaped }
}

pub fn Expedition.new(layout: Layout, start: Spot) -> Expedition {
  require layout.plan.is_dry(start)
  claim result.at == start
    and result.truth.felt == [(start, :ground(ground_at(layout.plan, start)))]
  claim result.truth.rides.is_empty()
  claim not result.has_treasure and not result.has_escaped

  ground = ground_at(layout.plan, start)
  spec first = Truth { origins: [start], felt: [(start, :ground(ground))], rides: [] }
  Expedition {
    layout,
    at: start,
    origins: [start],
    notebook: Notebook(ground),
    truth: proof_only(first),
  }
}

pub fn Expedition.step(edit self, direction: Direction) {
  claim @is_in(old @layout)
  claim @at == @layout.after_step(old @at, direction)
  claim @positions == old @positions + [@at] and @journal.size == old @journal.size + 1
  claim @truth.felt == old @truth.felt + felt_in_step(@layout, old @at, direction)
  claim @truth.rides == old @truth.rides + rides_in_step(@layout, old @at, direction)
  claim @has_treasure == (old @has_treasure or @layout.plan.tile(@at) == :landmark(:treasure))
  claim @has_escaped
    == (old @has_escaped or (@has_treasure and @layout.plan.tile(@at) == :landmark(:exit)))

  // A known ride is one that the explorer has really taken before, and it adds no fragment.
  claim if @journal.last() is some(told) and told.insight == :known_ride {
    @notebook.has_fragments_of(old @notebook)
      and any ride in (old @truth).rides { ride.0 == @layout.plan.beyond(old @at, direction) }
  }

  // One who is pushed straight back keeps their place on the map, and gains or loses no fragment.
  claim if is_pushed_back(@layout, old @at, direction) {
    @notebook.here == (old @notebook).here
      and @notebook.has_fragments_of(old @notebook)
      and @journal.last() is some(told)
      and told.insight != :joined_fragments
  }

  (feeling, end) = (feel(@layout, @at, direction), @layout.after_step(@at, direction))
  spec notebook_before = @notebook
  insight = @notebook.record(direction, feeling)
  if @notebook.fragments.size > @origins.size { @origins.push(end) }  // A fragment began here.
  @truth = proof_only(
    Truth {
      origins: @origins,
      felt: @truth.felt + felt_in_step(@layout, @at, direction),
      rides: @truth.rides + rides_in_step(@layout, @at, direction),
    }
  )

  proof if feeling is :carried(:trapdoor, _) and @layout.plan.beyond(@at, direction) is some(next) {
    trapdoors_work_both_ways(@layout, next, end)
  }

  prove notebook_before.agrees(@truth, @at)
  prove @truth.has_unique_landmarks()
  prove @truth.has_fixed_landings()
  prove @truth.explains(@at, direction, feeling, end)
  @at = end
  @positions.push(end)

  var milestone: Milestone? = none
  tile = @layout.plan.tile(@at)
  if tile == :landmark(:treasure) and not @has_treasure {
    (@has_treasure, milestone) = (true, :took_treasure)
  }

  if tile == :landmark(:exit) and @has_treasure { (@has_escaped, milestone) = (true, :escaped) }
  @journal.push(Entry { direction, feeling, insight, milestone })
}

fn feel(layout: Layout, from: Spot, direction: Direction) -> Feeling {
  claim if layout.plan.is_dry(from) {
    (result is :pushed_back(_)) == is_pushed_back(layout, from, direction)
  }

  next = layout.plan.beyond(from, direction) else return :bumped
  entered = ground_at(layout.plan, next)
  if entered is :floor | :landmark(_) { return :walked(entered) }
  landed = ground_at(layout.plan, layout.after_step(from, direction))

  proof if layout.plan.is_dry(from) and entered == :stream(opposite(direction)) {
    streams_push_back(layout, from, direction, next)
  }

  // A stream that flows back onto a trapdoor drops the explorer through it.
  if entered == :stream(opposite(direction)) and landed is not :trapdoor {
    return :pushed_back(landed)
  }

  :carried(entered, landed)
}

fn ground_at(plan: Plan, spot: Spot) -> Ground {
  require plan.squares.has(spot)

  match plan.squares[spot].tile {
    :floor => :floor
    :landmark(landmark) => :landmark(landmark)
    :stream(flow) => :stream(flow)
    :trapdoor(_) => :trapdoor
  }
}
