// The referee: one explorer's walk through one maze. It knows where they really are, and tells them
// and their notebook only what they feel.
import ./grid { Direction, Spot }
import ./layout { Layout }
import ./notebook { Fact, Feeling, Ground, Notebook, Offset }
import ./plan { Plan, Tile }

// One line of the explorer's journal.
pub data Entry { direction: Direction, feeling: Feeling, joined_fragments: Bool }

pub type Expedition {
  layout: Layout,
  at: Spot,
  pub readonly notebook: Notebook,
  pub readonly journal: List<Entry> = [],
  pub readonly has_treasure: Bool = false,
  pub readonly has_escaped: Bool = false,
}
  claim @layout.plan.is_dry(@at)

pub fn Expedition.new(layout: Layout, start: Spot) -> Expedition {
  require layout.plan.is_dry(start)

  Expedition { layout, at: start, notebook: Notebook(ground_at(layout.plan, start)) }
}

pub fn Expedition.step(edit self, direction: Direction) {
  claim @at == @layout.after_step(old @at, direction)

  feeling = feel(@layout, @at, direction)
  joined_fragments = @notebook.record(direction, feeling)
  @journal.push(Entry { direction, feeling, joined_fragments })
  @at = @layout.after_step(@at, direction)

  tile = @layout.plan.tile(@at)
  if tile == :landmark(:treasure) { @has_treasure = true }
  if tile == :landmark(:exit) and @has_treasure { @has_escaped = true }
}

fn feel(layout: Layout, from: Spot, direction: Direction) -> Feeling {
  next = layout.plan.beyond(from, direction) else return :bumped
  entered = ground_at(layout.plan, next)
  if entered is :floor | :landmark(_) { return :walked(entered) }
  :carried(entered, landed: ground_at(layout.plan, layout.after_step(from, direction)))
}

fn ground_at(plan: Plan, spot: Spot) -> Ground {
  match plan.squares[spot].tile {
    :floor => :floor
    :landmark(landmark) => :landmark(landmark)
    :stream(flow) => :stream(flow)
    :trapdoor(_) => :trapdoor
  }
}
