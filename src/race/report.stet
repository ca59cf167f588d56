// What a player is shown of a walk: their own findings, and the reports that add the truth.
part of race

// All that one player has found out about the maze that they're in.
pub data Findings { notebook: Notebook, journal: List<Entry>, has_treasure: Bool }

pub fn Race.findings(self, side: Side) -> Findings {
  // They're those of this player's own walk, so an Expedition's claims are true of them.
  claim @explorers.of(side).expedition(@explorers.of(side).steps) is some(walked)
    and identical(result.notebook, walked.notebook)
    and result.journal == walked.journal
    and result.has_treasure == walked.progress().has_treasure

  findings_of(@explorers.of(side).replay())
}

fn findings_of(expedition: Expedition) -> Findings {
  Findings {
    notebook: expedition.notebook,
    journal: expedition.journal,
    has_treasure: expedition.has_treasure,
  }
}

// One explorer's findings, and the truth behind them. It has a square in `positions` for each line
// of their journal, and one in `origins` for each fragment of their notebook.
pub data Report {
  findings: Findings,
  plan: Plan,
  start: Spot,
  position: Spot,
  positions: List<Spot>,
  origins: List<Spot>,
  shortest: Size,
  steps_to_go: Size,
}

// The report has this explorer's own findings, and shows where they really went.
spec fn Report.is_true_of(self, explorer: Explorer) -> Bool {
  (layout, start, steps) = (explorer.maze.layout, explorer.start, explorer.steps)
  explorer.expedition(steps) is some(walked)
    and identical(@findings.notebook, walked.notebook)
    and @findings.journal == walked.journal
    and @findings.has_treasure == explorer.progress(steps).has_treasure
    and identical(@plan, layout.plan)
    and @start == start
    and @position == explorer.progress(steps).at
    and @positions == positions_after(layout, start, steps)
    and @positions.size == @findings.journal.size
    and @origins == origins_after(layout, start, steps, walked.known_rides())
    and fits_maze(@findings.notebook, @origins, @plan, @position)
    and is_fewest(layout, Progress { at: start }, @shortest)
    and is_fewest(layout, explorer.progress(steps), @steps_to_go)
}

// This mustn't become `pub`, since it gives the maze away.
fn Explorer.report(self) -> Report {
  claim result.is_true_of(self)

  expedition = @replay()
  proof records_are_true(@maze.layout, @start, @steps)
  Report {
    findings: findings_of(expedition),
    plan: @maze.layout.plan,
    start: @start,
    position: expedition.progress().at,
    positions: expedition.positions,
    origins: expedition.origins,
    shortest: fewest_steps(@maze, Progress { at: @start }),
    steps_to_go: fewest_steps(@maze, expedition.progress()),
  }
}

// The rival's walk, through the maze that this player built.
pub fn Race.watch(self, side: Side) -> Report {
  claim result.is_true_of(@explorers.of(side.rival()))

  @explorers.of(side.rival()).report()
}

// This player's own walk, which they may see only once it has ended for good.
pub fn Race.reveal_to(self, side: Side) -> Report {
  claim succeeds == @has_ended_walk(side)
  claim if succeeds { result.is_true_of(@explorers.of(side)) }

  own = @explorers.of(side)
  if not own.is_done() {
    fail error.conflict("The maze stays dark until you're out or give up.", code: "still_dark")
  }

  own.report()
}

// This player's steps have brought the treasure to the exit, or they've given up.
pub spec fn Race.has_ended_walk(self, side: Side) -> Bool {
  own = @explorers.of(side)
  own.progress(own.steps).has_escaped or own.gave_up
}

// Whoever has seen the maze never takes another step in it, and can always see it again.
// `State.rules` lets a saved race be replaced only by one that follows it.
pub proof fn seen_mazes_are_never_walked(earlier: Race, later: Race, actor: Side, side: Side) {
  require later.follows(earlier, actor)
  claim if earlier.reveal_to(side) returns _ {
    later.explorers.of(side).steps == earlier.explorers.of(side).steps
      and later.has_ended_walk(side)
  }
}
