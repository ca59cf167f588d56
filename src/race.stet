// The stage of a duel that comes after both mazes are in. This file has what a race saves, its
// days, how it may go forward and how each player stands. Its parts have the ration of steps, the
// outcome, and the reports of a walk.
part race/ration, race/outcome, race/report, secrecy/race

import error
import server/store
import ./expedition {
  Entry, Expedition, expedition_after, fits_maze, only_feelings_are_told, origins_after,
  positions_after, progress_is_alike, records_are_true, walks_feel_alike,
}
import ./grid { Direction, Spot }
import ./maze { Maze }
import ./notebook { Notebook }
import ./plan { Plan }
import ./progress { gets_out, Progress, progress_after }
import ./sides { Pair, Side }
import ./way_out { fewest_steps, is_fewest }

// Day 1 is the first 24 hours. No two Moments are further apart than this allows.
pub type Day = Int where 1 <= it <= 100_000_000

pub type StepsPerDay = Int where 1 <= it <= 100

// A quota on what one explorer can store.
pub const max_steps = 5_000

type GiftedSteps = Int where 0 <= it <= max_steps

// `maze` is the one that they explore. Their position and notebook are worked out from their steps
// each time, so that what's proved of an Expedition holds for whatever has been saved.
data Explorer {
  maze: Maze,
  start: Spot,
  steps_per_day: StepsPerDay,
  gifted_steps: GiftedSteps = 0,
  steps: List<Direction> = [],
  escaped_on: Day? = none,
  gave_up: Bool = false,
}

// `latest_day` is the last day that a step or `settle` has recorded. The days before it are over
// for good, even if the clock is set back.
pub type Race { began: Moment, latest_day: Day, explorers: Pair<Explorer> }
  // Nobody has taken more steps than they've been given, or than the quota. Claims spell the quota
  // out, and don't use `max_steps`, so that a slip in that constant breaks a proof.
  claim every side in Side.all { is_within_allowance(@explorers.of(side), @latest_day) }
  claim every side in Side.all { @explorers.of(side).steps.size <= 5_000 }
  // Each began on a square that `nobody_gets_stuck` covers.
  claim every side in Side.all {
    @explorers.of(side).maze.layout.plan.is_dry(@explorers.of(side).start)
  }
  // An explorer has a day of escape just if their steps have brought the treasure to the exit.
  claim every side in Side.all { has_true_record(@explorers.of(side), @latest_day) }
  // Nobody has both got out and given up.
  claim every side in Side.all {
    @explorers.of(side).escaped_on is none or not @explorers.of(side).gave_up
  }
  // A day of escape is the current one when it's recorded, and never changes.
  claim every method {
    every side in Side.all {
      @explorers.of(side).escaped_on == (old @explorers).of(side).escaped_on
        or ((old @explorers).of(side).escaped_on is none
          and @explorers.of(side).escaped_on == @latest_day)
    }
  }

pub Race is store.Row
pub Race is Equal

spec fn is_within_allowance(explorer: Explorer, day: Day) -> Bool {
  explorer.steps.size <= day * explorer.steps_per_day + explorer.gifted_steps
}

spec fn has_true_record(explorer: Explorer, latest_day: Day) -> Bool {
  is_out = gets_out(explorer.maze.layout, explorer.start, explorer.steps)
  if explorer.escaped_on is some(day) { is_out and day <= latest_day } else { not is_out }
}

// How far these steps would take the explorer from their start.
spec fn Explorer.progress(self, steps: [Direction]) -> Progress {
  progress_after(@maze.layout, @start, steps)
}

spec fn Explorer.expedition(self, steps: [Direction]) -> Expedition? {
  expedition_after(@maze.layout, @start, steps)
}

pub data Entrant { maze: Maze, start: Spot, steps_per_day: StepsPerDay }
  where maze.layout.plan.is_dry(start)

pub fn Race.new(host: Entrant, guest: Entrant, now: Moment) -> Race {
  Race {
    began: now,
    latest_day: 1,
    explorers: Pair { host: host.set_out(), guest: guest.set_out() },
  }
}

fn Entrant.set_out(self) -> Explorer {
  Explorer { maze: @maze, start: @start, steps_per_day: @steps_per_day }
}

// Each explores the maze that the other built.
pub fn Race.maze_built_by(self, side: Side) -> read Maze { @explorers.of(side.rival()).maze }

// These two let `Duel.submit` claim that it sets a race up rightly.
pub spec fn Race.is_exploring(self, side: Side, maze: Maze) -> Bool {
  identical(@explorers.of(side).maze, maze)
}

pub spec fn Race.steps_per_day(self, side: Side) -> Int { @explorers.of(side).steps_per_day }

fn Explorer.replay(self) -> Expedition {
  claim identical(@expedition(@steps), some(result))

  var expedition = Expedition(@maze.layout, @start)
  for done, direction in @steps {
    invariant identical(@expedition(@steps[..done]), some(expedition))

    expedition.step(direction)
  }

  expedition
}

fn Race.day_at(self, now: Moment) -> Day {
  // The claim has its own length for a day, so that a slip in the `24h` below breaks its proof.
  claim result == max(@latest_day, 1 + (now - @began).ms() / 86_400_000)

  max(@latest_day, 1 + (now - @began).ms() / (24h).ms())
}

fn Race.end_of(self, day: Day) -> Moment { @began + 24h * day }

// Whether their walk has ended for good.
fn Explorer.is_done(self) -> Bool { @escaped_on is not none or @gave_up }

fn Explorer.check_is_exploring(self) {
  if @escaped_on is not none { fail error.conflict("You're already out.", code: "escaped") }
  if @gave_up { fail error.conflict("You've given up.", code: "gave_up") }
}

// Whether `actor` could have brought the race here from `earlier`, by walking, by giving steps, by
// giving up and by letting days pass.
pub fn Race.follows(self, earlier: Race, actor: Side) -> Bool {
  (own, own_before) = (@explorers.of(actor), earlier.explorers.of(actor))
  (rival, rival_before) = (@explorers.of(actor.rival()), earlier.explorers.of(actor.rival()))
  (steps, escaped_on, gave_up) = (own.steps, own.escaped_on, own.gave_up)
  only_explored = own == Explorer { ..own_before, steps, escaped_on, gave_up }
    and own.steps.first_items(own_before.steps.size) == own_before.steps
    and if own_before.is_done() {
      own == own_before
    } else {
      own.escaped_on is none or own.escaped_on == @latest_day
    }

  only_gave = rival == Explorer { ..rival_before, gifted_steps: rival.gifted_steps }
    and rival.gifted_steps >= rival_before.gifted_steps
  @began == earlier.began and @latest_day >= earlier.latest_day and only_explored and only_gave
}

// How one player is doing. None of it tells them anything about the maze that they're in.
pub data Standing {
  outcome: Outcome,
  day: Day,
  next_day_at: Moment,
  steps_taken: Size,
  steps_left: Int,
  gifted_steps: Size,
  escaped_on: Day?,
  gave_up: Bool,
  rival_steps_taken: Size,
  rival_escaped_on: Day?,
  rival_gave_up: Bool,
}

pub fn Race.standing(self, side: Side, now: Moment) -> Standing {
  (own, rival, today) = (@explorers.of(side), @explorers.of(side.rival()), @day_at(now))
  Standing {
    outcome: @outcome(side),
    day: today,
    next_day_at: @end_of(today),
    steps_taken: own.steps.size,
    steps_left: own.steps_left(today),
    gifted_steps: own.gifted_steps,
    escaped_on: own.escaped_on,
    gave_up: own.gave_up,
    rival_steps_taken: rival.steps.size,
    rival_escaped_on: rival.escaped_on,
    rival_gave_up: rival.gave_up,
  }
}
