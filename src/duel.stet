// One duel: who plays, on what terms, and how far it has got. Its mazes are private to this module,
// and a player learns of them only through `Duel.view`, by walking and from reports.
part secrecy/duel

import error
import json { Json }
import server/store
import ./expedition { Entry }
import ./grid { Direction, Length, Spot }
import ./maze { Maze }
import ./plan { Plan }
import ./race {
  Entrant, Findings, findings_are_alike, Gift, Race, Report, Standing, StepsPerDay, walks_are_alike,
}
import ./sides { Pair, Side }

pub type DailySteps = Int where 1 <= it <= 50
pub type ExtraSteps = Int where 0 <= it <= 50

// What the host proposes. Both mazes have this size.
pub data Terms is Json {
  width: Length = 4,
  height: Length = 4,
  steps_per_day: DailySteps = 5,
  guest_extra_steps_per_day: ExtraSteps = 0,
}

pub data Player { id: Text, name: Text }

// While they're being built, the mazes are kept by who built them.
type Stage = building(Pair<Maze?>) | racing(Race)

// A seat is empty before the guest comes, and after its player leaves.
pub type Duel {
  pub readonly terms: Terms,
  pub readonly seats: Pair<Player?>,
  pub readonly invitation: Text?,  // The code that seats the guest, until it's used.
  stage: Stage,
}

pub Duel is store.Row
pub Duel is Equal

pub fn Duel.new(terms: Terms, host: Player, invitation: Text) -> Duel {
  Duel {
    terms,
    seats: Pair { host: some(host), guest: none },
    invitation,
    stage: :building(Pair { host: none, guest: none }),
  }
}

pub fn Duel.seat_guest(edit self, guest: Player) {
  require @invitation is not none
  claim @follows(old self, :guest) and @seats.host == (old @seats).host

  if @side_of(guest.id) is not none {
    fail error.conflict("Give this invitation to your rival.", code: "own_duel")
  }

  @seats.guest = guest
  @invitation = none
}

// Empties this side's seat. A race goes on for the rival, but one that hasn't begun never will.
pub fn Duel.leave(edit self, side: Side) {
  claim @follows(old self, side)
  claim @seats.of(side) is none and @seats.of(side.rival()) == (old @seats).of(side.rival())

  @seats.of(side) = none
  @invitation = none
  if edit @stage is :building(mazes) { mazes.of(side) = none }
}

pub fn Duel.is_deserted(self) -> Bool { @seats.host is none and @seats.guest is none }

// Returns none if this member doesn't play in the duel.
pub fn Duel.side_of(self, member_id: Str) -> Side? {
  claim if result is some(side) { @seats.of(side) is some(player) and player.id == member_id }

  Side.all.first_where(side => @seats.of(side) is some(player) and player.id == member_id)
}

// Hands in this side's maze, in place of any earlier one. The race begins once both are in.
pub fn Duel.submit(edit self, side: Side, maze: Maze, now: Moment) {
  require maze.layout.plan.width == @terms.width and maze.layout.plan.height == @terms.height

  claim @follows(old self, side) and @seats == old @seats
  claim succeeds == ((old @stage) is :building(_))
  claim if @stage is :building(kept) {
    identical(kept.of(side), some(maze)) and kept.of(side.rival()) is none
  }

  // Each explores the maze that the other handed in, with the steps that the terms give them.
  claim if (old @stage) is :building(handed_in) and @stage is :racing(race) {
    race.is_exploring(side.rival(), maze)
      and handed_in.of(side.rival()) is some(other)
      and race.is_exploring(side, other)
      and race.steps_per_day(:host) == @terms.steps_per_day
      and race.steps_per_day(:guest) == @terms.steps_per_day + @terms.guest_extra_steps_per_day
  }

  :building(earlier) = @stage else fail error.conflict(
    "The race has begun, so the mazes can't change.",
    code: "already_begun",
  )

  var mazes = copy earlier
  mazes.of(side) = maze
  @stage = if mazes.host is some(by_host) and mazes.guest is some(by_guest) {
    host = drop_into(by_guest, @terms.steps_per_day)
    guest = drop_into(by_host, @terms.steps_per_day + @terms.guest_extra_steps_per_day)
    :racing(Race(host, guest, now))
  } else {
    :building(mazes)
  }
}

fn drop_into(maze: Maze, steps_per_day: StepsPerDay) -> Entrant {
  // One fair draw picks the start, from all the squares that are allowed.
  claim Random.below.calls.size == 1
  claim any Random.below(count) returned drawn {
    count == starting_squares(maze.layout.plan).size
      and result.start == starting_squares(maze.layout.plan).get(drawn)
  }

  starts = starting_squares(maze.layout.plan)
  Entrant { maze, start: starts[Random.below(starts.size)], steps_per_day }
}

// An explorer starts on any dry square but the treasure's. There's always one, such as the exit.
fn starting_squares(plan: Plan) -> List<Spot> {
  claim every spot: Spot {
    result.has(spot)
      == (plan.tile(spot) is not none | some(:stream(_)) | some(:landmark(:treasure)))
  }

  claim result.all_distinct(spot => spot)

  plan.squares.keys().filter(spot => plan.is_dry(spot) and plan.tile(spot) != :landmark(:treasure))
}

fn not_begun() -> error.Error {
  error.conflict("The race begins once both mazes are in.", code: "not_begun")
}

fn Duel.race(self) -> edit Race? {
  match edit @stage {
    :building(_) => none
    :racing(race) => race
  }
}

pub fn Duel.walk(edit self, side: Side, steps: [Direction], now: Moment) -> List<Entry> {
  claim @follows(old self, side) and @seats == old @seats

  edit race = @race() else fail not_begun()
  race.walk(side, steps, now)
}

pub fn Duel.give(edit self, giver: Side, gift: Gift) {
  claim @follows(old self, giver) and @seats == old @seats

  edit race = @race() else fail not_begun()
  race.give(giver, gift)
}

pub fn Duel.give_up(edit self, side: Side) {
  claim @follows(old self, side) and @seats == old @seats

  edit race = @race() else fail not_begun()
  race.give_up(side)
}

pub fn Duel.settles_at(self) -> Moment? { @race()?.settles_at() }

pub fn Duel.settle(edit self, now: Moment) {
  claim every side in Side.all { @follows(old self, side) }
  claim @seats == old @seats

  edit race = @race() else panic("only a race is due to be settled")
  race.settle(now)
}

// Whether the terms are still those of `earlier`, and any race there has only gone forward.
pub fn Duel.follows(self, earlier: Duel, actor: Side) -> Bool {
  if @terms != earlier.terms { return false }
  race_before = earlier.race() else return true
  @race() is some(race) and race.follows(race_before, actor)
}

pub fn Duel.findings(self, side: Side) -> Findings {
  race = @race() else fail not_begun()
  race.findings(side)
}

pub fn Duel.watch(self, side: Side) -> Report {
  race = @race() else fail not_begun()
  race.watch(side)
}

pub fn Duel.reveal_to(self, side: Side) -> Report {
  race = @race() else fail not_begun()
  race.reveal_to(side)
}

// All else that one player may know of a duel. They have a `standing` once the race has begun.
pub data View {
  terms: Terms,
  invitation: Text?,
  own_plan: Plan?,
  rival_name: Text?,
  standing: Standing?,
}

pub fn Duel.view(self, side: Side, now: Moment) -> View {
  View {
    terms: @terms,
    invitation: @invitation,
    own_plan: match @stage {
      :building(mazes) => mazes.of(side)?.layout.plan
      :racing(race) => race.maze_built_by(side).layout.plan
    },
    rival_name: @seats.of(side.rival())?.name,
    standing: @race()?.standing(side, now),
  }
}
