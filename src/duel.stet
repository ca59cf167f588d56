// One duel: who plays, on what terms, and how far it has got. Its mazes are private to this module,
// and a player learns of them only through `Duel.view`.
import error
import json { Json }
import server/store
import ./grid { Length }
import ./maze { Maze }
import ./plan { Plan }
import ./sides { Pair, Side }

pub type DailySteps = Int where 1 <= it <= 50

// What the host proposes. Both mazes have this size.
pub data Terms is Json { width: Length = 4, height: Length = 4, steps_per_day: DailySteps = 5 }

pub data Player { id: Text, name: Text }

// A seat is empty before the guest comes, and after its player leaves.
pub type Duel {
  pub readonly terms: Terms,
  pub readonly seats: Pair<Player?>,
  pub readonly invitation: Text?,  // The code that seats the guest, until it's used.
  mazes: Pair<Maze?>,              // By who built them.
}

pub Duel is store.Row
pub Duel is Equal

pub fn Duel.new(terms: Terms, host: Player, invitation: Text) -> Duel {
  Duel {
    terms,
    seats: Pair { host: some(host), guest: none },
    invitation,
    mazes: Pair { host: none, guest: none },
  }
}

pub fn Duel.seat_guest(edit self, guest: Player) {
  require @invitation is not none

  if @side_of(guest.id) is not none {
    fail error.conflict("Give this invitation to your rival.", code: "own_duel")
  }

  @seats.guest = guest
  @invitation = none
}

// Returns none if this member doesn't play in the duel.
pub fn Duel.side_of(self, member_id: Str) -> Side? {
  claim if result is some(side) { @seats.of(side) is some(player) and player.id == member_id }

  Side.all.first_where(side => @seats.of(side) is some(player) and player.id == member_id)
}

// Hands in this side's maze, in place of any earlier one.
pub fn Duel.submit(edit self, side: Side, maze: Maze) {
  require maze.layout.plan.width == @terms.width and maze.layout.plan.height == @terms.height

  @mazes.of(side) = maze
}

// All that one player may know of a duel.
pub data View {
  terms: Terms,
  invitation: Text?,
  own_plan: Plan?,
  rival_name: Text?,
  is_rival_ready: Bool,
}

pub fn Duel.view(self, side: Side) -> View {
  View {
    terms: @terms,
    invitation: @invitation,
    own_plan: @mazes.of(side)?.layout.plan,
    rival_name: @seats.of(side.rival())?.name,
    is_rival_ready: @mazes.of(side.rival()) is not none,
  }
}
