// The stored data, and the rules that it follows. Rows are kept in memory, and each change is
// synced to a log on disk before its response is sent.
import server/private_rows { Private }
import server/saved_state { Tx }
import server/store
import ./duel { Duel }
import ./sides { Side }

pub data DuelIndexes {
  player: store.Index<Text>,
  invitation: store.Index<Text>,
  settles: store.Due,
}

pub DuelIndexes is store.Indexes<Text, Private<Duel>> {
  fn add_keys(edit self, _id: Text, stored: Private<Duel>) {
    seats = stored.read_for_index(@player).seats
    for side in Side.all {
      if seats.of(side) is some(player) { @player.add(player.id) }
    }

    invitation = stored.read_for_index(@invitation).invitation
    if invitation is some(code) { @invitation.add_unique(code) }
    @settles.add(stored.read_for_index(@settles).settles_at())
  }
}

// A duel has two players, so its row's owner is the duel's own id. Only access.stet and the rules
// below can look inside one.
pub type State {
  pub duels: store.Table<Text, Private<Duel>, store.InMemory, DuelIndexes> = store.Table(),
}

pub State is store.Tables

pub const database = saved_state.Database<State>.new()

// Nobody could see a duel that both players have left, so it isn't kept.
pub fn State.save_duel(edit self, id: Str, duel: Duel) {
  if duel.is_deserted() { @duels.remove(id) } else { @duels.put(id, Private(id, duel)) }
}

// A member joins a duel by starting it, or by using up its invitation.
fn may_change(member_id: Str, before: Duel?, after: Duel?) -> Bool {
  if before?.side_of(member_id) is not none { return true }
  was = before else return after?.side_of(member_id) is some(:host)
  was.invitation is not none
    and after is some(now)
    and now.invitation is none
    and now.seats.host == was.seats.host
    and now.side_of(member_id) is some(:guest)
}

// A player can't undo or rewrite a race, or take it away from their rival.
fn is_fair_play(member_id: Str, before: Duel?, after: Duel?) -> Bool {
  was = before else return true
  side = was.side_of(member_id) else Side.guest  // Only a guest comes from outside.
  rival = was.seats.of(side.rival())
  now = after else return rival is none
  now.seats.of(side.rival()) == rival and now.follows(was, side)
}

// Both of those rules, for one row.
pub spec fn is_fair_change(
  member_id: Str,
  id: Str,
  before: Private<Duel>?,
  after: Private<Duel>?,
) -> Bool {
  reader = private_rows.read_as(id)
  identical(before, after)
    or (may_change(member_id, before?.read(reader), after?.read(reader))
      and is_fair_play(member_id, before?.read(reader), after?.read(reader)))
}

const max_duels = 200

pub State is saved_state.Stored {
  keeps_members = true

  // This runs after every change, whichever route made it. If a rule is broken, nothing is saved.
  fn rules(before: State, after: State, edit tx: Tx) {
    State { duels } = after  // A new table won't compile until it's listed here.

    only_players = duels.all_changes(before.duels, (id, old_row, new_row) => {
      reader = private_rows.read_as(id)
      may_change(tx.user_id, old_row?.read(reader), new_row?.read(reader))
    })

    kept_only_players = tx.keeps_rule("only its players can change a duel", only_players)
    proved require kept_only_players

    fair_play = duels.all_changes(before.duels, (id, old_row, new_row) => {
      reader = private_rows.read_as(id)
      is_fair_play(tx.user_id, old_row?.read(reader), new_row?.read(reader))
    })

    kept_fair_play = tx.keeps_rule("a duel only goes forward", fair_play)
    proved require kept_fair_play

    tx.guard_rule(
      "a member has at most 200 duels",
      duels.count_by(it => it.player, tx.user_id) <= max_duels,
      message: "You have too many duels. Leave one first.",
    )
  }
}
