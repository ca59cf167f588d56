// Who may do what. Handlers reach a stored duel only through this module, which finds the caller's
// side of it.
import error
import server/http { SignedIn }
import server/private_rows { Private }
import server/saved_state { Operator, Tx }
import ./duel { Duel, Player, Terms, View }
import ./race { Findings, Report }
import ./sides { Side }
import ./state { is_fair_change, State }

// This mustn't become `pub`, since it opens anyone's duel.
fn open(stored: Private<Duel>) -> Duel {
  reader = private_rows.read_as(stored.owner)
  stored.read(reader) else panic("the reader is for this row's owner")
}

// `State.rules` opens a row by its key, so its proofs need that to be the row's owner.
fn open_row(id: Str, stored: Private<Duel>) -> Duel {
  if stored.owner != id { panic("a duel is saved under its own id") }
  open(stored)
}

// Returns a duel and this member's side of it. Someone else's gets 404, as if it didn't exist.
fn find_duel(state: State, member_id: Str, id: Str) -> (Duel, Side) {
  duel = open_row(id, error.found(state.duels.get(id)))
  side = error.found(duel.side_of(member_id))
  (duel, side)
}

fn player_for(tx: Tx) -> Player {
  member = tx.members.get(tx.user_id) else panic("a change is made for a member")
  Player { id: member.id, name: member.name }
}

// Saves a new duel whose host is the member that the change is for.
pub fn start_duel(edit state: State, tx: Tx, id: Str, terms: Terms, invitation: Str) -> View {
  duel = Duel(terms, player_for(tx), invitation)
  state.duels.insert(id, Private(id, duel))
  duel.view(:host, tx.now)
}

// Makes the member that the change is for the guest of the duel that has this code, and returns
// the duel's id.
pub fn accept_invitation(edit state: State, tx: Tx, code: Str) -> (Text, View) {
  (id, stored) = error.found(state.duels.find(it => it.invitation, code))
  var duel = open_row(id, stored)
  duel.seat_guest(player_for(tx))
  state.save_duel(id, duel)
  (id, duel.view(:guest, tx.now))
}

// Changes a duel that the change's member plays in, and returns their view of it afterward.
pub fn change_duel<E>(
  edit state: State,
  tx: Tx,
  id: Str,
  change: fn(edit Duel, Side) fails E,
) -> View {
  var (duel, side) = find_duel(state, tx.user_id, id)
  change(edit duel, side)
  state.save_duel(id, duel)
  duel.view(side, tx.now)
}

pub fn leave_duel(edit state: State, tx: Tx, id: Str) {
  claim state.duels.differs_only_at(old state.duels, id)
  claim is_fair_change(tx.user_id, id, (old state).duels.row(id), state.duels.row(id))

  _ = change_duel(edit state, tx, id, (duel, side) => duel.leave(side))
}

// Saves a win whose day has ended. Only a player can change a duel, so this acts for one.
pub fn settle_duel(edit state: State, edit tx: Tx, operator: Operator, id: Str) {
  seats = open(state.duels.get(id) else panic("a duel that's due is there")).seats
  player = seats.host else seats.guest else panic("a deserted duel isn't kept")
  tx.act_for(operator, player.id)
  _ = change_duel(edit state, tx, id, (duel, _) => duel.settle(tx.now))
}

// Takes the member that the change is for out of all their duels, as their account is removed.
pub fn remove_member(edit state: State, edit tx: Tx, _member_id: Str) {
  claim tx.user_id == old tx.user_id
  claim every id: Text {
    is_fair_change(tx.user_id, id, (old state).duels.row(id), state.duels.row(id))
  }

  State { duels: _ } = state  // A new table won't compile until it's listed here.
  ids = state.duels.all_with_key(it => it.player, tx.user_id).keys()
  for done, id in ids {
    invariant every key: Text {
      is_fair_change(tx.user_id, key, (old state).duels.row(key), state.duels.row(key))
    }

    invariant every at in done..ids.size {
      identical(state.duels.row(ids[at]), (old state).duels.row(ids[at]))
    }

    leave_duel(edit state, tx, id)
  }
}

// Returns none unless the caller plays in this duel.
pub fn view_of(caller: SignedIn<Text>, stored: Private<Duel>, now: Moment) -> View? {
  duel = open(stored)
  duel.view(try duel.side_of(caller.id), now)
}

pub fn view_duel(state: State, caller: SignedIn<Text>, id: Str, now: Moment) -> View {
  (duel, side) = find_duel(state, caller.id, id)
  duel.view(side, now)
}

pub fn terms_of(state: State, caller: SignedIn<Text>, id: Str) -> Terms {
  (duel, _) = find_duel(state, caller.id, id)
  duel.terms
}

pub fn findings(state: State, caller: SignedIn<Text>, id: Str) -> Findings {
  (duel, side) = find_duel(state, caller.id, id)
  duel.findings(side)
}

pub fn watch(state: State, caller: SignedIn<Text>, id: Str) -> Report {
  (duel, side) = find_duel(state, caller.id, id)
  duel.watch(side)
}

pub fn reveal_to(state: State, caller: SignedIn<Text>, id: Str) -> Report {
  (duel, side) = find_duel(state, caller.id, id)
  duel.reveal_to(side)
}
