// These tests break each rule in `State.rules` on purpose. The routes never do, so nothing else
// would notice if a rule were weakened or removed.
import ./duel { Player, Terms }
import ./samples { maze_of, river_cave }

fn player(name: Str) -> Player { Player { id: name, name } }

fn add_duel(edit state: State, id: Str, host: Str) {
  state.duels.put(id, Private(id, Duel(Terms {}, player(host), "code {id} {host}")))
}

// Returns whether the rules let `user_id` make this edit, starting from a State in which Ann has
// started the duel "0".
fn is_allowed(user_id: Str, make_edit: fn(edit State)) -> Bool {
  var before = State {}
  add_duel(edit before, "0", "ann")
  var after = copy before, tx = saved_state.fake_tx(user_id, Moment.epoch())
  make_edit(edit after)
  saved_state.run_rules(before, after, edit tx)
  tx.broken_rule is none
}

test "only its players can change a duel" {
  expect is_allowed("ann", state => state.duels.remove("0"))
  expect not is_allowed("bo", state => state.duels.remove("0"))
  expect not is_allowed("bo", state => add_duel(edit state, "0", "bo"))
  expect not is_allowed("bo", state => add_duel(edit state, "1", "ann"))
}

fn seat_guest(edit state: State, guest: Str) {
  var duel = Duel(Terms {}, player("ann"), "code")
  duel.seat_guest(player(guest))
  state.duels.put("0", Private("0", duel))
}

test "a guest can take the empty seat, and nobody can take it for them" {
  expect is_allowed("bo", state => seat_guest(edit state, "bo") catch _ { panic("refused") })
  expect not is_allowed("cy", state => seat_guest(edit state, "bo") catch _ { panic("refused") })
}

// Returns whether the rules let Ann replace a duel with another, or delete it.
fn may_ann_save(duel: Duel, replacement: Duel?) -> Bool {
  var before = State {}, after = State {}, tx = saved_state.fake_tx("ann", Moment.epoch())
  before.save_duel("0", duel)
  after = copy before
  if replacement is some(other) { after.save_duel("0", other) } else { after.duels.remove("0") }
  saved_state.run_rules(before, after, edit tx)
  tx.broken_rule is none
}

test "a duel only goes forward" {
  var building = Duel(Terms { width: 4, height: 3 }, player("ann"), "code")
  building.seat_guest(player("bo"))
  var racing = copy building
  for side in Side.all { racing.submit(side, maze_of(river_cave), Moment.epoch()) }
  expect may_ann_save(building, racing) and not may_ann_save(racing, building)
  expect not may_ann_save(racing, none)

  side = each(Side.all)
  var walked = copy racing, left = copy racing
  _ = walked.walk(side, [:north], Moment.epoch())
  left.leave(side)
  expect may_ann_save(racing, walked) == (side is :host) and not may_ann_save(walked, racing)
  expect may_ann_save(racing, left) == (side is :host)
}

test "a member has at most 200 duels" {
  expect is_allowed("ann", state => for i in 1..200 { add_duel(edit state, "{i}", "ann") })
  expect not is_allowed("ann", state => for i in 1..201 { add_duel(edit state, "{i}", "ann") })
}
