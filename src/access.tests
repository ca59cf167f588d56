import server/saved_state

test "a removed member leaves each of their duels, and one that's deserted is deleted" {
  var state = State {}
  for host in ["ann", "bo", "cy"] {
    var duel = Duel(Terms {}, Player { id: host, name: host }, "code {host}")
    if host == "bo" { duel.seat_guest(Player { id: "ann", name: "ann" }) }
    state.save_duel("by {host}", duel)
  }

  var tx = saved_state.fake_tx("ann", Moment.epoch())
  remove_member(edit state, edit tx, "ann")
  expect state.duels.all().keys() == ["by bo", "by cy"]
  expect state.duels.count_by(it => it.player, "ann") == 0
}
