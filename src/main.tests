// Tests of the whole server, which find each route by themselves. The other scenes are in scenes/,
// with a file for each topic. All of them run the real server on a simulated network, disk and
// clock.
import server/access_test { Customer }
import server/request_search
import server/scenarios
import ./samples { open_room }
import ./scenes/helpers {
  give, give_up, log_in, pair_up, sign_up, small_terms, start_race, submit, walk, with_server,
}

// Creates one family, with a duel at each stage.
fn set_up_customer(name: Str) -> Customer {
  (parent, child, spare) = (sign_up(name), sign_up("little{name}"), log_in(name))
  _ = submit(parent, pair_up(parent, child, small_terms), open_room(["1>X", "TW1"]))
  race = start_race(parent, child)
  _ = walk(child, race, "nww")
  _ = give(parent, race, 3)
  ended = start_race(parent, child)
  for player in [parent, child] { _ = give_up(player, ended) }

  // Only some races have these, so show the access test which duels to ask about.
  for player in [parent, child] {
    expect player.get("{race}/notebook").status() == 200
    for page in ["watch", "reveal"] { expect player.get("{ended}/{page}").status() == 200 }
  }

  Customer { people: [parent, child], leavers: [(spare, spare.new_request("POST", "/logout", ""))] }
}

test "each route keeps families apart" with scenarios {
  set_time_limit(5m)

  // An invitation is meant to work for whoever is given it.
  access_test.run(with_server, set_up_customer, [
    :shared_input("POST /invitations/accept", "invitation"),
  ])
}

// This sends thousands of generated requests, and fails if one breaks a rule in state.stet, causes
// a panic or gets a 500.
test "no sequence of requests breaks a rule" (seed: request_search.Seed) with scenarios {
  request_search.run(with_server, seed, set_up_customer)
}
