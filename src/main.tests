// These tests run the real server on a simulated network, disk and clock.
import json
import tasks
import server/access_test { Customer }
import server/request_search
import server/scenarios { anonymous, day, Reply, start, TestClient, wait }
import server/two_worlds
import ./lookalikes
import ./samples { open_hall, open_room, out_of_the_hall, plain_room, river_cave }
import ./scenes/helpers {
  duel_requests, expect_conflict, expect_maze, give_up, known_rides, log_in, origins, outcome_for,
  pair_up, positions, sign_up, small_terms, square_at, start_race, submit, walk, who_gave_up,
  with_cave_race, with_first_starts, with_server,
}

// The two mazes differ only in the wall between the first two columns, and Bo only walks south.
test "Bo can't tell which maze Ann has built, except by walking into the difference"
    with scenarios {
  two_worlds.run(
    with_server,
    worlds => {
      (ann, bo) = (sign_up("ann"), sign_up("bo"))
      duel = pair_up(ann, bo, small_terms)
      _ = worlds.secretly_either(
        owner: ann,
        outsiders: [bo, anonymous()],
        () => submit(ann, duel, plain_room),
        () => submit(ann, duel, open_room("T |      ", "        X")),
      )

      _ = submit(bo, duel, plain_room)
      _ = walk(bo, duel, "ss")
    },
    except: ["POST /duels/:id/steps", "POST /duels/:id/give-up"],
  )
}

// Other steps would tell these mazes apart, so the scene has all that Bo takes.
test "Bo can't tell where he is, or anything else that he hasn't felt" with scenarios {
  set_time_limit(5m)
  secret = each(lookalikes.Secret.all)
  two_worlds.run(
    with_first_starts,
    worlds => {
      (ann, bo) = (sign_up("ann"), sign_up("bo"))
      duel = pair_up(ann, bo, lookalikes.terms)
      _ = worlds.secretly_either(
        owner: ann,
        outsiders: [bo],
        () => submit(ann, duel, lookalikes.original()),
        () => submit(ann, duel, lookalikes.with_other(secret)),
      )

      _ = submit(bo, duel, lookalikes.original())
      told = walk(bo, duel, lookalikes.steps)
      expect List.filled_by(9, i => told.text_at("steps.{i}.felt")).join(" ")
        == "bumped swept swept fell walked fell walked swept walked"
      expect told.text_at("steps.2.story").contains("where you stood")
      expect told.json_at("steps.8.joined_fragments") == "true"
      expect known_rides(told, "steps") == [5]
      expect walk(bo, duel, "nn").text_at("error") == "too_many_steps"
      expect submit(bo, duel, lookalikes.original()).text_at("error") == "already_begun"
      expect bo.post("{duel}/gifts", `{"steps":1}`).status() == 200
    },
    except: ["POST /duels/:id/steps", "POST /duels/:id/give-up"],
  )
}

// `two_worlds` can't leave out a route that reads, so this compares two duels.
test "only by watching can Ann tell where Bo has gone, or that he has the treasure" with scenarios {
  with_first_starts(() => {
    (ann, bo) = (sign_up("ann"), sign_up("bo"))
    told = ["ww", "se"].map(letters => {
      duel = start_race(ann, bo)
      day_ends = walk(bo, duel, letters).text_at("race.next_day_at")
      var replies: List<Text> = [ann.get("/duels").json_at("duels.0")]
      for request in duel_requests() {
        if request.route == "/duels/:id/watch" { continue }
        replies.push(request.call(ann, duel).send().body)
      }

      replies.map(it => it.replace(duel.trim_prefix("/duels/"), "").replace(day_ends, ""))
    })

    expect told[0] == told[1]
  })
}

// The outsiders are handed every text in the scene, and an invitation is meant to work for them.
test "nobody else can tell that Ann has a duel, without its invitation" with scenarios {
  two_worlds.run(
    with_server,
    worlds => {
      (ann, bo) = (sign_up("ann"), sign_up("bo"))
      started = worlds.secretly(
        owner: ann,
        outsiders: [bo, anonymous()],
        () => ann.post("/duels", small_terms),
      )
      duel = "/duels/{started.text_at("id")}"
      _ = submit(bo, duel, plain_room)
      _ = walk(bo, duel, "n")
      _ = bo.post("{duel}/gifts", `{"steps":1}`)
      _ = give_up(bo, duel)
    },
    except: ["POST /invitations/accept"],
  )
}

test "to a stranger, or a player who has left, a duel is like one that doesn't exist"
    with scenarios {
  with_server(() => {
    routes = scenarios.served_routes().filter(it => it.1.starts_with("/duels/:id"))
    expect Set.of(routes) == Set.of(duel_requests().map(it => (it.method, it.route)))

    (ann, bo, cy) = (sign_up("ann"), sign_up("bo"), sign_up("cy"))
    (building, racing, left) =
      (pair_up(ann, bo, small_terms), start_race(ann, bo), start_race(cy, bo))
    expect cy.delete(left).status() == 204
    for request in duel_requests() {
      missing = request.call(cy, "/duels/0").send()
      for duel in [building, racing, left] {
        refusal = request.call(cy, duel).send()
        expect refusal.status() == 404 and refusal.body == missing.body
      }
    }
  })
}

// Creates one family. The tests that use it find each route by themselves.
fn set_up_customer(name: Str) -> Customer {
  (parent, child, spare) = (sign_up(name), sign_up("little{name}"), log_in(name))
  _ = submit(parent, pair_up(parent, child, small_terms), open_room("1   >   X", "T   W   1"))
  race = start_race(parent, child)
  _ = walk(child, race, "nww")
  _ = parent.post("{race}/gifts", `{"steps":3}`)
  ended = start_race(parent, child)
  for player in [parent, child] { _ = give_up(player, ended) }

  // Only some races have these, so show the access test which duels to ask about.
  for player in [parent, child] {
    expect player.get("{race}/notebook").status() == 200
    for page in ["watch", "reveal"] { expect player.get("{ended}/{page}").status() == 200 }
  }

  Customer { people: [parent, child], leavers: [(spare, spare.new_request("POST", "/logout", ""))] }
}

test "each route keeps families apart" with scenarios {
  set_time_limit(5m)

  // An invitation is meant to work for whoever is given it.
  access_test.run(with_server, set_up_customer, [
    :shared_input("POST /invitations/accept", "invitation"),
  ])
}

// This sends thousands of generated requests, and fails if one breaks a rule in state.stet, causes
// a panic or gets a 500.
test "no sequence of requests breaks a rule" (seed: request_search.Seed) with scenarios {
  request_search.run(with_server, seed, set_up_customer)
}

fn expect_drawing(report: Reply, lines: [Text]) {
  expect report.json_at("drawing") == json.encode(lines)
}

test "a builder watches their rival from the start to the way out" with scenarios {
  with_cave_race(river_cave, start_on: (2, 2), (host, guest, duel) => {
    var seen = host.get("{duel}/watch")
    expect seen.json_at("start") == `{"column":2,"row":2}` and square_at(seen, "position") == (2, 2)
    expect seen.int_at("shortest") == 5 and seen.int_at("steps_to_go") == 5
    expect seen.json_at("journal") == "[]" and seen.text_at("drawing.3") == "|    @ .| W |   |"

    _ = walk(guest, duel, "nsws")
    seen = host.get("{duel}/watch")
    expect positions(seen) == [(2, 2), (2, 3), (4, 1), (4, 2)]
    expect origins(seen) == [(1, (2, 2)), (2, (4, 1))]
    expect seen.int_at("shortest") == 5 and seen.int_at("steps_to_go") == 8
    expect_drawing(seen, [
      "+---+---+---+---+",
      "| T   >   v | 1.|",
      "+   +---+   +   +",
      "|      .| W |@ .|",
      "+---+   +   +---+",
      "| 1    .      X |",
      "+---+---+---+---+",
    ])
    expect_conflict(guest.get("{duel}/reveal"), "still_dark")
    expect_maze(guest.get("{duel}/watch"), open_hall)

    _ = walk(guest, duel, "nenwn")
    seen = host.get("{duel}/watch")
    expect seen.json_at("has_treasure") == "true" and square_at(seen, "position") == (1, 1)
    expect square_at(seen, "start") == (2, 2) and seen.int_at("steps_to_go") == 3

    expect walk(guest, duel, "ese").text_at("race.outcome") == "escaped"
    expect_conflict(give_up(guest, duel), "escaped")
    seen = host.get("{duel}/watch")
    expect seen.int_at("shortest") == 5 and seen.int_at("steps_to_go") == 0
    expect origins(seen) == [(1, (2, 2)), (2, (4, 1)), (3, (3, 2))]
    expect_drawing(seen, [
      "+---+---+---+---+",
      "| T.  >   v | 1.|",
      "+   +---+   +   +",
      "|  .   .| W.|  .|",
      "+---+   +   +---+",
      "| 1.   .   . @X.|",
      "+---+---+---+---+",
    ])
  })
}

test "a report is the explorer's notebook with the truth added, and watching changes nothing"
    with scenarios {
  with_cave_race(river_cave, start_on: (2, 2), (host, guest, duel) => {
    _ = walk(guest, duel, "nswsnenwnes")
    saved = scenarios.stored_rows("duels")
    (seen, notebook) = (host.get("{duel}/watch"), guest.get("{duel}/notebook"))
    expect scenarios.stored_rows("duels") == saved

    expect seen.json_at("has_treasure") == notebook.json_at("has_treasure")
    for (list, added) in [("fragments", "origin"), ("journal", "position")] {
      expect seen.int_at("{list}.size") == notebook.int_at("{list}.size")
      for i in 0..seen.int_at("{list}.size") {
        truth = ",\"{added}\":{seen.json_at("{list}.{i}.{added}")}"
        expect seen.json_at("{list}.{i}").replace(truth, "") == notebook.json_at("{list}.{i}")
      }
    }
  })
}

test "each sees their rival's maze as soon as they're out or have given up" with scenarios {
  with_cave_race(river_cave, start_on: (2, 2), (host, guest, duel) => {
    expect walk(guest, duel, "nswsnenwnese").text_at("race.outcome") == "escaped"
    notebook = guest.get("{duel}/notebook")
    revealed = guest.get("{duel}/reveal")
    expect revealed.status() == 200 and revealed.body == host.get("{duel}/watch").body
    expect guest.get("{duel}/notebook").body == notebook.body
    expect not notebook.body.contains("origin") and not notebook.body.contains("position")

    expect_conflict(host.get("{duel}/reveal"), "still_dark")
    given_up = give_up(host, duel)
    expect given_up.text_at("race.outcome") == "lost" and who_gave_up(given_up) == "true false"
    expect given_up.int_at("race.steps_left") == 0
    expect outcome_for(guest, duel) == "won" and who_gave_up(guest.get(duel)) == "false true"
    expect_maze(host.get("{duel}/reveal"), open_hall)
    expect_conflict(walk(host, duel, "n"), "gave_up")
    expect host.get("{duel}/watch").body == revealed.body
  })
}

test "one who has lost stays in the dark until they give up" with scenarios {
  with_cave_race(river_cave, (host, guest, duel) => {
    _ = walk(host, duel, out_of_the_hall)
    wait(day + 5s)
    expect outcome_for(guest, duel) == "lost"
    expect_conflict(guest.get("{duel}/reveal"), "still_dark")
    expect walk(guest, duel, "n").status() == 200

    expect give_up(guest, duel).text_at("race.outcome") == "lost"
    expect_maze(guest.get("{duel}/reveal"), river_cave)
  })
}

// The replies to watching, to asking for the reveal and to giving up.
fn watch_reveal_and_give_up(player: TestClient, duel: Str) -> List<Reply> {
  [player.get("{duel}/watch"), player.get("{duel}/reveal"), give_up(player, duel)]
}

test "a rival who leaves can still be watched, and hasn't given up" with scenarios {
  with_cave_race(river_cave, (host, guest, duel) => {
    _ = walk(guest, duel, "n")
    seen = host.get("{duel}/watch")
    expect guest.delete(if each(true, false) { duel } else { "/me" }).status() == 204
    expect seen.int_at("journal.size") == 1 and host.get("{duel}/watch").body == seen.body
    expect who_gave_up(host.get(duel)) == "false false"
    expect_conflict(host.get("{duel}/reveal"), "still_dark")

    expect walk(host, duel, out_of_the_hall).text_at("race.outcome") == "escaped"
    wait(day - 1m)
    expect outcome_for(host, duel) == "escaped"
    wait(2m)
    expect outcome_for(host, duel) == "won"
  })
}

test "leaving ends watching and the reveal, even for one who had given up" with scenarios {
  with_cave_race(river_cave, (_, guest, duel) => {
    if each(true, false) { expect give_up(guest, duel).status() == 200 }
    expect guest.delete(duel).status() == 204
    for outsider in [guest, sign_up("cy")] {
      expect watch_reveal_and_give_up(outsider, duel).map(it => it.status()) == [404, 404, 404]
    }
  })
}

test "before the race, nobody can watch, see a maze or give up" with scenarios {
  with_server(() => {
    (host, guest) = (sign_up("ann"), sign_up("bo"))
    duel = pair_up(host, guest, `{"width":4,"height":3}`)
    expect submit(host, duel, river_cave).status() == 200
    for player in [host, guest] {
      for reply in watch_reveal_and_give_up(player, duel) { expect_conflict(reply, "not_begun") }
    }
  })
}

// Ends a walk in a plain room, in either of the two ways.
fn end_walk(player: TestClient, duel: Str, by_giving_up: Bool) -> Reply {
  if by_giving_up { give_up(player, duel) } else { walk(player, duel, "nwwsee") }
}

test "the maze stays dark while the end of a walk is being saved" with scenarios {
  with_server(() => {
    ann = sign_up("ann")
    duel = start_race(ann, sign_up("bo"), steps_per_day: 6)
    by_giving_up = each(true, false)
    scenarios.set_disk_fault(:slow(3s))
    replies = tasks.map_index(2, i => {
      if i == 0 { return end_walk(ann, duel, by_giving_up) }
      _ = tasks.sleep(1s)
      ann.get("{duel}/reveal")
    })

    expect_conflict(replies[1], "still_dark")
    expect replies[0].status() == 200 and ann.get("{duel}/reveal").status() == 200
  })
}

// This runs many times, with a crash, a power loss or a failing disk at each write in turn.
test "whatever fails, nobody takes a step in a maze that they've seen" with scenarios {
  with_server(() => {
    ann = sign_up("ann")
    duel = start_race(ann, sign_up("bo"), steps_per_day: 20)
    by_giving_up = each(true, false)
    replies = simulate(() => tasks.map_index(3, i => {
      if i == 0 { return ann.get("{duel}/reveal") }
      _ = if i == 1 { walk(ann, duel, "n") } else { end_walk(ann, duel, by_giving_up) }
      ann.get("{duel}/reveal")
    }))

    scenarios.power_loss()
    start([])
    for seen in replies.filter(it => it.end is :status(200)) {
      expect_conflict(walk(ann, duel, "n"), if by_giving_up { "gave_up" } else { "escaped" })
      expect ann.get("{duel}/reveal").body == seen.body
    }
  })
}
