// Who wins and when they're told, whatever the clock does, and what giving up changes.
import tasks
import server/scenarios { day, kill, start, wait }
import ../samples { open_hall, out_of_the_hall, plain_room, river_cave }
import ./helpers {
  expect_conflict, expect_maze, expect_steps_left, give, give_up, log_in, outcome_for, sign_up,
  start_race, submit, walk, who_gave_up, with_cave_race, with_server,
}

with scenarios

test "a race is run over several days, and outlasts a crash" {
  with_server(() => {
    (ann, bo) = (sign_up("ann"), sign_up("bo"))
    duel = start_race(ann, bo)
    expect submit(ann, duel, plain_room).text_at("error") == "already_begun"
    expect walk(bo, duel, "nwwsee").text_at("error") == "too_many_steps"
    first = walk(bo, duel, "nwwse")
    expect first.int_at("steps.size") == 5 and first.int_at("race.steps_left") == 0
    expect first.contains("The treasure is yours!")

    kill()
    start([])
    expect walk(bo, duel, "e").status() == 409
    wait(day)
    expect walk(bo, duel, "e").text_at("race.outcome") == "escaped"
    expect ann.get(duel).int_at("race.rival_escaped_on") == 2

    wait(day)
    expect bo.get(duel).text_at("race.outcome") == "won"
    expect walk(ann, duel, "nwwsee").text_at("race.outcome") == "lost"
  })
}

test "nobody is told that they've won while their rival's draw is being saved" {
  with_server(() => {
    (ann, bo) = (sign_up("ann"), sign_up("bo"))
    duel = start_race(ann, bo, steps_per_day: 6)
    expect walk(ann, duel, "nwwsee").text_at("race.outcome") == "escaped"

    // Bo gets out a second before the day ends, and Ann looks a second after it has.
    wait(day - 1s)
    scenarios.set_disk_fault(:slow(3s))
    replies = tasks.map_index(2, i => {
      if i == 0 { return walk(bo, duel, "nwwsee") }
      _ = tasks.sleep(2s)
      ann.get(duel)
    })

    expect replies.map(it => it.text_at("race.outcome")) == ["drawn", "escaped"]
    expect ann.get(duel).text_at("race.outcome") == "drawn"
  })
}

test "a win is settled after a stop over the day's end, whoever is still in the duel" {
  with_server(() => {
    players = [sign_up("ann"), sign_up("bo")]
    duel = start_race(players[0], players[1], steps_per_day: 6)
    (winner, stayer) = (each(0, 1), each(0, 1))
    _ = walk(players[winner], duel, "nwwsee")
    expect players[1 - stayer].delete(duel).status() == 204

    kill()
    wait(day * 3)
    start([])
    wait(5s)
    expect players[stayer].get(duel).text_at("race.outcome")
      == if stayer == winner { "won" } else { "lost" }
  })
}

test "a win that has been shown outlasts a clock that's set back" {
  with_server(() => {
    (ann, bo) = (sign_up("ann"), sign_up("bo"))
    duel = start_race(ann, bo, steps_per_day: 6)
    _ = walk(ann, duel, "nwwsee")
    wait(day + 1m)
    expect ann.get(duel).text_at("race.outcome") == "won"

    scenarios.move_clock(-1h)
    expect walk(bo, duel, "nwwsee").text_at("race.outcome") == "lost"
    expect ann.get(duel).text_at("race.outcome") == "won"
  })
}

test "a clock that ran ahead is trusted, at the cost that the README gives" {
  with_server(() => {
    retried = start_race(sign_up("ann"), sign_up("bo"))
    expect walk(log_in("ann").with_header("idempotency-key", "k"), retried, "nn").status() == 200
    drawn = start_race(log_in("ann"), log_in("bo"))

    scenarios.move_clock(day * 40)
    wait(5m)
    expect walk(log_in("ann"), drawn, "n").status() == 200
    stalled = start_race(log_in("ann"), log_in("bo"))
    scenarios.move_clock(day * -40)

    (ann, bo) = (log_in("ann"), log_in("bo"))
    expect walk(ann.with_header("idempotency-key", "k"), retried, "nn").int_at("race.steps_taken")
      == 4
    expect walk(ann, drawn, "nwwsee").text_at("race.outcome") == "escaped"
    wait(day * 10)
    expect walk(bo, drawn, "nwwsee").text_at("race.outcome") == "drawn"
    expect ann.get(stalled).int_at("race.day") == 1
  })
}

test "one who gives up can still give steps, and their rival wins by getting out" {
  with_cave_race(river_cave, (host, guest, duel) => {
    expect who_gave_up(walk(guest, duel, "nns")) == "false false"
    given_up = give_up(guest, duel)
    expect given_up.status() == 200 and given_up.body == guest.get(duel).body
    expect given_up.text_at("race.outcome") == "gave_up" and who_gave_up(given_up) == "true false"
    expect outcome_for(host, duel) == "exploring" and who_gave_up(host.get(duel)) == "false true"

    expect_conflict(give(host, duel, 1), "gave_up")
    expect give(guest, duel, 1).status() == 200
    expect_steps_left(host, duel, 21)
    expect_steps_left(guest, duel, 0)

    out = walk(host, duel, out_of_the_hall)
    expect out.int_at("race.day") == 1 and out.text_at("race.outcome") == "won"
    expect outcome_for(guest, duel) == "lost"
    expect_conflict(give_up(host, duel), "escaped")
  })
}

test "if both give up, neither ever wins or walks again" {
  with_cave_race(river_cave, (host, guest, duel) => {
    for player in [host, guest] { expect give_up(player, duel).status() == 200 }
    kill()
    start([])
    expect_maze(host.get("{duel}/reveal"), open_hall)
    expect_maze(guest.get("{duel}/reveal"), river_cave)

    wait(day * 2)
    for player in [host, guest] {
      expect player.get(duel).int_at("race.day") == 3 and outcome_for(player, duel) == "gave_up"
      expect_steps_left(player, duel, 0)
      expect_conflict(walk(player, duel, "n"), "gave_up")
      expect_conflict(give_up(player, duel), "gave_up")
    }
  })
}

test "when one gives up as both get out, just one of that player's requests counts" {
  with_server(() => {
    (ann, bo) = (sign_up("ann"), sign_up("bo"))
    duel = start_race(ann, bo, steps_per_day: 6)
    replies = simulate(only: [], () => tasks.map_index(3, i => match i {
      0 => give_up(bo, duel)
      1 => walk(bo, duel, "nwwsee")
      else => walk(ann, duel, "nwwsee")
    }))

    outcomes = [ann, bo].map(player => outcome_for(player, duel))
    if replies[0].status() == 200 {
      expect_conflict(replies[1], "gave_up")
      expect outcomes == ["won", "lost"]
    } else {
      expect_conflict(replies[0], "escaped")
      expect outcomes == ["drawn", "drawn"]
    }
  })
}
