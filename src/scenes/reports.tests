// Watching a rival, and the reveal.
import json
import tasks
import server/scenarios { day, Reply, start, TestClient, wait }
import ../samples { open_hall, out_of_the_hall, river_cave }
import ./helpers {
  expect_conflict, expect_maze, give_up, origins, outcome_for, pair_up, positions, sign_up,
  square_at, start_race, submit, walk, who_gave_up, with_cave_race, with_server,
}

with scenarios

fn expect_drawing(report: Reply, lines: [Text]) {
  expect report.json_at("drawing") == json.encode(lines)
}

// The replies to watching, to asking for the reveal and to giving up.
fn watch_reveal_and_give_up(player: TestClient, duel: Str) -> List<Reply> {
  [player.get("{duel}/watch"), player.get("{duel}/reveal"), give_up(player, duel)]
}

// Ends a walk in a plain room, in either of the two ways.
fn end_walk(player: TestClient, duel: Str, by_giving_up: Bool) -> Reply {
  if by_giving_up { give_up(player, duel) } else { walk(player, duel, "nwwsee") }
}

test "before the race, nobody can watch, see a maze or give up" {
  with_server(() => {
    (host, guest) = (sign_up("ann"), sign_up("bo"))
    duel = pair_up(host, guest, `{"width":4,"height":3}`)
    expect submit(host, duel, river_cave).status() == 200
    for player in [host, guest] {
      for reply in watch_reveal_and_give_up(player, duel) { expect_conflict(reply, "not_begun") }
    }
  })
}

test "a builder watches their rival from the start to the way out" {
  with_cave_race(river_cave, start_on: (2, 2), (host, guest, duel) => {
    var seen = host.get("{duel}/watch")
    expect seen.json_at("start") == `{"column":2,"row":2}` and square_at(seen, "position") == (2, 2)
    expect seen.int_at("shortest") == 5 and seen.int_at("steps_to_go") == 5
    expect seen.json_at("journal") == "[]" and seen.text_at("drawing.3") == "|    @ .| W |   |"

    _ = walk(guest, duel, "nsws")
    seen = host.get("{duel}/watch")
    expect positions(seen) == [(2, 2), (2, 3), (4, 1), (4, 2)]
    expect origins(seen) == [(1, (2, 2)), (2, (4, 1))]
    expect seen.int_at("shortest") == 5 and seen.int_at("steps_to_go") == 8
    expect_drawing(seen, [
      "+---+---+---+---+",
      "| T   >   v | 1.|",
      "+   +---+   +   +",
      "|      .| W |@ .|",
      "+---+   +   +---+",
      "| 1    .      X |",
      "+---+---+---+---+",
    ])
    expect_conflict(guest.get("{duel}/reveal"), "still_dark")
    expect_maze(guest.get("{duel}/watch"), open_hall)

    _ = walk(guest, duel, "nenwn")
    seen = host.get("{duel}/watch")
    expect seen.json_at("has_treasure") == "true" and square_at(seen, "position") == (1, 1)
    expect square_at(seen, "start") == (2, 2) and seen.int_at("steps_to_go") == 3

    expect walk(guest, duel, "ese").text_at("race.outcome") == "escaped"
    expect_conflict(give_up(guest, duel), "escaped")
    seen = host.get("{duel}/watch")
    expect seen.int_at("shortest") == 5 and seen.int_at("steps_to_go") == 0
    expect origins(seen) == [(1, (2, 2)), (2, (4, 1)), (3, (3, 2))]
    expect_drawing(seen, [
      "+---+---+---+---+",
      "| T.  >   v | 1.|",
      "+   +---+   +   +",
      "|  .   .| W.|  .|",
      "+---+   +   +---+",
      "| 1.   .   . @X.|",
      "+---+---+---+---+",
    ])
  })
}

test "a report is the explorer's notebook with the truth added, and watching changes nothing" {
  with_cave_race(river_cave, start_on: (2, 2), (host, guest, duel) => {
    _ = walk(guest, duel, "nswsnenwnes")
    saved = scenarios.stored_rows("duels")
    (seen, notebook) = (host.get("{duel}/watch"), guest.get("{duel}/notebook"))
    expect scenarios.stored_rows("duels") == saved

    expect seen.json_at("has_treasure") == notebook.json_at("has_treasure")
    for (list, added) in [("fragments", "origin"), ("journal", "position")] {
      expect seen.int_at("{list}.size") == notebook.int_at("{list}.size")
      for i in 0..seen.int_at("{list}.size") {
        truth = ",\"{added}\":{seen.json_at("{list}.{i}.{added}")}"
        expect seen.json_at("{list}.{i}").replace(truth, "") == notebook.json_at("{list}.{i}")
      }
    }
  })
}

test "a rival who leaves can still be watched, and hasn't given up" {
  with_cave_race(river_cave, (host, guest, duel) => {
    _ = walk(guest, duel, "n")
    seen = host.get("{duel}/watch")
    expect guest.delete(if each(true, false) { duel } else { "/me" }).status() == 204
    expect seen.int_at("journal.size") == 1 and host.get("{duel}/watch").body == seen.body
    expect who_gave_up(host.get(duel)) == "false false"
    expect_conflict(host.get("{duel}/reveal"), "still_dark")

    expect walk(host, duel, out_of_the_hall).text_at("race.outcome") == "escaped"
    wait(day - 1m)
    expect outcome_for(host, duel) == "escaped"
    wait(2m)
    expect outcome_for(host, duel) == "won"
  })
}

test "each sees their rival's maze as soon as they're out or have given up" {
  with_cave_race(river_cave, start_on: (2, 2), (host, guest, duel) => {
    expect walk(guest, duel, "nswsnenwnese").text_at("race.outcome") == "escaped"
    notebook = guest.get("{duel}/notebook")
    revealed = guest.get("{duel}/reveal")
    expect revealed.status() == 200 and revealed.body == host.get("{duel}/watch").body
    expect guest.get("{duel}/notebook").body == notebook.body
    expect not notebook.body.contains("origin") and not notebook.body.contains("position")

    expect_conflict(host.get("{duel}/reveal"), "still_dark")
    given_up = give_up(host, duel)
    expect given_up.text_at("race.outcome") == "lost" and who_gave_up(given_up) == "true false"
    expect given_up.int_at("race.steps_left") == 0
    expect outcome_for(guest, duel) == "won" and who_gave_up(guest.get(duel)) == "false true"
    expect_maze(host.get("{duel}/reveal"), open_hall)
    expect_conflict(walk(host, duel, "n"), "gave_up")
    expect host.get("{duel}/watch").body == revealed.body
  })
}

test "one who has lost stays in the dark until they give up" {
  with_cave_race(river_cave, (host, guest, duel) => {
    _ = walk(host, duel, out_of_the_hall)
    wait(day + 5s)
    expect outcome_for(guest, duel) == "lost"
    expect_conflict(guest.get("{duel}/reveal"), "still_dark")
    expect walk(guest, duel, "n").status() == 200

    expect give_up(guest, duel).text_at("race.outcome") == "lost"
    expect_maze(guest.get("{duel}/reveal"), river_cave)
  })
}

test "leaving ends watching and the reveal, even for one who had given up" {
  with_cave_race(river_cave, (_, guest, duel) => {
    if each(true, false) { expect give_up(guest, duel).status() == 200 }
    expect guest.delete(duel).status() == 204
    for outsider in [guest, sign_up("cy")] {
      expect watch_reveal_and_give_up(outsider, duel).map(it => it.status()) == [404, 404, 404]
    }
  })
}

test "the maze stays dark while the end of a walk is being saved" {
  with_server(() => {
    ann = sign_up("ann")
    duel = start_race(ann, sign_up("bo"), steps_per_day: 6)
    by_giving_up = each(true, false)
    scenarios.set_disk_fault(:slow(3s))
    replies = tasks.map_index(2, i => {
      if i == 0 { return end_walk(ann, duel, by_giving_up) }
      _ = tasks.sleep(1s)
      ann.get("{duel}/reveal")
    })

    expect_conflict(replies[1], "still_dark")
    expect replies[0].status() == 200 and ann.get("{duel}/reveal").status() == 200
  })
}

// This runs many times, with a crash, a power loss or a failing disk at each write in turn.
test "whatever fails, nobody takes a step in a maze that they've seen" {
  with_server(() => {
    ann = sign_up("ann")
    duel = start_race(ann, sign_up("bo"), steps_per_day: 20)
    by_giving_up = each(true, false)
    replies = simulate(() => tasks.map_index(3, i => {
      if i == 0 { return ann.get("{duel}/reveal") }
      _ = if i == 1 { walk(ann, duel, "n") } else { end_walk(ann, duel, by_giving_up) }
      ann.get("{duel}/reveal")
    }))

    scenarios.power_loss()
    start([])
    for seen in replies.filter(it => it.end is :status(200)) {
      expect_conflict(walk(ann, duel, "n"), if by_giving_up { "gave_up" } else { "escaped" })
      expect ann.get("{duel}/reveal").body == seen.body
    }
  })
}
