// How many steps a player has: by the day, by gifts and under the quota.
import tasks
import server/scenarios { day, wait }
import ../samples { tiny_room, whirlpool }
import ./helpers {
  expect_conflict, expect_steps_left, give, sign_up, start_race, walk, with_cave_race, with_server,
}

with scenarios

test "steps that carry over are shown, and can all be taken" {
  with_server(() => {
    ann = sign_up("ann")
    duel = start_race(ann, sign_up("bo"), steps_per_day: 5, by_host: tiny_room, by_guest: tiny_room)
    expect walk(ann, duel, "nn").int_at("race.steps_left") == 3
    wait(day)
    expect_steps_left(ann, duel, 8)
    expect_conflict(walk(ann, duel, "n".repeat(9)), "too_many_steps")
    expect walk(ann, duel, "n".repeat(8)).int_at("steps.size") == 8
  })
}

test "the child can have extra steps each day, and be given more" {
  with_server(() => {
    (parent, child) = (sign_up("parent"), sign_up("child"))
    duel = start_race(parent, child, steps_per_day: 2, guest_extra_steps_per_day: 1)
    expect give(parent, duel, 3).int_at("race.steps_left") == 2
    for steps in [0, -1, 51] { expect give(parent, duel, steps).status() == 400 }

    expect child.get(duel).int_at("race.steps_left") == 6

    wait(day)
    expect parent.get(duel).int_at("race.steps_left") == 4
    expect child.get(duel).int_at("race.steps_left") == 9
  })
}

test "gifts add up to at most 5,000 steps, and a list has at most 100" {
  with_cave_race(whirlpool, steps_per_day: 50, (host, guest, duel) => {
    for _ in 0..99 { expect give(host, duel, 50).status() == 200 }
    expect give(host, duel, 1).status() == 200
    expect_conflict(give(host, duel, 50), "too_many_gifts")
    expect guest.get(duel).int_at("race.gifted_steps") == 4_951

    expect give(host, duel, 49).status() == 200
    expect guest.get(duel).int_at("race.gifted_steps") == 5_000
    expect walk(guest, duel, "n".repeat(101)).status() == 400
  })
}

test "an explorer who is out is shown no steps" {
  with_server(() => {
    ann = sign_up("ann")
    duel =
      start_race(ann, sign_up("bo"), steps_per_day: 50, by_host: tiny_room, by_guest: tiny_room)
    expect walk(ann, duel, "nwse").int_at("race.steps_left") == 0
    expect_conflict(walk(ann, duel, "n"), "escaped")
  })
}

test "the steps that are shown stop at the quota, which doesn't end the race" {
  with_server(() => {
    (host, guest) = (sign_up("ann"), sign_up("bo"))
    duel = start_race(host, guest, steps_per_day: 50, by_host: tiny_room, by_guest: tiny_room)
    for _ in 0..100 { expect give(host, duel, 50).status() == 200 }

    expect_steps_left(guest, duel, 5_000)

    for _ in 0..49 { expect walk(guest, duel, "n".repeat(100)).status() == 200 }
    expect walk(guest, duel, "n".repeat(90)).int_at("race.steps_left") == 10
    expect_conflict(walk(guest, duel, "n".repeat(11)), "journal_full")
    too_many = walk(guest, duel, "n".repeat(61))
    expect_conflict(too_many, "too_many_steps")
    expect too_many.contains("you have 10 left")
    expect guest.get(duel).int_at("race.steps_taken") == 4_990
    expect_steps_left(guest, duel, 10)

    last = walk(guest, duel, "n".repeat(10))
    expect last.int_at("race.steps_left") == 0 and last.text_at("race.outcome") == "exploring"
    wait(day)
    expect_steps_left(guest, duel, 0)
    expect_conflict(walk(guest, duel, "n"), "journal_full")
    expect_conflict(guest.get("{duel}/reveal"), "still_dark")

    expect_steps_left(host, duel, 100)
    out = walk(host, duel, "nwse")
    expect out.int_at("race.steps_taken") == 4 and out.int_at("race.steps_left") == 0
    expect out.text_at("race.outcome") == "escaped"
    wait(day + 5s)
    expect [host, guest].map(it => it.get(duel).text_at("race.outcome")) == ["won", "lost"]
    for player in [host, guest] { expect_steps_left(player, duel, 0) }
  })
}

test "steps that are sent at once never overdraw the day, or undo the rival's" {
  with_server(() => {
    players = [sign_up("ann"), sign_up("bo")]
    duel = start_race(players[0], players[1])
    statuses =
      simulate(only: [], () => tasks.map_index(6, i => walk(players[i % 2], duel, "nn").status()))
    expect statuses.sorted() == [200, 200, 200, 200, 409, 409]
    for player in players { expect player.get(duel).int_at("race.steps_taken") == 4 }
  })
}
