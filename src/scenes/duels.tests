// Starting a duel, finding a rival, handing in mazes and leaving.
import json
import tasks
import server/scenarios { anonymous, day, TestClient, wait }
import ../samples { open_room, plain_room }
import ./helpers { accept, pair_up, sign_up, small_terms, start_race, submit, walk, with_server }

with scenarios

const cave_terms = `{"width":4,"height":3,"steps_per_day":50}`

// Returns their ids.
fn start_200_duels(host: TestClient) -> List<Text> {
  List.filled_by(200, _ => host.post("/duels", cave_terms).text_at("id"))
}

test "terms that are out of range are refused" {
  with_server(() => {
    ann = sign_up("ann")
    for terms in [`{"width":1}`, `{"height":9}`, `{"steps_per_day":0}`, `{"steps_per_day":51}`] {
      expect ann.post("/duels", terms).status() == 400
    }
  })
}

test "a member's duels are listed in pages, newest first, and hidden from others" {
  with_server(() => {
    (ann, bo) = (sign_up("ann"), sign_up("bo"))
    ids = List.filled_by(3, _ => ann.post("/duels", `{}`).text_at("id"))
    page = ann.get("/duels?limit=2")
    expect page.int_at("duels.size") == 2 and page.text_at("duels.0.id") == ids[2]
    expect ann.get("/duels?from={page.text_at("next")}").text_at("duels.0.id") == ids[0]
    expect ann.get("/duels/{ids[0]}").status() == 200

    expect bo.get("/duels").int_at("duels.size") == 0
    expect bo.get("/duels/{ids[0]}").status() == 404
    expect anonymous().get("/duels/{ids[0]}").status() == 401
  })
}

test "a page has 20 duels unless it asks for 1 to 50" {
  with_server(() => {
    ann = sign_up("ann")
    _ = start_200_duels(ann)
    expect ann.get("/duels").int_at("duels.size") == 20
    expect ann.get("/duels?limit=50").int_at("duels.size") == 50
    for limit in [0, 51] { expect ann.get("/duels?limit={limit}").status() == 400 }
  })
}

test "a member who has 200 duels has to leave one before they start or accept another" {
  with_server(() => {
    ann = sign_up("ann")
    ids = start_200_duels(ann)
    invitation = sign_up("bo").post("/duels", cave_terms).text_at("invitation")
    for refusal in [ann.post("/duels", cave_terms), accept(ann, invitation)] {
      expect refusal.status() == 409
      expect refusal.text_at("message") == "You have too many duels. Leave one first."
    }

    expect ann.delete("/duels/{ids[0]}").status() == 204
    expect accept(ann, invitation).text_at("rival") == "bo"
  })
}

test "an invitation seats one guest, who isn't the host" {
  with_server(() => {
    (ann, bo, cy) = (sign_up("ann"), sign_up("bo"), sign_up("cy"))
    started = ann.post("/duels", `{}`)
    invitation = started.text_at("invitation")
    expect accept(ann, invitation).text_at("error") == "own_duel"
    for guess in ["", "0", "0".repeat(60_000)] { expect accept(bo, guess).status() == 404 }
    expect accept(bo, invitation).text_at("rival") == "ann"
    expect accept(cy, invitation).status() == 404

    seen = ann.get("/duels/{started.text_at("id")}")
    expect seen.text_at("rival") == "bo" and not seen.contains(invitation)
  })
}

test "when two accept an invitation at once, only one is seated" {
  with_server(() => {
    guests = [sign_up("bo"), sign_up("cy")]
    invitation = sign_up("ann").post("/duels", `{}`).text_at("invitation")
    statuses =
      simulate(only: [], () => tasks.map_index(2, i => accept(guests[i], invitation).status()))
    expect statuses.has(200) and statuses.has(404)
  })
}

test "a maze is checked, and can be redrawn" {
  with_server(() => {
    (ann, bo) = (sign_up("ann"), sign_up("bo"))
    duel = pair_up(ann, bo, small_terms)
    expect submit(ann, duel, ["+"]).text_at("error") == "wrong_size"
    expect submit(ann, duel, open_room(["T?.", "..X"])).text_at("error") == "bad_drawing"
    unfair = submit(ann, duel, open_room(["T>.", ".>X"]))
    expect unfair.status() == 400 and unfair.text_at("error") == "unreachable"
    expect ann.get(duel).text_at("status") == "waiting_for_your_maze"

    for top in ["T..", ".TW"] {
      lines = open_room([top, "..X"])
      expect submit(ann, duel, lines).text_at("status") == "waiting_for_rival"
      expect ann.get(duel).json_at("your_maze") == json.encode(lines)
    }

    expect submit(sign_up("cy"), duel, ["+"]).status() == 404
  })
}

test "each flaw in a maze has its own code" {
  with_server(() => {
    ann = sign_up("ann")
    duel = pair_up(ann, sign_up("bo"), cave_terms)
    for (rows, code) in [
      (["T..>", "....", "X..."], "blocked_stream"),
      (["T><.", "....", "X..."], "circling_stream"),
      (["T.W.", ".W..", "X..."], "repeated_landmark"),
      (["T.1.", "....", "X..."], "unpaired_trapdoor"),
      (["T...", "....", "...."], "missing_landmark"),
    ] {
      refusal = submit(ann, duel, open_room(rows))
      expect refusal.status() == 400 and refusal.text_at("error") == code
    }
  })
}

test "when both hand in their mazes at once, one race begins, with both" {
  with_server(() => {
    players = [sign_up("ann"), sign_up("bo")]
    mazes = [open_room(["WT.", "..X"]), open_room(["BT.", "..X"])]
    duel = pair_up(players[0], players[1], small_terms)
    replies = simulate(only: [], () => tasks.map_index(2, i => submit(players[i], duel, mazes[i])))
    expect replies.map(it => it.text_at("status")).sorted() == ["racing", "waiting_for_rival"]
    for i, player in players {
      expect player.get(duel).json_at("your_maze") == json.encode(mazes[i])
    }
  })
}

test "each explores the other's maze, once both are in" {
  with_server(() => {
    (ann, bo) = (sign_up("ann"), sign_up("bo"))
    duel = pair_up(ann, bo, small_terms)
    (by_ann, by_bo) = (open_room(["WT.", "..X"]), open_room(["BT.", "..X"]))
    _ = submit(ann, duel, by_ann)
    expect walk(bo, duel, "n").text_at("error") == "not_begun"
    expect submit(bo, duel, by_bo).json_at("your_maze") == json.encode(by_bo)
    expect walk(ann, duel, "wwsn").text_at("steps.3.onto") == "bell"
    expect walk(bo, duel, "wwsn").text_at("steps.3.onto") == "well"

    expect walk(ann, duel, "").status() == 400
    expect ann.post("{duel}/steps", `{"steps":["up"]}`).status() == 400
    expect walk(sign_up("cy"), duel, "n").status() == 404
  })
}

test "leaving before the race abandons it, and ends the invitation" {
  with_server(() => {
    (ann, bo) = (sign_up("ann"), sign_up("bo"))
    duel = pair_up(ann, bo, small_terms)
    _ = submit(bo, duel, plain_room)
    expect bo.delete(duel).status() == 204
    expect submit(ann, duel, plain_room).text_at("status") == "abandoned"

    started = ann.post("/duels", `{}`)
    expect ann.delete("/duels/{started.text_at("id")}").status() == 204
    expect accept(bo, started.text_at("invitation")).status() == 404
  })
}

test "a race goes on for the player who stays" {
  with_server(() => {
    (ann, bo) = (sign_up("ann"), sign_up("bo"))
    duel = start_race(ann, bo)
    expect ann.delete(duel).status() == 204
    expect ann.get(duel).status() == 404 and walk(ann, duel, "n").status() == 404
    wait(day)
    expect walk(bo, duel, "nwwsee").text_at("race.outcome") == "escaped"
  })
}
