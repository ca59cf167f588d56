// What an idempotency key covers, and what a retry gets.
import tasks
import server/scenarios { anonymous, as_user, Call, day, kill, Reply, start, TestClient, wait }
import ../samples { open_room, plain_room, whirlpool }
import ../sides { Pair, Side }
import ./helpers {
  can_log_in, duel_requests, expect_conflict, give, give_up, invitation_body, join_body, login_body,
  pair_up, SampleRequest, sign_up, small_terms, start_race, submit, walk, with_cave_race,
  with_server,
}

with scenarios

// A request with a key, and the reply that it first got.
data KeyedWrite { call: Call, first: Reply }

fn KeyedWrite.expect_first_reply(self) {
  retry = @call.send()
  expect retry.status() == @first.status() and retry.body == @first.body
}

// Ann sends a request to each route of the game that writes. Returns those, and the duel that she
// handed a maze in to.
fn write_with_keys(ann: TestClient, bo: TestClient) -> (List<KeyedWrite>, Text) {
  (building, racing, left) =
    (pair_up(bo, ann, small_terms), start_race(bo, ann), start_race(bo, ann))
  invitation = bo.post("/duels", small_terms).text_at("invitation")
  var writes: List<SampleRequest> = [
    SampleRequest { method: "POST", route: "/duels", body: small_terms },
    SampleRequest {
      method: "POST",
      route: "/invitations/accept",
      body: invitation_body(invitation),
    },
  ]
  writes.extend(duel_requests().filter(it => it.method != "GET"))

  routes = scenarios.served_routes()
    .filter(it => it.0 != "GET" and it.1 is not "/join" | "/login" | "/logout" | "/me")
  expect Set.of(routes) == Set.of(writes.map(it => (it.method, it.route)))

  sent = writes.map(write => {
    duel = match write.route {
      "/duels/:id/maze" => building
      "/duels/:id" => left
      else => racing
    }

    call = write.call(ann.with_header("idempotency-key", write.route), duel)
    KeyedWrite { call, first: call.send() }
  })

  expect sent.map(it => it.first.status()) == [201, 200, 200, 200, 200, 200, 204]
  (sent, building)
}

fn duels_of(player: TestClient) -> List<Text> {
  listed = player.get("/duels")
  List.filled_by(listed.int_at("duels.size"), i => "/duels/{listed.text_at("duels.{i}.id")}")
}

test "a duel is started once for each idempotency key, even across a crash" {
  with_server(() => {
    ann = sign_up("ann").with_header("idempotency-key", "k")
    first = ann.post("/duels", `{"width":3}`)
    expect first.status() == 201
    expect first.json_at("terms")
      == `{"width":3,"height":4,"steps_per_day":5,"guest_extra_steps_per_day":0}`

    kill()
    start([])
    expect ann.post("/duels", `{"width":3}`).text_at("id") == first.text_at("id")
  })
}

test "steps that are retried after a day on a plane aren't taken twice" {
  with_server(() => {
    ann = sign_up("ann")
    duel = start_race(ann, sign_up("bo"))
    keyed = ann.with_header("idempotency-key", "k")
    first = walk(keyed, duel, "nn")

    wait(26h)
    retry = walk(keyed, duel, "nn")
    expect ann.get(duel).int_at("race.steps_taken") == 2
    expect retry.body == first.body
  })
}

test "a key is for one request, and doesn't remember a refusal" {
  with_cave_race(whirlpool, start_on: (1, 2), steps_per_day: 50, (host, guest, duel) => {
    keyed = guest.with_header("idempotency-key", "first")
    expect walk(keyed, duel, "w").status() == 200
    expect_conflict(walk(keyed, duel, "n"), "key_reused")
    expect guest.get(duel).int_at("race.steps_taken") == 1

    rekeyed = guest.with_header("idempotency-key", "second")
    expect_conflict(walk(rekeyed, duel, "w".repeat(50)), "too_many_steps")
    expect give(host, duel, 1).status() == 200
    expect walk(rekeyed, duel, "w".repeat(50)).int_at("race.steps_taken") == 51
  })
}

// This runs many times, with a crash, a power loss or a failing disk at each write in turn.
test "whatever fails, an acknowledged step is kept and a retry doesn't take it twice" {
  with_server(() => {
    ann = sign_up("ann")
    duel = start_race(ann, sign_up("bo"))
    keyed = List.filled_by(3, i => ann.with_header("idempotency-key", "key-{i}"))
    replies = simulate(() => tasks.map_index(3, i => walk(keyed[i], duel, "n")))
    expect ann.get(duel).int_at("race.steps_taken") >= replies.count(it => it.end is :status(200))

    for client in keyed { expect walk(client, duel, "n").status() == 200 }
    expect ann.get(duel).int_at("race.steps_taken") == 3
  })
}

test "a maze that's handed in again after leaving gets its first reply" {
  with_server(() => {
    (ann, bo) = (sign_up("ann"), sign_up("bo"))
    duel = pair_up(ann, bo, small_terms)
    keyed = ann.with_header("idempotency-key", "k")
    first = submit(keyed, duel, plain_room)
    expect first.status() == 200

    for leaver in [ann, bo] {
      expect leaver.delete(duel).status() == 204
      for restarts in [false, true] {
        if restarts {
          kill()
          start([])
        }

        retry = submit(keyed, duel, plain_room)
        expect retry.status() == 200 and retry.body == first.body
        expect ann.get(duel).status() == 404
        expect submit(ann.with_header("idempotency-key", "new"), duel, plain_room).status() == 404
      }
    }
  })
}

test "however late any write of the game is retried, it isn't done again" {
  with_server(() => {
    ann = sign_up("ann")
    (writes, building) = write_with_keys(ann, sign_up("bo"))
    expect submit(ann, building, open_room(["T.W", "..X"])).status() == 200
    saved = scenarios.stored_rows("duels")

    delay = each(1h, 26h, day * 7, day * 30 - 1m, day * 30 + 1m)
    wait(delay)
    kill()
    start([])
    for write in writes {
      if delay < day * 30 {
        write.expect_first_reply()
      } else {
        expect write.call.send().status() == 401  // Ann's login has ended.
      }
    }

    expect scenarios.stored_rows("duels") == saved
  })
}

// What a player may do to all their duels, or what may befall the server.
type Change = hands_in(Side) | gets_out(Side) | gives_up(Side) | leaves(Side) | restarts
type Changes = List<Change> where it.size <= 4

test "whatever has happened since, a retry of any write of the game gets its first reply" (
  changes: Changes,
) {
  with_server(() => {
    players = Pair { host: sign_up("bo"), guest: sign_up("ann") }
    (writes, _) = write_with_keys(players.guest, players.host)
    for change in changes {
      match change {
        :hands_in(side) => for duel in duels_of(players.of(side)) {
          _ = submit(players.of(side), duel, plain_room)
        }
        :gets_out(side) => for duel in duels_of(players.of(side)) {
          wait(day)
          _ = walk(players.of(side), duel, "nwwsee")
        }
        :gives_up(side) => for duel in duels_of(players.of(side)) {
          _ = give_up(players.of(side), duel)
        }
        :leaves(side) => for duel in duels_of(players.of(side)) {
          _ = players.of(side).delete(duel)
        }
        :restarts => {
          kill()
          start([])
        }
      }
    }

    wait(1m)  // so that any win that's due has been saved
    saved = scenarios.stored_rows("duels")
    for write in writes { write.expect_first_reply() }
    expect scenarios.stored_rows("duels") == saved
  })
}

test "a key doesn't cover joining, logging in, logging out or deleting an account" {
  with_server(() => {
    joining = anonymous().with_header("idempotency-key", "join")
    expect joining.post("/join", join_body("ann", none)).status() == 200
    expect_conflict(joining.post("/join", join_body("ann", none)), "taken")

    logging_in = anonymous().with_header("idempotency-key", "login")
    logins = List.filled_by(2, _ => logging_in.post("/login", login_body("ann")))
    expect logins[0].text_at("token") != logins[1].text_at("token")

    for at, (method, path) in [("POST", "/logout"), ("DELETE", "/me")] {
      ann = as_user("ann").with_login(logins[at]).with_header("idempotency-key", path)
      expect List.filled_by(2, _ => ann.call(method, path, "").status()) == [204, 401]
    }

    expect not can_log_in("ann")
  })
}
