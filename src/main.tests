// These tests run the real server on a simulated network, disk and clock.
import json
import tasks
import server/access_test { Customer }
import server/request_search
import server/scenarios { Reply, TestClient, anonymous, as_user, day, kill, start, wait }
import server/two_worlds
import ./samples { open_room }

fn with_server(scenario: fn()) { scenarios.run(main, scenario) }

fn sign_up(name: Str) -> TestClient {
  as_user(name).with_login(anonymous().post("/join", "name={name}&password={name}+password", :form))
}

fn log_in(name: Str) -> TestClient {
  as_user(name)
    .with_login(anonymous().post("/login", "name={name}&password={name}+password", :form))
}

fn accept(guest: TestClient, invitation: Str) -> Reply {
  guest.post("/invitations/accept", json.object().put("invitation", invitation).finish())
}

// Returns the path of a new duel between these two.
fn pair_up(host: TestClient, guest: TestClient, terms: Str) -> Text {
  invitation = host.post("/duels", terms).text_at("invitation")
  "/duels/{accept(guest, invitation).text_at("id")}"
}

fn submit(player: TestClient, duel: Str, lines: [Text]) -> Reply {
  player.put("{duel}/maze", json.object().put("drawing", lines).finish())
}

const small_terms = `{"width":3,"height":2}`

test "a duel is started once for each idempotency key, even across a crash" with scenarios {
  with_server(() => {
    ann = sign_up("ann").with_header("idempotency-key", "k")
    first = ann.post("/duels", `{"width":3}`)
    expect first.status() == 201
    expect first.json_at("terms") == `{"width":3,"height":4,"steps_per_day":5}`

    kill()
    start([])
    expect ann.post("/duels", `{"width":3}`).text_at("id") == first.text_at("id")
  })
}

test "terms that are out of range are refused" with scenarios {
  with_server(() => {
    ann = sign_up("ann")
    for terms in [`{"width":1}`, `{"height":9}`, `{"steps_per_day":0}`, `{"steps_per_day":51}`] {
      expect ann.post("/duels", terms).status() == 400
    }
  })
}

test "a member's duels are listed in pages, newest first, and hidden from others" with scenarios {
  with_server(() => {
    (ann, bo) = (sign_up("ann"), sign_up("bo"))
    ids = List.filled_by(3, _ => ann.post("/duels", `{}`).text_at("id"))
    page = ann.get("/duels?limit=2")
    expect page.int_at("duels.size") == 2 and page.text_at("duels.0.id") == ids[2]
    expect ann.get("/duels?from={page.text_at("next")}").text_at("duels.0.id") == ids[0]
    expect ann.get("/duels/{ids[0]}").status() == 200

    expect bo.get("/duels").int_at("duels.size") == 0
    expect bo.get("/duels/{ids[0]}").status() == 404
    expect anonymous().get("/duels/{ids[0]}").status() == 401
  })
}

test "an invitation seats one guest, who isn't the host" with scenarios {
  with_server(() => {
    (ann, bo, cy) = (sign_up("ann"), sign_up("bo"), sign_up("cy"))
    started = ann.post("/duels", `{}`)
    invitation = started.text_at("invitation")
    expect accept(ann, invitation).text_at("error") == "own_duel"
    for guess in ["", "0", "0".repeat(60_000)] { expect accept(bo, guess).status() == 404 }
    expect accept(bo, invitation).text_at("rival") == "ann"
    expect accept(cy, invitation).status() == 404

    seen = ann.get("/duels/{started.text_at("id")}")
    expect seen.text_at("rival") == "bo" and not seen.contains(invitation)
  })
}

test "when two accept an invitation at once, only one is seated" with scenarios {
  with_server(() => {
    guests = [sign_up("bo"), sign_up("cy")]
    invitation = sign_up("ann").post("/duels", `{}`).text_at("invitation")
    statuses =
      simulate(only: [], () => tasks.map_index(2, i => accept(guests[i], invitation).status()))
    expect statuses.has(200) and statuses.has(404)
  })
}

test "a maze is checked, and can be redrawn" with scenarios {
  with_server(() => {
    (ann, bo) = (sign_up("ann"), sign_up("bo"))
    duel = pair_up(ann, bo, small_terms)
    expect submit(ann, duel, ["+"]).text_at("error") == "wrong_size"
    expect submit(ann, duel, open_room("T   ?    ", "        X")).text_at("error") == "bad_drawing"
    unfair = submit(ann, duel, open_room("T   >    ", "    >   X"))
    expect unfair.status() == 400 and unfair.text_at("error") == "unreachable"
    expect ann.get(duel).text_at("status") == "waiting_for_your_maze"

    for top in ["T        ", "    T   W"] {
      lines = open_room(top, "        X")
      expect submit(ann, duel, lines).text_at("status") == "waiting_for_rival"
      expect ann.get(duel).json_at("your_maze") == json.encode(lines)
    }

    expect submit(sign_up("cy"), duel, ["+"]).status() == 404
  })
}

test "Bo can't tell which maze Ann has built" with scenarios {
  two_worlds.run(with_server, worlds => {
    (ann, bo) = (sign_up("ann"), sign_up("bo"))
    duel = pair_up(ann, bo, small_terms)
    _ = worlds.secretly_either(
      owner: ann,
      outsiders: [bo, anonymous()],
      () => submit(ann, duel, open_room("T        ", "        X")),
      () => submit(ann, duel, open_room("1   >   X", "T   W   1")),
    )
  })
}

// The outsiders are handed every text in the scene, and an invitation is meant to work for them.
test "nobody else can tell that Ann has a duel, without its invitation" with scenarios {
  two_worlds.run(
    with_server,
    worlds => {
      (ann, bo) = (sign_up("ann"), sign_up("bo"))
      _ = worlds.secretly(owner: ann, outsiders: [bo, anonymous()], () => ann.post("/duels", `{}`))
    },
    except: ["POST /invitations/accept"],
  )
}

// Creates one family. The tests that use it find each route by themselves.
fn set_up_customer(name: Str) -> Customer {
  (parent, child, spare) = (sign_up(name), sign_up("little{name}"), log_in(name))
  duel = pair_up(parent, child, small_terms)
  _ = submit(parent, duel, open_room("1   >   X", "T   W   1"))
  Customer { people: [parent, child], leavers: [(spare, spare.new_request("POST", "/logout", ""))] }
}

test "each route keeps families apart" with scenarios {
  set_time_limit(5m)

  // An invitation is meant to work for whoever is given it.
  access_test.run(with_server, set_up_customer, [
    :shared_input("POST /invitations/accept", "invitation"),
  ])
}

// This sends thousands of generated requests, and fails if one breaks a rule in state.stet, causes
// a panic or gets a 500.
test "no sequence of requests breaks a rule" (seed: request_search.Seed) with scenarios {
  request_search.run(with_server, seed, set_up_customer)
}

test "an old session needs the password to delete the account" with scenarios {
  with_server(() => {
    ann = sign_up("ann")
    wait(day)
    expect ann.delete("/me").status() == 403
    expect ann.call("DELETE", "/me", `{"password":"ann password"}`).status() == 204
  })
}
