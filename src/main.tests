// These tests run the real server on a simulated network, disk and clock.
import server/access_test { Customer }
import server/request_search
import server/scenarios { TestClient, anonymous, as_user, day, kill, start, wait }
import server/two_worlds

fn with_server(scenario: fn()) { scenarios.run(main, scenario) }

fn sign_up(name: Str) -> TestClient {
  as_user(name).with_login(anonymous().post("/join", "name={name}&password={name}+password", :form))
}

fn log_in(name: Str) -> TestClient {
  as_user(name)
    .with_login(anonymous().post("/login", "name={name}&password={name}+password", :form))
}

test "a duel is started once for each idempotency key, even across a crash" with scenarios {
  with_server(() => {
    ann = sign_up("ann").with_header("idempotency-key", "k")
    first = ann.post("/duels", `{"width":3}`)
    expect first.status() == 201
    expect first.json_at("terms") == `{"width":3,"height":4,"steps_per_day":5}`

    kill()
    start([])
    expect ann.post("/duels", `{"width":3}`).text_at("id") == first.text_at("id")
  })
}

test "terms that are out of range are refused" with scenarios {
  with_server(() => {
    ann = sign_up("ann")
    for terms in [`{"width":1}`, `{"height":9}`, `{"steps_per_day":0}`, `{"steps_per_day":51}`] {
      expect ann.post("/duels", terms).status() == 400
    }
  })
}

test "a member's duels are listed in pages, newest first, and hidden from others" with scenarios {
  with_server(() => {
    (ann, bo) = (sign_up("ann"), sign_up("bo"))
    ids = List.filled_by(3, _ => ann.post("/duels", `{}`).text_at("id"))
    page = ann.get("/duels?limit=2")
    expect page.int_at("duels.size") == 2 and page.text_at("duels.0.id") == ids[2]
    expect ann.get("/duels?from={page.text_at("next")}").text_at("duels.0.id") == ids[0]
    expect ann.get("/duels/{ids[0]}").status() == 200

    expect bo.get("/duels").int_at("duels.size") == 0
    expect bo.get("/duels/{ids[0]}").status() == 404
    expect anonymous().get("/duels/{ids[0]}").status() == 401
  })
}

test "nobody else can tell that Ann has a duel" with scenarios {
  two_worlds.run(with_server, worlds => {
    (ann, bo) = (sign_up("ann"), sign_up("bo"))
    _ = worlds.secretly(owner: ann, outsiders: [bo, anonymous()], () => ann.post("/duels", `{}`))
  })
}

// Creates one family. The tests that use it find each route by themselves.
fn set_up_customer(name: Str) -> Customer {
  (parent, spare) = (sign_up(name), log_in(name))
  _ = parent.post("/duels", `{}`)
  Customer { people: [parent], leavers: [(spare, spare.new_request("POST", "/logout", ""))] }
}

test "each route keeps families apart" with scenarios {
  set_time_limit(5m)
  access_test.run(with_server, set_up_customer)
}

// This sends thousands of generated requests, and fails if one breaks a rule in state.stet, causes
// a panic or gets a 500.
test "no sequence of requests breaks a rule" (seed: request_search.Seed) with scenarios {
  request_search.run(with_server, seed, set_up_customer)
}

test "an old session needs the password to delete the account" with scenarios {
  with_server(() => {
    ann = sign_up("ann")
    wait(day)
    expect ann.delete("/me").status() == 403
    expect ann.call("DELETE", "/me", `{"password":"ann password"}`).status() == 204
  })
}
