// The joining code, and the tries that each address has at it.
import tasks
import server/scenarios { anonymous, as_user, day, Reply, start, TestClient, wait }
import ../main
import ./helpers {
  can_log_in, expect_conflict, join_body, login_body, start_race, walk, with_server,
}

with scenarios

const family_code = "lantern-and-string"

fn with_join_code(code: Str, scenario: fn()) {
  scenarios.run(main.main, settings: ["JOIN_CODE={code}"], scenario)
}

// The server is behind a proxy, which tells it each caller's address.
fn with_code_and_addresses(scenario: fn()) {
  scenarios.run(
    main.main,
    settings: ["JOIN_CODE={family_code}", "STET_BEHIND_PROXY=http"],
    scenario,
  )
}

fn at_address(host: Int) -> TestClient {
  anonymous().with_header("x-forwarded-for", "203.0.113.{host}")
}

fn join(name: Str, code: Str?) -> Reply { anonymous().post("/join", join_body(name, code)) }

fn join_from(host: Int, name: Str, code: Str?) -> Reply {
  at_address(host).post("/join", join_body(name, code))
}

fn is_wrong_code(reply: Reply) -> Bool {
  reply.status() == 403 and reply.text_at("error") == "wrong_code"
}

test "with no code set, anyone may join, whatever code they send" {
  with_server(() => {
    expect join("mum", none).status() == 200 and join("kid", "anything").status() == 200
    unreadable = `{"name":"gran","password":"gran password","code":12}`
    expect anonymous().post("/join", unreadable).status() == 200
  })
}

test "joining needs the exact code, and a stranger can't tell which names are taken" {
  with_join_code(family_code, () => {
    refusal = join("mum", none)
    expect is_wrong_code(refusal)
    for code in [
      "Lantern-and-string",
      "lantern-and-strin",
      "lantern-and-strings",
      "",
      " lantern-and-string",
      "lantern-and-string\n",
      "lantern-and-string\u{0}",
      "\u{ff4c}antern-and-string",
    ] {
      expect is_wrong_code(join("mum", code))
    }

    expect not can_log_in("mum")
    for name in ["mum", "kid"] { expect join(name, family_code).status() == 200 }
    expect can_log_in("mum")

    again = join("mum", "Lantern-and-string")
    expect again.status() == 403 and again.body == refusal.body
    wait(6m)  // That was this address's tenth wrong code.
    expect_conflict(join("mum", family_code), "taken")
  })
}

test "a body with no code that can be read is refused like any other" {
  with_join_code(family_code, () => {
    login = `"name":"mum","password":"mum password"`
    for code in ["null", "true", "12", `["lantern-and-string"]`] {
      expect is_wrong_code(anonymous().post("/join", `{"code":` + "{code},{login}}"))
    }

    for body in ["", `{`, `{}`, "[]"] { expect is_wrong_code(anonymous().post("/join", body)) }
    expect is_wrong_code(anonymous().post("/join?code={family_code}", join_body("mum", none)))
    expect not can_log_in("mum")
  })
}

test "the code works in a form, and doesn't excuse a bad password" {
  with_join_code(family_code, () => {
    form = "code={family_code}&name=mum&password="
    expect anonymous().post("/join", "{form}short", :form).text_at("error") == "bad_password"
    expect anonymous().post("/join", "{form}mum+password", :form).status() == 200
  })
}

test "when several join at once, only those with the code get accounts" {
  with_join_code(family_code, () => {
    tries = [("mum", "a-different-code"), ("mum", family_code), ("mum", family_code), ("cy", "")]
    statuses =
      simulate(only: [], () => tasks.map_index(4, i => join(tries[i].0, tries[i].1).status()))
    expect statuses[0] == 403 and statuses[1..3].sorted() == [200, 409] and statuses[3] == 403
    expect can_log_in("mum") and not can_log_in("cy")
  })
}

test "setting or changing the code affects only joining, and neither code is kept" {
  scenarios.run(main.main, autostart: false, () => {
    since = scenarios.checkpoint()
    start(if each(true, false) { ["JOIN_CODE={family_code}"] } else { [] })
    keyed = anonymous().with_header("idempotency-key", "k")
    joined = [keyed.post("/join", join_body("mum", family_code)), join("kid", family_code)]
    (mum, kid) = (as_user("mum").with_login(joined[0]), as_user("kid").with_login(joined[1]))
    duel = start_race(mum, kid)
    _ = walk(kid, duel, "nww")

    new_code = "a-different-code"
    start(["JOIN_CODE={new_code}"])
    expect can_log_in("mum") and can_log_in("kid")
    expect mum.get(duel).int_at("race.rival_steps_taken") == 3
    expect walk(kid, duel, "s").int_at("race.steps_taken") == 4

    replies = [join("gran", family_code), join("gran", new_code), join("gran", new_code)]
    expect is_wrong_code(replies[0]) and replies[1].status() == 200 and replies[2].status() == 409
    for code in [family_code, new_code] {
      expect not joined.any(it => it.contains(code)) and not replies.any(it => it.contains(code))
      expect since.places_reached(code) == [] and not since.output().contains(code)
      expect scenarios.count_writes_containing(code) == 0
    }
  })
}

test "removing the code lets anyone join again, and affects nothing else" {
  scenarios.run(main.main, autostart: false, () => {
    // A variable that's given to `start` would stay set, so the first run is a command.
    first_run = scenarios.start_command("JOIN_CODE={family_code} PORT={scenarios.port}")
    scenarios.wait_for(10s, () => first_run.stdout().contains("ready"))
    expect is_wrong_code(join("gran", none))
    players = ["mum", "kid"].map(name => as_user(name).with_login(join(name, family_code)))
    duel = start_race(players[0], players[1])
    first_run.signal(:term)
    expect first_run.wait_for_exit(1m) == 0

    start([])
    expect can_log_in("mum") and walk(players[1], duel, "n").status() == 200
    expect join("gran", none).status() == 200
  })
}

test "a code of fewer than 12 characters stops the server before it saves anything" {
  scenarios.run(main.main, autostart: false, () => {
    code = each("", "eleven-char", "é".repeat(11))
    ended = scenarios.run_command("JOIN_CODE={code}")
    expect ended.exit_code == 2 and ended.stderr.contains("needs at least 12 characters")
    expect code.is_empty() or not (ended.stdout + ended.stderr).contains(code)
    expect scenarios.count_writes_containing("") == 0
  })
}

test "a code of 12 characters is enough" {
  code = each("twelve-chars", "é".repeat(12), " ten  chars ")
  with_join_code(code, () => {
    expect is_wrong_code(join("mum", none)) and join("mum", code).status() == 200
  })
}

test "after ten wrong codes an address has to wait, and nothing else does" {
  with_code_and_addresses(() => {
    for _ in 0..9 { expect is_wrong_code(join_from(1, "cy", "a guess")) }
    for name in ["mum", "kid", "gran"] { expect join_from(1, name, family_code).status() == 200 }
    expect is_wrong_code(join_from(1, "cy", "a guess"))

    refusals = ["a guess", family_code].map(code => join_from(1, "cy", code))
    for refusal in refusals {
      expect refusal.status() == 429 and refusal.header("retry-after") == "360"
      expect refusal.text_at("error") == "too_many" and refusal.body == refusals[0].body
    }

    expect not can_log_in("cy")
    players = ["mum", "kid"].map(name => {
      at_address(1).with_login(at_address(1).post("/login", login_body(name)))
    })

    expect walk(players[1], start_race(players[0], players[1]), "n").status() == 200
    expect join_from(2, "bo", family_code).status() == 200

    wait(7m)
    expect join_from(1, "cy", family_code).status() == 200
  })
}

test "the right code uses up no try, even with a taken name or a bad password" {
  with_join_code(family_code, () => {
    expect join("mum", family_code).status() == 200
    for _ in 0..9 { expect is_wrong_code(join("cy", "a guess")) }
    expect_conflict(join("mum", family_code), "taken")
    short = anonymous().post("/join", "code={family_code}&name=kid&password=short", :form)
    expect short.status() == 400 and short.text_at("error") == "bad_password"

    expect is_wrong_code(join("cy", "a guess"))
    expect join("cy", "a guess").status() == 429
  })
}

test "of fifty guesses that are sent at once, only ten are tried" {
  with_code_and_addresses(() => {
    statuses =
      simulate(only: [], () => tasks.map_index(50, i => join_from(1, "cy", "guess {i}").status()))
    expect statuses.count(it => it == 403) == 10 and statuses.count(it => it == 429) == 40
  })
}

test "one last try is enough for several right codes at once, but for only one guess" {
  with_code_and_addresses(() => {
    for _ in 0..9 { expect is_wrong_code(join_from(1, "cy", "a guess")) }
    (code, expected) = each((family_code, [200, 200, 200]), ("another guess here", [403, 429, 429]))
    statuses =
      simulate(only: [], () => tasks.map_index(3, i => join_from(1, "member{i}", code).status()))
    expect statuses.sorted() == expected
  })
}

type Host = Int where 1 <= it <= 2
type Repeats = Int where 1 <= it <= 12
type Minutes = Int where 1 <= it <= 90
type Sent = right_code | wrong_code | no_code | unreadable_body
type Happening = joins(Host, Sent, Repeats) | time_passes(Minutes) | date_jumps_ahead
type Happenings = List<Happening> where it.size <= 12

test "an address gets just the tries that it has earned" (happenings: Happenings) {
  with_code_and_addresses(() => {
    // What each address has earned, in minutes. A try costs six, and it can save up for ten.
    var earned = [60, 60], accounts = 0
    for happening in happenings {
      match happening {
        :time_passes(minutes) => {
          wait(1m * minutes)
          for edit it in earned { it = min(it + minutes, 60) }
        }
        :date_jumps_ahead => scenarios.move_clock(day)
        :joins(host, sent, repeats) => for _ in 0..repeats {
          name = "member{accounts}"
          reply = match sent {
            :right_code => join_from(host, name, family_code)
            :wrong_code => join_from(host, name, "a guess")
            :no_code => join_from(host, name, none)
            :unreadable_body => at_address(host).post("/join", `{`)
          }

          if earned[host - 1] < 6 {
            expect reply.status() == 429
          } else if sent is :right_code {
            expect reply.status() == 200
            accounts += 1
          } else {
            expect is_wrong_code(reply)
            earned[host - 1] -= 6
          }
        }
      }
    }
  })
}
