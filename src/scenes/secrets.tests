// What a player or a stranger can't find out. The proofs of this are in src/secrecy/.
import server/scenarios { anonymous }
import server/two_worlds
import ../lookalikes
import ../samples { plain_room }
import ./helpers {
  duel_requests, give, give_up, known_rides, pair_up, sign_up, small_terms, start_race, submit,
  walk, with_first_starts, with_server,
}

with scenarios

// The plain room, with one wall added.
const walled_room: List<Text> = [
  "+---+---+---+",
  "| T |       |",
  "+   +   +   +",
  "|         X |",
  "+---+---+---+",
]

// The two mazes differ only in the wall between the first two columns, and Bo only walks south.
test "Bo can't tell which maze Ann has built, except by walking into the difference" {
  two_worlds.run(
    with_server,
    worlds => {
      (ann, bo) = (sign_up("ann"), sign_up("bo"))
      duel = pair_up(ann, bo, small_terms)
      _ = worlds.secretly_either(
        owner: ann,
        outsiders: [bo, anonymous()],
        () => submit(ann, duel, plain_room),
        () => submit(ann, duel, walled_room),
      )

      _ = submit(bo, duel, plain_room)
      _ = walk(bo, duel, "ss")
    },
    except: ["POST /duels/:id/steps", "POST /duels/:id/give-up"],
  )
}

// Other steps would tell these mazes apart, so the scene has all that Bo takes.
test "Bo can't tell where he is, or anything else that he hasn't felt" {
  set_time_limit(5m)
  secret = each(lookalikes.Secret.all)
  two_worlds.run(
    with_first_starts,
    worlds => {
      (ann, bo) = (sign_up("ann"), sign_up("bo"))
      duel = pair_up(ann, bo, lookalikes.terms)
      _ = worlds.secretly_either(
        owner: ann,
        outsiders: [bo],
        () => submit(ann, duel, lookalikes.original()),
        () => submit(ann, duel, lookalikes.with_other(secret)),
      )

      _ = submit(bo, duel, lookalikes.original())
      told = walk(bo, duel, lookalikes.steps)
      expect List.filled_by(9, i => told.text_at("steps.{i}.felt")).join(" ")
        == "bumped swept swept fell walked fell walked swept walked"
      expect told.text_at("steps.2.story").contains("where you stood")
      expect told.json_at("steps.8.joined_fragments") == "true"
      expect known_rides(told, "steps") == [5]
      expect walk(bo, duel, "nn").text_at("error") == "too_many_steps"
      expect submit(bo, duel, lookalikes.original()).text_at("error") == "already_begun"
      expect give(bo, duel, 1).status() == 200
    },
    except: ["POST /duels/:id/steps", "POST /duels/:id/give-up"],
  )
}

// `two_worlds` can't leave out a route that reads, so this compares two duels.
test "only by watching can Ann tell where Bo has gone, or that he has the treasure" {
  with_first_starts(() => {
    (ann, bo) = (sign_up("ann"), sign_up("bo"))
    told = ["ww", "se"].map(letters => {
      duel = start_race(ann, bo)
      day_ends = walk(bo, duel, letters).text_at("race.next_day_at")
      var replies: List<Text> = [ann.get("/duels").json_at("duels.0")]
      for request in duel_requests() {
        if request.route == "/duels/:id/watch" { continue }
        replies.push(request.call(ann, duel).send().body)
      }

      replies.map(it => it.replace(duel.trim_prefix("/duels/"), "").replace(day_ends, ""))
    })

    expect told[0] == told[1]
  })
}

// The outsiders are handed every text in the scene, and an invitation is meant to work for them.
test "nobody else can tell that Ann has a duel, without its invitation" {
  two_worlds.run(
    with_server,
    worlds => {
      (ann, bo) = (sign_up("ann"), sign_up("bo"))
      started = worlds.secretly(
        owner: ann,
        outsiders: [bo, anonymous()],
        () => ann.post("/duels", small_terms),
      )
      duel = "/duels/{started.text_at("id")}"
      _ = submit(bo, duel, plain_room)
      _ = walk(bo, duel, "n")
      _ = give(bo, duel, 1)
      _ = give_up(bo, duel)
    },
    except: ["POST /invitations/accept"],
  )
}

test "to a stranger, or a player who has left, a duel is like one that doesn't exist" {
  with_server(() => {
    routes = scenarios.served_routes().filter(it => it.1.starts_with("/duels/:id"))
    expect Set.of(routes) == Set.of(duel_requests().map(it => (it.method, it.route)))

    (ann, bo, cy) = (sign_up("ann"), sign_up("bo"), sign_up("cy"))
    (building, racing, left) =
      (pair_up(ann, bo, small_terms), start_race(ann, bo), start_race(cy, bo))
    expect cy.delete(left).status() == 204
    for request in duel_requests() {
      missing = request.call(cy, "/duels/0").send()
      for duel in [building, racing, left] {
        refusal = request.call(cy, duel).send()
        expect refusal.status() == 404 and refusal.body == missing.body
      }
    }
  })
}
