// Deleting an account. joining.tests has how one is made.
import server/scenarios { day, wait }
import ../samples { plain_room }
import ./helpers { accept, pair_up, sign_up, small_terms, start_race, submit, walk, with_server }

with scenarios

test "an old session needs the password to delete the account" {
  with_server(() => {
    ann = sign_up("ann")
    wait(day)
    expect ann.delete("/me").status() == 403
    expect ann.call("DELETE", "/me", `{"password":"ann password"}`).status() == 204
  })
}

test "when deleting an account is answered, it's out of every duel, at any stage" {
  with_server(() => {
    (annika, bo) = (sign_up("annika"), sign_up("bo"))
    races = [(annika, bo), (bo, annika)].map(((host, guest)) => {
      _ = pair_up(host, guest, small_terms)
      for builder in [host, guest] {
        _ = submit(builder, pair_up(host, guest, small_terms), plain_room)
      }

      start_race(host, guest)
    })

    expect bo.get("/duels").body.count("annika") == 8
    expect annika.delete("/me").status() == 204
    at_once = bo.get("/duels")
    expect at_once.int_at("duels.size") == 8 and not at_once.contains("annika")
    expect at_once.body.count("abandoned") == 6

    wait(1h)
    expect bo.get("/duels").body == at_once.body
    for duel in races { expect walk(bo, duel, "n").status() == 200 }
  })
}

test "once an account is deleted, its invitation is dead and its maze begins no race" {
  with_server(() => {
    (ann, bo) = (sign_up("ann"), sign_up("bo"))
    invitation = ann.post("/duels", small_terms).text_at("invitation")
    duel = pair_up(ann, bo, small_terms)
    _ = submit(ann, duel, plain_room)

    expect ann.delete("/me").status() == 204
    if each(true, false) {
      expect accept(bo, invitation).status() == 404
    } else {
      expect submit(bo, duel, plain_room).text_at("status") == "abandoned"
    }
  })
}
