// What a walk leaves in the notebook, and how streams and trapdoors change its fragments.
import json
import server/scenarios { kill, Reply, start }
import ../samples { backwater, bell_hall, river_cave, whirlpool }
import ../sketch { FragmentReply }
import ./helpers {
  expect_steps_left, known_rides, origins, pair_up, positions, sign_up, small_terms, start_race,
  walk, with_cave_race, with_server,
}

with scenarios

// Each fragment's number, and where the explorer is in it.
fn whereabouts(notebook: Reply) -> List<Text> {
  json.decode<List<FragmentReply>>(notebook.json_at("fragments")).map(fragment => {
    at = fragment.you_are_at else return "{fragment.number}"
    "{fragment.number} at {at.east}, {at.south}"
  })
}

fn has_join(told: Reply) -> Bool { told.body.contains(`"joined_fragments":true`) }

fn expect_sketch(notebook: Reply, fragment: Int, lines: [Text]) {
  expect notebook.json_at("fragments.{fragment}.sketch") == json.encode(lines)
}

test "each has their own notebook, with the journal of their steps" {
  with_server(() => {
    (ann, bo) = (sign_up("ann"), sign_up("bo"))
    expect ann.get("{pair_up(ann, bo, small_terms)}/notebook").text_at("error") == "not_begun"
    duel = start_race(ann, bo)
    told = walk(ann, duel, "nww")

    anns = ann.get("{duel}/notebook")
    expect anns.json_at("journal") == told.json_at("steps")
      and anns.json_at("has_treasure") == "true"
    expect anns.int_at("fragments.size") == 1 and anns.contains("@T")
    bos = bo.get("{duel}/notebook")
    expect bos.int_at("journal.size") == 0 and bos.int_at("fragments.0.squares.size") == 1
    expect sign_up("cy").get("{duel}/notebook").status() == 404
  })
}

test "a pair of trapdoors leaves two fragments, however often it's used, even across a restart" {
  with_cave_race(river_cave, start_on: (2, 3), (host, guest, duel) => {
    var told = walk(guest, duel, "wsn")
    expect known_rides(told, "steps") == [2] and told.json_at("steps.2.joined_fragments") == "false"
    expect told.text_at("steps.2.story")
      == "A trapdoor to the north swings open! You tumble out of another one. You know this ride, and find your place on your map."
    expect whereabouts(guest.get("{duel}/notebook")) == ["1 at -1, 0", "2"]

    expect known_rides(walk(guest, duel, "ew"), "steps") == [1]

    // Only the steps are saved, so this is also how a race from an earlier release is opened.
    if each(true, false) {
      kill()
      start([])
    }

    (notebook, seen) = (guest.get("{duel}/notebook"), host.get("{duel}/watch"))
    for shown in [notebook, seen] {
      expect whereabouts(shown) == ["1", "2 at 0, 0"] and known_rides(shown, "journal") == [2, 4]
      expect_sketch(shown, 0, ["+...+...+", ": O     :", "+...+...+"])
      expect_sketch(shown, 1, ["+...+", ":@O :", "+   +", ":   :", "+...+"])
    }

    expect origins(seen) == [(1, (2, 3)), (2, (4, 1))]
    expect guest.get(duel).int_at("race.steps_taken") == 5
    expect_steps_left(guest, duel, 15)

    told = walk(guest, duel, "snenwne")
    expect known_rides(told, "steps") == [1] and told.text_at("steps.6.onto") == "well"
    expect whereabouts(guest.get("{duel}/notebook")) == ["1", "2", "3 at 0, 0"]
  })
}

test "a stream's square is known from another side, but its other square isn't" {
  with_cave_race(bell_hall, start_on: (2, 1), (host, guest, duel) => {
    told = walk(guest, duel, "snww")
    expect known_rides(told, "steps") == [] and told.json_at("steps.3.joined_fragments") == "true"
    expect known_rides(walk(guest, duel, "wse"), "steps") == [2]
    notebook = guest.get("{duel}/notebook")
    expect whereabouts(notebook) == ["1 at 2, 1"]
    expect_sketch(notebook, 0, [
      "+...+...+...+...+",
      ": T   B         :",
      "+   +   +...+   +",
      ":     > : ? :@  :",
      "+...+...+...+...+",
    ])

    expect known_rides(walk(guest, duel, "nws"), "steps") == []
    expect whereabouts(guest.get("{duel}/notebook")) == ["1", "3 at 0, 0"]

    // The second fragment has been joined to the first, and the third keeps its own origin.
    expect origins(host.get("{duel}/watch")) == [(1, (2, 1)), (3, (4, 2))]
  })
}

// To recognize this ride would show the explorer how their two fragments fit.
test "the same stream square isn't known from a fragment that hasn't been joined" {
  with_cave_race(bell_hall, start_on: (2, 1), (host, guest, duel) => {
    expect known_rides(walk(guest, duel, "esnws"), "steps") == []
    expect whereabouts(guest.get("{duel}/notebook")) == ["1", "2", "3 at 0, 0"]
    expect origins(host.get("{duel}/watch")) == [(1, (2, 1)), (2, (4, 2)), (3, (4, 2))]

    // Back in the first fragment, by way of the bell, the map does show that square.
    expect known_rides(walk(guest, duel, "nwwes"), "steps") == [4]
    expect whereabouts(guest.get("{duel}/notebook")) == ["1", "2 at 0, 0"]
  })
}

test "a known ride can end at the exit, and let the explorer out" {
  with_cave_race(bell_hall, start_on: (2, 1), (_, guest, duel) => {
    expect walk(guest, duel, "eesswwnne").json_at("steps.8.joined_fragments") == "true"
    out = walk(guest, duel, "eessww")
    expect known_rides(out, "steps") == [5] and out.json_at("steps.5.joined_fragments") == "false"
    expect out.text_at("race.outcome") == "escaped"
    expect out.text_at("steps.5.story")
      == "Splash! A stream to the west pulls you west, and you wash up somewhere. You feel the ladder of the exit. You know this ride, and find your place on your map. You climb out with the treasure!"

    revealed = guest.get("{duel}/reveal")
    expect origins(revealed) == [(1, (2, 1))] and known_rides(revealed, "journal") == [14]
  })
}

test "a stream can bring an explorer back to where they stood" {
  with_cave_race(river_cave, start_on: (3, 3), (host, guest, duel) => {
    _ = walk(guest, duel, "nns")
    seen = host.get("{duel}/watch")
    expect positions(seen) == [(3, 2), (3, 2), (3, 3)] and origins(seen) == [(1, (3, 3))]
    expect seen.int_at("shortest") == 7 and seen.int_at("steps_to_go") == 7

    _ = walk(guest, duel, "ww")
    expect origins(host.get("{duel}/watch")) == [(1, (3, 3)), (2, (4, 1))]
  })
}

test "a stream that winds round to where the explorer stood doesn't push them back" {
  with_cave_race(whirlpool, start_on: (1, 2), steps_per_day: 50, (_, guest, duel) => {
    told = walk(guest, duel, "neee")
    splash = "Splash! A stream to the east pulls you south, and you wash up somewhere."
    statue = "You shake hands with a cold statue."
    expect List.filled_by(4, i => told.text_at("steps.{i}.story")) == [
      "You walk north. You squeeze past a giant mushroom.",
      "You walk east. {statue}",
      "{splash} {statue} You've been here before: two pieces of your map fit together.",
      "{splash} {statue} You know this ride, and find your place on your map.",
    ]

    expect List.filled_by(4, i => told.json_at("steps.{i}.joined_fragments"))
      == ["false", "false", "true", "false"]
    expect known_rides(told, "steps") == [3]
    expect whereabouts(guest.get("{duel}/notebook")) == ["1 at 1, -1"]
  })
}

test "wading against a stream leaves one fragment, even across a restart" {
  with_cave_race(bell_hall, start_on: (4, 2), (host, guest, duel) => {
    var told = walk(guest, duel, "wwwww")
    expect whereabouts(guest.get("{duel}/notebook")) == ["1 at 0, 0"]
    expect known_rides(told, "steps") == [1, 2, 3, 4] and not has_join(told)
    story = "Splash! A stream to the west pulls you east, and you wash up where you stood."
    expect told.json_at("steps.0")
      == `{"step":"west","felt":"swept","current":"east","onto":"floor",`
        + `"joined_fragments":false,"known_ride":false,"story":"`
        + story
        + `"}`
    for i in 1..5 {
      expect told.text_at("steps.{i}.story")
        == "{story} You know this ride, and find your place on your map."
    }

    // Only the steps are saved, so this is also how a race from an earlier release is opened.
    if each(true, false) {
      kill()
      start([])
    }

    expect guest.get(duel).int_at("race.steps_taken") == 5
    expect_steps_left(guest, duel, 15)

    told = walk(guest, duel, "nws")
    expect known_rides(told, "steps") == [2]
    expect told.text_at("steps.2.story")
      == "Splash! A stream to the south pulls you east, and you wash up somewhere. You know this ride, and find your place on your map."
    notebook = guest.get("{duel}/notebook")
    expect whereabouts(notebook) == ["1 at 0, 0"]
    expect_sketch(notebook, 0, ["+...+...+", ":       :", "+   +   +", ": >  @  :", "+...+...+"])
    expect origins(host.get("{duel}/watch")) == [(1, (4, 2))]
  })
}

test "being pushed back onto a landmark joins nothing, and uses up no number" {
  with_cave_race(backwater, start_on: (2, 2), (_, guest, duel) => {
    told = walk(guest, duel, "e")
    expect known_rides(told, "steps") == [] and not has_join(told)
    expect told.text_at("steps.0.story")
      == "Splash! A stream to the east pulls you west, and you wash up where you stood. Your head rings a bell."
    _ = walk(guest, duel, "n")
    expect whereabouts(guest.get("{duel}/notebook")) == ["1", "2 at 0, 0"]
  })
}

test "being pushed back onto the treasure doesn't take it again" {
  with_cave_race(whirlpool, start_on: (4, 1), steps_per_day: 50, (_, guest, duel) => {
    told = walk(guest, duel, "ss")
    expect told.text_at("steps.0.story").ends_with("The treasure is yours! Now for the exit.")
    expect told.text_at("steps.1.onto") == "treasure"
    expect told.text_at("steps.1.story")
      == "Splash! A stream to the south pulls you north, and you wash up where you stood. You stub your toe on the treasure chest."
  })
}

test "a stream that flows back onto a trapdoor drops the explorer through it" {
  with_cave_race(backwater, start_on: (2, 1), (host, guest, duel) => {
    expect walk(guest, duel, "e").text_at("steps.0.story")
      == "Splash! A stream to the east pulls you west, and drops you through a trapdoor."
    expect whereabouts(guest.get("{duel}/notebook")) == ["1", "2 at 0, 0"]
    expect origins(host.get("{duel}/watch")) == [(1, (2, 1)), (2, (4, 3))]
  })
}

test "being pushed back never moves the explorer to an old scrap" {
  with_cave_race(bell_hall, start_on: (2, 1), (_, guest, duel) => {
    told = walk(guest, duel, "eeswwnwweesw")
    expect whereabouts(guest.get("{duel}/notebook")) == ["1 at 2, 1"]
    expect known_rides(told, "steps") == [4, 11] and not has_join(told)
  })
}

test "a known ride lands on an old scrap, until the explorer has been pushed back by it" {
  with_cave_race(bell_hall, start_on: (2, 1), (_, guest, duel) => {
    _ = walk(guest, duel, "esnws")
    expect whereabouts(guest.get("{duel}/notebook")) == ["1", "2", "3 at 0, 0"]
    _ = walk(guest, duel, "nww")
    expect whereabouts(guest.get("{duel}/notebook")) == ["1 at 0, 0", "2"]

    if each(true, false) {
      expect known_rides(walk(guest, duel, "es"), "steps") == [1]
      expect whereabouts(guest.get("{duel}/notebook")) == ["1", "2 at 0, 0"]
    } else {
      for letters in ["eesw", "nws"] {
        expect known_rides(walk(guest, duel, letters), "steps") == [letters.size - 1]
        expect whereabouts(guest.get("{duel}/notebook")) == ["1 at 2, 1", "2"]
      }
    }
  })
}
