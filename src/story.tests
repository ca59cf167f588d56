import ./expedition { Expedition }
import ./grid { Spot }
import ./samples { layout_of, open_room, river_cave, steps_of }

fn replies(lines: [Text], start: Spot, letters: Str) -> List<StepReply> {
  var expedition = Expedition(layout_of(lines), start)
  for direction in steps_of(letters) { expedition.step(direction) }
  expedition.journal.map(entry => step_reply(entry))
}

test "a walk is told as a story" {
  expect replies(river_cave, Spot { column: 0, row: 1 }, "wnesww").map(it => it.story) == [
    "You bump into a wall to the west.",
    "You walk north. You stub your toe on the treasure chest. The treasure is yours! Now for the exit.",
    "Splash! A stream to the east pulls you east, and you wash up somewhere. You hear the drip of a well.",
    "You walk south.",
    "You walk west.",
    "A trapdoor to the west swings open! You tumble out of another one.",
  ]
}

test "the treasure is taken once, and a join and an escape are announced" {
  told = replies(open_room(["T>1", "1.X"]), Spot { column: 0, row: 1 }, "nens")
  expect json.encode(told[1])
    .starts_with(`{"step":"east","felt":"swept","current":"east","onto":"trapdoor",`)
  expect told[1].story.ends_with("pulls you east, and drops you through a trapdoor.")
  expect told[2].story.ends_with(
    "chest. You've been here before: two pieces of your map fit together."
  )
  expect told[3].felt == :fell
  expect replies(river_cave, Spot { column: 0, row: 1 }, "nese")[3].story
    == "You walk east. You feel the ladder of the exit. You climb out with the treasure!"
}
