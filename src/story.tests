import ./expedition { Expedition }
import ./grid { Spot }
import ./samples { explore, explore_cave, layout_of, open_room, steps_of }

fn replies(walked: Expedition) -> List<StepReply> { walked.journal.map(entry => step_reply(entry)) }

test "a walk is told as a story" {
  expect replies(explore_cave("wnesww")).map(it => it.story) == [
    "You bump into a wall to the west.",
    "You walk north. You stub your toe on the treasure chest. The treasure is yours! Now for the exit.",
    "Splash! A stream to the east pulls you east, and you wash up somewhere. You hear the drip of a well.",
    "You walk south.",
    "You walk west.",
    "A trapdoor to the west swings open! You tumble out of another one.",
  ]
}

test "the treasure is taken once, and a join and an escape are announced" {
  room = layout_of(open_room(["T>1", "1.X"]))
  told = replies(explore(room, Spot { column: 0, row: 1 }, steps_of("nens")))
  expect json.encode(told[1])
    .starts_with(`{"step":"east","felt":"swept","current":"east","onto":"trapdoor",`)
  expect told[1].story.ends_with("pulls you east, and drops you through a trapdoor.")
  expect told[2].story.ends_with(
    "chest. You've been here before: two pieces of your map fit together."
  )
  expect told[3].felt == :fell
  expect replies(explore_cave("nese"))[3].story
    == "You walk east. You feel the ladder of the exit. You climb out with the treasure!"
}
