// A step as the explorer is told of it: in fields for a program, and in words for a child.
import json { Json }
import ./expedition { Entry }
import ./grid { Direction, opposite }
import ./notebook { Ground }

pub type Happening = bumped | walked | swept | fell

// `current` is the way that a stream flowed where the explorer stepped in, and `onto` is where they
// ended up, unless they bumped into a wall.
pub data StepReply is Json {
  step: Direction,
  felt: Happening,
  current: Direction?,
  onto: Text?,
  joined_fragments: Bool,
  known_ride: Bool,
  story: Text,
}

pub fn ground_name(ground: Ground) -> Text {
  match ground {
    :floor => "floor"
    :landmark(landmark) => landmark.name
    :stream(_) => "stream"
    :trapdoor => "trapdoor"
  }
}

pub fn step_reply(entry: Entry) -> StepReply {
  (felt, current, onto): (Happening, Direction?, Text?) = match entry.feeling {
    :bumped => (:bumped, none, none)
    :walked(ground) => (:walked, none, ground_name(ground))
    :carried(:stream(flow), landed) => (:swept, flow, ground_name(landed))
    :carried(_, landed) => (:fell, none, ground_name(landed))
    :pushed_back(landed) => (:swept, opposite(entry.direction), ground_name(landed))
  }

  StepReply {
    step: entry.direction,
    felt,
    current,
    onto,
    joined_fragments: entry.insight == :joined_fragments,
    known_ride: entry.insight == :known_ride,
    story: tell(entry),
  }
}

fn tell(entry: Entry) -> Text {
  way = entry.direction
  var story = match entry.feeling {
    :bumped => "You bump into a wall to the {way}."
    :walked(ground) => "You walk {way}.{describe(ground)}"
    :carried(:stream(flow), :trapdoor) =>
      "Splash! A stream to the {way} pulls you {flow}, and drops you through a trapdoor."
    :carried(:stream(flow), landed) =>
      "Splash! A stream to the {way} pulls you {flow}, and you wash up somewhere.{describe(landed)}"
    :carried(_, _) => "A trapdoor to the {way} swings open! You tumble out of another one."
    :pushed_back(landed) =>
      "Splash! A stream to the {way} pulls you {opposite(way)}, and you wash up where you stood."
        + describe(landed)
  }

  match entry.insight {
    some(:joined_fragments) =>
      story.add(" You've been here before: two pieces of your map fit together.")
    some(:known_ride) => story.add(" You know this ride, and find your place on your map.")
    none => {}
  }

  match entry.milestone {
    some(:took_treasure) => story.add(" The treasure is yours! Now for the exit.")
    some(:escaped) => story.add(" You climb out with the treasure!")
    none => {}
  }

  story
}

fn describe(ground: Ground) -> Str {
  :landmark(landmark) = ground else return ""
  match landmark {
    :treasure => " You stub your toe on the treasure chest."
    :exit => " You feel the ladder of the exit."
    :bell => " Your head rings a bell."
    :mushroom => " You squeeze past a giant mushroom."
    :statue => " You shake hands with a cold statue."
    :well => " You hear the drip of a well."
  }
}
