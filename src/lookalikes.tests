// Mazes that all feel the same to an explorer who starts on the first floor square and takes one
// walk. Each hides something different from the original.
import ./samples { open_room }

pub const terms = `{"width":5,"height":4,"steps_per_day":10}`

// It bumps, rides a stream to the well, and is pushed back onto the well. Those two rides begin on
// the same square in some mazes, and not in others. Then it falls through a trapdoor, finds the
// bell, falls back by a known ride, returns to the well, rides another stream into a trapdoor, and
// finds the bell again, which joins two fragments.
pub const steps = "neweewwsn"

pub fn original() -> List<Text> { open_room([".>W1.", "..v..", "1B2.T", ".2..X"]) }

pub type Secret = trapdoor_numbers | trapdoor_links | ride_length | ride_bends | goals | position

pub fn with_other(secret: Secret) -> List<Text> {
  match secret {
    :trapdoor_numbers => open_room([".>W7.", "..v..", "7B1.T", ".1..X"])
    :trapdoor_links => open_room([".>W1.", "1Bv..", ".22.T", "....X"])
    :ride_length => open_room([".>>W1", "...v.", "1B.vT", ".2.2X"])
    :ride_bends => open_room([".>v..", ".>W1.", "1Bv.T", ".2>2X"])
    :goals => open_room([".>W1X", ".Tv..", "1B2.3", "M2.3."])
    :position => [
      "+---+---+---+---+---+",
      "| v   <   <   <   < |",
      "+   +---+---+---+---+",
      "| T       >   W   1 |",
      "+   +   +   +   +   +",
      "| 1   B |     v     |",
      "+   +   +   +   +   +",
      "|     2       2   X |",
      "+---+---+---+---+---+",
    ]
  }
}
