// How a race ends: giving up, who has won, and when that's settled.
part of race

// `escaped` means that the rival has the rest of today in which to draw. `gave_up` turns into
// `lost` if the rival gets out.
pub type Outcome = exploring | escaped | won | drawn | lost | gave_up

fn outcome(own: Explorer, rival: Explorer, today: Day) -> Outcome {
  match (own.escaped_on, rival.escaped_on) {
    (some(own_day), some(rival_day)) => if own_day < rival_day {
      :won
    } else if own_day == rival_day {
      :drawn
    } else {
      :lost
    }
    (some(own_day), none) => if own_day < today or rival.gave_up { :won } else { :escaped }
    (none, some(rival_day)) => if rival_day < today or own.gave_up { :lost } else { :exploring }
    (none, none) => if own.gave_up { :gave_up } else { :exploring }
  }
}

// This goes by the recorded day. The clock can go back, and can be ahead of a step that's still
// being saved, so a win that rested on it could turn into a draw.
fn Race.outcome(self, side: Side) -> Outcome {
  outcome(@explorers.of(side), @explorers.of(side.rival()), @latest_day)
}

// Ends this player's walk for good.
pub fn Race.give_up(edit self, side: Side) {
  spec before = (old @explorers).of(side)
  claim @follows(old self, side)
  claim succeeds == (before.escaped_on is none and not before.gave_up)
  claim if fails { identical(self, old self) }
  claim if succeeds {
    identical(@explorers.of(side), Explorer { ..before, gave_up: true })
  }

  claim identical(@explorers.of(side.rival()), (old @explorers).of(side.rival()))

  @explorers.of(side).check_is_exploring()
  @explorers.of(side).gave_up = true
}

// When the rival's chance to draw ends, if one player is out and hasn't won yet.
pub fn Race.settles_at(self) -> Moment? {
  is_pending = Side.all.any(side => @outcome(side) is :escaped)
  if is_pending { @end_of(@latest_day) } else { none }
}

// Records today, which turns an escape on an earlier day into a win.
pub fn Race.settle(edit self, now: Moment) {
  claim identical(self, Race { ..old self, latest_day: (old self).day_at(now) })

  // This leaves out `due` itself, which is clamped if it would be after the last Moment.
  claim if (old self).settles_at() is some(due) and now != due {
    (@settles_at() is none) == (now > due)
  }

  @latest_day = @day_at(now)
}

// The two players are told the same story, and the one who gets out first wins.
pub proof fn standings_are_fair(race: Race, side: Side, now: Moment) {
  spec own = race.explorers.of(side)
  spec rival = race.explorers.of(side.rival())
  spec told = race.standing(side, now).outcome
  claim (told is :won) == (race.standing(side.rival(), now).outcome is :lost)
  claim (told is :won)
    == (own.escaped_on is some(day)
      and (rival.gave_up or day < (rival.escaped_on else race.latest_day)))
  claim (told is :drawn) == (own.escaped_on is not none and own.escaped_on == rival.escaped_on)
  claim (told is :gave_up) == (own.gave_up and rival.escaped_on is none)

  // Whoever is waiting for their result has a time at which they'll get it.
  claim if told is :escaped {
    own.escaped_on is some(day) and race.settles_at() == race.began + 24h * day
  }

  // Nobody wins or draws without bringing out the treasure, or loses to a rival who hasn't.
  claim if told is :won | :drawn | :escaped { own.progress(own.steps).has_escaped }
  claim if told is :lost { rival.progress(rival.steps).has_escaped }
}

// A result that has been told is never taken back, whatever the clock says then or later.
// `State.rules` lets a saved race be replaced only by one that follows it.
pub proof fn results_are_final(
  earlier: Race,
  later: Race,
  actor: Side,
  side: Side,
  then: Moment,
  now: Moment,
) {
  require later.follows(earlier, actor)

  spec told = earlier.standing(side, then).outcome
  claim if told is :won | :drawn | :lost { later.standing(side, now).outcome == told }
}
