// The ration of steps: how many a player has, taking them, and giving more.
part of race

pub type Gift = Int where 1 <= it <= 50

// Steps that weren't used on earlier days are still there.
fn Explorer.unused_allowance(self, today: Day) -> Int {
  today * @steps_per_day + @gifted_steps - @steps.size
}

// How many steps they could take now.
fn Explorer.steps_left(self, today: Day) -> Int {
  if @is_done() { return 0 }
  min(@unused_allowance(today), max_steps - @steps.size)
}

// Takes these steps, or none if there aren't enough left. Any that follow an escape are dropped.
pub fn Race.walk(edit self, side: Side, steps: [Direction], now: Moment) -> List<Entry> {
  claim @follows(old self, side)
  claim if fails { identical(self, old self) }
  claim identical(@explorers.of(side.rival()), (old @explorers).of(side.rival()))
  claim if succeeds { @latest_day == (old self).day_at(now) }
  claim @explorers.of(side).gifted_steps == (old @explorers).of(side).gifted_steps
  claim succeeds == may_take((old @explorers).of(side), steps.size, (old self).day_at(now))
  claim if fails refusal {
    (old @explorers).of(side).check_may_take(steps.size, (old self).day_at(now)) fails reason
      and identical(refusal, reason)
  }

  claim if succeeds { @is_after_walk(old self, side, steps, result) }

  // A player can take as many steps as they're told, in one list or several, and never one more.
  spec told = (old self).standing(side, now).steps_left
  claim told >= 0 and if not steps.is_empty() { succeeds == (steps.size <= told) }
  claim if succeeds {
    @standing(side, now).steps_left
      == if @explorers.of(side).escaped_on is none { told - steps.size } else { 0 }
  }

  today = @day_at(now)
  var explorer = copy @explorers.of(side)
  explorer.check_may_take(steps.size, today)

  var expedition = explorer.replay(), taken = 0
  while taken < steps.size and not expedition.has_escaped {
    invariant 0 <= taken <= steps.size and taken <= expedition.journal.size
    invariant identical(explorer.expedition(explorer.steps + steps[..taken]), some(expedition))
    invariant every count in 0..taken {
      not explorer.progress(explorer.steps + steps[..count]).has_escaped
    }

    expedition.step(steps[taken])
    taken += 1
  }

  explorer.steps.extend(steps[..taken])
  if expedition.has_escaped { explorer.escaped_on = today }
  @latest_day = today
  @explorers.of(side) = explorer
  copy expedition.journal.last_items(taken)
}

// The rule that `check_may_take` is proved to follow, so it shares no helper or constant with that.
spec fn may_take(explorer: Explorer, count: Int, today: Day) -> Bool {
  allowance = today * explorer.steps_per_day + explorer.gifted_steps
  explorer.escaped_on is none
    and not explorer.gave_up
    and explorer.steps.size + count <= min(allowance, 5_000)
}

// The player has only taken steps, and `entries` are the lines that those added to their journal.
pub spec fn Race.is_after_walk(
  self,
  before: Race,
  side: Side,
  steps: [Direction],
  entries: [Entry],
) -> Bool {
  (own, own_before) = (@explorers.of(side), before.explorers.of(side))
  identical(own, Explorer { ..own_before, steps: own.steps, escaped_on: own.escaped_on })
    and has_taken(own, own_before, steps, entries.size)
    and own.expedition(own.steps) is some(walked)
    and entries == walked.journal.last_items(entries.size)
}

// The explorer has taken this many of the steps: those up to their escape, or else all of them.
spec fn has_taken(explorer: Explorer, before: Explorer, steps: [Direction], taken: Int) -> Bool {
  0 <= taken <= steps.size
    and explorer.steps == before.steps + steps[..taken]
    and (taken == steps.size or explorer.escaped_on is not none)
    and every count in 0..taken {
      not before.progress(before.steps + steps[..count]).has_escaped
    }
}

fn Explorer.check_may_take(self, count: Size, today: Day) {
  @check_is_exploring()
  if count > @unused_allowance(today) {
    left = @steps_left(today)
    fail error.conflict("That's too many steps: you have {left} left.", code: "too_many_steps")
  }

  if @steps.size + count > max_steps {
    fail error.conflict("A journal has room for {max_steps} steps.", code: "journal_full")
  }
}

// Gives extra steps to the giver's rival. They cost the giver nothing.
pub fn Race.give(edit self, giver: Side, gift: Gift) {
  claim @follows(old self, giver)
  claim identical(@explorers.of(giver), (old @explorers).of(giver))
  claim @explorers.of(giver.rival()).gifted_steps
    == (old @explorers).of(giver.rival()).gifted_steps + if succeeds { gift } else { 0 }

  var rival = copy @explorers.of(giver.rival())
  if rival.escaped_on is not none {
    fail error.conflict("Your rival is already out.", code: "escaped")
  }

  if rival.gave_up {
    fail error.conflict("Your rival has given up.", code: "gave_up")
  }

  rival.gifted_steps = GiftedSteps.of(rival.gifted_steps + gift)
    else fail error.conflict("Gifts can add up to {max_steps} steps.", code: "too_many_gifts")

  @explorers.of(giver.rival()) = rival
}

// Neither waiting nor anything that the rival does takes away steps that a player was told of.
pub proof fn told_steps_are_kept(
  earlier: Race,
  later: Race,
  side: Side,
  then: Moment,
  now: Moment,
) {
  require later.follows(earlier, side.rival()) and then <= now
  claim later.standing(side, now).steps_left >= earlier.standing(side, then).steps_left
}
