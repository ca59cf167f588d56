// Proves that until a player is out or has given up, they learn nothing of their rival's maze, or
// where they are in it, except by walking. Each proof asks the same thing of two duels that differ
// in any of their secrets, and compares the answers, including refusals. Nothing runs this code.
//
// A new method of Duel that answers a player needs a proof here.
part of duel

// The two agree on all that this player may know without walking.
spec fn Duel.looks_like(self, other: Duel, side: Side) -> Bool {
  stages_match = match (@stage, other.stage) {
    (:building(a), :building(b)) => identical(a.of(side), b.of(side))
      and (a.of(side.rival()) is none) == (b.of(side.rival()) is none)
    (:racing(a), :racing(b)) => a.looks_like(b, side)
    else => false
  }

  @terms == other.terms
    and @seats == other.seats
    and @invitation == other.invitation
    and stages_match
}

// All that this player has felt in this duel, they would have felt in the other.
spec fn Duel.feels_like(self, other: Duel, side: Side) -> Bool {
  if @stage is :racing(a) and other.stage is :racing(b) { a.feels_like(b, side) } else { true }
}

type Told<T> = replied(T) | refused(error.Error)

fn told<T>(ask: fn() -> T fails error.Error) -> Told<T> {
  :replied(ask() catch refusal { return :refused(refusal) })
}

pub proof fn view_keeps_secrets(a: Duel, b: Duel, side: Side, now: Moment) {
  claim if a.looks_like(b, side) { identical(a.view(side, now), b.view(side, now)) }
}

pub fn findings_keep_secrets(a: Duel, b: Duel, side: Side) -> ProofOnly<Bool> fails nothing {
  claim result

  (by_a, by_b) = (told(() => a.findings(side)), told(() => b.findings(side)))
  spec are_alike = a.looks_like(b, side) and a.feels_like(b, side)
  proof if are_alike and a.stage is :racing(race_a) and b.stage is :racing(race_b) {
    findings_are_alike(race_a, race_b, side)
  }

  proof_only(if are_alike { identical(by_a, by_b) })
}

// Watching tells a player of their rival's walk, and of nothing else.
pub fn watching_keeps_secrets(a: Duel, b: Duel, side: Side) -> ProofOnly<Bool> fails nothing {
  claim result

  (by_a, by_b) = (told(() => a.watch(side)), told(() => b.watch(side)))
  spec rivals_match = if a.stage is :racing(race_a) and b.stage is :racing(race_b) {
    race_a.has_same_rival_walk(race_b, side)
  } else {
    true
  }

  proof_only(if a.looks_like(b, side) and rivals_match { identical(by_a, by_b) })
}

pub fn reveal_keeps_secrets(a: Duel, b: Duel, side: Side) -> ProofOnly<Bool> fails nothing {
  claim result

  (by_a, by_b) = (told(() => a.reveal_to(side)), told(() => b.reveal_to(side)))
  spec has_ended = a.stage is :racing(race) and race.has_ended_walk(side)
  proof_only(
    if a.looks_like(b, side) and not has_ended { by_a is :refused(_) and identical(by_a, by_b) }
  )
}

// In this proof and the rest, the duels still look alike afterward, so their views match too.
pub fn walk_keeps_secrets(
  edit a: Duel,
  edit b: Duel,
  side: Side,
  steps: [Direction],
  now: Moment,
) -> ProofOnly<Bool> fails nothing {
  claim result

  (by_a, by_b) = (told(() => a.walk(side, steps, now)), told(() => b.walk(side, steps, now)))
  spec are_alike = (old a).looks_like(old b, side) and a.feels_like(b, side)
  proof if are_alike
      and (old a).stage is :racing(a_before)
      and a.stage is :racing(a_after)
      and by_a is :replied(a_told)
      and (old b).stage is :racing(b_before)
      and b.stage is :racing(b_after)
      and by_b is :replied(b_told) {
    walks_are_alike(a_before, a_after, a_told, b_before, b_after, b_told, side, steps)
  }

  proof_only(if are_alike { identical(by_a, by_b) and a.looks_like(b, side) })
}

pub fn submit_keeps_secrets(
  edit a: Duel,
  edit b: Duel,
  side: Side,
  maze: Maze,
  now: Moment,
) -> ProofOnly<Bool> fails nothing {
  claim result

  (by_a, by_b) = (told(() => a.submit(side, maze, now)), told(() => b.submit(side, maze, now)))
  proof_only(if (old a).looks_like(old b, side) { identical(by_a, by_b) and a.looks_like(b, side) })
}

pub fn give_keeps_secrets(edit a: Duel, edit b: Duel, side: Side, gift: Gift) -> ProofOnly<Bool>
    fails nothing {
  claim result

  (by_a, by_b) = (told(() => a.give(side, gift)), told(() => b.give(side, gift)))
  proof_only(if (old a).looks_like(old b, side) { identical(by_a, by_b) and a.looks_like(b, side) })
}

pub fn giving_up_keeps_secrets(edit a: Duel, edit b: Duel, side: Side) -> ProofOnly<Bool>
    fails nothing {
  claim result

  (by_a, by_b) = (told(() => a.give_up(side)), told(() => b.give_up(side)))
  proof_only(if (old a).looks_like(old b, side) { identical(by_a, by_b) and a.looks_like(b, side) })
}

pub fn settling_keeps_secrets(
  edit a: Duel,
  edit b: Duel,
  side: Side,
  now: Moment,
) -> ProofOnly<Bool> {
  claim result

  a.settle(now)
  b.settle(now)
  proof_only(
    if (old a).looks_like(old b, side) {
      (old a).settles_at() == (old b).settles_at() and a.looks_like(b, side)
    }
  )
}
