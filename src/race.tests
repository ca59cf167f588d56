import ./samples { maze_of, river_cave, steps_of }

// Both start just south of the treasure, so "nese" gets them out.
fn new_race(steps_per_day: StepsPerDay) -> Race {
  entrant = Entrant { maze: maze_of(river_cave), start: Spot { column: 0, row: 1 }, steps_per_day }
  Race(entrant, entrant, on_day(1))
}

fn on_day(day: Int) -> Moment { Moment.epoch() + 24h * day }

// Returns how many steps were taken, or the code of the refusal.
fn Race.send(edit self, side: Side, letters: Str, day: Int) -> Text {
  entries = @walk(side, steps_of(letters), on_day(day)) catch e { return e.client_code() }
  "{entries.size}"
}

fn Race.outcomes(self, day: Int) -> List<Outcome> {
  Side.all.map(side => @standing(side, on_day(day)).outcome)
}

test "a bump costs a step, and a list that's too long takes none" {
  var race = new_race(3)
  expect race.send(:host, "ww", 1) == "2"
  expect race.send(:host, "nn", 1) == "too_many_steps"
  expect race.findings(:host).journal.size == 2
  expect race.send(:host, "n", 1) == "1" and race.findings(:host).has_treasure
  expect race.standing(:host, on_day(1)).steps_left == 0
  expect race.standing(:guest, on_day(1)).steps_left == 3
}

test "new steps come every 24 hours, and unused ones are kept" {
  race = new_race(3)
  expect race.standing(:host, on_day(2) - 1ms).steps_left == 3
  expect race.standing(:host, on_day(2) - 1ms).next_day_at == on_day(2)
  expect race.standing(:host, on_day(2)).steps_left == 6
  expect race.standing(:host, on_day(1_666)).steps_left == 4_998
  expect race.standing(:host, on_day(1_000_000)).steps_left == 5_000
}

test "the first one out wins at the end of that day, and the other may still finish" {
  var race = new_race(5)
  expect race.send(:guest, "nesew", 1) == "4"
  expect race.send(:guest, "w", 1) == "escaped"
  expect race.outcomes(1) == [:exploring, :escaped]
  expect race.settles_at() == on_day(2)
  race.settle(on_day(2))
  expect race.outcomes(2) == [:lost, :won] and race.settles_at() is none
  expect race.send(:host, "nese", 2) == "4"
  expect race.outcomes(2) == [:lost, :won]
}

test "a step on the next day is too late to draw, even if the win hasn't been settled yet" {
  var race = new_race(5)
  expect race.send(:guest, "nese", 1) == "4" and race.send(:host, "nese", 2) == "4"
  expect race.outcomes(2) == [:lost, :won] and race.settles_at() is none
}

test "getting out on the same day is a draw" {
  var race = new_race(2)
  for side in Side.all { expect race.send(side, "nese", 2) == "4" }
  expect race.outcomes(2) == [:drawn, :drawn] and race.outcomes(3) == [:drawn, :drawn]
}

test "a clock that's set back doesn't let anyone escape before their rival did" {
  var race = new_race(5)
  expect race.standing(:host, on_day(-5)).steps_left == 5
  expect race.send(:guest, "nese", 3) == "4" and race.send(:host, "nese", 1) == "4"
  expect race.outcomes(4) == [:drawn, :drawn]
}

test "a journal fills up" {
  var race = new_race(100)
  expect race.send(:host, "w".repeat(4_999), 100) == "4999"
  expect race.send(:host, "ww", 100) == "journal_full" and race.send(:host, "w", 100) == "1"
}

test "a refusal for too many steps gives the number that's shown" {
  var race = new_race(100)
  (taken, day) = (each(0, 4_900, 4_990, 5_000), each(50, 51, 100))
  _ = race.send(:host, "w".repeat(taken), day)
  left = race.standing(:host, on_day(day)).steps_left
  _ = race.walk(:host, steps_of("w".repeat(10_001)), on_day(day)) catch e {
    expect e.public_message() == "That's too many steps: you have {left} left."
    return
  }

  expect false
}

test "a gift goes to the rival, and is spent once" {
  var race = new_race(2)
  race.give(:host, 3)
  expect race.standing(:host, on_day(1)).steps_left == 2
  expect race.send(:guest, "wwwww", 1) == "5" and race.send(:guest, "w", 1) == "too_many_steps"
  expect race.standing(:guest, on_day(2)).steps_left == 2
}

test "a gift is refused once it could be of no use" {
  var race = new_race(5)
  for _ in 0..100 { race.give(:host, 50) }
  expect race.give(:host, 1) fails error.Error { status: 409, .. }
  expect race.send(:host, "nese", 1) == "4"
  expect race.give(:guest, 1) fails error.Error { status: 409, .. }
}

test "giving up forfeits the steps that are left, whatever the day" {
  var race = new_race(5)
  race.give(:guest, 3)
  race.give_up(:host)
  day = each(-5, 1, 2, 1_000_000)
  expect race.standing(:host, on_day(day)).steps_left == 0
  expect race.send(:host, "n".repeat(each(1, 10_001)), day) == "gave_up"
  expect race.outcomes(day) == [:gave_up, :exploring] and race.settles_at() is none
}

test "whoever gets out has won at once if their rival gives up, before or after" {
  var race = new_race(5)
  (winner, gives_up_first) = (each(Side.all), each(true, false))
  if gives_up_first { race.give_up(winner.rival()) }
  expect race.send(winner, "nese", 1) == "4"
  if not gives_up_first { race.give_up(winner.rival()) }
  expect race.outcome(winner) == :won and race.outcome(winner.rival()) == :lost
  expect race.settles_at() is none
}

test "only a player can give up for themselves, and then their walk can't change" {
  before = new_race(5)
  var given_up = copy before
  given_up.give_up(:host)
  expect given_up.follows(before, :host) and not given_up.follows(before, :guest)

  var after = copy given_up
  if each(true, false) {
    after.explorers.host.gave_up = false
  } else {
    after.explorers.host.steps.push(:west)
  }

  expect not after.follows(given_up, each(Side.all))
}

test "a race follows from an earlier one only by its player's own steps and gifts" {
  var before = new_race(5)
  _ = before.send(:host, "ww", 2)
  before.give(:host, 1)

  var after = copy before
  _ = after.send(:host, "nese", 3)
  expect after.follows(before, :host) and not after.follows(before, :guest)
  expect not before.follows(after, :host)

  after = copy before
  after.give(:host, 1)
  expect after.follows(before, :host) and not after.follows(before, :guest)
  expect not before.follows(after, :host)
}

test "a race that has been rewritten doesn't follow" {
  var before = new_race(5)
  _ = before.send(:host, "w", 2)
  _ = before.send(:guest, "nese", 2)

  var after = copy before
  side = each(Side.all)
  match each(0..6) {
    0 => after.explorers.of(side).maze = maze_of(samples.open_room(["T..", "..X"]))
    1 => after.explorers.of(side).start = Spot { column: 1, row: 1 }
    2 => after.explorers.of(side).steps[0] = :south
    3 => after.explorers.guest.escaped_on = 1
    4 => after.began -= 24h
    else => after.latest_day = 1
  }

  expect not after.follows(before, each(Side.all))
}

test "an escape that's dated back to an earlier day doesn't follow" {
  var before = new_race(5)
  _ = before.send(:guest, "nese", 2)

  var after = copy before
  _ = after.send(:host, "nese", 3)
  after.explorers.host.escaped_on = each(1, 2)
  expect not after.follows(before, :host)
}
