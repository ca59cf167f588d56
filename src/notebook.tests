const well = Ground.landmark(:well)

fn fall(landed: Ground) -> Feeling { :carried(entered: :trapdoor, landed) }

fn sweep(landed: Ground) -> Feeling { :carried(entered: :stream(:east), landed) }

fn place(fragment: Size, east: Shift, south: Shift) -> Place {
  Place { fragment, at: Offset { east, south } }
}

fn mark(east: Shift, south: Shift, fact: Fact) -> Mark { Mark { at: Offset { east, south }, fact } }

fn Notebook.sizes(self) -> List<Int> { @fragments.map(marks => Int(marks.size)) }

test "walls and squares are noted once, where they were felt" {
  var notebook = Notebook(:floor)
  for _ in 0..2 { _ = notebook.record(:north, :bumped) }
  _ = notebook.record(:west, :walked(well))
  expect notebook.here == Place { fragment: 0, at: Offset { east: -1 } }
  expect notebook.fragments[0] == [
    mark(0, 0, :ground(:floor)),
    mark(0, 0, :wall(:north)),
    mark(0, 0, :opening(:west)),
    mark(-1, 0, :ground(well)),
  ]
}

test "being carried off begins a new fragment" {
  var notebook = Notebook(:floor)
  expect notebook.record(:south, :carried(entered: :stream(:east), landed: :floor)) is none
  expect notebook.fragments[0].has(mark(0, 1, :ground(:stream(:east))))
  expect notebook.fragments[1] == [mark(0, 0, :ground(:floor))] and notebook.here.fragment == 1
}

test "a landmark joins the newer fragment to the older" {
  var notebook = Notebook(well)
  _ = notebook.record(:east, fall(:trapdoor))
  _ = notebook.record(:west, :bumped)
  expect notebook.record(:north, :walked(well)) == :joined_fragments
  expect notebook.here == Place { fragment: 0, at: Offset {} } and notebook.fragments[1].is_empty()
  expect notebook.fragments[0].has(mark(0, 1, :wall(:west)))
  expect notebook.fragments[0].count(it => it.fact == :ground(well)) == 1
}

test "an older fragment takes in a newer one when it reaches that one's landmark" {
  var notebook = Notebook(well)
  _ = notebook.record(:east, :carried(entered: :stream(:east), landed: :landmark(:bell)))
  expect notebook.record(:west, :carried(entered: :stream(:west), landed: well))
    == :joined_fragments
  expect notebook.record(:north, :walked(:landmark(:bell))) == :joined_fragments
  expect notebook.here == Place { fragment: 0, at: Offset { south: -1 } }
  expect notebook.fragments[0].has(mark(-1, -1, :ground(:stream(:west))))
  expect notebook.sizes()[1..] == [0, 0]
}

test "squares that only feel alike join nothing, and nor do two different landmarks" {
  var notebook = Notebook(well)
  for _ in 0..2 {
    expect notebook.record(:east, fall(:trapdoor)) is none
    expect notebook.record(:north, :walked(:floor)) is none
  }

  expect notebook.record(:west, :walked(:landmark(:bell))) is none
  expect notebook.sizes() == [3, 5, 5]
}

test "a ride is known from any side, and after a join has moved both of its ends" {
  var notebook = Notebook(well)
  _ = notebook.record(:north, sweep(:floor))
  _ = notebook.record(:south, sweep(:floor))
  expect notebook.record(:west, :walked(well)) == :joined_fragments
  expect notebook.record(:north, sweep(:floor)) == :known_ride and notebook.here == place(1, 0, 0)
  expect notebook.record(:west, :walked(:floor)) is none
  expect notebook.record(:west, :walked(:floor)) is none
  expect notebook.record(:west, :walked(well)) == :joined_fragments

  // The second ride began at east 0, south 1 in the second fragment.
  for way in [Direction.south, :east, :east] { _ = notebook.record(way, :walked(:floor)) }
  expect notebook.record(:east, sweep(:floor)) == :known_ride and notebook.here == place(0, 1, 0)
  expect notebook.fragments[0].has(mark(2, 1, :opening(:east))) and notebook.sizes()[1..] == [0, 0]
}

test "a ride from another fragment isn't known, however alike it feels" {
  var notebook = Notebook(:floor)
  for _ in 0..3 { expect notebook.record(:north, sweep(:floor)) is none }
  expect notebook.here == place(3, 0, 0)
}

test "when a join shows that two rides are the same, the later says where it lands" {
  var notebook = Notebook(well)
  _ = notebook.record(:east, sweep(:floor))
  _ = notebook.record(:north, sweep(:landmark(:bell)))

  // The same stream, from the bell that's north of it.
  expect notebook.record(:south, sweep(:floor)) is none and notebook.here == place(3, 0, 0)
  expect notebook.record(:north, sweep(:landmark(:bell))) == :joined_fragments
  _ = notebook.record(:west, :walked(:floor))
  expect notebook.record(:south, :walked(well)) == :joined_fragments
  expect notebook.record(:east, sweep(:floor)) == :known_ride and notebook.here == place(3, 0, 0)
}

test "a trapdoor is known both ways" {
  var notebook = Notebook(:floor)
  expect notebook.record(:west, fall(:trapdoor)) is none
  _ = notebook.record(:south, :walked(:floor))
  expect notebook.record(:north, fall(:trapdoor)) == :known_ride
  expect notebook.here == place(0, -1, 0)
    and notebook.fragments[1].has(mark(0, 1, :opening(:north)))
  _ = notebook.record(:east, :walked(:floor))
  expect notebook.record(:west, fall(:trapdoor)) == :known_ride
  expect notebook.here == place(1, 0, 0) and notebook.fragments.size == 2
}

test "a trapdoor that a stream dropped the explorer out of doesn't lead back to the stream" {
  var notebook = Notebook(:floor)
  _ = notebook.record(:east, sweep(:trapdoor))
  _ = notebook.record(:south, :walked(:floor))
  expect notebook.record(:north, fall(:trapdoor)) is none and notebook.here == place(2, 0, 0)
}
