const well = Ground.landmark(:well)

fn fall(landed: Ground) -> Feeling { :carried(entered: :trapdoor, landed) }

fn mark(east: Shift, south: Shift, fact: Fact) -> Mark { Mark { at: Offset { east, south }, fact } }

fn Notebook.sizes(self) -> List<Int> { @fragments.map(marks => Int(marks.size)) }

test "walls and squares are noted once, where they were felt" {
  var notebook = Notebook(:floor)
  for _ in 0..2 { _ = notebook.record(:north, :bumped) }
  _ = notebook.record(:west, :walked(well))
  expect notebook.here == Place { fragment: 0, at: Offset { east: -1 } }
  expect notebook.fragments[0] == [
    mark(0, 0, :ground(:floor)),
    mark(0, 0, :wall(:north)),
    mark(0, 0, :opening(:west)),
    mark(-1, 0, :ground(well)),
  ]
}

test "being carried off begins a new fragment" {
  var notebook = Notebook(:floor)
  expect not notebook.record(:south, :carried(entered: :stream(:east), landed: :floor))
  expect notebook.fragments[0].has(mark(0, 1, :ground(:stream(:east))))
  expect notebook.fragments[1] == [mark(0, 0, :ground(:floor))] and notebook.here.fragment == 1
}

test "a landmark joins the newer fragment to the older" {
  var notebook = Notebook(well)
  _ = notebook.record(:east, fall(:trapdoor))
  _ = notebook.record(:west, :bumped)
  expect notebook.record(:north, :walked(well))
  expect notebook.here == Place { fragment: 0, at: Offset {} } and notebook.fragments[1].is_empty()
  expect notebook.fragments[0].has(mark(0, 1, :wall(:west)))
  expect notebook.fragments[0].count(it => it.fact == :ground(well)) == 1
}

test "an older fragment takes in a newer one when it reaches that one's landmark" {
  var notebook = Notebook(well)
  _ = notebook.record(:east, :carried(entered: :stream(:east), landed: :landmark(:bell)))
  expect notebook.record(:west, :carried(entered: :stream(:west), landed: well))
  expect notebook.record(:north, :walked(:landmark(:bell)))
  expect notebook.here == Place { fragment: 0, at: Offset { south: -1 } }
  expect notebook.fragments[0].has(mark(-1, -1, :ground(:stream(:west))))
  expect notebook.sizes()[1..] == [0, 0]
}

test "squares that only feel alike join nothing, and nor do two different landmarks" {
  var notebook = Notebook(well)
  for _ in 0..2 {
    expect not notebook.record(:east, fall(:trapdoor))
    expect not notebook.record(:west, :walked(:floor))
  }

  expect not notebook.record(:west, :walked(:landmark(:bell)))
  expect notebook.sizes() == [3, 4, 5]
}
