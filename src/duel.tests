import ./notebook { Fact }
import ./samples { maze_of, open_room }

test "each start is as likely as any other, whichever one the rival gets" {
  // No two squares feel alike, so the first mark in a notebook says where its explorer began.
  maze = maze_of(open_room(["T>B", ".WX"]))
  var counts = Map<List<Fact>, Int>()
  for _ in 0..1_600 {
    var duel = Duel(Terms { width: 3, height: 2 }, Player { id: "ann", name: "ann" }, "code")
    for side in Side.all { duel.submit(side, maze, Moment.epoch()) }
    counts.increment(Side.all.map(side => duel.findings(side).notebook.fragments[0][0].fact))
  }

  starts: List<Fact> = [
    :ground(:floor),
    :ground(:landmark(:bell)),
    :ground(:landmark(:well)),
    :ground(:landmark(:exit)),
  ]
  expect counts.size == 16

  // Each pair is expected 100 times, with a standard deviation of about 10.
  for host in starts {
    for guest in starts { expect 55 <= counts[[host, guest]] <= 145 }
  }
}
