// A notebook as its explorer is sent it: each fragment as a list of squares, and as a drawing.
import json { Json }
import ./drawing { draw_grid, Edge }
import ./grid { Direction }
import ./notebook { Ground, Mark, Notebook, Offset }
import ./story { ground_name }

// A side that's in neither list hasn't been tried from this square.
pub data SquareReply is Json {
  at: Offset,
  ground: Text,
  current: Direction?,
  walls: List<Direction>,
  openings: List<Direction>,
}

pub data FragmentReply is Json {
  number: Int,
  you_are_at: Offset?,
  sketch: List<Text>,
  squares: List<SquareReply>,
}

pub fn fragment_replies(notebook: Notebook) -> List<FragmentReply> {
  var replies = List<FragmentReply>()
  for fragment, marks in notebook.fragments {
    if marks.is_empty() { continue }
    you_are_at = if notebook.here.fragment == fragment { some(notebook.here.at) } else { none }
    known = gather(marks)
    replies.push(FragmentReply {
      number: fragment + 1,
      you_are_at,
      sketch: sketch(known, you_are_at),
      squares: known.values().map(square => square.reply()),
    })
  }

  replies
}

data KnownSquare {
  at: Offset,
  ground: Ground,
  walls: List<Direction> = [],
  openings: List<Direction> = [],
}

// The squares by how far east and south they are.
type Known = Map<(Int, Int), KnownSquare>

// A square's ground is always noted before its sides are.
fn gather(marks: [Mark]) -> Known {
  var known = Known()
  for mark in marks {
    key = (Int(mark.at.east), Int(mark.at.south))
    match mark.fact {
      :ground(ground) => known[key] = KnownSquare { at: mark.at, ground }
      :wall(direction) => known[key].walls.push(direction)
      :opening(direction) => known[key].openings.push(direction)
    }
  }

  known
}

fn KnownSquare.reply(self) -> SquareReply {
  SquareReply {
    at: @at,
    ground: ground_name(@ground),
    current: if @ground is :stream(flow) { flow } else { none },
    walls: @walls,
    openings: @openings,
  }
}

// The drawing is just large enough for the known squares, so it says nothing of where they lie.
fn sketch(known: Known, you_are_at: Offset?) -> List<Text> {
  (west, width) = span(known.keys().map(key => key.0))
  (north, height) = span(known.keys().map(key => key.1))
  draw_grid(
    width,
    height,
    (column, row) => {
      square = known.get((west + column, north + row)) else return " ? "
      "{if square.at == you_are_at { '@' } else { ' ' }}{symbol(square.ground)} "
    },
    (column, row) => edge(known, west + column, north + row, :west, :east),
    (column, row) => edge(known, west + column, north + row, :north, :south),
  )
}

// Returns the least number, and how many there are from that to the greatest.
fn span(numbers: [Int]) -> (Int, Int) {
  ordered = numbers.sorted()
  (ordered[0], ordered[ordered.size - 1] - ordered[0] + 1)
}

fn symbol(ground: Ground) -> Char {
  match ground {
    :floor => ' '
    :landmark(landmark) => landmark.letter
    :stream(flow) => flow.arrow
    :trapdoor => 'O'
  }
}

// An edge may have been felt from this square, or from the one on its other side.
fn edge(known: Known, east: Int, south: Int, outward: Direction, back: Direction) -> Edge {
  neighbor = (east + outward.column_change, south + outward.row_change)
  for (key, side) in [((east, south), outward), (neighbor, back)] {
    square = known.get(key) else continue
    if square.walls.has(side) { return :wall }
    if square.openings.has(side) { return :open }
  }

  :unknown
}
