import random
import ./drawing
import ./expedition { Expedition }
import ./grid { Landmark }
import ./layout { Layout }
import ./notebook { Fact }
import ./samples { explore, explore_cave, random_maze, random_start }

fn cave_fragments(letters: Str) -> List<FragmentReply> {
  fragment_replies(explore_cave(letters).notebook)
}

fn random_walk(edit rng: random.Rng, layout: Layout) -> Expedition {
  start = random_start(edit rng, layout.plan)
  explore(layout, start, List.filled_by(rng.below(200), _ => Direction.all[rng.below(4)]))
}

test "a new notebook has one square, and nothing about its sides" {
  expect cave_fragments("").map(it => it.sketch) == [["+...+", ":@  :", "+...+"]]
}

test "a stream splits the map, and the treasure joins it again" {
  apart = cave_fragments("wnes")
  expect apart.map(it => it.number) == [1, 2] and apart[0].you_are_at is none
  expect apart[0].sketch == ["+...+...+", ": T   > :", "+   +...+", "|   : ? :", "+...+...+"]
  expect apart[1].sketch == ["+...+", ": W :", "+   +", ":@  :", "+...+"]
  expect json.encode(apart[0].squares[2])
    == `{"at":{"east":1,"south":-1},"ground":"stream","current":"east","walls":[],"openings":[]}`

  joined = cave_fragments("wneswnwn")
  expect joined.size == 1 and joined[0].you_are_at == Offset { south: -1 }
  expect joined[0].sketch == [
    "+...+...+...+",
    ":@T   > : ? :",
    "+   +...+...+",
    "|       : W :",
    "+...+   +   +",
    ": ? :       :",
    "+...+...+...+",
  ]
}

// Whether the sketch matches the drawing at this character and line, wherever it isn't unknown.
fn fits_at(sketch: [Text], drawn: [Text], left: Int, top: Int) -> Bool {
  for line, text in sketch {
    for at, shown in text.bytes {
      real = drawn.get(top + line)?.get(left + at) else return false
      is_right = match shown {
        '?' | '.' | ':' | '@' => true
        'O' => real.is_digit()
        else => shown == real
      }

      if not is_right { return false }
    }
  }

  true
}

test "every sketch is a piece of the builder's drawing" (seed: u64) {
  var rng = random.new(seed)
  layout = random_maze(edit rng).layout
  expedition = random_walk(edit rng, layout)

  drawn = drawing.draw(layout.plan)
  for fragment in fragment_replies(expedition.notebook) {
    expect layout.plan.squares.keys()
      .any(it => fits_at(fragment.sketch, drawn, 4 * it.column, 2 * it.row))
    marks = expedition.notebook.fragments[fragment.number - 1]
    expect fragment.squares.sum(it => 1 + it.walls.size + it.openings.size) == marks.size
  }
}

// Reads a square of a reply back into a notebook's marks.
fn marks_in(square: SquareReply) -> List<Mark> {
  ground: Ground = match (square.ground, square.current) {
    ("floor", none) => :floor
    ("trapdoor", none) => :trapdoor
    ("stream", some(flow)) => :stream(flow)
    (name, none) => :landmark(Landmark.from_name(name) else panic("not a kind of ground"))
    else => panic("only a stream has a current")
  }

  var facts: List<Fact> = [:ground(ground)]
  for side in square.walls { facts.push(:wall(side)) }
  for side in square.openings { facts.push(:opening(side)) }
  facts.map(fact => Mark { at: square.at, fact })
}

// Counts an edge once, even if it was tried from both sides.
fn edges_tried(marks: [Mark]) -> Int {
  var midpoints = Set<(Int, Int)>()
  for mark in marks {
    if mark.fact is :wall(side) | :opening(side) {
      midpoints.add((2 * mark.at.east + side.column_change, 2 * mark.at.south + side.row_change))
    }
  }

  midpoints.size
}

// Counts the squares and the edges that a sketch doesn't show as unknown.
fn parts_shown(sketch: [Text]) -> Int {
  var shown = 0
  for line in sketch {
    for at in 0..line.size by 2 {
      if line[at] is not '+' | '?' | '.' | ':' { shown += 1 }
    }
  }

  shown
}

test "a fragment's squares and sketch show its marks, and nothing more" (seed: u64) {
  var rng = random.new(seed)
  layout = random_maze(edit rng).layout
  expedition = random_walk(edit rng, layout)

  here = expedition.notebook.here
  for fragment in fragment_replies(expedition.notebook) {
    marks = expedition.notebook.fragments[fragment.number - 1]
    expect Set.of(fragment.squares.flat_map(square => marks_in(square))) == Set.of(marks)
    expect parts_shown(fragment.sketch) == fragment.squares.size + edges_tried(marks)

    is_here = fragment.number - 1 == here.fragment
    expect fragment.you_are_at == if is_here { some(here.at) } else { none }
    expect fragment.sketch.join("").count("@") == if is_here { 1 } else { 0 }
  }
}
