// An explorer's map, in fragments. This module never sees a maze or a true position. It's told just
// what the explorer is told, so it has nothing else that it could show.
import ./grid { Direction, Landmark, max_length }

// What a square feels like. All trapdoors feel the same.
pub type Ground = floor | landmark(Landmark) | stream(Direction) | trapdoor

// What came of one step. A stream or a trapdoor is `entered`, and leaves the explorer on `landed`.
pub type Feeling = bumped | walked(Ground) | carried(entered: Ground, landed: Ground)

pub type Fact = ground(Ground) | wall(Direction) | opening(Direction)

pub type Shift = Int where -max_length < it < max_length

// A square's place in a fragment, counted from the square where that fragment began.
pub data Offset { east: Shift = 0, south: Shift = 0 }

pub data Mark { at: Offset, fact: Fact }
pub data Place { fragment: Size, at: Offset }

// A fragment that has been joined to an older one is left empty, so the others keep their numbers.
pub type Notebook { pub readonly fragments: List<List<Mark>>, pub readonly here: Place }
  claim @here.fragment < @fragments.size

pub fn Notebook.new(start: Ground) -> Notebook {
  Notebook {
    fragments: [[Mark { at: Offset {}, fact: :ground(start) }]],
    here: Place { fragment: 0, at: Offset {} },
  }
}

// Returns whether the step joined two fragments.
pub fn Notebook.record(edit self, direction: Direction, feeling: Feeling) -> Bool {
  match feeling {
    :bumped => {
      @note(:wall(direction))
      false
    }
    :walked(ground) => {
      @advance(direction)
      @arrive(ground)
    }
    :carried(entered, landed) => {
      @advance(direction)
      @note(:ground(entered))
      @begin_fragment()
      @arrive(landed)
    }
  }
}

fn Notebook.note(edit self, fact: Fact) {
  @fragments[@here.fragment].push_unique(Mark { at: @here.at, fact })
}

fn Notebook.advance(edit self, direction: Direction) {
  @note(:opening(direction))
  @here.at = Offset {
    east: @here.at.east + direction.column_change,
    south: @here.at.south + direction.row_change,
  }
}

fn Notebook.begin_fragment(edit self) {
  @fragments.push([])
  @here = Place { fragment: @fragments.size - 1, at: Offset {} }
}

// Returns whether this square is a landmark that another fragment has, and so joined the two.
fn Notebook.arrive(edit self, ground: Ground) -> Bool {
  @note(:ground(ground))
  :landmark(landmark) = ground else return false
  seen = @find_elsewhere(landmark) else return false
  (older, newer) = if seen.fragment < @here.fragment { (seen, @here) } else { (@here, seen) }
  @join(older, newer)
  true
}

fn Notebook.find_elsewhere(self, landmark: Landmark) -> Place? {
  for fragment, marks in @fragments {
    if fragment == @here.fragment { continue }
    for mark in marks {
      if mark.fact == :ground(:landmark(landmark)) { return Place { fragment, at: mark.at } }
    }
  }

  none
}

// Moves the newer fragment into the older. Both places are the square that the explorer is on.
fn Notebook.join(edit self, older: Place, newer: Place) {
  for mark in replace(edit @fragments[newer.fragment], []) {
    at = Offset {
      east: mark.at.east - newer.at.east + older.at.east,
      south: mark.at.south - newer.at.south + older.at.south,
    }

    @fragments[older.fragment].push_unique(Mark { at, fact: mark.fact })
  }

  @here = older
}
