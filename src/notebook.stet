// An explorer's map, in fragments. Only the claims here speak of true positions. The code is told
// just what the explorer is told, so it has nothing else that it could show.
import ./grid { Direction, Landmark, opposite, Shift, Spot }

// What a square feels like. All trapdoors feel the same.
pub type Ground = floor | landmark(Landmark) | stream(Direction) | trapdoor

// What came of one step. A stream or a trapdoor is `entered`, and leaves the explorer on `landed`.
// One who is `pushed_back` met a stream that flowed straight at them, and is where they stood.
pub type Feeling =
  | bumped
  | walked(Ground)
  | carried(entered: Ground, landed: Ground)
  | pushed_back(landed: Ground)

pub type Fact = ground(Ground) | wall(Direction) | opening(Direction)

// A square's place in a fragment, counted from the square where that fragment began.
pub data Offset { east: Shift = 0, south: Shift = 0 }

pub data Mark { at: Offset, fact: Fact }
pub data Place { fragment: Size, at: Offset }

// Stepping onto `entrance` leaves the explorer on `landing`.
data Ride { entrance: Place, landing: Place }

// What a step can show about the map, beyond what was felt.
pub type Insight = joined_fragments | known_ride

// A fragment that has been joined to an older one is left empty, so the others keep their numbers.
pub type Notebook {
  pub readonly fragments: List<List<Mark>>,
  pub readonly here: Place,
  rides: List<Ride> = [],  // in the order that they were taken
}
  claim is_on_map(@fragments, @here)
  claim every ride in @rides { is_on_map(@fragments, ride.landing) }

spec fn is_on_map(fragments: [List<Mark>], place: Place) -> Bool {
  place.fragment < fragments.size and not fragments[place.fragment].is_empty()
}

// For proofs only: what really happened. It has the square where each fragment began, each fact
// that the explorer has felt, at its true place, and the entrance and landing of each ride that
// they took.
pub spec data Truth { origins: List<Spot>, felt: List<(Spot, Fact)>, rides: List<(Spot, Spot)> }

pub spec fn Truth.spot(self, fragment: Int, at: Offset) -> Spot? {
  if 0 <= fragment < @origins.size { @origins[fragment].moved(at.east, at.south) } else { none }
}

pub spec fn Truth.has_felt(self, spot: Spot?, fact: Fact) -> Bool {
  spot is some(there) and @felt.has((there, fact))
}

pub spec fn Truth.has_ridden(self, entrance: Spot?, landing: Spot?) -> Bool {
  entrance is some(from) and landing is some(to) and @rides.has((from, to))
}

pub spec fn Truth.has_fixed_landings(self) -> Bool {
  every entrance: Spot, a: Spot, b: Spot {
    if @rides.has((entrance, a)) and @rides.has((entrance, b)) { a == b }
  }
}

pub spec fn Truth.has_unique_landmarks(self) -> Bool {
  every a: Spot, b: Spot, landmark: Landmark {
    if @felt.has((a, :ground(:landmark(landmark))))
        and @felt.has((b, :ground(:landmark(landmark)))) {
      a == b
    }
  }
}

// Whether a step from `from` to `end` could have felt like this.
pub spec fn Truth.explains(
  self,
  from: Spot,
  direction: Direction,
  feeling: Feeling,
  end: Spot,
) -> Bool {
  next = from.moved(direction.column_change, direction.row_change)
  match feeling {
    :bumped => @has_felt(from, :wall(direction)) and end == from
    :walked(ground) =>
      @has_felt(from, :opening(direction)) and @has_felt(next, :ground(ground)) and next == end
    :carried(entered, landed) => @has_felt(from, :opening(direction))
      and next is some(entrance)
      and @explains_ride(entrance, entered, end, landed)
    :pushed_back(landed) => @has_felt(from, :opening(direction))
      and next is some(entrance)
      and @explains_ride(entrance, :stream(opposite(direction)), end, landed)
      and end == from
  }
}

spec fn Truth.explains_ride(
  self,
  entrance: Spot,
  entered: Ground,
  end: Spot,
  landed: Ground,
) -> Bool {
  @has_felt(entrance, :ground(entered))
    and @has_felt(end, :ground(landed))
    and @has_ridden(entrance, end)
    and if entered is :trapdoor { @has_ridden(end, entrance) }
}

// Every mark was felt just where its fragment puts it, every ride went just where the map says, and
// the explorer really is at `position`.
pub spec fn Notebook.agrees(self, truth: Truth, position: Spot) -> Bool {
  truth.spot(@here.fragment, @here.at) == position
    and every fragment, marks in @fragments {
      every mark in marks { truth.has_felt(truth.spot(fragment, mark.at), mark.fact) }
    }
    and every ride in @rides { ride.is_in(truth) }
}

spec fn Ride.is_in(self, truth: Truth) -> Bool {
  truth.has_ridden(
    truth.spot(@entrance.fragment, @entrance.at),
    truth.spot(@landing.fragment, @landing.at),
  )
}

// The two have the same fragments, leaving out any that have been joined to another.
pub spec fn Notebook.has_fragments_of(self, other: Notebook) -> Bool {
  @fragments.size == other.fragments.size and every fragment, marks in @fragments {
    marks.is_empty() == other.fragments[fragment].is_empty()
  }
}

pub fn Notebook.new(start: Ground) -> Notebook {
  Notebook {
    fragments: [[Mark { at: Offset {}, fact: :ground(start) }]],
    here: Place { fragment: 0, at: Offset {} },
  }
}

pub fn Notebook.record(edit self, direction: Direction, feeling: Feeling) -> Insight? {
  spec is_new_ride = feeling is :carried(_, _) and result != :known_ride

  // The notebook goes on agreeing with every truth that's still possible. A join or a known ride
  // that was only a good guess would be wrong for one of them.
  claim every truth: Truth, from: Spot, end: Spot {
    if (old self).agrees(truth, from)
        and truth.has_unique_landmarks()
        and truth.has_fixed_landings()
        and truth.explains(from, direction, feeling, end)
        and (not is_new_ride or truth.spot(old @fragments.size, Offset {}) == end) {
      @agrees(truth, end)
    }
  }

  claim @fragments.size == old @fragments.size + if is_new_ride { 1 } else { 0 }
  claim if result == :known_ride {
    feeling is :carried(_, _) | :pushed_back(_) and @has_fragments_of(old self)
  }

  claim if feeling is :pushed_back(_) {
    @here == old @here and @has_fragments_of(old self) and result != :joined_fragments
  }

  // A ride is known only if it had really been taken before this step.
  claim every truth: Truth, from: Spot {
    if result == :known_ride and (old self).agrees(truth, from) {
      any ride in truth.rides {
        ride.0 == from.moved(direction.column_change, direction.row_change)
      }
    }
  }

  match feeling {
    :bumped => {
      @note(:wall(direction))
      none
    }
    :walked(ground) => {
      @advance(direction)
      @arrive(ground)
    }
    :carried(entered, landed) => {
      @advance(direction)
      @ride(entered, landed, pushed_back_to: none)
    }
    :pushed_back(landed) => {
      stood = @here
      @advance(direction)
      @ride(:stream(opposite(direction)), landed, pushed_back_to: stood)
    }
  }
}

// Follows the ride that begins on this square. An explorer who is pushed back knows where that
// leaves them, even if their last ride from this square landed in another fragment.
fn Notebook.ride(edit self, entered: Ground, landed: Ground, pushed_back_to: Place?) -> Insight? {
  proved require if pushed_back_to is some(stood) { is_on_map(@fragments, stood) }

  spec is_new = pushed_back_to is none and result != :known_ride
  claim @fragments.size == old @fragments.size + if is_new { 1 } else { 0 }
  claim if not is_new { @has_fragments_of(old self) and result != :joined_fragments }
  claim if result == :known_ride {
    any ride in old @rides { ride.entrance == old @here }
  }

  claim if pushed_back_to is some(stood) { @here == stood }
  claim every truth: Truth, from: Spot, end: Spot {
    if (old self).agrees(truth, from)
        and truth.has_unique_landmarks()
        and truth.has_fixed_landings()
        and truth.explains_ride(from, entered, end, landed)
        and (not is_new or truth.spot(old @fragments.size, Offset {}) == end)
        and if pushed_back_to is some(stood) { truth.spot(stood.fragment, stood.at) == end } {
      @agrees(truth, end)
    }
  }

  entrance = @here
  remembered = @recall_landing(entered)
  known_landing = pushed_back_to else remembered
  @note(:ground(entered))
  if known_landing is some(landing) { @here = landing } else { @begin_fragment(landed) }
  @rides.push(Ride { entrance, landing: @here })

  // A stream that ends on a trapdoor has no way back, so this goes by what was stepped onto.
  if entered is :trapdoor { @rides.push(Ride { entrance: @here, landing: entrance }) }
  if known_landing is none { return @arrive(landed) }
  if remembered is none { none } else { :known_ride }
}

// Where a ride from this square landed last time. A ride is known only by its place on the map,
// since to recognize it from another fragment would tell the explorer where they are.
fn Notebook.recall_landing(self, entered: Ground) -> Place? {
  // A square that's new to this fragment has no ride, and there may be thousands to search.
  if not @fragments[@here.fragment].has(Mark { at: @here.at, fact: :ground(entered) }) {
    return none
  }

  @rides.last_where(ride => ride.entrance == @here)?.landing
}

fn Notebook.note(edit self, fact: Fact) {
  claim @here == old @here and @rides == old @rides and @has_fragments_of(old self)
  claim every truth: Truth, position: Spot {
    if (old self).agrees(truth, position) and truth.has_felt(position, fact) {
      @agrees(truth, position)
    }
  }

  @fragments[@here.fragment].push_unique(Mark { at: @here.at, fact })
}

fn Notebook.advance(edit self, direction: Direction) {
  @note(:opening(direction))
  @here.at = Offset {
    east: @here.at.east + direction.column_change,
    south: @here.at.south + direction.row_change,
  }
}

fn Notebook.begin_fragment(edit self, ground: Ground) {
  @fragments.push([Mark { at: Offset {}, fact: :ground(ground) }])
  @here = Place { fragment: @fragments.size - 1, at: Offset {} }
}

// If this square is a landmark that another fragment has, it joins the two.
fn Notebook.arrive(edit self, ground: Ground) -> Insight? {
  claim @fragments.size == old @fragments.size and result != :known_ride
  claim every truth: Truth, position: Spot {
    if (old self).agrees(truth, position)
        and truth.has_felt(position, :ground(ground))
        and truth.has_unique_landmarks() {
      @agrees(truth, position)
    }
  }

  @note(:ground(ground))
  :landmark(landmark) = ground else return none
  seen = try @find_elsewhere(landmark)
  (older, newer) = if seen.fragment < @here.fragment { (seen, @here) } else { (@here, seen) }
  @join(older, newer)
  :joined_fragments
}

fn Notebook.find_elsewhere(self, landmark: Landmark) -> Place? {
  claim if result is some(seen) {
    seen.fragment < @fragments.size
      and @fragments[seen.fragment].has(Mark { at: seen.at, fact: :ground(:landmark(landmark)) })
  }

  for fragment, marks in @fragments {
    if fragment == @here.fragment { continue }
    for mark in marks {
      if mark.fact == :ground(:landmark(landmark)) { return Place { fragment, at: mark.at } }
    }
  }

  none
}

// Moves the newer fragment into the older. Both places are the square that the explorer is on.
fn Notebook.join(edit self, older: Place, newer: Place) {
  require older.fragment < newer.fragment < @fragments.size
  require not @fragments[older.fragment].is_empty()
  claim @fragments.size == old @fragments.size
  claim every truth: Truth, position: Spot {
    if (old self).agrees(truth, position)
        and truth.spot(older.fragment, older.at) == position
        and truth.spot(newer.fragment, newer.at) == position {
      @agrees(truth, position)
    }
  }

  for mark in replace(edit @fragments[newer.fragment], []) {
    at = Place { fragment: newer.fragment, at: mark.at }.after_join(older, newer).at
    @fragments[older.fragment].push_unique(Mark { at, fact: mark.fact })
  }

  @rides = @rides.map(ride => Ride {
    entrance: ride.entrance.after_join(older, newer),
    landing: ride.landing.after_join(older, newer),
  })

  @here = older
}

fn Place.after_join(self, older: Place, newer: Place) -> Place {
  if @fragment != newer.fragment { return self }
  at = Offset {
    east: @at.east - newer.at.east + older.at.east,
    south: @at.south - newer.at.south + older.at.south,
  }

  Place { fragment: older.fragment, at }
}
