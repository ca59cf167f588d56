// A maze as its builder drew it, which nothing has checked yet.
import ./grid { Direction, Landmark, Length, Spot }

// The two trapdoors that have the same number are linked.
pub type TrapdoorNumber = Int where 1 <= it <= 9

pub type Tile = floor | landmark(Landmark) | stream(Direction) | trapdoor(TrapdoorNumber)

// Whether an explorer who steps here is taken somewhere else.
pub fn Tile.carries(self) -> Bool { self is :stream(_) | :trapdoor(_) }

// A wall belongs to the square that's west or north of it, so its two faces can't disagree.
pub data Square { tile: Tile, has_east_wall: Bool, has_south_wall: Bool }

pub data Plan { width: Length, height: Length, squares: Map<Spot, Square> }

pub fn Plan.tile(self, spot: Spot) -> Tile? { @squares.get(spot)?.tile }

// An explorer can stand on any square but a stream.
pub fn Plan.is_dry(self, spot: Spot) -> Bool {
  @tile(spot) is some(tile) and tile is not :stream(_)
}

// Returns the next square that way, or none if there's a wall.
pub fn Plan.beyond(self, from: Spot, direction: Direction) -> Spot? {
  next = try from.moved(direction.column_change, direction.row_change)
  here = try @squares.get(from)
  there = try @squares.get(next)
  has_wall = match direction {
    :north => there.has_south_wall
    :east => here.has_east_wall
    :south => here.has_south_wall
    :west => there.has_east_wall
  }

  if has_wall { none } else { next }
}
