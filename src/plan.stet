// A maze as its builder drew it, which nothing has checked yet.
import ./grid { Direction, Landmark, Length, Spot }

// The two trapdoors that have the same number are linked.
pub type TrapdoorNumber = Int where 1 <= it <= 9

pub type Tile = floor | landmark(Landmark) | stream(Direction) | trapdoor(TrapdoorNumber)

// A wall belongs to the square that's west or north of it, so its two faces can't disagree.
pub data Square { tile: Tile, has_east_wall: Bool, has_south_wall: Bool }

pub data Plan { width: Length, height: Length, squares: Map<Spot, Square> }
