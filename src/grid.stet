// The words that mazes and notebooks share.

pub const max_length = 8

// A maze's width or height, in squares.
pub type Length = Int where 2 <= it <= max_length
