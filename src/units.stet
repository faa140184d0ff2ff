// Every length is a whole number of millimetres, so that the geometry is exact.

// A kilometre. The limit keeps the product of any two lengths well within an Int.
pub const max_length = 1_000_000

pub type Length = Int where 0 <= it <= max_length
pub type PositiveLength = Int where 1 <= it <= max_length
