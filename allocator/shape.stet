// The two facts about an arena that its inner loops branch on: whether its tags fit in 16 bits, and
// the height of its free index. They're passed down to `inline` functions, so that a caller who
// gives them as constants gets code with no such branches.
pub data Shape { is_narrow: Bool, height: Size }

// With 16 bytes as the smallest size, these cover arenas of up to 2 MiB and 128 MiB.
pub const small_shape = Shape { is_narrow: true, height: 1 }
pub const large_shape = Shape { is_narrow: true, height: 2 }

// Which copy of those loops an arena uses.
pub type ShapeClass = small | large | other

pub fn Shape.class(self) -> ShapeClass {
  if self == small_shape { :small } else if self == large_shape { :large } else { :other }
}
