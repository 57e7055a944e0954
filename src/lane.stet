// The two widths of number that rises and hollows are kept in. Both hold exact micrometers,
// measured from some base, but a vector has room for twice as many Narrows as Wides.
import ./profile { Rise, max_rise }

// The grid and the table of rises are read this many points at a time, which is a 512-bit vector of
// Narrows.
pub const lanes = 32

// The same vector holds this many i32s or F32s. A loop over just that many is compiled to vectors.
pub const i32_lanes = lanes / 2

pub trait Lane {
  // Holds the sum of any two.
  type Depth: Number + Plain

  of(micrometers: i32) -> Self
  greatest() -> Self
  micrometers(self) -> Rise
  plus(self, other: Self) -> Self.Depth
  greatest_depth() -> Self.Depth
  depth_micrometers(depth: Self.Depth) -> i32
}

pub const max_narrow = 32_767

type FitsNarrow = i32 where 0 <= it <= max_narrow

pub type Narrow { value: u16 where it <= max_narrow }

pub Narrow is Lane {
  Depth = u16

  inline fn of(micrometers: i32) -> Narrow {
    checked: FitsNarrow = micrometers  // In a vector, this is much faster than checking the u16.
    Narrow { value: u16(checked) }
  }

  inline fn greatest() -> Narrow { Narrow { value: max_narrow } }
  inline fn micrometers(self) -> Rise { i32(@value) }
  inline fn plus(self, other: Narrow) -> u16 { @value + other.value }
  inline fn greatest_depth() -> u16 { u16.max_value() }
  inline fn depth_micrometers(depth: u16) -> i32 { depth }
}

pub type Wide { value: Rise }

pub Wide is Lane {
  Depth = i32

  inline fn of(micrometers: i32) -> Wide { Wide { value: micrometers } }
  inline fn greatest() -> Wide { Wide { value: max_rise } }
  inline fn micrometers(self) -> Rise { @value }
  inline fn plus(self, other: Wide) -> i32 { @value + other.value }
  inline fn greatest_depth() -> i32 { i32.max_value() }
  inline fn depth_micrometers(depth: i32) -> i32 { depth }
}

// The micrometers at an index, for proofs, which need a value at every index.
pub spec fn lane_at<T: Lane + Plain>(items: [T], at: Int) -> Int {
  if 0 <= at < items.size { items[at].micrometers() } else { 0 }
}
