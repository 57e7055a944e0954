// Terms and lemmas for the proof that each scan finds its least depth.
part of scan

// The ways that rises are laid over a row of hollows.
spec type Laying = rightward | leftward(count: Int) | level

// Whether a row's depths are at least `bound` over the hollows in `from..to`.
spec fn Laying.row_meets<T: Lane + Plain>(
  self,
  rises: Rows<T>,
  hollows: Rows<T>,
  row: Int,
  from: Int,
  to: Int,
  bound: Int,
) -> Bool {
  every i in from..to {
    column = match self {
      :rightward => i
      :leftward(count) => count - 1 - i
      :level => 0
    }

    lane_at(rises.items, rises.start + row * rises.stride + column)
        + lane_at(hollows.items, hollows.start + row * hollows.stride + i)
      >= bound
  }
}

spec fn lanes_meet<T: Lane + Plain>(least: [T.Depth; lanes], bound: Int) -> Bool {
  every k in 0..lanes { T.depth_micrometers(least[k]) >= bound }
}

// Whether the lanes have taken in the depths of some rows, over the hollows in `from..to`.
spec fn Laying.lowers<T: Lane + Plain>(
  self,
  before: [T.Depth; lanes],
  after: [T.Depth; lanes],
  rises: Rows<T>,
  hollows: Rows<T>,
  rows: Int,
  from: Int,
  to: Int,
) -> Bool {
  every bound: i32 {
    lanes_meet<T>(after, bound)
      == (lanes_meet<T>(before, bound)
        and every row in 0..rows { @row_meets(rises, hollows, row, from, to, bound) })
  }
}
