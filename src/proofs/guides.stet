// Why guides at both ends of the doorway are enough to keep it within its limit.
part of guides

proof fn ends_keep_doorway(
  xs: [Position],
  ys: [Position],
  floor: Floor,
  doorway: Doorway,
  bed: Bed,
) {
  spec on_wall = if doorway.wall is :back | :front { xs } else { ys }

  require doorway.admits(floor, bed),
    every i in 1..on_wall.size { on_wall[i - 1] < on_wall[i] },
    on_wall.has(doorway.opening.0),
    on_wall.has(doorway.opening.1)

  claim keep_doorway(xs, ys, floor, doorway, bed)

  prove every i in 1..on_wall.size {
    straightedge_fits(floor, doorway, bed, on_wall[i - 1], on_wall[i])
  } by {
    rests_in_opening(floor, doorway, bed, on_wall[i - 1], on_wall[i])
  }
}

// With neither end of the doorway between two guides, a straightedge rests only on heights that are
// in the opening, wherever it crosses it.
proof fn rests_in_opening(floor: Floor, doorway: Doorway, bed: Bed, from: Position, to: Position) {
  require doorway.admits(floor, bed),
    from < to,
    not (from < doorway.opening.0 < to),
    not (from < doorway.opening.1 < to)
  claim straightedge_fits(floor, doorway, bed, from, to)
}
