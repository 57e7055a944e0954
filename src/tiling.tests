import ./grate { Circle, Rectangle }
import ./units { Millimeters, Percent, max_side }

test "a tile that's said to fit in Narrows does, near the grate and far from it" {
  for hundredths in 1..=600 {
    profile = Funnel(:round(Circle { x: 0, y: 0, diameter: 1 }), Percent.units(hundredths)).profile
    for width in [1536, 768, 512] {
      if not fits_narrow(profile, Sizes { tile_width: width }) { continue }

      // The rise across a tile is greatest where its diagonal points at the grate.
      for (x, y) in [(0, 0), (width, 160), (19 * width, 19 * 160), (max_side, max_side)] {
        furthest = profile.rise_at_gaps(i32(x + width - 1), i32(y + 159))
        expect furthest - profile.rise_at_gaps(i32(x), i32(y)) <= max_narrow
      }
    }
  }
}

test "the usual slopes fit in Narrows, in the widest tiles" {
  expect fits_narrow(
    Funnel(:round(Circle { x: 0, y: 0, diameter: 1 }), each(1, 2, 2.08)).profile,
    Sizes {},
  )
}

test "a pit is found exactly, whether or not it's too deep for Narrows" {
  pit = each(327, 328, 656, 10_000)
  floor = Floor { x: [0, 40], y: [0, 1], heights: [[0, 0], [0, Millimeters.units(-pit)]] }
  whole_floor = Funnel(:channel(Rectangle { x: (0, 40), y: (0, 1) }), 2)
  [tally] = run(floor, [whole_floor], Sizes {}) else panic("there's one drain")
  expect tally.least == 0

  // The pit's corner takes a quarter of its depth from the floor.
  expect tally.rise_volume - floor.volume() == 40 * pit * 100
}
