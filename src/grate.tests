const round_grate = Grate.round(Circle { x: 500, y: 400, diameter: 100 })
const channel_grate = Grate.channel(Rectangle { x: (100, 900), y: (0, 70) })

test "a grate may touch a wall, but not cross it" {
  expect round_grate.fits(Walls { width: 550, length: 450 })
  expect not round_grate.fits(Walls { width: 549, length: 450 })
  expect not round_grate.fits(Walls { width: 550, length: 449 })
  expect not Grate.round(Circle { x: 50, y: 400, diameter: 101 })
    .fits(Walls { width: 900, length: 900 })
  expect not Grate.round(Circle { x: 400, y: 50, diameter: 101 })
    .fits(Walls { width: 900, length: 900 })
  expect channel_grate.fits(Walls { width: 900, length: 70 })
  expect not channel_grate.fits(Walls { width: 899, length: 70 })
  expect not channel_grate.fits(Walls { width: 900, length: 69 })
}

test "a grate is clear of the walls if it's even half a millimeter from each" {
  expect round_grate.is_clear_of(Walls { width: 551, length: 451 })
  expect not round_grate.is_clear_of(Walls { width: 550, length: 451 })
  expect not round_grate.is_clear_of(Walls { width: 551, length: 450 })

  walls = Walls { width: 900, length: 900 }
  (x, y) = each((50, 400), (400, 50))
  expect Grate.round(Circle { x, y, diameter: 99 }).is_clear_of(walls)
  expect not Grate.round(Circle { x, y, diameter: 100 }).is_clear_of(walls)

  touching = each((0, 899), (1, 900))
  expect Grate.channel(Rectangle { x: (1, 899), y: (1, 899) }).is_clear_of(walls)
  expect not Grate.channel(Rectangle { x: touching, y: (1, 899) }).is_clear_of(walls)
  expect not Grate.channel(Rectangle { x: (1, 899), y: touching }).is_clear_of(walls)
}
