import sim
import ./lane { Wide }
import ./samples

test "the bands cover the floor, with its heights and its volume" (_seed: u8) {
  floor = samples.any_floor()
  var grid = Grid<Wide>.new(floor, Sim.below(1000)), next_row = 0, volume = 0, plain_volume = 0
  while next_row <= floor.length() {
    grid.fill_band(floor, next_row)
    for y in grid.first_row..=grid.last_row {
      for index, hollow in grid.hollows[grid.start_of(y)..grid.start_of(y + 1)] {
        if 0 <= index - margin <= floor.width() {
          expect grid.top - hollow.micrometers() == floor.height_at(index - margin, y)
        } else {
          expect hollow == Wide.greatest()
        }
      }
    }

    (next_row, volume) = (grid.last_row + 1, volume + grid.volume)
  }

  for y in 0..floor.length() {
    for x in 0..floor.width() {
      for (corner_x, corner_y) in [(x, y), (x + 1, y), (x, y + 1), (x + 1, y + 1)] {
        plain_volume += grid.top - floor.height_at(corner_x, corner_y)
      }
    }
  }

  expect volume == plain_volume
}
