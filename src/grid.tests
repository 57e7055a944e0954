import sim
import ./lane { Wide }
import ./samples

test "the bands cover the floor, with its heights" (_seed: u8) {
  floor = samples.any_floor()
  var grid = Grid<Wide>.new(floor, Sim.below(1000)), next_row = 0
  while next_row <= floor.length() {
    grid.fill_band(floor, next_row)
    for y in grid.first_row..=grid.last_row {
      for index, hollow in grid.hollows[grid.start_of(y)..grid.start_of(y + 1)] {
        if 0 <= index - margin <= floor.width() {
          expect grid.top - hollow.micrometers() == floor.height_at(index - margin, y)
        } else {
          expect hollow == Wide.greatest()
        }
      }
    }

    next_row = grid.last_row + 1
  }
}
