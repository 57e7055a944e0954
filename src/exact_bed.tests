// A plain model of the bed around a job's one channel from wall to wall, with nothing rounded. It
// shares no code with the program. Heights are in micrometers.
import ./job { Job }

pub fn volume(job: Job, drain_height: Int) -> Int {
  cells(job, drain_height).sum(cell => {
    scaled = cell.scaled_depths.sum()
    expect scaled % cell.area == 0
    scaled / cell.area
  })
}

pub fn is_thick_enough(job: Job, drain_height: Int) -> Bool {
  minimum = job.mortar.min_thickness.units * 100
  cells(job, drain_height)
    .all(cell => cell.scaled_depths.all(scaled => scaled >= minimum * cell.area))
}

// The part of the floor between four measurements. It has the depth at each corner of each of its
// square millimeters, times its area to keep that whole.
data Cell { area: Int, scaled_depths: List<Int> }

fn cells(job: Job, drain_height: Int) -> List<Cell> {
  (xs, ys) = (job.floor.x, job.floor.y)
  var all = List<Cell>()
  for row in 0..ys.size - 1 {
    for column in 0..xs.size - 1 {
      var scaled_depths = List<Int>()
      for y in ys[row]..ys[row + 1] {
        for x in xs[column]..xs[column + 1] {
          for (corner_x, corner_y) in [(x, y), (x + 1, y), (x, y + 1), (x + 1, y + 1)] {
            scaled_depths.push(scaled_depth(job, drain_height, row, column, corner_x, corner_y))
          }
        }
      }

      area = (xs[column + 1] - xs[column]) * (ys[row + 1] - ys[row])
      all.push(Cell { area, scaled_depths })
    }
  }

  all
}

// The depth at a point of a cell, times the cell's area.
fn scaled_depth(job: Job, drain_height: Int, row: Size, column: Size, x: Int, y: Int) -> Int {
  :channel(grate) = job.drains[0].grate.value else panic("it has a channel")
  distance = (x - x.clamp(grate.x.0, grate.x.1)).abs() + (y - y.clamp(grate.y.0, grate.y.1)).abs()
  height = drain_height + distance * job.slope_percent.units / 10

  var scaled = 0
  for (down, across) in [(0, 0), (0, 1), (1, 0), (1, 1)] {
    share = (job.floor.x[column + 1 - across] - x).abs() * (job.floor.y[row + 1 - down] - y).abs()
    scaled += share * (height - job.floor.heights[row + down][column + across].units * 100)
  }

  scaled
}
