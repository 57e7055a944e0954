import ./funnel { Funnel }
import ./grate { Rectangle }
import ./samples

test "guides are at both walls, at each landmark, and at the spacing, once each" {
  expect positions(700, 300, [450, 450]) == [0, 300, 450, 600, 700]
  expect positions(600, 300, [0, 70]) == [0, 70, 300, 600]
  expect positions(1, 300, [0, 1]) == [0, 1]
}

test "each end of the doorway has a guide, on any wall" {
  wall = each(doorway.Wall.all)
  floor = samples.flat_floor(100, 100)
  bed = samples.design(floor, Funnel(:channel(Rectangle { x: (0, 100), y: (0, 100) }), 2), 20)
  text = write(floor, Doorway { wall, opening: (15, 80), max_height: 20 }, bed, 300)
  rows = text.lines()[1..].map(line => line.words().list())
  (xs, ys) = (rows[0][3..], rows[1..].filter_map(row => row.first()))
  expect (if wall is :back | :front { xs } else { ys[..4] }) == ["0", "15", "80", "100"]
}

test "heights and depths are rounded up" {
  floor = Floor { x: [0, 10], y: [0, 110], heights: [[0, -3], [0, -3]] }
  funnel = Funnel(:channel(Rectangle { x: (0, 10), y: (0, 10) }), 2.01)
  door = Doorway { wall: :front, opening: (0, 10), max_height: 30 }
  expect write(floor, door, samples.design(floor, funnel, 20), 60) == """
    Guide heights: the top of the mortar, in mm above your level line
    y \\ x     0    10
        0  20.0  20.0
       10  20.0  20.0
       60  21.1  21.1
      110  22.1  22.1

    Guide depths: the same points, in mm above the old floor
    y \\ x     0    10
        0  20.0  23.0
       10  20.0  23.0
       60  21.1  24.1
      110  22.1  25.1

    """
}
