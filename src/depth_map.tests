import format { Flat }
import ./doorway { Doorway }
import ./floor { Floor }
import ./funnel { Funnel }
import ./grate { Circle, Grate, Rectangle }
import ./job { Drain }
import ./mortar { Mortar }
import ./samples
import ./units { Level }

fn map_of(floor: Floor, grate: Grate, wall: Wall, opening: Span, height: Level? = none) -> Text {
  job = Job {
    floor,
    slope_percent: 100,
    mortar: Mortar { min_thickness: 20, liters_per_bag: 1, waste_percent: 0 },
    doorway: Doorway { wall, opening, max_height: 0 },
    drains: [Drain { name: "A", grate: Flat(grate) }],
  }

  funnel = Funnel(grate, 100)
  designed = if height is some(given) {
    samples.bed_at(floor, funnel, given)
  } else {
    samples.design(floor, funnel, 20)
  }

  draw(job, designed, designed.greatest_depth(floor))
}

test "the mortar deepens away from a channel" {
  channel = Grate.channel(Rectangle { x: (0, 2), y: (0, 6) })
  expect map_of(samples.flat_floor(11, 6), channel, :right, (2, 4)) == """
    Depth map: each character is 1 mm across and 2 mm down
    +-----------+
    |OO..::--==+|
    |OO..::--==+D
    |OO..::--==+|
    +-----------+
      .  20.0 to 22.0 mm
      :  22.0 to 24.0 mm
      -  24.0 to 26.0 mm
      =  26.0 to 28.0 mm
      +  28.0 to 29.0 mm
      O  drain
      D  doorway

    """
}

test "a raised bed's shades start from its least depth, rounded down" {
  // The floor is 0.133 mm high at the channel's edge, so the depths go from 29.867 to 37.8 mm.
  // That's under 8 mm, but eight shades of 1 mm from 29.8 wouldn't reach past it.
  floor = Floor { x: [0, 3, 10], y: [0, 2], heights: [[0, 0.2, 0.2], [0, 0.2, 0.2]] }
  expect map_of(floor, :channel(Rectangle { x: (0, 2), y: (0, 2) }), :right, (0, 2), 30) == """
    Depth map: each character is 1 mm across and 2 mm down
    +----------+
    |OO..::--==D
    +----------+
      .  29.8 to 31.8 mm
      :  31.8 to 33.8 mm
      -  33.8 to 35.8 mm
      =  35.8 to 37.8 mm
      +  37.8 to 37.8 mm
      O  drain
      D  doorway

    """
}

test "a drain and a doorway that are smaller than a character still show" {
  drain = Grate.round(Circle { x: 305, y: 5, diameter: 1 })
  lines = map_of(samples.flat_floor(600, 10), drain, :back, (11, 12)).lines()
  expect lines[1] == "+-D{"-".repeat(58)}+"
  expect lines[2].find('O') == 31 and lines[2].count("O") == 1
}

test "any room's map is a rectangle that fits a terminal, with its drain and doorway" (wall: Wall) {
  floor = samples.any_floor()
  side = if wall is :back | :front { floor.width() } else { floor.length() }
  map = map_of(floor, samples.any_grate(floor), wall, samples.any_span(side))
  picture = map.lines()[1..].filter(line => not line.starts_with(" "))
  expect picture.all(line => line.size == picture[0].size and line.size <= 62)
  expect picture.any(line => line.has('O')) and picture.any(line => line.has('D'))
}

test "the greatest depth has a shade" (range: u32) {
  expect 0 <= Bands(20_000, 20_000 + Int(range)).index(20_000 + Int(range)) < shades.size
}
