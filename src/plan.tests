import format { Flat }
import sim
import ./doorway { Doorway, Wall }
import ./drain { Circle, Grate, Rectangle }
import ./floor { Floor }
import ./mortar { Mortar }
import ./samples
import ./units { Level, Millimeters, Span }

fn channel(name: Name, y: Span) -> Drain {
  Drain { name, grate: Flat(:channel(Rectangle { x: (0, 10), y })) }
}

// A flat strip that's 100 mm long, with a slope of 10% and the doorway at its front.
fn strip(max_height: Level, drains: [Drain]) -> Job {
  Job {
    floor: samples.flat_floor(10, 100),
    slope_percent: 10,
    mortar: Mortar { min_thickness: 20, liters_per_bag: 0.01, waste_percent: 0 },
    doorway: Doorway { wall: :front, opening: (2, 8), max_height },
    drains: copy drains,
  }
}

fn recommended(job: Job) -> Text {
  best = recommend(compare(job)) else return "none"
  best.name
}

const at_back = channel("back", (0, 10))
const in_middle = channel("middle", (45, 55))
const at_front = channel("front", (90, 100))

test "each drain gets its own bed" {
  candidates = compare(strip(24.5, [at_back, in_middle, at_front]))
  expect candidates.map(candidate => candidate.doorway_height) == [29_000, 24_500, 20_000]
  expect candidates.map(candidate => candidate.is_rejected()) == [true, false, false]
  expect candidates.map(candidate => candidate.bags) == [3, 3, 3]
}

test "the least mortar wins, as long as its doorway is no higher than the limit" {
  expect recommended(strip(24.5, [at_back, at_front, in_middle])) == "middle"
  expect recommended(strip(24.4, [at_back, at_front, in_middle])) == "front"
  expect recommended(strip(19.9, [at_back, at_front, in_middle])) == "none"
}

test "a tie goes to the lower doorway, and then to the first drain" {
  expect recommended(strip(50, [at_back, at_front])) == "front"
  expect recommended(strip(50, [at_front, at_back])) == "front"
  expect recommended(strip(50, [at_front, channel("twin", (90, 100))])) == "front"
}

// On the strip, the furthest corner from this is 45.1 mm away, and the nearest wall 3 mm.
const level = Drain {
  name: "level",
  grate: Flat(:channel(Rectangle { x: (3, 7), y: (45, 55) })),
  level_edge: true,
}

fn level_strip(max_height: Level, max_slope_percent: Percent, drains: [Drain]) -> Job {
  Job { ..strip(max_height, [at_back]), slope_percent: 2, max_slope_percent, drains: copy drains }
}

test "a level edge is rejected for its doorway, its slope or both" {
  (is_too_high, is_too_steep) = (each(false, true), each(false, true))
  max_height: Level = if is_too_high { 20.9 } else { 21 }
  max_slope: Percent = if is_too_steep { 30.06 } else { 30.07 }
  candidate = compare(level_strip(max_height, max_slope, [level]))[0]
  expect (candidate.doorway_height, candidate.steepest) == (20_902, 30.07)
  expect (candidate.is_too_high, candidate.is_too_steep) == (is_too_high, is_too_steep)
  expect candidate.is_rejected() == (is_too_high or is_too_steep)
}

test "both kinds of edge compete on mortar, and only a level one can be too steep" {
  expect recommended(level_strip(50, 31, [at_back, level])) == "level"
  expect recommended(level_strip(50, 31, [at_back, level, in_middle])) == "middle"
  expect recommended(level_strip(50, 2, [at_back, level])) == "back"
}

fn at_height(drain: Drain, height: Level) -> Drain { Drain { ..drain, height } }

test "a drain with a height gets the bed that rises from there, and the others keep theirs" {
  candidates = compare(strip(24.5, [at_back, at_height(in_middle, 20.1), at_height(at_front, 24)]))
  expect candidates.map(candidate => candidate.bed.drain_height) == [20_000, 20_100, 24_000]
  expect candidates.map(candidate => candidate.doorway_height) == [29_000, 24_600, 24_000]
  expect candidates.map(candidate => candidate.is_rejected()) == [true, true, false]
}

test "a drain with a height competes on its own bed's mortar" {
  // The middle's lowest bed is 2.025 mm thinner than the front's, on average.
  expect recommended(strip(50, [at_front, at_height(in_middle, 22)])) == "middle"
  expect recommended(strip(50, [at_front, at_height(in_middle, 22.1)])) == "front"
}

test "a height that leaves exactly the minimum is the same as none, and a lower one is refused" {
  drain = each(in_middle, level)
  expect compare(level_strip(50, 31, [at_height(drain, 20)]))
    == compare(level_strip(50, 31, [drain]))
  expect compare(level_strip(50, 31, [
    at_back,
    at_height(drain, each(19.9, 0, -1000)),
  ])) fails TooLow { name: drain.name, least_height: 20 }
}

test "a drain is too low if a hump anywhere is, even by a few micrometers" {
  // The hump is 9 mm high and 50 mm from the grate. The bed rises 5.005 mm to it, or 4.995.
  floor = Floor { x: [0, 10], y: [0, 60, 100], heights: [[0, 0], [0, 9], [0, 0]] }
  over_hump = Job { ..strip(50, [at_height(at_back, 24)]), floor, slope_percent: 10.01 }
  expect compare(over_hump)[0].bed.least_depth == 20_005
  expect compare(Job { ..over_hump, slope_percent: 9.99 }) fails TooLow {
    name: "back",
    least_height: 24.1,
  }
}

test "the first drain that's too low is named, even if it would be rejected" {
  expect compare(strip(20, [
    at_front,
    at_height(at_back, 19),
    at_height(in_middle, 5),
  ])) fails TooLow { name: "back", least_height: 20 }
}

// The old floor is a valley that rises by `fall` tenths on both sides of a channel, just as the bed
// does. So on paper the mortar is exactly the minimum all across it, whichever way a height rounds.
fn valley(run: Position, length: Position, channel_y: Span, fall: Int, slope: Int) -> Job {
  (bottom, minimum) = (Sim.below(10_000) - 9000, Sim.below(300))
  (high, low) = (Millimeters.units(bottom + fall), Millimeters.units(bottom))
  row: List<Level> = [high, low, low, high]
  grate = Rectangle { x: (run, run + 3), y: channel_y }
  Job {
    floor: Floor { x: [0, run, run + 3, 2 * run + 3], y: [0, length], heights: [row, row] },
    slope_percent: Percent.units(slope),
    max_slope_percent: 100,
    mortar: Mortar {
      min_thickness: Millimeters.units(minimum),
      liters_per_bag: 1,
      waste_percent: 0,
    },
    doorway: Doorway {
      wall: :left,
      opening: channel_y,
      max_height: Millimeters.units(bottom + minimum + fall),
    },
    drains: [Drain { name: "valley", grate: Flat(:channel(grate)) }],
  }
}

fn expect_fits_exactly(job: Job, drain: Drain) {
  height = job.floor.heights[0][1] + job.mortar.min_thickness
  for candidate in compare(Job { ..job, drains: [drain, at_height(drain, height)] }) {
    expect candidate.bed.drain_height == height.units * 100
    expect candidate.doorway_height == job.doorway.max_height.units * 100
    expect not candidate.is_rejected()
  }
}

test "a bed that's exactly at its limits on paper is neither refused nor rejected" (_seed: u8) {
  (run, times) = (sim.one_of([8, 40, 200, 1000]), 1 + Sim.below(80))
  job = valley(run, 2, (0, 2), times, times * 1000 / run)
  expect_fits_exactly(job, job.drains[0])
}

test "nor is one with a level edge" (_seed: u8) {
  // The corners are 4 units across and 3 down from the channel, so the fall is over 5.
  (unit, times) = (sim.one_of([2, 4, 8, 10]), 1 + Sim.below(50))
  job = valley(4 * unit, 6 * unit + 1, (3 * unit, 3 * unit + 1), times, times * 200 / unit)
  expect_fits_exactly(job, Drain { ..job.drains[0], level_edge: true })
}

// A small room with drains of both shapes and both kinds of edge, none of which has a height.
fn any_job() -> Job {
  floor = if Sim.below(2) == 0 { samples.any_even_floor(20, 20) } else { samples.any_floor() }
  var drains: List<Drain> = [
    Drain {
      name: "plain",
      grate: Flat(:channel(Rectangle {
        x: samples.any_span(floor.width()),
        y: samples.any_span(floor.length()),
      })),
    },
  ]

  for level_edge in [false, true] {
    grate = samples.any_clear_grate(floor) else break
    drains.push(Drain { name: "{level_edge}", grate: Flat(grate), level_edge })
  }

  wall = sim.one_of(Wall.all)
  opening = samples.any_span(if wall is :back | :front { floor.width() } else { floor.length() })
  Job {
    floor,
    slope_percent: samples.any_slope(),
    max_slope_percent: 100,
    mortar: Mortar {
      min_thickness: Millimeters.units(sim.one_of([0, 200, Sim.below(10_001)])),
      liters_per_bag: 0.01,
      waste_percent: 10,
    },
    doorway: Doorway { wall, opening, max_height: sim.one_of([0, 1000]) },
    drains,
  }
}

fn reflected(span: Span, side: Position) -> Span { (side - span.1, side - span.0) }

fn mirrored_left_to_right(job: Job) -> Job {
  (floor, doorway, width) = (job.floor, job.doorway, job.floor.width())
  Job {
    ..job,
    floor: Floor {
      x: floor.x.reversed().map(x => width - x),
      y: floor.y,
      heights: floor.heights.map(row => row.reversed()),
    },
    doorway: match doorway.wall {
      :left => Doorway { ..doorway, wall: :right }
      :right => Doorway { ..doorway, wall: :left }
      :back | :front => Doorway { ..doorway, opening: reflected(doorway.opening, width) }
    },
    drains: job.drains.map(drain => {
      grate: Grate = match drain.grate.value {
        :round(circle) => :round(Circle { ..circle, x: width - circle.x })
        :channel(rectangle) => :channel(Rectangle { ..rectangle, x: reflected(rectangle.x, width) })
      }

      Drain { ..drain, grate: Flat(grate) }
    }),
  }
}

fn mirrored_back_to_front(job: Job) -> Job {
  (floor, doorway, length) = (job.floor, job.doorway, job.floor.length())
  Job {
    ..job,
    floor: Floor {
      x: floor.x,
      y: floor.y.reversed().map(y => length - y),
      heights: floor.heights.reversed(),
    },
    doorway: match doorway.wall {
      :back => Doorway { ..doorway, wall: :front }
      :front => Doorway { ..doorway, wall: :back }
      :left | :right => Doorway { ..doorway, opening: reflected(doorway.opening, length) }
    },
    drains: job.drains.map(drain => {
      grate: Grate = match drain.grate.value {
        :round(circle) => :round(Circle { ..circle, y: length - circle.y })
        :channel(rectangle) =>
          :channel(Rectangle { ..rectangle, y: reflected(rectangle.y, length) })
      }

      Drain { ..drain, grate: Flat(grate) }
    }),
  }
}

// All that the comparison is printed from and decided by, before it's rounded.
fn comparison(job: Job) -> List<List<Int>> {
  compare(job).map(candidate => [
    candidate.bed.drain_height,
    candidate.bed.volume,
    candidate.bags,
    candidate.doorway_height,
    candidate.steepest.units,
    Int(candidate.is_too_high),
    Int(candidate.is_too_steep),
  ])
}

test "a room and its mirror images get exactly the same comparison" (_seed: u8) {
  job = any_job()
  expect comparison(mirrored_left_to_right(job)) == comparison(job)
  expect comparison(mirrored_back_to_front(job)) == comparison(job)
}

// A room with one channel from wall to wall, in either direction, at up to 10% in whole tenths.
fn any_wall_to_wall_job() -> Job {
  job = any_job()
  (width, length) = (job.floor.width(), job.floor.length())
  grate = sim.one_of([
    Rectangle { x: (0, width), y: samples.any_span(length) },
    Rectangle { x: samples.any_span(width), y: (0, length) },
  ])

  Job {
    ..job,
    slope_percent: Percent.units(10 * (1 + Sim.below(100))),
    drains: [Drain { name: "channel", grate: Flat(:channel(grate)) }],
  }
}

// The depth of such a room's bed at a point of a cell of measurements, times the cell's area.
fn scaled_depth(job: Job, drain_height: Int, row: Size, column: Size, x: Int, y: Int) -> Int {
  :channel(grate) = job.drains[0].grate.value else panic("it has a channel")
  distance = (x - x.clamp(grate.x.0, grate.x.1)).abs() + (y - y.clamp(grate.y.0, grate.y.1)).abs()
  height = drain_height + distance * job.slope_percent.units / 10

  var scaled = 0
  for (down, across) in [(0, 0), (0, 1), (1, 0), (1, 1)] {
    share = (job.floor.x[column + 1 - across] - x).abs() * (job.floor.y[row + 1 - down] - y).abs()
    scaled += share * (height - job.floor.heights[row + down][column + across].units * 100)
  }

  scaled
}

// Goes a square millimeter at a time, with nothing rounded.
fn volume_on_paper(job: Job, drain_height: Int) -> Int {
  (xs, ys) = (job.floor.x, job.floor.y)
  var volume = 0
  for row in 0..ys.size - 1 {
    for column in 0..xs.size - 1 {
      var scaled = 0
      for y in ys[row]..ys[row + 1] {
        for x in xs[column]..xs[column + 1] {
          for (corner_x, corner_y) in [(x, y), (x + 1, y), (x, y + 1), (x + 1, y + 1)] {
            scaled += scaled_depth(job, drain_height, row, column, corner_x, corner_y)
          }
        }
      }

      area = (xs[column + 1] - xs[column]) * (ys[row + 1] - ys[row])
      expect scaled % area == 0
      volume += scaled / area
    }
  }

  volume
}

test "a channel from wall to wall gets the volume of exact arithmetic, on any floor" (_seed: u8) {
  job = any_wall_to_wall_job()
  bed = compare(job)[0].bed
  expect bed.volume == volume_on_paper(job, bed.drain_height)
}

test "entering the height that a drain was told changes nothing, and a tenth less is refused" (
  _seed: u8,
) {
  job = any_job()
  candidates = compare(job)
  for at, candidate in candidates {
    told = Level.of(rounded_up(candidate.bed.drain_height)) else continue
    var entered = copy job
    entered.drains[at].height = told
    expect compare(entered) == candidates

    entered.drains[at].height = Level.of(told - 0.1) else continue
    expect compare(entered) fails TooLow { name: candidate.name, least_height: told }
  }
}

test "a drain with no height may be set more than 1,000 mm from the level line" {
  floor = Floor { x: [0, 10], y: [0, 100], heights: [[1000, 1000], [1000, 1000]] }
  mortar = Mortar { min_thickness: 1000, liters_per_bag: 1, waste_percent: 0 }
  expect compare(Job { ..strip(50, [at_back]), floor, mortar })[0].bed.drain_height == 2_000_000
}

// A strip with a ridge along it, which is a fraction of a micrometer above a whole tenth where it
// crosses the edge of a channel from wall to wall.
fn any_borderline_job() -> Job {
  (edge, tenths, bottom) = (70 + Sim.below(60), 3 + Sim.below(4), Sim.below(2000) - 1000)
  side = edge * tenths - 1
  (low, high) = (Millimeters.units(bottom), Millimeters.units(bottom + tenths))
  (floor, grate) = sim.one_of([
    (
      Floor { x: [0, 1, 3], y: [0, side], heights: [[low, low, low], [low, high, low]] },
      Rectangle { x: (0, 3), y: (0, edge) },
    ),
    (
      Floor { x: [0, side], y: [0, 1, 3], heights: [[low, low], [low, high], [low, low]] },
      Rectangle { x: (0, edge), y: (0, 3) },
    ),
  ])

  job = Job {
    ..strip(50, [Drain { name: "channel", grate: Flat(:channel(grate)) }]),
    floor,
    slope_percent: Percent.units(10 * (1 + Sim.below(100))),
    doorway: Doorway { wall: :back, opening: (0, 1), max_height: 0 },
  }

  sim.one_of([job, mirrored_left_to_right(job), mirrored_back_to_front(job)])
}

fn is_thick_enough_on_paper(job: Job, drain_height: Int) -> Bool {
  (xs, ys) = (job.floor.x, job.floor.y)
  for row in 0..ys.size - 1 {
    for column in 0..xs.size - 1 {
      area = (xs[column + 1] - xs[column]) * (ys[row + 1] - ys[row])
      least = job.mortar.min_thickness.units * 100 * area
      for y in ys[row]..=ys[row + 1] {
        for x in xs[column]..=xs[column + 1] {
          if scaled_depth(job, drain_height, row, column, x, y) < least { return false }
        }
      }
    }
  }

  true
}

test "a channel from wall to wall gets the height of exact arithmetic, on any floor" (_seed: u8) {
  job = if Sim.below(2) == 0 { any_borderline_job() } else { any_wall_to_wall_job() }
  height = compare(job)[0].bed.drain_height
  expect is_thick_enough_on_paper(job, height)
  expect not is_thick_enough_on_paper(job, height - 100)
}
