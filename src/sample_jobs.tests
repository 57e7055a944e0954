// Whole jobs for the other modules' tests.
import format { Flat }
import sim
import ./doorway { Doorway, Wall }
import ./floor { Floor }
import ./grate { Circle, Grate, Rectangle }
import ./job { Drain, Job, Name }
import ./mortar { Mortar }
import ./samples
import ./units { Level, Millimeters, Percent, Position, Span }

pub fn channel(name: Name, y: Span) -> Drain {
  Drain { name, grate: Flat(:channel(Rectangle { x: (0, 10), y })) }
}

// A flat strip that's 100 mm long, with a slope of 10% and the doorway at its front.
pub fn strip(max_height: Level, drains: [Drain]) -> Job {
  Job {
    floor: samples.flat_floor(10, 100),
    slope_percent: 10,
    mortar: Mortar { min_thickness: 20, liters_per_bag: 0.01, waste_percent: 0 },
    doorway: Doorway { wall: :front, opening: (2, 8), max_height },
    drains: copy drains,
  }
}

pub const at_back = channel("back", (0, 10))
pub const in_middle = channel("middle", (45, 55))
pub const at_front = channel("front", (90, 100))

// On the strip, the furthest corner from this is 45.1 mm away, and the nearest wall 3 mm.
pub const level = Drain {
  name: "level",
  grate: Flat(:channel(Rectangle { x: (3, 7), y: (45, 55) })),
  level_edge: true,
}

pub fn level_strip(max_height: Level, max_slope_percent: Percent, drains: [Drain]) -> Job {
  Job { ..strip(max_height, [at_back]), slope_percent: 2, max_slope_percent, drains: copy drains }
}

pub fn at_height(drain: Drain, height: Level) -> Drain { Drain { ..drain, height } }

// The old floor is a valley that rises by `fall` tenths on both sides of a channel, just as the bed
// does. So on paper the mortar is exactly the minimum all across it, whichever way a height rounds.
pub fn valley(run: Position, length: Position, channel_y: Span, fall: Int, slope: Int) -> Job {
  (bottom, minimum) = (Sim.below(10_000) - 9000, Sim.below(300))
  (high, low) = (Millimeters.units(bottom + fall), Millimeters.units(bottom))
  row: List<Level> = [high, low, low, high]
  grate = Rectangle { x: (run, run + 3), y: channel_y }
  Job {
    floor: Floor { x: [0, run, run + 3, 2 * run + 3], y: [0, length], heights: [row, row] },
    slope_percent: Percent.units(slope),
    max_slope_percent: 100,
    mortar: Mortar {
      min_thickness: Millimeters.units(minimum),
      liters_per_bag: 1,
      waste_percent: 0,
    },
    doorway: Doorway {
      wall: :left,
      opening: channel_y,
      max_height: Millimeters.units(bottom + minimum + fall),
    },
    drains: [Drain { name: "valley", grate: Flat(:channel(grate)) }],
  }
}

// A small room with drains of both shapes and both kinds of edge, none of which has a height.
pub fn any_job() -> Job {
  floor = if Sim.below(2) == 0 { samples.any_even_floor(20, 20) } else { samples.any_floor() }
  var drains: List<Drain> = [
    Drain {
      name: "plain",
      grate: Flat(:channel(Rectangle {
        x: samples.any_span(floor.width()),
        y: samples.any_span(floor.length()),
      })),
    },
  ]

  for level_edge in [false, true] {
    grate = samples.any_clear_grate(floor) else break
    drains.push(Drain { name: "{level_edge}", grate: Flat(grate), level_edge })
  }

  wall = sim.one_of(Wall.all)
  opening = samples.any_span(if wall is :back | :front { floor.width() } else { floor.length() })
  Job {
    floor,
    slope_percent: samples.any_slope(),
    max_slope_percent: 100,
    mortar: Mortar {
      min_thickness: Millimeters.units(sim.one_of([0, 200, Sim.below(10_001)])),
      liters_per_bag: 0.01,
      waste_percent: 10,
    },
    doorway: Doorway { wall, opening, max_height: sim.one_of([0, 1000]) },
    drains,
  }
}

// A room with one channel from wall to wall, in either direction, at up to 10% in whole tenths.
pub fn any_wall_to_wall_job() -> Job {
  job = any_job()
  (width, length) = (job.floor.width(), job.floor.length())
  grate = sim.one_of([
    Rectangle { x: (0, width), y: samples.any_span(length) },
    Rectangle { x: samples.any_span(width), y: (0, length) },
  ])

  Job {
    ..job,
    slope_percent: Percent.units(10 * (1 + Sim.below(100))),
    drains: [Drain { name: "channel", grate: Flat(:channel(grate)) }],
  }
}

// A strip with a ridge along it, which is a fraction of a micrometer above a whole tenth where it
// crosses the edge of a channel from wall to wall.
pub fn any_borderline_job() -> Job {
  (edge, tenths, bottom) = (70 + Sim.below(60), 3 + Sim.below(4), Sim.below(2000) - 1000)
  side = edge * tenths - 1
  (low, high) = (Millimeters.units(bottom), Millimeters.units(bottom + tenths))
  (floor, grate) = sim.one_of([
    (
      Floor { x: [0, 1, 3], y: [0, side], heights: [[low, low, low], [low, high, low]] },
      Rectangle { x: (0, 3), y: (0, edge) },
    ),
    (
      Floor { x: [0, side], y: [0, 1, 3], heights: [[low, low], [low, high], [low, low]] },
      Rectangle { x: (0, edge), y: (0, 3) },
    ),
  ])

  job = Job {
    ..strip(50, [Drain { name: "channel", grate: Flat(:channel(grate)) }]),
    floor,
    slope_percent: Percent.units(10 * (1 + Sim.below(100))),
    doorway: Doorway { wall: :back, opening: (0, 1), max_height: 0 },
  }

  sim.one_of([job, mirrored_left_to_right(job), mirrored_back_to_front(job)])
}

pub fn mirrored_left_to_right(job: Job) -> Job {
  (floor, doorway, width) = (job.floor, job.doorway, job.floor.width())
  Job {
    ..job,
    floor: Floor {
      x: floor.x.reversed().map(x => width - x),
      y: floor.y,
      heights: floor.heights.map(row => row.reversed()),
    },
    doorway: match doorway.wall {
      :left => Doorway { ..doorway, wall: :right }
      :right => Doorway { ..doorway, wall: :left }
      :back | :front => Doorway { ..doorway, opening: reflected(doorway.opening, width) }
    },
    drains: job.drains.map(drain => {
      grate: Grate = match drain.grate.value {
        :round(circle) => :round(Circle { ..circle, x: width - circle.x })
        :channel(rectangle) => :channel(Rectangle { ..rectangle, x: reflected(rectangle.x, width) })
      }

      Drain { ..drain, grate: Flat(grate) }
    }),
  }
}

fn reflected(span: Span, side: Position) -> Span { (side - span.1, side - span.0) }

pub fn mirrored_back_to_front(job: Job) -> Job {
  transposed(mirrored_left_to_right(transposed(job)))
}

// The same room, with x and y swapped.
fn transposed(job: Job) -> Job {
  floor = job.floor
  wall: Wall = match job.doorway.wall {
    :back => :left
    :left => :back
    :front => :right
    :right => :front
  }

  Job {
    ..job,
    floor: Floor {
      x: floor.y,
      y: floor.x,
      heights: List.filled_by(floor.x.size, column => floor.heights.map(row => row[column])),
    },
    doorway: Doorway { ..job.doorway, wall },
    drains: job.drains.map(drain => {
      grate: Grate = match drain.grate.value {
        :round(circle) => :round(Circle { ..circle, x: circle.y, y: circle.x })
        :channel(rectangle) => :channel(Rectangle { x: rectangle.y, y: rectangle.x })
      }

      Drain { ..drain, grate: Flat(grate) }
    }),
  }
}

test "a mirror from back to front only changes y" {
  job = strip(50, [at_back])
  mirrored = mirrored_back_to_front(job)
  expect mirrored.doorway == Doorway { ..job.doorway, wall: :back }
  expect mirrored.drains[0].grate.value == at_front.grate.value
}
