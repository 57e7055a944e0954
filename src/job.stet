// All that the homeowner enters, as it's written in a job file.
import format { Flat }
import json { Json }
import unicode { name_key }
import ./doorway { Doorway }
import ./floor { Floor }
import ./grate { Grate, Walls }
import ./mortar { Mortar }
import ./units { Level, Percent, Slope }

pub data Job {
  floor: Floor,
  slope_percent: Slope,
  max_slope_percent: Percent? = none,
  mortar: Mortar,
  doorway: Doorway,
  drains: Drains,
}
  where doorway.fits(floor), "the doorway's opening goes past the end of its wall",
    if max_slope_percent is some(steepest) { slope_percent <= steepest <= 100 } else { true },
    `"max_slope_percent": must be from slope_percent to 100`,
    max_slope_percent is not none or not drains.any(drain => drain.level_edge),
    `"max_slope_percent": is needed when a drain has a level edge`

Job is Json

pub type Drains = List<Drain> where it.size >= 1, "must list at least one drain"

// `height` is the top of the mortar at the grate. If there's none, the program chooses it.
pub data Drain { name: Name, grate: Flat<Grate>, level_edge: Bool = false, height: Level? = none }

pub type Name = Text
  where not it.is_blank(), "can't be blank",
    not it.char_list().any(char => char.is_unsafe_to_print()), "can't have control characters"

pub data InvalidJob { message: Text }

pub fn Job.walls(self) -> Walls { Walls { width: @floor.width(), length: @floor.length() } }

// The steepest slope that's allowed, if any drain could be steeper than `slope_percent`.
pub fn Job.slope_limit(self) -> Percent? {
  if @drains.any(drain => drain.level_edge) { @max_slope_percent } else { none }
}

pub spec fn Job.is_valid(self) -> Bool {
  (every drain in @drains {
    drain.grate.value.fits(@walls())
      and (if drain.level_edge { drain.grate.value.is_clear_of(@walls()) })
  })
    and every j, later in @drains {
      every i in 0..j { name_key(@drains[i].name) != name_key(later.name) }
    }
}

pub fn read(source: Str) -> Job {
  claim if succeeds { result.is_valid() }

  job = json.decode_strict<Job>(source) catch e { fail InvalidJob { message: "{e}" } }

  var names = Set<Text>()
  for drain in job.drains {
    if not names.add(name_key(drain.name)) {
      fail InvalidJob { message: "two drains are named \"{drain.name}\"" }
    }

    if not drain.grate.value.fits(job.walls()) {
      fail InvalidJob { message: "the drain \"{drain.name}\" doesn't fit inside the floor" }
    }

    if drain.level_edge and not drain.grate.value.is_clear_of(job.walls()) {
      fail InvalidJob {
        message: "the drain \"{drain.name}\" has a level edge, so its grate can't touch a wall",
      }
    }
  }

  job
}
