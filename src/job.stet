// All that the homeowner enters, as it's written in a job file.
import format { Flat }
import json { Json }
import unicode { name_key }
import ./doorway { Doorway }
import ./drain { Grate, Slope }
import ./floor { Floor }
import ./mortar { Mortar }

pub data Job {
  floor: Floor,
  slope_percent: Slope,
  mortar: Mortar,
  doorway: Doorway,
  drains: Drains,
} where doorway.fits(floor), "the doorway's opening goes past the end of its wall"

Job is Json

pub type Drains = List<Drain> where it.size >= 1, "must list at least one drain"

pub data Drain { name: Name, grate: Flat<Grate> }

pub type Name = Text
  where not it.is_blank(), "can't be blank",
    not it.char_list().any(char => char.is_unsafe_to_print()), "can't have control characters"

pub data InvalidJob { message: Text }

pub spec fn Job.is_valid(self) -> Bool {
  (every drain in @drains { drain.grate.value.fits(@floor.width(), @floor.length()) })
    and every j, later in @drains {
      every i in 0..j { name_key(@drains[i].name) != name_key(later.name) }
    }
}

pub fn read(source: Str) -> Job {
  claim if succeeds { result.is_valid() }

  job = json.decode_strict<Job>(source) catch e { fail InvalidJob { message: "{e}" } }

  var names = Set<Text>()
  for drain in job.drains {
    if not names.add(name_key(drain.name)) {
      fail InvalidJob { message: "two drains are named \"{drain.name}\"" }
    }

    if not drain.grate.value.fits(job.floor.width(), job.floor.length()) {
      fail InvalidJob { message: "the drain \"{drain.name}\" doesn't fit inside the floor" }
    }
  }

  job
}
