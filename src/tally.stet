// What a pass over the grid finds out about a surface.
import ./floor { Floor }
import ./funnel { Funnel }
import ./model

// `least` is the least depth in micrometers, with the drain at height 0, so it may be negative.
// `rise_volume` is between the surface and the level of its drain, in Volume's unit.
pub data Tally { least: Int, rise_volume: Int }

pub spec fn Tally.is_right(self, floor: Floor, funnel: Funnel) -> Bool {
  @least == model.least_depth(floor, funnel) and @rise_volume == model.rise_volume(floor, funnel)
}
