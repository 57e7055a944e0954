// The surface that slopes down to a drain's grate. profile.stet rounds its rises, unless its edge
// is level.
part level_edge, proofs/funnel, proofs/level_edge

import ./grate { Grate, Walls, times_further }
import ./profile { Gap, Profile, Rise, max_rise, nearer_is_no_higher, rise_is_nearest }
import ./units { Percent, Position, Slope, Span }

// The shape of a bed's surface. It holds a grate as its outline, so that one loop with no branches
// serves both kinds.
pub type Funnel {
  pub readonly left: Position,
  pub readonly right: Position,
  pub readonly back: Position,
  pub readonly front: Position,
  pub readonly profile: Profile,

  // The walls that the surface meets at one height, if it has a level edge.
  pub readonly level_edge: Walls? = none,
} where left <= right, back <= front
  // A level edge has some floor between the grate and each wall.
  claim if @level_edge is some(walls) {
    2 * min(min(@left, walls.width - @right), min(@back, walls.length - @front)) > @profile.diameter
  }

pub spec fn Funnel.is_around(self, grate: Grate) -> Bool {
  match grate {
    :round(circle) => {
      (@left, @right, @back, @front) == (circle.x, circle.x, circle.y, circle.y)
        and @profile.diameter == circle.diameter
    }
    :channel(rectangle) => {
      (@left, @right) == rectangle.x and (@back, @front) == rectangle.y and @profile.diameter == 0
    }
  }
}

// Whether the surface at a point is the slope times the distance to the grate, to the nearest
// micrometer.
spec fn Funnel.has_slope_at(self, grate: Grate, slope: Slope, x: Position, y: Position) -> Bool {
  (outlet_x, outlet_y) = grate.outlet_for(x, y)
  diameter = if grate is :round(circle) { Int(circle.diameter) } else { 0 }
  Profile { diameter, slope }.rounds_to((x - outlet_x).abs(), (y - outlet_y).abs(), @rise_at(x, y))
}

// Whether water can leave a point for the grate without going uphill.
spec fn Funnel.drains_at(self, grate: Grate, x: Position, y: Position) -> Bool {
  (next_x, next_y) = grate.step_from(x, y)
  @rise_at(next_x, next_y) <= @rise_at(x, y)
}

pub spec fn Funnel.slopes_to(self, grate: Grate, slope: Slope) -> Bool {
  opaque

  every x: Position {
    every y: Position {
      @has_slope_at(grate, slope, x, y) and @drains_at(grate, x, y)
    }
  }
}

pub fn Funnel.new(grate: Grate, slope: Slope) -> Funnel {
  claim result.slopes_to(grate, slope)
  claim result.is_around(grate) and result.profile.slope == slope and result.level_edge is none

  ((left, right), (back, front), diameter) = grate.outline()
  funnel = Funnel { left, right, back, front, profile: Profile { diameter, slope } }
  proof slopes_everywhere(funnel, grate)
  funnel
}

// The surface's height above the grate at a grid point, with either kind of edge. Code that needs a
// rise should call this, and a claim whose point may be off the floor can use `model.rise_at`.
pub inline fn Funnel.rise_at(self, x: Position, y: Position) -> Rise {
  if @level_edge is some(walls) { return @rise_with_level_edge(walls, x, y) }
  @profile.rise_at_gaps(gap(x, @left, @right), gap(y, @back, @front))
}

pub spec fn Funnel.gap_x(self, x: Int) -> Int { max(max(@left - x, x - @right), 0) }
pub spec fn Funnel.gap_y(self, y: Int) -> Int { max(max(@back - y, y - @front), 0) }

// Whether any of the grate is inside a part of the floor.
pub fn Funnel.has_grate_in(self, x: Span, y: Span) -> Bool {
  dx = max(@left - x.1, x.0 - @right)
  dy = max(@back - y.1, y.0 - @front)
  radius = F32(@profile.diameter) / 2.0
  (dx < 0 and dy < 0) or F32(max(dx, 0)).hypot(F32(max(dy, 0))) < radius
}

// The distance to a grate along one side of the floor.
pub inline fn gap(position: Position, low: Position, high: Position) -> Gap {
  max(max(i32(low) - i32(position), i32(position) - i32(high)), 0)
}
