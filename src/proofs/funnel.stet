// Lemmas on a surface whose edge isn't level.
part of funnel

proof fn slopes_everywhere(funnel: Funnel, grate: Grate) {
  require funnel.is_around(grate), funnel.level_edge is none
  claim funnel.slopes_to(grate, funnel.profile.slope)

  prove every x: Position {
    every y: Position {
      funnel.has_slope_at(grate, funnel.profile.slope, x, y) and funnel.drains_at(grate, x, y)
    }
  } by {
    // The slope is right because each rise is the nearest micrometer.
    rise_is_nearest(
      funnel.profile,
      gap(x, funnel.left, funnel.right),
      gap(y, funnel.back, funnel.front),
    )
    drains(funnel, grate, x, y)
  }
}

proof fn drains(funnel: Funnel, grate: Grate, x: Position, y: Position) {
  require funnel.is_around(grate), funnel.level_edge is none
  claim funnel.drains_at(grate, x, y)

  (next_x, next_y) = grate.step_from(x, y)
  nearer_is_no_higher(
    funnel.profile,
    gap(next_x, funnel.left, funnel.right),
    gap(next_y, funnel.back, funnel.front),
    gap(x, funnel.left, funnel.right),
    gap(y, funnel.back, funnel.front),
  )
}
