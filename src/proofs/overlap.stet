// Why the quick tests never rule out too much.
part of overlap

spec fn is_inside_on(shape: Shape, hull: Shape, track: Track, platter: Platter) -> Bool {
  ahead = (shape.unwrapped_start(track) - hull.unwrapped_start(track)).floor_mod(platter.sectors)
  hull.track <= track < hull.end()
    and (hull.width == platter.sectors or ahead + shape.width <= hull.width)
}

proof fn row_is_inside(shape: Shape, hull: Shape, track: Track, platter: Platter) {
  require shape.is_on(platter),
    hull.is_on(platter),
    shape.is_within(hull, platter),
    shape.track <= track < shape.end()
  claim is_inside_on(shape, hull, track, platter)

  n = platter.sectors
  (own, other) = (shape.unwrapped_start(track), hull.unwrapped_start(track))
  first = Position { track, sector: own.floor_mod(n) }
  platter.turns_cancel(own, own)
  platter.turns_cancel(own, other)
  prove is_covered(shape, first, platter)
  prove is_covered(hull, first, platter)
  ahead = (own - other).floor_mod(n)
  if hull.width < n and ahead + shape.width > hull.width {
    past = Position { track, sector: (other + hull.width).floor_mod(n) }
    platter.turns_cancel(other + hull.width, own)
    platter.turns_cancel(other + hull.width, other)
    prove (other + hull.width - own).floor_mod(n) == hull.width - ahead
    prove is_covered(shape, past, platter)
    prove not is_covered(hull, past, platter)
  }
}
