// Why a streak covers whatever its band holds.
part of hull

spec fn Band.holds(self, pair: Pair) -> Bool {
  (if pair.guide.shape is some(shape) { @has(shape, 0) })
    and (if pair.other.shape is some(shape) { @has(shape, pair.shift) })
}

// Whether the shape is between the lines once it's moved by `shift` sectors.
spec fn Band.has(self, shape: Shape, shift: Int) -> Bool {
  is_between(shape, @slope, @left.place(@slope) - shift * unit, @right.place(@slope) - shift * unit)
}

// A streak covers what a band holds, if its line starts at an `origin` that leaves room both ways.
proof fn is_in_band(
  shape: Shape,
  shift: Int,
  streak: Shape,
  origin: Int,
  band: Band,
  platter: Platter,
) {
  require band.has(shape, shift), shift.floor_mod(platter.sectors) == 0
  require streak.track <= shape.track, shape.end() <= streak.end(), streak.slope == band.slope
  require streak.origin == origin.floor_mod(platter.sectors * unit), streak.width < platter.sectors

  spec line = origin - streak.track * band.slope

  require band.right.place(band.slope) - (streak.width - 1) * unit
    <= line
    < band.left.place(band.slope) + unit

  claim shape.is_within(streak, platter)

  prove every position: Position {
    if is_covered(shape, position, platter) { is_covered(streak, position, platter) }
  } by {
    track = position.track
    own = (shape.origin + (track - shape.track) * shape.slope).floor_div(unit)
    start = (origin + (track - streak.track) * band.slope).floor_div(unit)

    // On each track, the streak starts no later than the shape and ends no sooner.
    prove start <= own + shift <= start + streak.width - shape.width
    turns = origin.floor_div(platter.sectors * unit)
    ahead = (position.sector - own).floor_mod(platter.sectors) + own + shift - start
    prove (position.sector - (start - turns * platter.sectors)).floor_mod(platter.sectors) == ahead
  }
}
