// Why a streak covers whatever its band holds.
part of hull

spec fn Band.holds(self, pair: Pair) -> Bool {
  (if pair.guide.shape is some(shape) { @has(shape, Turns {}) })
    and (if pair.other.shape is some(shape) { @has(shape, pair.turns) })
}

// Whether the shape is between the lines once it's moved by the turns.
spec fn Band.has(self, shape: Shape, turns: Turns) -> Bool {
  is_between(
    shape,
    @slope - turns.twist * unit,
    @left.place(@slope) - turns.shift * unit,
    @right.place(@slope) - turns.shift * unit,
  )
}

pub spec fn Turns.are_whole(self, platter: Platter) -> Bool {
  @shift.floor_mod(platter.sectors) == 0 and (@twist == 0 or @twist.abs() == platter.sectors)
}

// A streak covers what a band holds, if its line starts at an `origin` that leaves room both ways.
proof fn is_in_band(
  shape: Shape,
  turns: Turns,
  streak: Shape,
  origin: Int,
  band: Band,
  platter: Platter,
) {
  require band.has(shape, turns), turns.are_whole(platter)
  require streak.track <= shape.track, shape.end() <= streak.end()
  require streak.slope == band.slope or (streak.slope - band.slope).abs() == platter.sectors * unit
  require streak.origin == origin.floor_mod(platter.sectors * unit), streak.width < platter.sectors

  spec line = origin - streak.track * band.slope

  require band.right.place(band.slope) - (streak.width - 1) * unit
    <= line
    < band.left.place(band.slope) + unit

  claim shape.is_within(streak, platter)

  prove every position: Position {
    if is_covered(shape, position, platter) { is_covered(streak, position, platter) }
  } by {
    track = position.track
    own = (shape.origin + (track - shape.track) * shape.slope).floor_div(unit)
    start = (origin + (track - streak.track) * band.slope).floor_div(unit)

    // On each track, the streak starts no later than the shape and ends no sooner.
    shift = turns.at(track)
    prove start <= own + shift <= start + streak.width - shape.width
    prove shift.floor_mod(platter.sectors) == 0
    laps = origin.floor_div(platter.sectors * unit)
      + (track - streak.track) * (band.slope - streak.slope).sign()
    prove (streak.origin + (track - streak.track) * streak.slope).floor_div(unit)
      == start - laps * platter.sectors
    ahead = (position.sector - own).floor_mod(platter.sectors) + own + shift - start
    prove (position.sector - (start - laps * platter.sectors)).floor_mod(platter.sectors) == ahead
  }
}
