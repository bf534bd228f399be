// Why a streak covers whatever its band holds.
part of hull

spec fn Grip.holds(self, pair: Pair) -> Bool {
  (if pair.guide.shape is some(shape) { is_held(shape, Turns {}, @band()) })
    and (if pair.other.shape is some(shape) { is_held(shape, pair.turns, @band()) })
}

// Whether the shape is between the band's lines once it's moved by the turns.
spec fn is_held(shape: Shape, turns: Turns, band: Band) -> Bool {
  is_between(
    shape,
    band.slope - turns.twist * unit,
    band.left - turns.shift * unit,
    band.right - turns.shift * unit,
  )
}

pub spec fn Turns.are_whole(self, platter: Platter) -> Bool {
  @shift.floor_mod(platter.sectors) == 0 and (@twist == 0 or @twist.abs() == platter.sectors)
}

// A streak covers what a band holds, if its line starts at an `origin` that leaves room both ways.
proof fn is_in_band(
  shape: Shape,
  turns: Turns,
  streak: Shape,
  origin: Int,
  band: Band,
  platter: Platter,
) {
  require is_held(shape, turns, band), turns.are_whole(platter)
  require streak.track <= shape.track, shape.end() <= streak.end()
  require streak.slope == band.slope or (streak.slope - band.slope).abs() == platter.sectors * unit
  require streak.origin == origin.floor_mod(platter.sectors * unit), streak.width < platter.sectors

  spec line = origin - streak.track * band.slope

  require band.right - (streak.width - 1) * unit <= line < band.left + unit

  claim shape.is_within(streak, platter)

  prove every position: Position {
    if is_covered(shape, position, platter) { is_covered(streak, position, platter) }
  } by {
    track = position.track
    own = (shape.origin + (track - shape.track) * shape.slope).floor_div(unit)
    start = (origin + (track - streak.track) * band.slope).floor_div(unit)
    shift = turns.at(track)

    // On each track, the streak starts no later than the shape and ends no sooner.
    prove start <= own + shift <= start + streak.width - shape.width
    prove shift.floor_mod(platter.sectors) == 0
    laps = origin.floor_div(platter.sectors * unit)
      + (track - streak.track) * (band.slope - streak.slope).sign()
    prove (streak.origin + (track - streak.track) * streak.slope).floor_div(unit)
      == start - laps * platter.sectors
    ahead = (position.sector - own).floor_mod(platter.sectors) + own + shift - start
    prove (position.sector - (start - laps * platter.sectors)).floor_mod(platter.sectors) == ahead
  }
}
