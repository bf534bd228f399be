// Slow and obvious versions of things, for the other tests to compare with.
import random
import ./platter { Platter, Position, Span }
import ./runs { Run }
import ./shape { Shape, upright }

// Room enough for the examples that are written out by hand.
pub const wide = Platter { tracks: 1000, sectors: 100 }

pub fn at(track: Int, sector: Int) -> Position { Position { track, sector } }

pub fn arc(track: Int, start: Int, width: Int) -> Shape { patch(track, 1, start, width) }

pub fn patch(track: Int, height: Int, start: Int, width: Int) -> Shape {
  upright(track, height, Span { start, width })
}

// Lists a shape's sectors, without calling any of its methods.
pub fn cells(shape: Shape, platter: Platter) -> List<Position> {
  var found = List<Position>()
  for row in 0..shape.height {
    start = (shape.origin + row * shape.slope).floor_div(65_536)
    for i in 0..shape.width {
      found.push(at(shape.track + row, (start + i).floor_mod(platter.sectors)))
    }
  }

  found
}

pub fn covered_by(shapes: [Shape], platter: Platter) -> Set<Position> {
  Set.of(shapes.flat_map(shape => cells(shape, platter)))
}

pub fn random_platter(edit rng: random.Rng) -> Platter {
  Platter { tracks: rng.between(1, 24), sectors: rng.between(1, 24) }
}

// Most are narrow, and most streaks have a gentle slope.
pub fn random_shape(edit rng: random.Rng, platter: Platter) -> Shape {
  track = rng.below(platter.tracks)
  height = if rng.chance(0.3) { 1 } else { 1 + rng.below(platter.tracks - track) }
  width = 1 + rng.below(if rng.chance(0.8) { min(platter.sectors, 3) } else { platter.sectors })
  origin = rng.below(platter.sectors * 65_536)
  steepest = 32_768 * (if rng.chance(0.8) { min(platter.sectors, 4) } else { platter.sectors })
  slope = rng.below(2 * steepest) - steepest
  if height == 1 or slope == 0 or rng.chance(0.4) {
    return patch(track, height, origin / 65_536, width)
  }

  Shape { track, height, origin, slope, width }
}

// A slope of at least `gentlest` either way. Half of them are within a sector of half a turn, where
// one step of a scratch may look like a move forward and the next like a move back.
pub fn random_slope(edit rng: random.Rng, gentlest: Int, platter: Platter) -> Int {
  half_turn = platter.sectors * 32_768
  least = if rng.chance(0.5) { gentlest } else { max(gentlest, half_turn - 65_536) }
  if rng.chance(0.5) { rng.between(least, half_turn - 1) } else { -rng.between(least, half_turn) }
}

// A few flaws that may cross, with some of their sectors missing, and some scattered spots.
pub fn random_scan(edit rng: random.Rng, platter: Platter) -> List<Position> {
  var bad = List<Position>()
  for _ in 0..rng.below(5) {
    density = if rng.chance(0.5) { 1.0 } else { 0.7 }
    for position in cells(random_shape(edit rng, platter), platter) {
      if rng.chance(density) { bad.push(position) }
    }
  }

  for _ in 0..rng.below(12) {
    bad.push(at(rng.below(platter.tracks), rng.below(platter.sectors)))
  }

  sorted(Set.of(bad).keys())
}

pub fn sorted(positions: [Position]) -> List<Position> {
  positions.sorted_by(position => (position.track, position.sector))
}

// A small copy of a real scan: ragged scratches of both kinds, clusters and lone spots.
pub fn scratched_scan(edit rng: random.Rng, platter: Platter, flaw_count: Int) -> List<Position> {
  var bad = List<Position>()
  for _ in 0..flaw_count {
    (tallest, widest, steepest, density) = match rng.below(4) {
      0 => (4, 90, 0, 0.9)
      1 => (12, 9, 0, 0.7)
      else => (90, 4, 98_304, 0.85)
    }

    height = rng.between(1, min(tallest, platter.tracks))
    slope = if height == 1 { 0 } else { rng.between(-steepest, steepest) }
    flaw = Shape {
      track: rng.between(0, platter.tracks - height),
      height,
      origin: rng.below(platter.sectors) * 65_536,
      slope,
      width: rng.between(1, min(widest, platter.sectors)),
    }

    bad.extend(cells(flaw, platter).filter(_ => rng.chance(density)))
    for _ in 0..3 {
      bad.push(at(rng.below(platter.tracks), rng.below(platter.sectors)))
    }
  }

  sorted(Set.of(bad).keys())
}

// Of any size up to the largest, with small ones as likely as large.
pub fn any_platter(edit rng: random.Rng) -> Platter {
  Platter {
    tracks: rng.between(1, 1 << rng.between(4, 22)),
    sectors: rng.between(1, 1 << rng.between(3, 16)),
  }
}

pub fn runs_of(positions: [Position]) -> List<Run> {
  var found = List<Run>()
  for position in positions { runs.add(edit found, position) }
  runs.in_order(found)
}
