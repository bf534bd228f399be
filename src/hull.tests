import random
import ./helpers { any_platter, arc, cells, covered_by, patch, random_platter, random_shape, wide }
import ./plain/hull as plain
import ./platter { max_sectors, max_tracks }

fn streak_around(a: Shape, b: Shape, platter: Platter) -> Shape? {
  var outlines = Outlines()
  outlines.streak_around(a, b, platter)
}

expect upright_around(arc(5, 97, 2), arc(5, 3, 1), wide) == arc(5, 97, 7)
expect upright_around(arc(9, 3, 1), patch(5, 2, 97, 2), wide) == patch(5, 5, 97, 7)
expect upright_around(arc(5, 0, 60), arc(6, 50, 60), wide) == patch(5, 2, 0, 100)
expect streak_around(arc(5, 3, 1), arc(5, 9, 1), wide) is none
expect streak_around(arc(5, 3, 1), arc(9, 3, 1), wide) is none

test "a streak takes the shorter way, past sector 0" {
  streak = streak_around(arc(5, 2, 1), arc(8, 96, 1), wide) else panic("there's a streak")
  expect cells(streak, wide).map(cell => cell.sector) == [2, 0, 98, 96]
}

test "a hull covers both shapes, in either order" (seed: u32) {
  var rng = random.new(seed)
  platter = random_platter(edit rng)
  a = random_shape(edit rng, platter)
  b = random_shape(edit rng, platter)
  both = covered_by([a, b], platter)

  around = upright_around(a, b, platter)
  expect around.is_on(platter) and covered_by([around], platter).has_all(both)
  expect around == upright_around(b, a, platter)

  expect streak_around(a, b, platter) == streak_around(b, a, platter)
  if streak_around(a, b, platter) is some(streak) {
    expect streak.is_on(platter) and covered_by([streak], platter).has_all(both)
  }
}

// The rows `first..first + height` of a streak, as a streak of their own.
fn piece(streak: Shape, first: Int, height: Int, platter: Platter) -> Shape {
  origin = (streak.origin + first * streak.slope).floor_mod(platter.sectors * unit)
  Shape { ..streak, track: streak.track + first, height, origin }
}

test "two pieces of one streak are joined with no more width" (seed: u32) {
  var rng = random.new(seed)
  platter = Platter { tracks: max_tracks, sectors: if rng.chance(0.5) { 100 } else { max_sectors } }
  whole = Shape {
    track: 0,
    height: max_tracks,
    origin: rng.below(platter.sectors * unit),
    slope: rng.between(unit, platter.sectors * unit / 3) * (if rng.chance(0.5) { 1 } else { -1 }),
    width: rng.between(1, 9),
  }

  height = 2 + rng.below(1 << rng.below(21))
  a = piece(whole, 0, height, platter)
  b = piece(whole, height + rng.below(1 << rng.below(21)), 2 + rng.below(height), platter)
  expect streak_around(a, b, platter)?.width == whole.width
}

test "the search finds the slope with the least spread" (seed: u32) {
  var rng = random.new(seed), guide = Outline(), other = Outline()
  guide.trace(random_shape(edit rng, wide))
  other.trace(random_shape(edit rng, wide))
  pair = Pair { guide, other, turns: Turns {} }
  best = tightest_grip(pair, 50 * unit).band()

  // The spread is convex, so a slope that's no worse than its neighbors is the best of all.
  for slope in [best.slope - 1, best.slope + 1] {
    if -50 * unit <= slope < 50 * unit {
      expect best.spread() <= Grip.of(pair, slope).band().spread()
    }
  }
}

test "each streak is the plain one, whatever outlines are remembered" (seed: u32) {
  var rng = random.new(seed), outlines = Outlines()
  platter = if rng.chance(0.5) { random_platter(edit rng) } else { any_platter(edit rng) }
  shapes = List.filled_by(12, _ => random_shape(edit rng, platter))
  for a in shapes {
    for b in shapes {
      expect outlines.streak_around(a, b, platter) == plain.streak_around(a, b, platter)
    }
  }
}
