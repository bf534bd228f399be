import random

data Corners { left: List<Corner>, right: List<Corner> }

// How far the corners reach to the left and to the right of a line with this slope.
fn reach(outline: Corners, slope: Int) -> (Int?, Int?) {
  left = outline.left.map(corner => corner.sector * unit - corner.track * slope).min()
  right = outline.right.map(corner => corner.sector * unit - corner.track * slope).max()
  (left, right)
}

fn every_row(shape: Shape) -> Corners {
  left = List.filled_by(shape.height, row => Corner {
    track: i32(shape.track + row),
    sector: (shape.origin + row * shape.slope).floor_div(65_536),
  })

  Corners { left, right: left.map(c => Corner { ..c, sector: c.sector + shape.width - 1 }) }
}

test "the corners reach as far as the whole streak does, in any direction" (seed: u32) {
  var rng = random.new(seed)
  coarseness = 1 << rng.below(17)  // A slope with few bits makes a staircase that repeats.
  shape = Shape {
    track: rng.below(9),
    height: 2 + rng.below(1 << rng.below(10)),
    origin: rng.below(9 * unit),
    slope: rng.between(1, 3 * unit / coarseness) * coarseness
      * (if rng.chance(0.5) { 1 } else { -1 }),
    width: rng.between(1, 3),
  }

  var outline = Outline {}
  outline.trace(shape)
  whole = every_row(shape)
  for scale in 0..18 {
    slope = shape.slope + rng.between(-(1 << scale), 1 << scale)
    (left, right) = outline.touching(slope)
    expect reach(Corners { left: [left], right: [right] }, slope) == reach(whole, slope)
  }
}

test "the longest streak has few corners" {
  var outline = Outline {}
  outline.trace(Shape { track: 0, height: 1 << 22, origin: 12_345, slope: 40_503, width: 1 })
  expect outline.left.size < 30 and outline.right.size < 30
}
