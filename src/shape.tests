import random
import ./helpers { arc, at, covered_by, patch, random_platter, random_shape }

const small = Platter { tracks: 8, sectors: 10 }

test "an arc wraps past the start of its track" {
  covered = List.filled_by(10, i => i).filter(i => arc(3, 8, 4).covers(at(3, i), small))
  expect covered == [0, 1, 8, 9]
  expect not arc(3, 8, 4).covers(at(2, 8), small) and not arc(3, 8, 4).covers(at(4, 8), small)
}

test "a streak that leans back wraps too" {
  streak = Shape { track: 2, height: 4, origin: 2 * unit, slope: -3 * unit / 2, width: 1 }
  expect List.filled_by(4, row => streak.start(2 + row, small)) == [2, 0, 9, 7]
  expect streak.kind() == :streak and streak.bytes() == 16
}

expect arc(0, 0, 1).kind() == :arc and patch(0, 2, 0, 1).kind() == :patch

test "a shape covers its own sectors and no others" (seed: u32) {
  var rng = random.new(seed)
  platter = random_platter(edit rng)
  shape = random_shape(edit rng, platter)
  own = covered_by([shape], platter)
  expect shape.is_on(platter) and shape.area() == own.size
  for track in 0..platter.tracks {
    for sector in 0..platter.sectors {
      expect shape.covers(at(track, sector), platter) == own.has(at(track, sector))
    }
  }
}

test "a compact shape loses nothing" (shape: Shape) { expect shape.compact().shape() == shape }
