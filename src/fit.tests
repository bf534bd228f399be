import random
import ./helpers { arc, cells, covered_by, patch, random_platter, random_shape, wide }

const gentle = Shape { track: 10, height: 20, origin: 98 * unit, slope: unit / 4, width: 5 }

expect Region { top: 19, end: 20, from: 1, to: 3 }.strip(gentle).shape(wide) == arc(19, 1, 2)
expect Region { top: 14, end: 18, from: 0, to: 3 }.strip(gentle).shape(wide) == patch(14, 4, 99, 3)

test "a region covers just its own part of a shape, in no more bytes" (seed: u32) {
  var rng = random.new(seed)
  platter = random_platter(edit rng)
  shape = random_shape(edit rng, platter)
  (row, from) = (rng.below(shape.height), rng.below(shape.width))
  (end, to) = (rng.between(row + 1, shape.height), rng.between(from + 1, shape.width))
  part =
    Region { top: shape.track + row, end: shape.track + end, from, to }.strip(shape).shape(platter)

  all = cells(shape, platter)
  expected = all.chunks(shape.width).list()[row..end].flat_map(track => copy track[from..to])
  expect covered_by([part], platter) == Set.of(expected)
  expect part.is_on(platter) and part.bytes() <= shape.bytes()
}
