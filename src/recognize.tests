import random
import ./helpers { arc, at, cells, patch, random_platter, random_scan, sorted }

const small = Platter { tracks: 100, sectors: 10 }

test "a circular scratch is one arc, even if it wraps" {
  bad = [at(4, 0), at(4, 1), at(4, 5), at(4, 9)]
  expect shapes(bad, small) == [arc(4, 5, 1), arc(4, 9, 3)]
  expect shapes(List.filled_by(10, sector => at(4, sector)), small) == [arc(4, 0, 10)]
}

test "the end of one track doesn't run on into the next" {
  expect shapes([at(4, 9), at(5, 0)], small) == [arc(4, 9, 1), arc(5, 0, 1)]
}

test "a solid block is one patch, even if it wraps" {
  block = each(patch(3, 2, 4, 1), patch(0, 100, 8, 5), patch(98, 2, 0, 10))
  expect shapes(sorted(cells(block, small)), small) == [block]
}

test "a straight scratch is one streak, at any slope" (seed: u32) {
  var rng = random.new(seed)
  platter = Platter { tracks: 400, sectors: 90 }
  scratch = Shape {
    track: rng.below(100),
    height: rng.between(3, 300),
    origin: rng.below(90 * unit),
    slope: rng.between(unit / 2, 44 * unit) * (if rng.chance(0.5) { 1 } else { -1 }),
    width: rng.between(1, 5),
  }

  expect shapes(sorted(cells(scratch, platter)), platter).map(shape => shape.kind()) == [:streak]
}

test "a streak is followed across another, and past a spot" {
  platter = Platter { tracks: 100, sectors: 200 }
  down = Shape { track: 0, height: 60, origin: 0, slope: 5 * unit, width: 1 }
  back = Shape { track: 10, height: 20, origin: 152 * unit, slope: -5 * unit, width: 1 }
  found = shapes(sorted(cells(down, platter) + cells(back, platter) + [at(15, 78)]), platter)
  expect found.map(shape => shape.height) == [60, 20, 1]
}

test "the shapes cover each bad sector once, and nothing else" (seed: u32) {
  var rng = random.new(seed)
  platter = random_platter(edit rng)
  bad = random_scan(edit rng, platter)
  found = shapes(bad, platter)
  expect found.all(shape => shape.is_on(platter))
  expect sorted(found.flat_map(shape => cells(shape, platter))) == bad
}
