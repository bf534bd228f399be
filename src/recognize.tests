import random
import ./helpers { arc, at, cells, random_platter, random_scan, sorted }

const small = Platter { tracks: 100, sectors: 10 }

test "a circular scratch is one arc, even if it wraps" {
  bad = [at(4, 0), at(4, 1), at(4, 5), at(4, 9)]
  expect shapes(bad, small) == [arc(4, 5, 1), arc(4, 9, 3)]
  expect shapes(List.filled_by(10, sector => at(4, sector)), small) == [arc(4, 0, 10)]
}

test "the end of one track doesn't run on into the next" {
  expect shapes([at(4, 9), at(5, 0)], small) == [arc(4, 9, 1), arc(5, 0, 1)]
}

test "the shapes cover each bad sector once, and nothing else" (seed: u32) {
  var rng = random.new(seed)
  platter = random_platter(edit rng)
  bad = random_scan(edit rng, platter)
  found = shapes(bad, platter)
  expect found.all(shape => shape.is_on(platter))
  expect sorted(found.flat_map(shape => cells(shape, platter))) == bad
}
