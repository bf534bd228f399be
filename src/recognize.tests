import random
import ./helpers {
  any_platter, arc, at, cells, patch, random_platter, random_scan, random_slope, runs_of,
  scratched_scan, sorted,
}
import ./plain/recognize as plain
import ./platter { Position }

fn shapes_of(bad: [Position], platter: Platter) -> List<Shape> {
  shapes(runs_of(bad), platter).map(each => each.shape())
}

const small = Platter { tracks: 100, sectors: 10 }

test "a circular scratch is one arc, even if it wraps" {
  bad = [at(4, 0), at(4, 1), at(4, 5), at(4, 9)]
  expect shapes_of(bad, small) == [arc(4, 5, 1), arc(4, 9, 3)]
  expect shapes_of(List.filled_by(10, sector => at(4, sector)), small) == [arc(4, 0, 10)]
}

test "the end of one track doesn't run on into the next" {
  expect shapes_of([at(4, 9), at(5, 0)], small) == [arc(4, 9, 1), arc(5, 0, 1)]
}

test "a solid block is one patch, even if it wraps" {
  block = each(patch(3, 2, 4, 1), patch(0, 100, 8, 5), patch(98, 2, 0, 10))
  expect shapes_of(sorted(cells(block, small)), small) == [block]
}

test "a straight scratch is one streak, at any slope" (seed: u32) {
  var rng = random.new(seed)
  platter = Platter { tracks: 400, sectors: each(6, 7, 90, 2001, 65_535, 65_536) }
  scratch = Shape {
    track: rng.below(100),
    height: rng.between(3, 300),
    origin: rng.below(platter.sectors * unit),
    slope: random_slope(edit rng, unit / 2, platter),
    width: rng.between(1, 5),
  }

  expect shapes_of(sorted(cells(scratch, platter)), platter).map(shape => shape.kind()) == [:streak]
}

test "a streak is followed across another, and past a spot" {
  platter = Platter { tracks: 100, sectors: 200 }
  down = Shape { track: 0, height: 60, origin: 0, slope: 5 * unit, width: 1 }
  back = Shape { track: 10, height: 20, origin: 152 * unit, slope: -5 * unit, width: 1 }
  found = shapes_of(sorted(cells(down, platter) + cells(back, platter) + [at(15, 78)]), platter)
  expect found.map(shape => shape.height) == [60, 20, 1]
}

test "the shapes cover each bad sector once, and nothing else" (seed: u32) {
  var rng = random.new(seed)
  platter = random_platter(edit rng)
  bad = random_scan(edit rng, platter)
  found = shapes_of(bad, platter)
  expect found.all(shape => shape.is_on(platter))
  expect sorted(found.flat_map(shape => cells(shape, platter))) == bad
}

test "it finds the plain recognizer's shapes, in the same order" (seed: u32) {
  var rng = random.new(seed)
  platter = if rng.chance(0.5) { random_platter(edit rng) } else { any_platter(edit rng) }
  bad = scratched_scan(edit rng, platter, 5)
  expect shapes_of(bad, platter) == plain.shapes(bad, platter)
}

test "so it does on a scan that's traced in parts" {
  var rng = random.new(1)
  platter = Platter { tracks: 6000, sectors: 200 }
  bad = scratched_scan(edit rng, platter, 250)
  expect runs_of(bad).size > 2 * runs_per_part
  expect shapes_of(bad, platter) == plain.shapes(bad, platter)
}
