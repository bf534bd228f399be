import random
import ./helpers { arc, cells, patch, random_platter, random_shape }
import ./platter { Position }

test "a shape that wraps can enter a hull at both ends" {
  platter = Platter { tracks: 3, sectors: 10 }
  var shapes = [arc(1, 7, 6)]
  expect count(patch(0, 3, 1, 8), edit shapes, platter) == 4
  expect not is_inside(shapes[0], patch(0, 3, 1, 8), platter)
}

test "the count, and which shapes are inside, agree with sets of sectors" (seed: u32, size: u8) {
  var rng = random.new(seed)
  platter = if rng.chance(0.7) {
    random_platter(edit rng)
  } else {
    Platter { tracks: 200, sectors: 150 }
  }

  hull = random_shape(edit rng, platter)
  in_hull = Set.of(cells(hull, platter))

  var shapes = List<Shape>(), covered = Set<Position>()
  for _ in 0..size % 10 {
    shape = random_shape(edit rng, platter)
    own = cells(shape, platter)
    expect is_inside(shape, hull, platter) == own.all(cell => in_hull.has(cell))
    covered.extend(own.filter(cell => in_hull.has(cell)))
    if shape.end() > hull.track and shape.track < hull.end() { shapes.push(shape) }
  }

  expect count(hull, edit shapes, platter) == covered.size
}

test "floor_sum agrees with a loop" (start: u32, slope: i32, rows: u16) {
  var total = 0
  for row in 0..Int(rows) { total += (Int(start) + row * slope).floor_div(65_536) }
  expect floor_sum(start, slope, rows) == total
}

test "the tallest, widest and steepest shapes are counted without overflow" {
  platter = Platter { tracks: 1 << 22, sectors: 1 << 16 }
  slope = each(-(1 << 31), (1 << 31) - 7)
  hull = Shape { track: 0, height: 1 << 22, origin: (1 << 32) - 1, slope, width: (1 << 16) - 1 }
  thin = Shape { ..hull, origin: 0x8000, slope: slope + 5, width: 3 }
  expect is_inside(hull, hull, platter) and is_inside(thin, hull, platter)
  expect most_shared(hull, Shape { ..hull, slope: -1 - slope }, platter) == hull.area()
}

test "the quick tests never rule out too much" (seed: u32) {
  var rng = random.new(seed)
  platter = Platter { tracks: rng.between(1, 80), sectors: rng.between(1, 40) }
  hull = random_shape(edit rng, platter)
  in_hull = Set.of(cells(hull, platter))
  for _ in 0..20 {
    shape = random_shape(edit rng, platter)
    shared = cells(shape, platter).count(cell => in_hull.has(cell))
    expect most_shared(hull, shape, platter) >= shared
    if shared == shape.area() { expect may_be_inside(shape, hull, platter) }
  }
}

test "two thin scratches that cross share few sectors, however long they are" {
  upright = patch(0, 1000, 500, 1)
  slanted = Shape { track: 0, height: 1000, origin: 0, slope: unit, width: 1 }
  expect most_shared(upright, slanted, Platter { tracks: 1000, sectors: 2000 }) <= 5
}
