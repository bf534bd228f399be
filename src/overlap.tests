import random
import ./helpers { any_platter, arc, cells, covered_by, patch, random_platter, random_shape }
import ./plain/hull as plain_hull
import ./plain/overlap as plain
import ./platter { Position }
import ./recount

fn count(hull: Shape, shapes: [Shape], platter: Platter) -> Int {
  var counter = Counter()
  counter.count(hull, shapes, platter)
}

fn is_inside(shape: Shape, hull: Shape, platter: Platter) -> Bool {
  var counter = Counter()
  counter.is_inside(shape, hull, platter)
}

test "a shape that wraps can enter a hull at both ends" {
  platter = Platter { tracks: 3, sectors: 10 }
  shapes = [arc(1, 7, 6)]
  expect count(patch(0, 3, 1, 8), shapes, platter) == 4
  expect not is_inside(shapes[0], patch(0, 3, 1, 8), platter)
}

test "the count, and which shapes are inside, agree with sets of sectors" (seed: u32, size: u8) {
  var rng = random.new(seed)
  platter = if rng.chance(0.7) {
    random_platter(edit rng)
  } else {
    Platter { tracks: 200, sectors: 150 }
  }

  hull = random_shape(edit rng, platter)
  in_hull = covered_by([hull], platter)

  var shapes = List<Shape>(), covered = Set<Position>()
  for _ in 0..size % 10 {
    shape = random_shape(edit rng, platter)
    own = cells(shape, platter)
    expect is_inside(shape, hull, platter) == own.all(cell => in_hull.has(cell))
    covered.extend(own.filter(cell => in_hull.has(cell)))
    if shape.end() > hull.track and shape.track < hull.end() { shapes.push(shape) }
  }

  expect count(hull, shapes, platter) == covered.size
}

test "the tallest, widest and steepest shapes are counted without overflow" {
  platter = Platter { tracks: 1 << 22, sectors: 1 << 16 }
  slope = each(-(1 << 31), (1 << 31) - 7)
  hull = Shape { track: 0, height: 1 << 22, origin: (1 << 32) - 1, slope, width: (1 << 16) - 1 }
  thin = Shape { ..hull, origin: 0x8000, slope: slope + 5, width: 3 }
  expect is_inside(hull, hull, platter) and is_inside(thin, hull, platter)
  expect most_shared(hull, Shape { ..hull, slope: -1 - slope }, platter) == hull.area()
}

test "the quick tests never rule out too much" (seed: u32) {
  var rng = random.new(seed)
  platter = Platter { tracks: rng.between(1, 80), sectors: rng.between(1, 40) }
  hull = random_shape(edit rng, platter)
  in_hull = covered_by([hull], platter)
  for _ in 0..20 {
    shape = random_shape(edit rng, platter)
    shared = cells(shape, platter).count(cell => in_hull.has(cell))
    expect most_shared(hull, shape, platter) >= shared
    if shared == shape.area() { expect may_be_inside(shape, hull, platter) }
  }
}

test "two thin scratches that cross share few sectors, however long they are" {
  upright = patch(0, 1000, 500, 1)
  slanted = Shape { track: 0, height: 1000, origin: 0, slope: unit, width: 1 }
  expect most_shared(upright, slanted, Platter { tracks: 1000, sectors: 2000 }) <= 5
}

test "on platters of any size, it agrees with the plain count" (seed: u32) {
  var rng = random.new(seed), counter = Counter()
  platter = Platter { ..any_platter(edit rng), tracks: rng.between(1, 1 << rng.between(4, 14)) }
  shapes = List.filled_by(rng.between(2, 6), _ => random_shape(edit rng, platter))
  hull =
    plain_hull.streak_around(shapes[0], shapes[1], platter) else random_shape(edit rng, platter)
  for shape in shapes {
    expect counter.is_inside(shape, hull, platter) == plain.is_inside(shape, hull, platter)
  }

  var near = shapes.filter(shape => shape.end() > hull.track and shape.track < hull.end())
  expect counter.count(hull, shapes, platter) == plain.count(hull, edit near, platter)
}

test "a streak that hugs a hull's edge is inside just if no step sticks out" (seed: u32) {
  var rng = random.new(seed), counter = Counter()
  platter = Platter { tracks: 3000, sectors: rng.between(4, 9) }
  for _ in 0..20 {
    hull = Shape {
      track: 0,
      height: rng.between(3, 2 << rng.between(1, 10)),
      origin: rng.between(unit, 2 * unit),
      slope: rng.between(3, unit),
      width: 3,
    }

    shape = Shape {
      ..hull,
      origin: hull.origin + rng.between(-300, 300),
      slope: hull.slope + rng.between(-2, 2),
      width: rng.between(2, 3),
    }

    expect counter.is_inside(shape, hull, platter) == plain.is_inside(shape, hull, platter)
  }
}

test "a streak that steps over a hull's one missing sector is inside it" {
  platter = Platter { tracks: 3, sectors: 10 }
  hull = Shape { track: 0, height: 3, origin: 0, slope: unit / 4, width: 9 }
  streak = Shape { track: 0, height: 3, origin: 9 * unit - 1, slope: unit + 1, width: 1 }
  expect cells(streak, platter).map(cell => cell.sector) == [8, 0, 1]
  expect is_inside(streak, hull, platter)
}

// Its slope differs from the hull's by anything from the least step to half a turn.
fn crossing(edit rng: random.Rng, hull: Shape, platter: Platter) -> Shape {
  ring = platter.sectors * unit
  track = if rng.chance(0.5) { hull.track } else { rng.below(platter.tracks - 1) }
  height = if rng.chance(0.5) {
    platter.tracks - track
  } else {
    rng.between(2, platter.tracks - track)
  }

  turn = rng.between(-ring / 2, ring / 2) >> rng.below(ring.bit_width())
  slope = (hull.slope + turn + ring / 2).floor_mod(ring) - ring / 2
  ahead = if rng.chance(0.7) {
    rng.between(-2 * unit, (hull.width + 1) * unit)
  } else {
    rng.below(ring)
  }

  origin = (hull.line_at(track) + ahead).floor_mod(ring)
  width = rng.between(1, max(1, platter.sectors >> rng.below(17)))
  Shape { track, height, origin: origin - Int(slope == 0) * (origin % unit), slope, width }
}

test "tall and steep shapes are counted as the proved recount counts them" (seed: u32) {
  var rng = random.new(seed), counter = Counter()
  platter = Platter { ..any_platter(edit rng), tracks: rng.between(2, 1 << rng.between(6, 13)) }
  hull = crossing(edit rng, patch(0, 2, rng.below(platter.sectors), 1), platter)
  shapes = List.filled_by(rng.between(1, 6), _ => crossing(edit rng, hull, platter))
  lost = recount.covered(shapes + [hull], platter) - recount.covered(shapes, platter)
  expect counter.count(hull, shapes, platter) == hull.area() - lost
  for shape in shapes {
    expect counter.is_inside(shape, hull, platter)
      == (recount.covered([shape, hull], platter) == hull.area())
  }
}

// Counting by rows only keeps 16 bits of a sector, so it has to leave these to the edges.
test "shapes that are more than 32,768 sectors wide" {
  platter = Platter { tracks: 9, sectors: 1 << 16 }
  expect count(patch(0, 9, 60_000, 3), [patch(2, 4, 0, 60_002)], platter) == 8

  hull = Shape { track: 0, height: 9, origin: 0, slope: unit, width: 60_000 }
  expect is_inside(Shape { ..hull, origin: 59_999 * unit + 5, width: 1 }, hull, platter)
}
