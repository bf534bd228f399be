import random
import ./helpers { arc, cells, patch, random_platter, random_shape }
import ./platter { Position }

test "a part that wraps can enter a hull at both ends" {
  var parts = [Part { shape: arc(1, 7, 6), slot: 0, is_inside: false }]
  expect count(patch(0, 3, 1, 8), edit parts, Platter { tracks: 3, sectors: 10 }) == 4
  expect not parts[0].is_inside
}

test "the count, and which parts are inside, agree with sets of sectors" (seed: u32, size: u8) {
  var rng = random.new(seed)
  platter = if rng.chance(0.7) {
    random_platter(edit rng)
  } else {
    Platter { tracks: 200, sectors: 150 }
  }

  hull = random_shape(edit rng, platter)
  in_hull = Set.of(cells(hull, platter))

  var parts = List<Part>(), covered = Set<Position>(), inside = Set<Int>()
  for slot in 0..size % 10 {
    shape = random_shape(edit rng, platter)
    if shape.end() <= hull.track or shape.track >= hull.end() { continue }
    own = cells(shape, platter)
    covered.extend(own.filter(cell => in_hull.has(cell)))
    if own.all(cell => in_hull.has(cell)) { inside.add(slot) }
    parts.push(Part { shape, slot, is_inside: inside.has(slot) and rng.chance(0.5) })
  }

  expect count(hull, edit parts, platter) == covered.size
  for part in parts { expect part.is_inside == inside.has(part.slot) }
}

test "the quick tests never rule out too much" (seed: u32) {
  var rng = random.new(seed)
  platter = Platter { tracks: rng.between(1, 80), sectors: rng.between(1, 40) }
  hull = random_shape(edit rng, platter)
  in_hull = Set.of(cells(hull, platter))
  for _ in 0..20 {
    shape = random_shape(edit rng, platter)
    shared = cells(shape, platter).count(cell => in_hull.has(cell))
    expect most_shared(hull, shape, platter) >= shared
    if shared == shape.area() { expect may_be_inside(shape, hull, platter) }
  }
}

test "two thin scratches that cross share few sectors, however long they are" {
  upright = patch(0, 1000, 500, 1)
  slanted = Shape { track: 0, height: 1000, origin: 0, slope: unit, width: 1 }
  expect most_shared(upright, slanted, Platter { tracks: 1000, sectors: 2000 }) <= 5
}
