import random
import ./helpers { cells, random_platter, random_shape }

test "a search finds every shape that overlaps, once" (seed: u32, count: u8) {
  var rng = random.new(seed)
  platter = random_platter(edit rng)
  shapes = List.filled_by(count % 40, _ => random_shape(edit rng, platter))
  probe = random_shape(edit rng, platter)
  probed = Set.of(cells(probe, platter))

  var found = Set<Int>()
  Tree.of(shapes.map(shape => around(shape, platter)))
    .each_meeting(probe, platter, slot => { expect found.add(slot) })

  for slot, shape in shapes {
    overlaps = cells(shape, platter).any(cell => probed.has(cell))
    if overlaps { expect found.has(slot) }
    if shape.slope == 0 and probe.slope == 0 { expect found.has(slot) == overlaps }
  }
}

test "the nearest slots are those that sorting would give, after boxes change" (seed: u32) {
  var rng = random.new(seed)
  platter = Platter { tracks: rng.between(1, 200), sectors: rng.between(1, 200) }
  var boxes =
    List.filled_by(rng.between(1, 40), _ => around(random_shape(edit rng, platter), platter))
  var tree = Tree.of(boxes)
  for _ in 0..20 {
    slot = rng.below(boxes.size)
    boxes[slot] = if rng.chance(0.5) {
      nowhere
    } else {
      around(random_shape(edit rng, platter), platter)
    }

    tree.set(slot, boxes[slot])
  }

  expect tree.nodes == Tree.of(boxes).nodes

  probe = random_shape(edit rng, platter)
  var distances = List<Int>()
  for slot in 1..boxes.size {
    if boxes[slot] != nowhere {
      distances.push(max(slot, boxes[slot].growth_to_reach(probe, platter)))
    }
  }

  found = tree.nearest(probe, 5, platter, slot => if slot == 0 { none } else { slot })
  expect found.map(neighbor => neighbor.distance) == distances.sorted().first_items(5)
}
