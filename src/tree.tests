import random
import ./bounds { around }
import ./helpers { cells, covered_by, random_platter, random_shape }

test "a search finds every shape that overlaps, once" (seed: u32, count: u8) {
  var rng = random.new(seed)
  platter = random_platter(edit rng)
  shapes = List.filled_by(count % 40, _ => random_shape(edit rng, platter))
  probe = random_shape(edit rng, platter)
  probed = covered_by([probe], platter)

  var found = List<u32>()
  Tree.of(shapes.size, slot => around(shapes[slot], platter)).find_near(probe, platter, edit found)
  expect Set.of(found).size == found.size

  for slot, shape in shapes {
    overlaps = cells(shape, platter).any(cell => probed.has(cell))
    if overlaps { expect found.has(u32(slot)) }
    if shape.slope == 0 and probe.slope == 0 { expect found.has(u32(slot)) == overlaps }
  }
}
