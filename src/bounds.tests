import random
import ./helpers { cells, random_platter, random_shape }

test "a search finds every shape that overlaps, once" (seed: u32, count: u8) {
  var rng = random.new(seed)
  platter = random_platter(edit rng)
  shapes = List.filled_by(count % 40, _ => random_shape(edit rng, platter))
  probe = random_shape(edit rng, platter)
  probed = Set.of(cells(probe, platter))

  var found = Set<Int>()
  Tree.of(shapes.map(shape => around(shape, platter)))
    .each_meeting(probe, platter, slot => { expect found.add(slot) })

  for slot, shape in shapes {
    overlaps = cells(shape, platter).any(cell => probed.has(cell))
    if overlaps { expect found.has(slot) }
    if shape.slope == 0 and probe.slope == 0 { expect found.has(slot) == overlaps }
  }
}
