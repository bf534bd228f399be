import random
import ./helpers { at, cells, random_platter, random_shape }

test "a lookup agrees with a list of the covered sectors" (seed: u32, count: u8) {
  var rng = random.new(seed)
  platter = random_platter(edit rng)
  shapes = List.filled_by(count % 20, _ => random_shape(edit rng, platter))
  covered = Set.of(shapes.flat_map(shape => cells(shape, platter)))
  lookup = Lookup(Table { platter, shapes })
  for track in 0..platter.tracks {
    for sector in 0..platter.sectors {
      expect lookup.covers(at(track, sector)) == covered.has(at(track, sector))
    }
  }
}
