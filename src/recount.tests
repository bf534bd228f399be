import random
import ./helpers { arc, covered_by, patch, random_shape }
import ./platter { max_sectors, max_tracks }

test "it agrees with a set of sectors" (seed: u32, count: u8) {
  var rng = random.new(seed)
  platter = Platter { tracks: rng.between(1, 1 << rng.below(13)), sectors: rng.between(1, 12) }
  shapes = List.filled_by(count % 8, _ => random_shape(edit rng, platter))
  expect covered(shapes, platter) == covered_by(shapes, platter).size
}

test "the largest platter can be covered twice over" {
  platter = Platter { tracks: max_tracks, sectors: max_sectors }
  whole = patch(0, max_tracks, 5, max_sectors)
  expect covered([whole, arc(7, max_sectors - 1, 2), whole], platter) == 1 << 38
}
