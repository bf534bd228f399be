import random
import ./helpers { any_platter, at, covered_by, random_platter, random_shape }

test "a lookup agrees with a list of the covered sectors" (seed: u32, count: u8) {
  var rng = random.new(seed)
  platter = random_platter(edit rng)
  shapes = List.filled_by(count % 20, _ => random_shape(edit rng, platter))
  covered = covered_by(shapes, platter)
  lookup = Lookup(Table { platter, shapes })
  for track in 0..platter.tracks {
    for sector in 0..platter.sectors {
      expect lookup.covers(at(track, sector)) == covered.has(at(track, sector))
    }
  }
}

test "it agrees with the shapes when a cell has many sectors, or many shapes" (seed: u32) {
  var rng = random.new(seed)
  platter = any_platter(edit rng)
  corner = Platter { tracks: min(platter.tracks, 30), sectors: min(platter.sectors, 30) }
  shapes = List.filled_by(
    rng.below(90),
    i => random_shape(edit rng, if i % 2 == 0 { platter } else { corner }),
  )
  lookup = Lookup(Table { platter, shapes })
  for shape in shapes {
    track = shape.track + rng.below(shape.height)
    for ahead in [-1, 0, rng.below(shape.width), shape.width - 1, shape.width] {
      position = at(track, platter.on_ring(shape.unwrapped_start(track) + ahead))
      expect lookup.covers(position) == shapes.any(each => each.covers(position, platter))
    }
  }
}
