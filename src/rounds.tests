import random
import ./helpers { random_scan, scratched_scan }
import ./plain/packer as plain
import ./plain/recognize

// Cutting at even the smallest gaps gives the referee plenty of wrong guesses to catch.
test "wherever the zones are cut, the merges are the plain ones" (seed: u32) {
  var rng = random.new(seed)
  platter = Platter {
    tracks: rng.between(20, 1 << rng.between(5, 10)),
    sectors: rng.between(2, 1 << rng.between(2, 7)),
  }

  bad = if platter.tracks < 40 {
    random_scan(edit rng, platter)
  } else {
    scratched_scan(edit rng, platter, rng.between(1, 6))
  }

  shapes = recognize.shapes(bad, platter)
  (room, partners) = (rng.between(10, 200), rng.between(1, 7))
  zoning = Zoning { fewest_shapes: 0, gap_tracks: rng.below(3), most_zones: rng.between(1, 5) }

  outcome = merge_to_fit(shapes.map(shape => shape.compact()), platter, room, partners, zoning)
  merges = outcome.merges.map(m => (m.hull.shape(), Int(m.lost), Int(m.saved), Int(m.replaced)))
  expect (plain.Outcome { shapes: outcome.shapes.map(each => each.shape()), merges })
    == plain.merge_to_fit(shapes, platter, room, partners)
}
