import random
import ./helpers { any_platter, random_shape }
import ./plain/layout as plain

test "each estimate is the plain one, for hulls that are close together or far apart" (seed: u32) {
  var rng = random.new(seed), near = List<u32>()
  platter = any_platter(edit rng)

  // Most of the shapes are in one small part, which may be across the start of the track.
  part = Platter {
    tracks: min(platter.tracks, 1 << rng.between(2, 17)),
    sectors: max(1, platter.sectors >> rng.below(10)),
  }

  shift = rng.below(part.sectors) * unit
  shapes = List.filled_by(40, _ => {
    shape = random_shape(edit rng, if rng.chance(0.05) { platter } else { part })
    slope = if rng.chance(0.9) {
      shape.slope / shape.height + shape.slope.sign()
    } else {
      shape.slope
    }

    Shape { ..shape, slope, origin: (shape.origin - shift).floor_mod(platter.sectors * unit) }
  })

  layout = Layout(shapes[8..].map(shape => shape.compact()), platter)
  expected = plain.Layout(copy shapes[8..], platter)
  hulls = shapes[..rng.between(1, lanes)]
  each_price(hulls, layout, edit near, (k, price) => {
    plain_price = expected.estimate(hulls[k])
    expect (price.lost, price.saved) == (plain_price.lost, plain_price.saved)
  })
}
