import random
import ./helpers { any_platter, random_shape }
import ./plain/overlap as plain

test "it agrees with the plain count, for shapes of any slope" (seed: u32) {
  var rng = random.new(seed)
  platter = Platter { ..any_platter(edit rng), tracks: rng.between(1, 70) }
  hull = random_shape(edit rng, platter)
  shapes = List.filled_by(rng.below(12), _ => random_shape(edit rng, platter))
  var near = shapes.filter(shape => shape.end() > hull.track and shape.track < hull.end())
  expect count(hull, hull.track, hull.end(), shapes, platter)
    == plain.count(hull, edit near, platter)
}
