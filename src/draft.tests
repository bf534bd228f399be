import random
import ./helpers { covered_by, random_platter, random_shape }

test "after any changes, it counts what shapes would add as sets of sectors do" (seed: u32) {
  var rng = random.new(seed), counter = Counter()
  platter = random_platter(edit rng)
  var shapes = List.filled_by(rng.between(1, 20), _ => random_shape(edit rng, platter))
  var draft = Draft(Layout(shapes.map(shape => shape.compact()), platter))
  for _ in 0..12 {
    taken_out = rng.choice(draft.ids()) else return
    _ = shapes.remove(shapes.find(draft.shape(taken_out)) else panic("a record came from nowhere"))

    new = List.filled_by(rng.below(3), _ => random_shape(edit rng, platter))
    kept = covered_by(shapes, platter)
    added = covered_by(new, platter).difference(kept)
    expect draft.added_by(new, taken_out, edit counter) == added.size

    expect draft.replace(taken_out, new).map(id => draft.shape(id)) == new
    shapes.extend(new)
    expect draft.ids().size == shapes.size and not draft.ids().has(taken_out)
    expect draft.bytes == shapes.sum(shape => shape.bytes())
  }
}
