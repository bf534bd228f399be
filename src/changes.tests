import random
import ./helpers { covered_by, random_platter, random_shape, runs_of }
import ./layout { Layout }

test "each change is worth what sets of sectors say, whatever else is over its gap" (seed: u32) {
  var rng = random.new(seed)
  platter = random_platter(edit rng)
  shapes = List.filled_by(rng.between(1, 6), _ => random_shape(edit rng, platter))
  draft = Draft(Layout(shapes.map(shape => shape.compact()), platter))
  covered = covered_by(shapes, platter)
  density = rng.float() * rng.float()
  bad = covered.keys().filter(_ => rng.chance(density))
  runs = runs_of(bad)

  for id in draft.ids() {
    others = draft.ids().filter(other => other != id).map(other => draft.shape(other))
    for change in for_record(id, draft, RunIndex(runs, platter)) {
      after = covered_by(others + change.parts, platter)
      spent = change.parts.sum(part => part.kind().bytes) - draft.shape(id).kind().bytes
      expect after.has_all(Set.of(bad))
      expect change.worth == Worth { regained: covered.size - after.size, spent }
    }
  }
}
