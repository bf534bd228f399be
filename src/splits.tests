import random
import ./duty { RunIndex }
import ./helpers { arc, cells, covered_by, patch, random_platter, random_shape, runs_of, wide }

fn duty_of(shape: Shape, flaws: [Shape]) -> List<Piece> {
  bad = runs_of(flaws.flat_map(flaw => cells(flaw, wide)))
  RunIndex(bad, wide).duty(shape, [])
}

test "two blocks that touch are split apart, by tracks or by columns" {
  whole = patch(0, 9, 95, 9)
  var splits = Splits(wide)
  stacked = [patch(0, 4, 95, 2), patch(4, 5, 95, 9)]
  splits.try_tracks(edges.rows_of(duty_of(whole, stacked), whole))
  expect splits.best().has(stacked)

  splits = Splits(wide)
  beside = [patch(0, 9, 95, 4), arc(4, 1, 3)]
  splits.try_columns(duty_of(whole, beside).sorted_by(piece => piece.from), whole)
  expect splits.best() == [beside]
}

test "splits cover the duty, and the best by tracks is as small as any" (seed: u32) {
  var rng = random.new(seed)
  platter = random_platter(edit rng)
  shape = random_shape(edit rng, platter)
  density = rng.float()
  bad = cells(shape, platter).filter(_ => rng.chance(density))
  if bad.is_empty() { return }
  runs = runs_of(bad)
  duty = RunIndex(runs, platter).duty(shape, [])
  rows = edges.rows_of(duty, shape)

  var splits = Splits(platter)
  splits.try_tracks(rows)
  areas = List.filled_by(rows.size - 1, index => {
    [rows[..index + 1], rows[index + 1..]].sum(part => Edges.of(part).strips()[1].area(platter))
  })

  expect splits.best().map(parts => parts.sum(part => part.area())).min() == areas.min()

  splits.try_columns(duty.sorted_by(piece => piece.from), shape)
  for parts in splits.best() { expect covered_by(parts, platter).has_all(Set.of(bad)) }
}
