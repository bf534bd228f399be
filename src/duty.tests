import random
import ./helpers { arc, at, cells, covered_by, random_platter, random_scan, random_shape, runs_of }

test "a duty goes on past the start of a track, and around another record" {
  bad = runs_of([at(3, 0), at(3, 1), at(3, 2), at(3, 50), at(3, 98), at(4, 0)])
  expect RunIndex(bad, Platter { tracks: 9, sectors: 100 }).duty(arc(3, 97, 9), [arc(3, 1, 1)]) == [
    Piece { track: 3, from: 1, to: 2 },
    Piece { track: 3, from: 3, to: 4 },
    Piece { track: 3, from: 5, to: 6 },
  ]
}

test "a duty is a shape's bad sectors that no other covers, in order" (seed: u32) {
  var rng = random.new(seed)
  platter = random_platter(edit rng)
  bad = random_scan(edit rng, platter)
  shape = random_shape(edit rng, platter)
  others = List.filled_by(rng.below(5), _ => random_shape(edit rng, platter))

  all = cells(shape, platter)
  shared = covered_by(others, platter)
  runs = runs_of(bad)
  found = RunIndex(runs, platter).duty(shape, others).flat_map(piece => {
    copy all[(piece.track - shape.track) * shape.width..][piece.from..piece.to]
  })

  expect found == all.filter(cell => bad.has(cell) and not shared.has(cell))
}
