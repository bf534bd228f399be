// The ticket's rules are checked on sets of sectors, with none of the refitter's code.
import random
import ./helpers { arc, at, cells, patch, random_platter, random_scan, random_shape, runs_of }
import ./packer
import ./platter { Position }

const wide = Platter { tracks: 1000, sectors: 100 }

fn covered_by(shapes: [Shape], platter: Platter) -> Set<Position> {
  Set.of(shapes.flat_map(shape => cells(shape, platter)))
}

fn bytes_of(shapes: [Shape]) -> Int { shapes.sum(shape => shape.kind().bytes) }

// A record's tracks, and its columns, with what each has that no other record covers.
data Lines { tracks: List<List<Position>>, columns: List<List<Position>> }

fn lines_of(index: Int, shapes: [Shape], platter: Platter) -> Lines {
  shape = shapes[index]
  shared = covered_by(shapes[..index] + shapes[index + 1..], platter)
  var tracks = List.filled(shape.height, List<Position>())
  var columns = List.filled(shape.width, List<Position>())
  for place, cell in cells(shape, platter) {
    if shared.has(cell) { continue }
    tracks[place / shape.width].push(cell)
    columns[place % shape.width].push(cell)
  }

  Lines { tracks, columns }
}

fn check_rules(before: [Shape], scan: [Position], platter: Platter) {
  Refitted { shapes, regained } = improve(before, runs_of(scan), platter)
  (bad, covered) = (Set.of(scan), covered_by(shapes, platter))
  expect shapes.all(shape => shape.is_on(platter)) and covered.has_all(bad)
  expect regained == covered_by(before, platter).size - covered.size
  expect regained > 0 or (regained == 0 and bytes_of(shapes) <= bytes_of(before))

  for index in 0..shapes.size {
    Lines { tracks, columns } = lines_of(index, shapes, platter)
    for edge in [tracks[0], tracks[tracks.size - 1], columns[0], columns[columns.size - 1]] {
      expect edge.any(cell => bad.has(cell))
    }
  }
}

test "a packer's table keeps the rules when it's refitted" (seed: u32) {
  var rng = random.new(seed)
  platter = random_platter(edit rng)
  bad = random_scan(edit rng, platter)
  merged = packer.pack(runs_of(bad), platter, 23 + rng.below(120), rng.between(1, 8))
  check_rules(merged.shapes, bad, platter)
}

test "so does any other table, however its records overlap" (seed: u32) {
  var rng = random.new(seed)
  platter = random_platter(edit rng)
  var shapes = List.filled_by(rng.below(9), _ => random_shape(edit rng, platter))
  if rng.chance(0.2) { shapes = shapes + shapes }
  density = rng.float()
  bad = covered_by(shapes, platter).keys().filter(_ => rng.chance(density))
  check_rules(shapes, bad, platter)
}

test "of two records over the same bad sectors, the one that wastes more is dropped" {
  bad = runs_of([at(5, 99), at(5, 0)])
  expect improve([arc(5, 99, 2), patch(0, 9, 90, 20)], bad, wide)
    == Refitted { shapes: [arc(5, 99, 2)], regained: 178 }
}
