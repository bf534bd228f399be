// A refitted table is never worse, has no slack and leaves no cut that's worth making. That's
// checked on sets of sectors, with none of the refitter's code.
import random
import ./helpers {
  arc, at, cells, covered_by, patch, random_platter, random_scan, random_shape, runs_of, wide,
}
import ./packer
import ./platter { Position }

fn bytes_of(shapes: [Shape]) -> Int { shapes.sum(shape => shape.kind().bytes) }

// A record's tracks, and its columns, with what each has that no other record covers.
data Lines { tracks: List<List<Position>>, columns: List<List<Position>> }

fn lines_of(index: Int, shapes: [Shape], platter: Platter) -> Lines {
  shape = shapes[index]
  shared = covered_by(shapes[..index] + shapes[index + 1..], platter)
  var tracks = List.filled(shape.height, List<Position>())
  var columns = List.filled(shape.width, List<Position>())
  for place, cell in cells(shape, platter) {
    if shared.has(cell) { continue }
    tracks[place / shape.width].push(cell)
    columns[place % shape.width].push(cell)
  }

  Lines { tracks, columns }
}

// Every run of middle lines that would give back a good sector, and uncover no bad one.
fn useful_cuts(lines: [List<Position>], bad: Set<Position>) -> List<(Int, Int)> {
  var cuts = List<(Int, Int)>()
  for first in 1..lines.size {
    for end in first + 1..lines.size {
      freed = lines[first..end].flatten()
      if freed.any(cell => bad.has(cell)) { break }
      if not freed.is_empty() { cuts.push((first, end)) }
    }
  }

  cuts
}

fn check_rules(before: [Shape], scan: [Position], platter: Platter, room: Int) {
  Refitted { shapes, regained } = improve(before, runs_of(scan), platter, room)
  (bad, covered) = (Set.of(scan), covered_by(shapes, platter))
  expect shapes.all(shape => shape.is_on(platter)) and covered.has_all(bad)
  expect bytes_of(shapes) <= room
  expect regained == covered_by(before, platter).size - covered.size
  expect regained > 0 or (regained == 0 and bytes_of(shapes) <= bytes_of(before))

  for index, shape in shapes {
    Lines { tracks, columns } = lines_of(index, shapes, platter)
    for edge in [tracks[0], tracks[tracks.size - 1], columns[0], columns[columns.size - 1]] {
      expect edge.any(cell => bad.has(cell))
    }

    spare = room - bytes_of(shapes)
    part_bytes = shape.kind().bytes
    for (end, top) in useful_cuts(tracks, bad) {
      parts = [end, shape.height - top].map(height => if height == 1 { 7 } else { part_bytes })
      expect parts.sum() - part_bytes > spare
    }

    expect useful_cuts(columns, bad).is_empty() or part_bytes > spare
  }
}

test "a packer's table keeps the rules when it's refitted" (seed: u32) {
  var rng = random.new(seed)
  platter = random_platter(edit rng)
  bad = random_scan(edit rng, platter)
  room = 10 + rng.below(120)
  partners = rng.between(1, 8)
  merged = packer.pack(packer.Request { bad: runs_of(bad), platter, limit: 13 + room, partners })
  check_rules(merged.shapes, bad, platter, room)
}

test "so does any other table, however its records overlap" (seed: u32) {
  var rng = random.new(seed)
  platter = random_platter(edit rng)
  var shapes = List.filled_by(rng.below(9), _ => random_shape(edit rng, platter))
  if rng.chance(0.2) { shapes = shapes + shapes }
  density = rng.float()
  bad = covered_by(shapes, platter).keys().filter(_ => rng.chance(density))
  check_rules(shapes, bad, platter, bytes_of(shapes) + rng.below(1 << rng.below(9)))
}

test "of two records over the same bad sectors, the one that wastes more is dropped" {
  bad = runs_of([at(5, 99), at(5, 0)])
  expect improve([arc(5, 99, 2), patch(0, 9, 90, 20)], bad, wide, 17)
    == Refitted { shapes: [arc(5, 99, 2)], regained: 178 }
}

fn refitted_with(spare: Int, shapes: [Shape], bad: [Shape]) -> List<Shape> {
  scan = runs_of(bad.flat_map(shape => cells(shape, wide)))
  improve(shapes, scan, wide, bytes_of(shapes) + spare).shapes
    .sorted_by(shape => (shape.track, shape.origin))
}

test "spare bytes go to the cut that gives back the most for each" {
  // These give back 30 sectors for 4 bytes, and 40 for 7.
  (tall, long) = (patch(10, 12, 98, 3), arc(500, 80, 42))
  bad = [arc(10, 98, 3), arc(21, 98, 3), arc(500, 21, 1), arc(500, 80, 1)]
  expect refitted_with(3, [tall, long], bad) == [tall, long]
  expect refitted_with(each(4, 7, 10), [tall, long], bad) == bad[..2] + [long]
  expect refitted_with(11, [tall, long], bad) == bad
}

test "a cut can save bytes, if it leaves two arcs of a streak" {
  streak = Shape { track: 5, height: 3, origin: 99 << 16, slope: 1 << 16, width: 1 }
  ends = [arc(5, 99, 1), arc(7, 1, 1)]
  expect refitted_with(0, [streak], ends) == ends
}

test "a streak whose slope is a little off is given the scratch's" {
  scratch = Shape { track: 0, height: 1000, origin: 90 << 16, slope: 45_000, width: 2 }
  loose = Shape { ..scratch, slope: 44_500, width: 11 }
  expect covered_by(refitted_with(0, [loose], [scratch]), wide) == covered_by([scratch], wide)
}

test "a patch becomes a streak if there are six bytes to spare" {
  scratch = Shape { track: 0, height: 30, origin: 90 << 16, slope: 1 << 16, width: 1 }
  around = patch(0, 30, 90, 30)
  expect refitted_with(5, [around], [scratch]) == [around]
  expect covered_by(refitted_with(6, [around], [scratch]), wide) == covered_by([scratch], wide)
}

test "an arc goes the shorter way around its track" {
  expect refitted_with(0, [arc(3, 0, 100)], [arc(3, 98, 4)]) == [arc(3, 98, 4)]
}

test "a scratch that bends is split there" {
  down = Shape { track: 0, height: 40, origin: 90 << 16, slope: 1 << 16, width: 2 }
  back = Shape { track: 40, height: 60, origin: 30 << 16, slope: -40_000, width: 2 }
  found = refitted_with(22, [patch(0, 100, 90, 42)], [down, back])
  expect covered_by(found, wide) == covered_by([down, back], wide)
}
