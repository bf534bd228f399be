// Why a few corners reach as far as the whole of a shape.
part of outline

spec fn Lever.place(self, slope: Int) -> Int {
  @base.floor_div(unit * most_levers) * unit - Int(@arm).floor_div(most_levers) * slope
}

// Whether each lever has its own index in its low bits.
spec fn is_numbered(levers: [Lever]) -> Bool {
  levers.size <= most_levers and every index, lever in levers {
    lever.base.floor_mod(unit * most_levers) == index and Int(lever.arm).floor_mod(most_levers) == 0
  }
}

// The place of one side of a shape on a track. It's negated on the right, as a lever's is.
spec fn edge(shape: Shape, side: Side, track: Int, slope: Int) -> Int {
  if side is :left {
    place_of(shape, track, slope)
  } else {
    -place_of(shape, track, slope) - (shape.width - 1) * unit
  }
}

spec fn reaches(levers: [Lever], place: Int, slope: Int) -> Bool {
  any lever in levers { lever.place(slope) <= place }
}

spec fn has_corner(levers: [Lever], shape: Shape, side: Side, track: Int) -> Bool {
  every slope: Tilt { reaches(levers, edge(shape, side, track, slope), slope) }
}

spec fn is_traced(levers: [Lever], shape: Shape, side: Side) -> Bool {
  is_numbered(levers)
    and every track in shape.track..shape.end() { has_corner(levers, shape, side, track) }
}

// With a whole slope, an edge has no steps.
proof fn is_straight(shape: Shape, side: Side, track: Int, slope: Int) {
  require shape.slope % unit == 0, shape.track <= track < shape.end()
  claim edge(shape, side, track, slope)
    >= min(edge(shape, side, shape.track, slope), edge(shape, side, shape.end() - 1, slope))

  (row, last, whole) = (track - shape.track, shape.height - 1, shape.slope / unit)
  prove min(0, last * (shape.slope - slope))
    <= row * (shape.slope - slope)
    <= max(0, last * (shape.slope - slope))
}

spec fn track_of(shape: Shape, from: End, row: Int) -> Int {
  if from is :top { shape.track + row } else { shape.end() - 1 - row }
}

// How much further in an edge gets on each row from one end, as seen from a line with this slope.
spec fn lean(shape: Shape, side: Side, from: End, slope: Int) -> Int {
  if (side is :left) == (from is :top) { shape.slope - slope } else { slope - shape.slope }
}

// Whether the levers reach as far as the rows `0..=last`, for each line that those lean away from.
spec fn has_rows(levers: [Lever], shape: Shape, side: Side, from: End, last: Int) -> Bool {
  every slope: Tilt {
    every row in 0..last + 1 {
      lean(shape, side, from, slope) < 0
        or reaches(levers, edge(shape, side, track_of(shape, from, row), slope), slope)
    }
  }
}

// Whether these are the records of one side of the shape, from one end.
spec fn follows(lows: RecordLows, shape: Shape, side: Side, from: End) -> Bool {
  start = shape.origin + (track_of(shape, from, 0) - shape.track) * shape.slope
  lows.last_row == shape.height - 1
    and lows.origin == (if side is :right { start } else { -1 - start })
    and lows.slope == (if (side is :right) == (from is :top) { shape.slope } else { -shape.slope })
}

proof fn edge_is_depth(
  lows: RecordLows,
  shape: Shape,
  side: Side,
  from: End,
  row: Int,
  slope: Int,
) {
  require follows(lows, shape, side, from)

  spec leaning = lean(shape, side, from, slope)
  claim edge(shape, side, track_of(shape, from, row), slope) - lows.depth(row, leaning)
    == edge(shape, side, track_of(shape, from, 0), slope) - lows.depth(0, leaning)

  line = shape.origin + (track_of(shape, from, row) - shape.track) * shape.slope
  prove lows.origin + row * lows.slope == if side is :right { line } else { -1 - line }
}

proof fn has_more_rows(
  before: [Lever],
  levers: [Lever],
  shape: Shape,
  side: Side,
  from: End,
  lows: RecordLows,
  done: Int,
  last: Int,
) {
  require follows(lows, shape, side, from),
    before.is_prefix_of(levers),
    0 <= done,
    has_rows(before, shape, side, from, done)
  require lows.row == done or has_corner(levers, shape, side, track_of(shape, from, lows.row))
  require every leaning: Size {
    every row in done..last + 1 {
      lows.depth(row, leaning) >= min(lows.depth(done, leaning), lows.depth(lows.row, leaning))
    }
  }

  claim has_rows(levers, shape, side, from, last)

  prove every slope: Tilt {
    every row in 0..last + 1 {
      lean(shape, side, from, slope) < 0
        or reaches(levers, edge(shape, side, track_of(shape, from, row), slope), slope)
    }
  } by {
    leaning = lean(shape, side, from, slope)
    if leaning >= 0 {
      if row > done {
        edge_is_depth(lows, shape, side, from, row, slope)
        edge_is_depth(lows, shape, side, from, done, slope)
        edge_is_depth(lows, shape, side, from, lows.row, slope)
      }
    }
  }
}
