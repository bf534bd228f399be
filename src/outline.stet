// The corners of a shape's convex outline. A streak's edges are staircases, but however long they
// are, only a few of their steps stick out, and a band that holds those holds the whole streak.
part proofs/outline

import ./shape { Shape, fraction_bits, unit }
import ./staircase { RecordLows }

// The slope of a line that's laid against an outline. It may be as much as two turns either way.
pub type Tilt = Int where -(1 << 33) <= it <= 1 << 33

// `sector` is unwrapped, so it may be outside the ring.
pub data Corner {
  track: i32 where -(1 << 22) <= it <= 1 << 22,
  sector: Int where -(1 << 40) < it < 1 << 40,
}

// Where a line with this slope through the corner would cross track 0, in the units of a slope.
pub inline fn Corner.place(self, slope: Tilt) -> Int { @sector * unit - @track * slope }

// Whether the shape is wholly between two lines with this slope, whose places are `left` and
// `right`.
pub spec fn is_between(shape: Shape, slope: Int, left: Int, right: Int) -> Bool {
  every track in shape.track..shape.end() {
    left <= place_of(shape, track, slope) <= right - (shape.width - 1) * unit
  }
}

// The place of a shape's first sector on a track.
pub spec fn place_of(shape: Shape, track: Int, slope: Int) -> Int {
  (shape.origin + (track - shape.track) * shape.slope).floor_div(unit) * unit - track * slope
}

// Each side's corners are kept so that the one that sticks out most has the least `Lever.key`.
pub type Outline {
  pub readonly shape: Shape? = none,
  left: List<Lever> = [],
  right: List<Lever> = [],
}
  claim if @shape is some(shape) {
    is_traced(@left, shape, :left) and is_traced(@right, shape, :right)
  }

// For a slope, `base - arm * slope` is the corner's place along track 0, negated on the right
// side. Its index is in the low bits, so the first of two that tie is the lesser.
data Lever { base: Int where -(1 << 61) < it < 1 << 61, arm: i32 where -(1 << 28) < it < 1 << 28 }

// A side has two ends, and at most 18 records from each, since every record halves the fraction.
const index_bits = 6
const most_levers = 1 << index_bits

inline fn Lever.key(self, slope: Tilt) -> Int { @base - @arm * slope }

pub fn Outline.new() -> Outline { Outline {} }

// Makes this the outline of another shape, and reuses its memory.
pub fn Outline.trace(edit self, shape: Shape) {
  claim @shape == shape

  @shape = shape
  trace_side(edit @left, shape, :left)
  trace_side(edit @right, shape, :right)
}

// The corners that a line with this slope would touch, coming from the left and from the right.
pub inline fn Outline.touching(self, slope: Tilt) -> (Corner, Corner) {
  claim if @shape is some(shape) {
    is_between(shape, slope, result.0.place(slope), result.1.place(slope))
  }

  right = least(@right, slope)
  (least(@left, slope), Corner { track: -right.track, sector: -right.sector })
}

inline fn least(levers: [Lever], slope: Tilt) -> Corner {
  claim if is_numbered(levers) {
    every lever in levers { result.place(slope) <= lever.place(slope) }
  }

  var key = Int.max_value()
  spec var best = 0
  for index, lever in levers {
    invariant every done in levers[..index] { key <= done.key(slope) }
    invariant if index == 0 {
      key == Int.max_value()
    } else {
      0 <= best < index and key == levers[best].key(slope)
    }

    spec best = if lever.key(slope) <= key { index } else { best }
    key = min(key, lever.key(slope))
  }

  prove every index, lever in levers {
    not is_numbered(levers) or lever.key(slope) == lever.place(slope) * most_levers + index
  }

  lever = levers[key & (most_levers - 1)]
  Corner { track: lever.arm >> index_bits, sector: lever.base >> (fraction_bits + index_bits) }
}

type Side = left | right
type End = top | bottom

// The right edge sticks out where rounding down took the least off the line, and the left edge
// where it took the most. So each corner sets a record for that, counting from one end or the
// other.
inline fn trace_side(edit levers: List<Lever>, shape: Shape, side: Side) {
  claim is_traced(levers, shape, side)

  levers.clear()
  add_corner(edit levers, shape, side, shape.track)
  if shape.height > 1 { add_corner(edit levers, shape, side, shape.end() - 1) }
  if shape.slope % unit == 0 {
    prove every slope: Tilt {
      every track in shape.track..shape.end() {
        reaches(levers, edge(shape, side, track, slope), slope)
      }
    } by {
      is_straight(shape, side, track, slope)
    }

    return
  }

  add_records(edit levers, shape, side, :top)
  add_records(edit levers, shape, side, :bottom)
  prove every slope: Tilt {
    every track in shape.track..shape.end() {
      reaches(levers, edge(shape, side, track, slope), slope)
    }
  } by {
    prove track == track_of(shape, :top, track - shape.track)
      and track == track_of(shape, :bottom, shape.end() - 1 - track)
  }
}

inline fn add_records(edit levers: List<Lever>, shape: Shape, side: Side, from: End) {
  proved require is_numbered(levers) and has_corner(levers, shape, side, track_of(shape, from, 0))
  claim is_numbered(levers) and (old levers).is_prefix_of(levers)
  claim has_rows(levers, shape, side, from, shape.height - 1)

  rows = shape.height - 1
  (origin, slope) = match side {
    :right => (shape.origin, shape.slope)
    :left => (-1 - shape.origin, -shape.slope)
  }

  var lows = match from {
    :top => RecordLows(origin, slope, rows)
    :bottom => RecordLows(origin + rows * slope, -slope, rows)
  }

  loop {
    // No row down to the last record sticks out past the levers.
    invariant has_rows(levers, shape, side, from, lows.row)

    spec (row, before) = (lows.row, levers)
    if not lows.advance() {
      proof has_more_rows(before, levers, shape, side, from, lows, row, rows)
      return
    }

    add_corner(
      edit levers,
      shape,
      side,
      if from is :top { shape.track + lows.row } else { shape.track + rows - lows.row },
    )
    proof has_more_rows(before, levers, shape, side, from, lows, row, lows.row)
  }
}

inline fn add_corner(edit levers: List<Lever>, shape: Shape, side: Side, track: Int) {
  require levers.size < most_levers
  proved require is_numbered(levers)
  claim is_numbered(levers)
    and (old levers).is_prefix_of(levers)
    and has_corner(levers, shape, side, track)

  start = shape.unwrapped_start(track)
  (arm, sector) = if side is :left { (track, start) } else { (-track, 1 - shape.width - start) }
  lever = Lever { base: sector * (unit << index_bits) + levers.size, arm: i32(arm * most_levers) }
  levers.push(lever)
}
