// The corners of a shape's convex outline. A streak's edges are staircases, but however long they
// are, only a few of their steps stick out, and a band that holds those holds the whole streak.
import ./shape { Shape, Slope, fraction_bits, unit }

// `sector` is unwrapped, so it may be outside the ring.
pub data Corner { track: i32, sector: Int where -(1 << 40) < it < 1 << 40 }

// Where a line with this slope through the corner would cross track 0, in the units of a slope.
pub inline fn Corner.place(self, slope: Slope) -> Int { @sector * unit - @track * slope }

// Each side's corners are kept so that the one that sticks out most has the least `Lever.key`.
pub type Outline {
  pub readonly shape: Shape? = none,
  left: List<Lever> = [],
  right: List<Lever> = [],
}

// For a slope, `base - arm * slope` is the corner's place along track 0, negated on the right
// side. Its index is in the low bits, so the first of two that tie is the lesser.
data Lever { base: Int where -(1 << 61) < it < 1 << 61, arm: i32 }

// A side has two ends, and at most 18 records from each, since every record halves the fraction.
const index_bits = 6

inline fn Lever.key(self, slope: Slope) -> Int { @base - @arm * slope }

pub fn Outline.new() -> Outline { Outline {} }

// Makes this the outline of another shape, and reuses its memory.
pub fn Outline.trace(edit self, shape: Shape) {
  @shape = shape
  @left.clear()
  @right.clear()
  each_corner_track(
    shape,
    :left,
    track => add_lever(edit @left, track, shape.unwrapped_start(track)),
  )
  each_corner_track(shape, :right, track => {
    add_lever(edit @right, -track, 1 - shape.width - shape.unwrapped_start(track))
  })
}

inline fn add_lever(edit levers: List<Lever>, track: Int, sector: Int) {
  levers.push(Lever {
    base: sector * (unit << index_bits) + levers.size,
    arm: i32(track * (1 << index_bits)),
  })
}

// The corners that a line with this slope would touch, coming from the left and from the right.
pub inline fn Outline.touching(self, slope: Slope) -> (Corner, Corner) {
  right = least(@right, slope)
  (least(@left, slope), Corner { track: -right.track, sector: -right.sector })
}

inline fn least(levers: [Lever], slope: Slope) -> Corner {
  var key = Int.max_value()
  for lever in levers { key = min(key, lever.key(slope)) }
  lever = levers[key & ((1 << index_bits) - 1)]
  Corner { track: lever.arm >> index_bits, sector: lever.base >> (fraction_bits + index_bits) }
}

type Side = left | right

// The right edge sticks out where rounding down took the least off the line, and the left edge
// where it took the most. So each corner sets a record for that, counting from one end or the
// other.
inline fn each_corner_track(shape: Shape, side: Side, visit: fn(Int)) {
  last = shape.end() - 1
  visit(shape.track)
  if shape.height > 1 { visit(last) }
  if shape.slope % unit == 0 { return }

  (origin, slope) = match side {
    :right => (shape.origin, shape.slope)
    :left => (-1 - shape.origin, -shape.slope)
  }

  rows = shape.height - 1
  each_record_low(origin, slope, rows, row => visit(shape.track + row))
  each_record_low(origin + rows * slope, -slope, rows, row => visit(last - row))
}

// A number of rows, and how much the fraction changes over them.
data Stride { rows: Int, change: Int }

// Visits the rows in `1..=last_row` at which the fraction of `origin + row * slope` is the lowest
// so far. Of records that come at even intervals, which lie on a straight line, it visits just the
// last. This is Euclid's algorithm, so it takes a number of steps that's logarithmic in `unit`.
inline fn each_record_low(origin: Int, slope: Int, last_row: Int, visit: fn(Int)) {
  require slope % unit != 0

  var row = 0, fraction = origin.floor_mod(unit)
  var rise = Stride { rows: 1, change: slope.floor_mod(unit) }
  var fall = Stride { rows: 1, change: unit - rise.change }
  while fall.rows <= last_row - row {
    if fall.change <= fraction {
      times = min(fraction / fall.change, (last_row - row) / fall.rows)
      row += times * fall.rows
      fraction -= times * fall.change
      visit(row)
    } else if fall.change > rise.change {
      // Stop at the shortest stride that falls little enough.
      times = (fall.change - max(fraction, rise.change)).ceil_div(rise.change)
      fall = Stride {
        rows: fall.rows + times * rise.rows,
        change: fall.change - times * rise.change,
      }
    } else if rise.change > fall.change {
      times = (rise.change - 1) / fall.change
      rise = Stride {
        rows: rise.rows + times * fall.rows,
        change: rise.change - times * fall.change,
      }
    } else {
      return  // The fractions repeat from here on.
    }
  }
}
