// The corners of a shape's convex outline. A streak's edges are staircases, but however long they
// are, only a few of their steps stick out, and a band that holds those holds the whole streak.
import ../shape { Shape, unit }

// `sector` is unwrapped, so it may be outside the ring.
pub data Corner { track: Int, sector: Int }

pub data Outline { left: List<Corner> = [], right: List<Corner> = [] }

// Adds a shape's corners, each moved along its track by `shift(track)` sectors.
pub fn Outline.add(edit self, shape: Shape, shift: fn(Int) -> Int) {
  each_corner_track(shape, :left, track => {
    @left.push(Corner { track, sector: shape.unwrapped_start(track) + shift(track) })
  })

  each_corner_track(shape, :right, track => {
    @right.push(Corner {
      track,
      sector: shape.unwrapped_start(track) + shape.width - 1 + shift(track),
    })
  })
}

type Side = left | right

// The right edge sticks out where rounding down took the least off the line, and the left edge
// where it took the most. So each corner sets a record for that, counting from one end or the
// other.
fn each_corner_track(shape: Shape, side: Side, visit: fn(Int)) {
  last = shape.end() - 1
  visit(shape.track)
  if shape.height > 1 { visit(last) }
  if shape.slope % unit == 0 { return }

  (origin, slope) = match side {
    :right => (shape.origin, shape.slope)
    :left => (-1 - shape.origin, -shape.slope)
  }

  rows = shape.height - 1
  each_record_low(origin, slope, rows, row => visit(shape.track + row))
  each_record_low(origin + rows * slope, -slope, rows, row => visit(last - row))
}

// A number of rows, and how much the fraction changes over them.
data Stride { rows: Int, change: Int }

// Visits the rows in `1..=last_row` at which the fraction of `origin + row * slope` is the lowest
// so far. Of records that come at even intervals, which lie on a straight line, it visits just the
// last. This is Euclid's algorithm, so it takes a number of steps that's logarithmic in `unit`.
fn each_record_low(origin: Int, slope: Int, last_row: Int, visit: fn(Int)) {
  require slope % unit != 0

  var row = 0, fraction = origin.floor_mod(unit)
  var rise = Stride { rows: 1, change: slope.floor_mod(unit) }
  var fall = Stride { rows: 1, change: unit - rise.change }
  while fall.rows <= last_row - row {
    if fall.change <= fraction {
      times = min(fraction / fall.change, (last_row - row) / fall.rows)
      row += times * fall.rows
      fraction -= times * fall.change
      visit(row)
    } else if fall.change > rise.change {
      // Stop at the shortest stride that falls little enough.
      times = (fall.change - max(fraction, rise.change)).ceil_div(rise.change)
      fall = Stride {
        rows: fall.rows + times * rise.rows,
        change: fall.change - times * rise.change,
      }
    } else if rise.change > fall.change {
      times = (rise.change - 1) / fall.change
      rise = Stride {
        rows: rise.rows + times * fall.rows,
        change: rise.change - times * fall.change,
      }
    } else {
      return  // The fractions repeat from here on.
    }
  }
}
