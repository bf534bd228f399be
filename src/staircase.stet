// Where a line's fraction is the lowest so far, as the line goes from row to row. Those are the
// only steps of a streak's edge that can stick out.
part proofs/staircase

import ./shape { unit }

// A number of rows, and how much the fraction changes over them.
data Stride { rows: Int, change: Int }

// The record lows of the fraction of `origin + row * slope`, on the rows `1..=last_row`. Of records
// that come at even intervals, which lie on a straight line, it gives just the last. This is
// Euclid's algorithm, so it takes a number of steps that's logarithmic in `unit`.
pub type RecordLows {
  pub readonly origin: Int,
  pub readonly slope: Int,
  pub readonly last_row: Size,
  pub readonly row: Size,
  fraction: Int,
  rise: Stride,
  fall: Stride,
}
  claim @row <= @last_row and @fraction == @fraction_at(@row)
  claim is_basis(@rise, @fall, @slope) and falls_too_far(@slope, @fall.rows, @fraction)

pub spec fn RecordLows.fraction_at(self, row: Int) -> Int {
  (@origin + row * @slope).floor_mod(unit)
}

// How far the edge is from sticking out, past a line that leans away by `lean` on each row.
pub spec fn RecordLows.depth(self, row: Int, lean: Int) -> Int { @fraction_at(row) + row * lean }

pub inline fn RecordLows.new(origin: Int, slope: Int, last_row: Size) -> RecordLows {
  require slope % unit != 0

  rise = Stride { rows: 1, change: slope.floor_mod(unit) }
  fall = Stride { rows: 1, change: unit - rise.change }
  RecordLows { origin, slope, last_row, row: 0, fraction: origin.floor_mod(unit), rise, fall }
}

// Moves `row` to the next record, or returns false if there are no more.
pub inline fn RecordLows.advance(edit self) -> Bool {
  claim @origin == old @origin
    and @slope == old @slope
    and @last_row == old @last_row
    and @row >= old @row

  // No row that it passes over sticks out further than both of those that it stops at.
  claim every lean: Size {
    every passed in old @row..(if result { @row } else { @last_row }) + 1 {
      @depth(passed, lean) >= min(@depth(old @row, lean), @depth(@row, lean))
    }
  }

  claim result or @row == old @row

  while @fall.rows <= @last_row - @row {
    invariant is_basis(@rise, @fall, @slope) and falls_too_far(@slope, @fall.rows, @fraction)

    if @fall.change <= @fraction {
      times = min(@fraction / @fall.change, (@last_row - @row) / @fall.rows)
      proof falls_evenly(@origin, @slope, @row, @fall, times)
      prove every lean: Size {
        every passed in @row..@row + times * @fall.rows + 1 {
          depth_of(@origin, @slope, passed, lean) >= min(
            depth_of(@origin, @slope, @row, lean),
            depth_of(@origin, @slope, @row + times * @fall.rows, lean),
          )
        }
      } by {
        is_above_the_ends(@origin, @slope, @row, @fall, times, passed, lean)
      }

      @row += times * @fall.rows
      @fraction -= times * @fall.change
      return true
    } else if @fall.change > @rise.change {
      // Stop at the shortest stride that falls little enough.
      times = (@fall.change - max(@fraction, @rise.change)).ceil_div(@rise.change)
      prove every rows in 1..@fall.rows + times * @rise.rows { drop(@slope, rows) > @fraction } by {
        drops_at_least(@rise, @fall, @slope, rows, times)
      }

      @fall = Stride {
        rows: @fall.rows + times * @rise.rows,
        change: @fall.change - times * @rise.change,
      }
    } else if @rise.change > @fall.change {
      times = (@rise.change - 1) / @fall.change
      @rise = Stride {
        rows: @rise.rows + times * @fall.rows,
        change: @rise.change - times * @fall.change,
      }
    } else {
      prove every rows in 1..@last_row + 1 { drop(@slope, rows) > @fraction } by {
        drops_by_whole_strides(@rise, @fall, @slope, rows)
      }

      break  // The fractions repeat from here on.
    }
  }

  prove every lean: Size {
    every passed in @row..@last_row + 1 {
      depth_of(@origin, @slope, passed, lean) >= depth_of(@origin, @slope, @row, lean)
    }
  } by {
    is_no_lower(@origin, @slope, @row, passed - @row, lean)
  }

  false
}
