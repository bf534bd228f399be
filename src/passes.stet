// Counts the sectors that some shapes cover in a hull, as seen from the hull's left edge.
//
// A narrow hull is painted, with a bit for each sector. Any other is counted by its edges: those
// are straight lines, rounded down to whole sectors, and rounding down never swaps two of them. So
// each stretch of an edge that no other shape hides can be summed in one go.
import masks
import ./platter { SectorCount, TrackCount, max_tracks }
import ./shape { fraction_bits, unit }

type RowNumber = Int where 0 <= it <= max_tracks
type Fraction = Int where 0 <= it < unit

// Some rows of a hull. Its line starts `fraction` into a sector, and that goes up by `rise` a row.
pub data Frame { rows: TrackCount, width: SectorCount, fraction: Fraction, rise: Fraction }

// A shape on the rows `first..end` of a frame, as if the tracks weren't rings. Its left edge is
// `at + row * slope` ahead of the hull's line. That and its width are in the units of a slope.
pub data Pass {
  first: RowNumber,
  end: RowNumber,
  at: Int where -(1 << 57) < it < 1 << 57,
  slope: Int where -(1 << 32) < it < 1 << 32,
  width: Int where 0 < it <= far,
}

// Further from the hull than any edge of a shape that's over it.
const far = 1 << 34

data Rows { first: RowNumber, end: RowNumber }

// Those on which `at + row * slope` isn't negative.
inline fn Rows.where_ahead(self, at: Int, slope: Int) -> Rows {
  if @first >= @end { return self }
  at_first = at + @first * slope
  at_last = at + (@end - 1) * slope
  if (at_first < 0) == (at_last < 0) {
    return Rows { first: @first, end: if at_first < 0 { @first } else { @end } }
  }

  if at_first < 0 {
    Rows { first: @end - 1 - at_last / slope, end: @end }
  } else {
    Rows { first: @first, end: @first + 1 - at_first / slope }
  }
}

// The part of it that's over a hull of this width, which may have no rows.
pub fn Pass.over(self, width: SectorCount) -> Pass {
  rows = Rows { first: @first, end: @end }
    .where_ahead(@at + @width - 1, @slope)
    .where_ahead(width * unit - 1 - @at, -@slope)
  Pass { ..self, first: rows.first, end: rows.end }
}

// Whether it's wholly over the hull on each of the frame's rows.
pub inline fn Pass.stays_in(self, frame: Frame) -> Bool {
  at_last = @at + (frame.rows - 1) * @slope
  (least, most) = (min(@at, at_last), max(@at, at_last))
  slack = frame.width * unit - @width
  if (least >= 0) & (most <= slack) { return true }
  if least <= -unit or most >= slack + unit { return false }
  if frame.rows <= rows_per_pass and slack < 1 << 30 { return stays_in_by_rows(self, frame, slack) }

  // Where an edge's line is outside the hull's, the two still have to round to the same sectors.
  all = Rows { first: 0, end: frame.rows }
  left = all.where_ahead(-@at, -@slope)
  right = all.where_ahead(@at - slack, @slope)
  frame.sum(@at, @slope, left) == frame.sum(0, 0, left)
    and frame.sum(@at, @slope, right) == frame.sum(slack, 0, right)
}

const lanes = 8

// Painting this many rows takes about as long as summing one pass's edges.
const rows_per_pass = 512

// The sector of the hull in which a pass starts on a row. Only the low bits of each product are
// kept, which is enough wherever the answer is within 32,767 sectors.
inline fn start_on(row: i32, pass: Pass, frame: Frame) -> i32 {
  fraction = (i32(frame.fraction) +% row *% i32(frame.rise)) & 0xffff
  (fraction +% i32.wrap(pass.at) +% row *% i32.wrap(pass.slope)) >> fraction_bits
}

simd fn stays_in_by_rows(pass: Pass, frame: Frame, slack: Int) -> Bool {
  (last, room) = (i32(frame.rows - 1), i32(slack >> fraction_bits))
  var signs = [i32(0); lanes]
  for block in 0..frame.rows.ceil_div(lanes) {
    for k in 0..lanes {
      start = start_on(min(i32(block * lanes) + i32(k), last), pass, frame)
      signs[k] |= start | (room -% start)
    }
  }

  masks.bitmask_x16(k => signs[k % lanes] < 0) == 0
}

// It only holds scratch space.
pub type Tally {
  bits: List<[u32; lanes]> = [],
  extents: List<Extent> = [],
  covers: List<Cover> = [],
  last_covers: List<Int> = [],  // for the left and then the right edge of each pass
  hidden: List<Rows> = [],
}

pub fn Tally.new() -> Tally { Tally {} }

// Returns the number of the frame's sectors that are in any of the passes, which it may change.
// No pass may be more than 64 sectors clear of the hull on any of its rows.
pub inline fn Tally.covered(edit self, frame: Frame, edit passes: List<Pass>) -> Int {
  var rows = frame.rows / 4, widest = 0
  for pass in passes {
    (rows, widest) = (rows + pass.end - pass.first, max(widest, pass.width))
  }

  if frame.width < 32 and widest <= 1 << 30 and rows <= rows_per_pass * passes.size {
    @bits.grow_to(frame.rows.ceil_div(lanes), [0; lanes])
    paint(frame, passes, edit @bits[..frame.rows.ceil_div(lanes)])
  } else {
    frame.rows * frame.width - @uncovered(frame, edit passes)
  }
}

// `bits` has a word for each row. They have to be clear, and are left clear.
simd fn paint(frame: Frame, passes: [Pass], edit bits: [[u32; lanes]]) -> Int {
  require frame.width < 32

  hull_width = i32(frame.width)
  for pass in passes {
    (first, end, width) = (i32(pass.first), i32(pass.end), i32(pass.width >> fraction_bits))
    for block in pass.first / lanes..(pass.end + lanes - 1) / lanes {
      var words = bits[block]
      for k in 0..lanes {
        row = i32(block * lanes) + i32(k)
        start = start_on(row, pass, frame)
        from = min(max(start, 0), hull_width)
        to = min(max(start +% width, 0), hull_width)
        run = (u32(1) << to) -% (u32(1) << from)
        words[k] |= if (first <= row) & (row < end) { run } else { 0 }
      }

      bits[block] = words
    }
  }

  var covered = 0
  for edit words in bits {
    for word in words { covered += word.count_ones() }
    words = [0; lanes]
  }

  covered
}

// How far left and right a pass gets, and the next pass that starts on a later row.
data Extent { left: Int, right: Int, next_row: Size }

// Some rows on which an edge is hidden, and that edge's cover before this one, or -1.
data Cover { rows: Rows, previous: Int }

inline fn Pass.leftmost(self) -> Int { @at + min(@first * @slope, (@end - 1) * @slope) }
inline fn Pass.rightmost(self) -> Int { @at + @width + max(@first * @slope, (@end - 1) * @slope) }

// Each gap adds where it ends, at a left edge, and takes away where it begins.
fn Tally.uncovered(edit self, frame: Frame, edit passes: List<Pass>) -> Int {
  for edit pass in passes { pass = pass.over(frame.width) }
  passes.retain(pass => pass.first < pass.end)

  // What's on either side of the hull counts as covered.
  for at in [-far, frame.width * unit] {
    passes.push(Pass { first: 0, end: frame.rows, at, slope: 0, width: far })
  }

  passes.sort_by_int(pass => pass.first * 4 * far + pass.leftmost())
  @find_covers(passes)

  var total = 0
  for index, pass in passes {
    is_side = pass.width == far
    if not (is_side and pass.at < 0) { total += @sum_exposed(2 * index, pass, pass.at, frame) }
    if not (is_side and pass.at > 0) {
      total -= @sum_exposed(2 * index + 1, pass, pass.at + pass.width, frame)
    }
  }

  total
}

// The passes are in order of their first rows, and then of how far left they get.
fn Tally.find_covers(edit self, passes: [Pass]) {
  @covers.clear()
  @last_covers.clear()
  @last_covers.grow_to(2 * passes.size, -1)
  @extents.grow_to(passes.size, Extent { left: 0, right: 0, next_row: 0 })
  var next_row = passes.size
  for index, pass in reverse passes {
    if index + 1 < passes.size and passes[index + 1].first > pass.first { next_row = index + 1 }
    @extents[index] = Extent { left: pass.leftmost(), right: pass.rightmost(), next_row }
  }

  for index, pass in passes {
    extent = @extents[index]
    var later = index + 1
    while later < passes.size and passes[later].first < pass.end {
      if @extents[later].left > extent.right {
        later = @extents[later].next_row
        continue
      }

      if @extents[later].right >= extent.left {
        @hide(index, pass, passes[later], nudge: -1)
        @hide(later, passes[later], pass, nudge: 0)
      }

      later += 1
    }
  }
}

// Notes where `other` hides each edge of a pass. Of two edges in the same place, the earlier pass's
// is nudged to the left, so that only one of them counts.
inline fn Tally.hide(edit self, index: Size, pass: Pass, other: Pass, nudge: Int) {
  shared = Rows { first: max(pass.first, other.first), end: min(pass.end, other.end) }
  slope = pass.slope - other.slope
  for side in 0..2 {
    ahead = pass.at + side * pass.width + nudge - other.at
    rows = shared.where_ahead(ahead, slope).where_ahead(other.width - 1 - ahead, -slope)
    if rows.first < rows.end {
      @covers.push(Cover {
        rows,
        previous: replace(edit @last_covers[2 * index + side], @covers.size),
      })
    }
  }
}

// Adds up an edge's sectors on the rows where nothing hides it.
fn Tally.sum_exposed(edit self, edge: Size, pass: Pass, at: Int, frame: Frame) -> Int {
  @hidden.clear()
  var cover = @last_covers[edge]
  while cover >= 0 {
    @hidden.push(@covers[cover].rows)
    cover = @covers[cover].previous
  }

  // They were found roughly in order of their rows, so they're now roughly in reverse.
  @hidden.sort_with((a, b) => a.end > b.end)
  var total = 0, end = pass.end
  for rows in @hidden {
    total += frame.sum(at, pass.slope, Rows { first: rows.end, end })
    end = min(end, rows.first)
  }

  total + frame.sum(at, pass.slope, Rows { first: pass.first, end })
}

// Adds up the sectors in which a line crosses some rows.
inline fn Frame.sum(self, at: Int, slope: Int, rows: Rows) -> Int {
  if rows.first >= rows.end { return 0 }
  floor_sum(@fraction + at + rows.first * (@rise + slope), @rise + slope, rows.end - rows.first)
}

// The sum of `(start + row * slope) / unit`, each rounded down, for the rows `0..rows`. That counts
// the lattice points under a line, which Euclid's algorithm does by swapping the axes at each step.
fn floor_sum(start: Int, slope: Int, rows: Int) -> Int {
  var total = (start >> fraction_bits) * rows + (slope >> fraction_bits) * (rows * (rows - 1) / 2)
  var base = start.floor_mod(unit), rise = slope.floor_mod(unit), run = unit, length = rows
  while length > 1 and rise * length + base >= run {
    height = rise * length + base
    (length, base, rise, run) = (height / run, height % run, run, rise)
    total += rise / run * (length * (length - 1) / 2) + base / run * length
    (base, rise) = (base % run, rise % run)
  }

  total
}
