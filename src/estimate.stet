// Quick prices, which lose no more than the true ones and save no less.
//
// They're part of the answer: a bid decides when a candidate whose partner has gone is dropped, and
// that decides which of two equal candidates comes first. So tighter ones would change the tables.
part proofs/estimate, proofs/lanes

import ./bounds { Bounds }
import ./layout { Layout, Price }
import ./overlap
import ./platter { Platter, Position, Track }
import ./shape { Shape, fraction_bits, shared, shares_at_most_its_area, unit }
import ./tree { is_among }

pub const lanes = 16

// Gives up to `lanes` hulls their prices, in order. `near` is scratch space.
pub inline fn each_price(
  hulls: [Shape],
  layout: Layout,
  edit near: List<u32>,
  visit: fn(Size, Price),
) {
  require 0 < hulls.size <= lanes

  var totals = Totals {}
  is_together = add_up_together(hulls, layout, edit near, edit totals)
  for k, hull in hulls {
    total = if is_together {
      Total { covered: totals.covered[k], bytes: totals.bytes[k] }
    } else {
      add_up_alone(hull, layout, edit near)
    }

    visit(k, Price { lost: max(0, hull.area() - total.covered), saved: total.bytes - hull.bytes() })
  }
}

// The most of a hull that some shapes may cover, and the bytes of those that may be inside it.
data Total { covered: Int = 0, bytes: Int = 0 }
data Totals { covered: [Int; lanes] = [0; lanes], bytes: [Int; lanes] = [0; lanes] }

inline fn total_of(hull: Shape, slot: Size, layout: Layout) -> Total {
  claim if hull.is_on(layout.platter) {
    result.covered >= layout.shared_with(hull, slot)
      and result.bytes >= layout.bytes_within(hull, slot)
  }

  proof layout.counts_if_met(hull, slot)
  if not layout.tree.box(slot).meets(hull, layout.platter) { return Total {} }
  shape = layout.shape(slot)
  proof shares_at_most_its_area(hull, shape, layout.platter)
  if overlap.may_be_inside(shape, hull, layout.platter) {
    Total { covered: shape.area(), bytes: shape.bytes() }
  } else {
    Total { covered: overlap.most_shared(hull, shape, layout.platter) }
  }
}

fn add_up_alone(hull: Shape, layout: Layout, edit near: List<u32>) -> Total {
  require hull.is_on(layout.platter)
  claim is_enough(result.covered, result.bytes, hull, layout)

  var sum = Total {}
  layout.tree.find_near(hull, layout.platter, edit near)
  for index, slot in near {
    invariant has_counted(near[..index], sum.covered, sum.bytes, hull, layout)

    total = total_of(hull, slot, layout)
    proof counts_one_more(near, index, hull, layout)
    sum = Total { covered: sum.covered + total.covered, bytes: sum.bytes + total.bytes }
  }

  proof all_are_counted(near, hull, layout)
  sum
}

// A stretch of the ring that's short enough to treat as flat, with lines that fit in 32 bits. Its
// sectors are counted from `middle`, up to `radius` either way.
data Window { middle: Int, radius: Int, platter: Platter }

// A shape in a window. `line` is where its line would cross track 0, and only has its low bits.
data Placed { top: i32, bottom: i32, left: i32, right: i32, line: i32, slope: i32, width: i32 }

const widest = 4000      // radius, so that the gap between two lines fits in 32 bits
const tallest = 1 << 16  // so that an area fits in 32 bits

inline fn Window.place(self, shape: Shape, box: Bounds) -> Placed? {
  proved require @is_small() and box.is_box_of(shape, @platter)
  claim if result is some(placed) {
    placed.stands_for(shape, self)
      and placed.is_in(placed.box())
      and -@radius <= placed.left
      and placed.right <= @radius
  }

  left = @platter.shorter_way(box.left - @middle)
  right = left + box.right - box.left
  if (left < -@radius) | (right > @radius) | (shape.height > tallest) { return none }
  start = left + Int(shape.slope < 0) * (right - left - shape.width)
  proof is_placed_at(self, shape, box, left, start)
  placed = Placed {
    top: box.top,
    bottom: box.bottom,
    left: i32(left),
    right: i32(right),
    line: i32.wrap(start * unit + shape.origin % unit - shape.track * shape.slope),
    slope: i32(shape.slope),
    width: i32(shape.width),
  }

  prove placed.origin() == start * unit + shape.origin % unit
  placed
}

inline fn Placed.box(self) -> Bounds {
  Bounds { top: @top, bottom: @bottom, left: @left, right: @right }
}

// A Placed hull in each lane.
data Hulls {
  top: [i32; lanes] = [0; lanes],
  bottom: [i32; lanes] = [0; lanes],
  line: [i32; lanes] = [0; lanes],
  slope: [i32; lanes] = [0; lanes],
  width: [i32; lanes] = [0; lanes],
}

inline fn Hulls.put(edit self, k: Size, hull: Placed) {
  claim every each in 0..lanes {
    @lane(each)
      == if each == k { Placed { ..hull, left: 0, right: 0 } } else { (old self).lane(each) }
  }

  (@top[k], @bottom[k]) = (hull.top, hull.bottom)
  (@line[k], @slope[k], @width[k]) = (hull.line, hull.slope, hull.width)
}

// It has no `left` or `right`.
inline fn Hulls.lane(self, k: Size) -> Placed {
  Placed {
    top: @top[k],
    bottom: @bottom[k],
    left: 0,
    right: 0,
    line: @line[k],
    slope: @slope[k],
    width: @width[k],
  }
}

// Searches once for all of the hulls. Returns false if they're too large or too far apart for that.
simd fn add_up_together(
  hulls: [Shape],
  layout: Layout,
  edit near: List<u32>,
  edit totals: Totals,
) -> Bool {
  require 0 < hulls.size <= lanes
  proved require totals == Totals {}
  claim if result {
    every k, hull in hulls { is_enough(totals.covered[k], totals.bytes[k], hull, layout) }
  }

  platter = layout.platter
  window = Window {
    middle: hulls[0].origin >> fraction_bits,
    radius: min(platter.sectors / 4 - 2, widest),
    platter,
  }

  var placed = Hulls {}, around = Bounds { ..bounds.nowhere, right: i32.min_value() }, box_areas = 0
  for k, hull in hulls {
    invariant around.top >= 0 and -window.radius <= around.left and around.right <= window.radius
    invariant every done in 0..k {
      placed.lane(done).stands_for(hulls[done], window) and placed.lane(done).is_in(around)
    }

    each = window.place(hull, bounds.around(hull, platter)) else return false
    placed.put(k, each)
    around = around.union(each.box())
    box_areas += each.box().area()
  }

  if around.area() > 4 * box_areas + 1000 { return false }
  left = i32(platter.on_ring(window.middle + around.left))
  box = Bounds { ..around, left, right: left + around.right - around.left }
  layout.tree.find_in_box(box, platter, edit near)
  prove every k, hull in hulls {
    every position: Position {
      not hull.has(position.track, position.sector, platter) or box.has(position, platter)
    }
  } by {
    if hull.has(position.track, position.sector, platter) {
      placed.lane(k).is_on_ring(hull, window, around, box, position)
    }
  }

  prove every hull in hulls { has_counted([], 0, 0, hull, layout) } by {
    none_is_counted(hull, layout)
  }

  for index, slot in near {
    invariant every k, hull in hulls {
      has_counted(near[..index], totals.covered[k], totals.bytes[k], hull, layout)
    }

    totals.add_slot(slot, hulls, placed, window, layout)
    prove every k, hull in hulls {
      has_counted(near[..index + 1], totals.covered[k], totals.bytes[k], hull, layout)
    } by {
      counts_one_more(near, index, hull, layout)
    }
  }

  prove every k, hull in hulls { is_enough(totals.covered[k], totals.bytes[k], hull, layout) } by {
    prove placed.lane(k).stands_for(hull, window)
    all_are_counted(near, hull, layout)
  }

  true
}

inline fn Totals.add_slot(
  edit self,
  slot: Size,
  hulls: [Shape],
  placed: Hulls,
  window: Window,
  layout: Layout,
) {
  proved require hulls.size <= lanes
    and window.is_small()
    and window.platter == layout.platter
    and layout.tree.leaf(slot).bottom > 0
  proved require every k, hull in hulls { placed.lane(k).stands_for(hull, window) }
  claim every k, hull in hulls { @has_added(old self, k, hull, slot, layout) }

  shape = layout.shape(slot)
  if window.place(shape, layout.tree.box(slot)) is some(each) {
    @add(placed, each, i32(shape.bytes()))
    prove every k, hull in hulls { @has_added(old self, k, hull, slot, layout) } by {
      Pair { hull, shape, placed_hull: placed.lane(k), placed_shape: each, window }.is_counted(
        @covered[k] - (old @covered)[k],
        @bytes[k] - (old @bytes)[k],
        layout,
        slot,
      )
    }

    return
  }

  for k, hull in hulls {
    total = total_of(hull, slot, layout)
    @covered[k] += total.covered
    @bytes[k] += total.bytes
  }
}

inline fn Totals.add(edit self, hulls: Hulls, shape: Placed, shape_bytes: i32) {
  claim every k in 0..lanes {
    covers_overlap(
      @covered[k] - (old @covered)[k],
      @bytes[k] - (old @bytes)[k],
      hulls.lane(k),
      shape,
      shape_bytes,
    )
  }

  var covered = [i32(0); lanes], bytes = [i32(0); lanes]
  for k in 0..lanes {
    (covered[k], bytes[k]) = total_in_lane(hulls.lane(k), shape, shape_bytes)
  }

  for k in 0..lanes { @covered[k] += covered[k] }
  for k in 0..lanes { @bytes[k] += bytes[k] }
}

// This is `total_of`, without a branch. A line's low bits are all of it on any track that both are
// on, and the result doesn't depend on them if there's no such track.
inline fn total_in_lane(hull: Placed, shape: Placed, shape_bytes: i32) -> (i32, i32) {
  claim covers_overlap(result.0, result.1, hull, shape, shape_bytes)

  height = shape.bottom - shape.top
  area = height * shape.width
  first = max(hull.top, shape.top)
  last = min(hull.bottom, shape.bottom) -% 1
  rows = last -% first +% 1
  width = hull.width
  hull_first = hull.low_bits_at(first)
  hull_last = hull.low_bits_at(last)
  shape_first = shape.low_bits_at(first)
  shape_last = shape.low_bits_at(last)

  spec is_valid = hull.is_flat(widest) and shape.is_flat(widest) and shape.is_in(shape.box())
  spec is_shared = is_valid and rows > 0

  prove if is_shared {
    hull_first == hull.line_at(first)
      and hull_last == hull.line_at(last)
      and shape_first == shape.line_at(first)
      and shape_last == shape.line_at(last)
      and hull.fits_at(first, widest)
      and hull.fits_at(last, widest)
      and shape.fits_at(first, widest)
      and shape.fits_at(last, widest)
  } by {
    hull.fits_between(last, widest)
  }

  meets = (rows > 0)
    & (min(hull_first, hull_last) >> fraction_bits < shape.right)
    & ((max(hull_first, hull_last) >> fraction_bits) +% width > shape.left)

  ahead_first = (shape_first >> fraction_bits) -% (hull_first >> fraction_bits)
  ahead_last = (shape_last >> fraction_bits) -% (hull_last >> fraction_bits)
  may_be_inside = (rows == height)
    & (min(ahead_first, ahead_last) >= 0)
    & (max(ahead_first, ahead_last) +% shape.width <= width)
  prove if is_valid and has_ends_inside(hull, shape) { may_be_inside }

  begins = min(shape_first -% hull_first, shape_last -% hull_last)
  ends = max(shape_first -% hull_first, shape_last -% hull_last) +% (shape.width <<% fraction_bits)
  may_share = meets & (begins < width <<% fraction_bits) & (ends > 0)
  prove every track: Int {
    if is_valid and overlap_on(hull, shape, track) { may_share }
  } by {
    hull.is_between(first, track, last)
    shape.is_between(shape.top, track, shape.bottom - 1)
    gap_is_between(hull, shape, first, track, last)
  }

  closing = max(shape.slope -% hull.slope, hull.slope -% shape.slope)
  window = (width +% shape.width) <<% fraction_bits
  prove if is_valid {
    closing == (shape.slope - hull.slope).abs() and window == (width + shape.width) * unit
  } by {
    hull.is_gentle(widest)
  }

  rows_passing = quotient_up_to(window, closing) +% 1
  rows_shared = min(rows, rows_passing)
  prove if is_shared { 0 <= passing_rows(hull, shape) <= rows_shared <= tallest }
  prove if is_shared {
    0 <= rows_shared * min(width, shape.width) <= tallest * 2 * widest
  }

  most = rows_shared *% min(width, shape.width)
  partly = if may_share { most } else { 0 }
  (if may_be_inside { area } else { partly }, if may_be_inside { shape_bytes } else { 0 })
}

inline fn Placed.low_bits_at(self, track: i32) -> i32 {
  claim result == i32.wrap(@line_at(track))

  @line +% track *% @slope
}

// Divides, or returns at least `tallest - 1` if the answer would be that much. Vectors only divide
// floats, whose quotient is within 1 of the true one.
inline fn quotient_up_to(top: i32, bottom: i32) -> i32 {
  claim if 0 < top < 1 << 30 and bottom >= 0 {
    (if bottom == 0 { tallest - 1 } else { min(top / bottom, tallest - 1) })
      <= result
      <= tallest + 1
  }

  near = i32((F32(top) / F32(bottom)).to_int_clamped(0, tallest))
  spec ratio = F32(top) / F32(bottom)
  prove if top > 0 and bottom == 0 { ratio > 70_000.0 }

  // Rounding takes off less than 1, which the remainder then makes up.
  spec whole = min(top / max(bottom, 1), tallest)
  prove if top > 0 and bottom > 0 and whole > 0 { F64(ratio) >= F64(whole - 1) }

  rest = top -% near *% bottom
  near +% (if rest >= bottom { 1 } else { 0 }) -% (if rest < 0 { 1 } else { 0 })
}
