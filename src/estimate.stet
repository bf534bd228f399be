// Quick prices, which lose no more than the true ones and save no less.
//
// They're part of the answer: a bid decides when a candidate whose partner has gone is dropped, and
// that decides which of two equal candidates comes first. So tighter ones would change the tables.
part proofs/estimate

import ./bounds { Bounds }
import ./layout { Layout, Price }
import ./overlap
import ./platter { Platter, Position }
import ./shape { Shape, fraction_bits, shared, shares_at_most_its_area, unit }
import ./tree { is_among }

pub const lanes = 16

// Gives up to `lanes` hulls their prices, in order. `near` is scratch space.
pub inline fn each_price(
  hulls: [Shape],
  layout: Layout,
  edit near: List<u32>,
  visit: fn(Size, Price),
) {
  require 0 < hulls.size <= lanes

  var totals = Totals {}
  is_together = add_up_together(hulls, layout, edit near, edit totals)
  for k, hull in hulls {
    total = if is_together {
      Total { covered: totals.covered[k], bytes: totals.bytes[k] }
    } else {
      add_up_alone(hull, layout, edit near)
    }

    visit(k, Price { lost: max(0, hull.area() - total.covered), saved: total.bytes - hull.bytes() })
  }
}

// The most of a hull that some shapes may cover, and the bytes of those that may be inside it.
data Total { covered: Int = 0, bytes: Int = 0 }
data Totals { covered: [Int; lanes] = [0; lanes], bytes: [Int; lanes] = [0; lanes] }

inline fn total_of(hull: Shape, slot: Size, layout: Layout) -> Total {
  claim if hull.is_on(layout.platter) {
    result.covered >= layout.shared_with(hull, slot)
      and result.bytes >= layout.bytes_within(hull, slot)
  }

  proof layout.counts_if_met(hull, slot)
  if not layout.tree.box(slot).meets(hull, layout.platter) { return Total {} }
  shape = layout.shape(slot)
  proof shares_at_most_its_area(hull, shape, layout.platter)
  if overlap.may_be_inside(shape, hull, layout.platter) {
    Total { covered: shape.area(), bytes: shape.bytes() }
  } else {
    Total { covered: overlap.most_shared(hull, shape, layout.platter) }
  }
}

fn add_up_alone(hull: Shape, layout: Layout, edit near: List<u32>) -> Total {
  require hull.is_on(layout.platter)
  claim is_enough(result.covered, result.bytes, hull, layout)

  var sum = Total {}
  layout.tree.find_near(hull, layout.platter, edit near)
  proof none_is_counted(hull, layout)
  for index, slot in near {
    invariant has_counted(near[..index], sum.covered, sum.bytes, hull, layout)

    total = total_of(hull, slot, layout)
    proof counts_one_more(near, index, hull, layout)
    sum = Total { covered: sum.covered + total.covered, bytes: sum.bytes + total.bytes }
  }

  proof all_are_counted(near, hull, layout)
  sum
}

// A stretch of the ring that's short enough to treat as flat, with lines that fit in 32 bits. Its
// sectors are counted from `middle`, up to `radius` either way.
data Window { middle: Int, radius: Int, platter: Platter }

// A shape in a window. `line` is where its line would cross track 0, and only has its low bits.
data Placed { top: i32, bottom: i32, left: i32, right: i32, line: i32, slope: i32, width: i32 }

const tallest = 1 << 16  // so that an area fits in 32 bits

inline fn Window.place(self, shape: Shape, box: Bounds) -> Placed? {
  left = @platter.shorter_way(box.left - @middle)
  right = left + box.right - box.left
  if (left < -@radius) | (right > @radius) | (shape.height > tallest) { return none }
  start = left + Int(shape.slope < 0) * (right - left - shape.width)
  Placed {
    top: box.top,
    bottom: box.bottom,
    left: i32(left),
    right: i32(right),
    line: i32.wrap(start * unit + shape.origin % unit - shape.track * shape.slope),
    slope: i32(shape.slope),
    width: i32(shape.width),
  }
}

// A Placed hull in each lane.
data Hulls {
  top: [i32; lanes] = [0; lanes],
  bottom: [i32; lanes] = [0; lanes],
  line: [i32; lanes] = [0; lanes],
  slope: [i32; lanes] = [0; lanes],
  width: [i32; lanes] = [0; lanes],
}

// Searches once for all of the hulls. Returns false if they're too large or too far apart for that.
simd fn add_up_together(
  hulls: [Shape],
  layout: Layout,
  edit near: List<u32>,
  edit totals: Totals,
) -> Bool {
  require 0 < hulls.size <= lanes

  platter = layout.platter
  window = Window {
    middle: hulls[0].origin >> fraction_bits,
    radius: min(platter.sectors / 4 - 2, 4000),
    platter,
  }

  var placed = Hulls {}, around = Bounds { ..bounds.nowhere, right: i32.min_value() }, box_areas = 0
  for k, hull in hulls {
    each = window.place(hull, bounds.around(hull, platter)) else return false
    (placed.top[k], placed.bottom[k]) = (each.top, each.bottom)
    (placed.line[k], placed.slope[k], placed.width[k]) = (each.line, each.slope, each.width)
    box = Bounds { top: each.top, bottom: each.bottom, left: each.left, right: each.right }
    around = around.union(box)
    box_areas += box.area()
  }

  if around.area() > 4 * box_areas + 1000 { return false }
  left = i32(platter.on_ring(window.middle + around.left))
  layout.tree.find_in_box(
    Bounds { ..around, left, right: left + around.right - around.left },
    platter,
    edit near,
  )
  for slot in near {
    shape = layout.shape(slot)
    if window.place(shape, layout.tree.box(slot)) is some(each) {
      totals.add(placed, each, i32(shape.bytes()))
      continue
    }

    for k, hull in hulls {
      total = total_of(hull, slot, layout)
      totals.covered[k] += total.covered
      totals.bytes[k] += total.bytes
    }
  }

  true
}

// This is `total_of` in each lane. A line's low bits are all of it on any track that both are on,
// and the lanes that have no such track aren't used.
inline fn Totals.add(edit self, hulls: Hulls, shape: Placed, shape_bytes: i32) {
  var covered = [i32(0); lanes], bytes = [i32(0); lanes]
  height = shape.bottom - shape.top
  area = height * shape.width
  for k in 0..lanes {
    first = max(hulls.top[k], shape.top)
    last = min(hulls.bottom[k], shape.bottom) -% 1
    rows = last -% first +% 1
    width = hulls.width[k]
    hull_first = hulls.line[k] +% first *% hulls.slope[k]
    hull_last = hulls.line[k] +% last *% hulls.slope[k]
    shape_first = shape.line +% first *% shape.slope
    shape_last = shape.line +% last *% shape.slope

    meets = (rows > 0)
      & (min(hull_first, hull_last) >> fraction_bits < shape.right)
      & ((max(hull_first, hull_last) >> fraction_bits) +% width > shape.left)

    ahead_first = (shape_first >> fraction_bits) -% (hull_first >> fraction_bits)
    ahead_last = (shape_last >> fraction_bits) -% (hull_last >> fraction_bits)
    may_be_inside = (rows == height)
      & (min(ahead_first, ahead_last) >= 0)
      & (max(ahead_first, ahead_last) +% shape.width <= width)

    begins = min(shape_first -% hull_first, shape_last -% hull_last)
    ends =
      max(shape_first -% hull_first, shape_last -% hull_last) +% (shape.width <<% fraction_bits)
    may_share = meets & (begins < width <<% fraction_bits) & (ends > 0)
    closing = max(shape.slope -% hulls.slope[k], hulls.slope[k] -% shape.slope)
    rows_passing = quotient_up_to((width +% shape.width) <<% fraction_bits, closing) +% 1
    shared = if may_share { min(rows, rows_passing) *% min(width, shape.width) } else { 0 }

    covered[k] = if may_be_inside { area } else { shared }
    bytes[k] = if may_be_inside { shape_bytes } else { 0 }
  }

  for k in 0..lanes { @covered[k] += covered[k] }
  for k in 0..lanes { @bytes[k] += bytes[k] }
}

// Divides, or returns at least `tallest - 1` if the answer would be that much. Vectors only divide
// floats, whose quotient is within 1 of the true one.
inline fn quotient_up_to(top: i32, bottom: i32) -> i32 {
  near = i32((F32(top) / F32(bottom)).to_int_clamped(0, tallest))
  rest = top -% near *% bottom
  near +% (if rest >= bottom { 1 } else { 0 }) -% (if rest < 0 { 1 } else { 0 })
}
