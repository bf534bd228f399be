// Why an estimate is never worse than the true price.
part of estimate

// Whether these totals give a price that's no worse than the true one.
spec fn is_enough(covered: Int, bytes: Int, hull: Shape, layout: Layout) -> Bool {
  max(0, hull.area() - covered) <= layout.lost_by(hull)
    and bytes - hull.bytes() >= layout.saved_by(hull)
}

spec fn has_counted(slots: [u32], covered: Int, bytes: Int, hull: Shape, layout: Layout) -> Bool {
  covered >= covered_by(slots, hull, layout) and bytes >= bytes_of(slots, hull, layout)
}

spec fn covered_by(slots: [u32], hull: Shape, layout: Layout) -> Int {
  opaque

  range_list(0, layout.slot_count())
    .sum(slot => if is_among(slots, slot) { layout.shared_with(hull, slot) } else { 0 })
}

spec fn bytes_of(slots: [u32], hull: Shape, layout: Layout) -> Int {
  opaque

  range_list(0, layout.slot_count())
    .sum(slot => if is_among(slots, slot) { layout.bytes_within(hull, slot) } else { 0 })
}

proof fn none_is_counted(hull: Shape, layout: Layout) { claim has_counted([], 0, 0, hull, layout) }

proof fn counts_one_more(near: [u32], index: Int, hull: Shape, layout: Layout) {
  require 0 <= index < near.size
  claim covered_by(near[..index + 1], hull, layout)
    <= covered_by(near[..index], hull, layout) + layout.shared_with(hull, near[index])
  claim bytes_of(near[..index + 1], hull, layout)
    <= bytes_of(near[..index], hull, layout) + layout.bytes_within(hull, near[index])

  (before, after, slots) = (near[..index], near[..index + 1], range_list(0, layout.slot_count()))
  prove every slot in slots {
    is_among(after, slot) == (is_among(before, slot) or slot == near[index])
  }

  if near[index] >= slots.size { return }
  sum_differs_at(
    slots,
    near[index],
    slot => if is_among(after, slot) { layout.bytes_within(hull, slot) } else { 0 },
    slot => if is_among(before, slot) { layout.bytes_within(hull, slot) } else { 0 },
  )
}

proof fn all_are_counted(near: [u32], hull: Shape, layout: Layout) {
  require hull.is_on(layout.platter)
  require every slot in 0..layout.slot_count() {
    not layout.is_met(hull, slot) or is_among(near, slot)
  }

  claim is_enough(covered_by(near, hull, layout), bytes_of(near, hull, layout), hull, layout)

  layout.loses_the_rest(hull)
  prove every slot in 0..layout.slot_count() {
    is_among(near, slot)
      or (layout.shared_with(hull, slot) == 0 and layout.bytes_within(hull, slot) == 0)
  } by {
    layout.counts_if_met(hull, slot)
  }
}

// Whether a hull's lane has grown by at least what one slot takes off its true price.
spec fn Totals.has_added(
  self,
  before: Totals,
  k: Int,
  hull: Shape,
  slot: Int,
  layout: Layout,
) -> Bool {
  0 <= k < lanes
    and @covered[k] >= before.covered[k] + layout.shared_with(hull, slot)
    and @bytes[k] >= before.bytes[k] + layout.bytes_within(hull, slot)
}
