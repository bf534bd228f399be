// The shapes of a table while it's being merged, and what a change to them would cost.
part proofs/layout

import ./bounds
import ./hull
import ./overlap { Counter }
import ./platter { Platter, Position }
import ./shape { Compact, Shape, shared, shared_on }
import ./tree { Search, Tree }

// A shape keeps its slot until it's replaced. An empty slot's box is `nowhere`.
pub type Layout {
  pub readonly platter: Platter,
  pub readonly count: Int,
  pub readonly bytes: Int,  // of the records
  pub readonly tree: Tree,
  slots: List<Compact>,
}
  claim @tree.is_sound() and @tree.slots() == max(@slots.size, 1)
  claim @bytes == range_list(0, @slots.size).sum(slot => bytes_in(@slots, @tree, slot))
  claim @count == range_list(0, @slots.size).sum(slot => Int(bytes_in(@slots, @tree, slot) > 0))
  claim every slot, each in @slots {
    @tree.leaf(slot).bottom <= 0 or @tree.leaf(slot).is_box_of(each.shape(), @platter)
  }

spec fn bytes_in(slots: [Compact], tree: Tree, slot: Int) -> Int {
  if slots.get(slot) is some(each) and tree.leaf(slot).bottom > 0 {
    each.shape().bytes()
  } else {
    0
  }
}

pub spec fn record_bytes(shapes: [Compact]) -> Int { shapes.sum(each => each.shape().bytes()) }

// `lost` counts sectors that no shape covers yet. Every bad sector is covered, so those are all
// good.
pub data Price { lost: Int, saved: Int }

pub spec fn Layout.slot_count(self) -> Int { @slots.size }

pub spec fn Layout.shape_in(self, slot: Int) -> Shape? {
  if @slots.get(slot) is some(each) and @tree.leaf(slot).bottom > 0 { each.shape() } else { none }
}

// What a merge into this hull would truly lose: its sectors that no shape covers.
pub spec fn Layout.lost_by(self, hull: Shape) -> Int { @uncovered(hull, @slots.size) }

// And save: the records of the shapes that it wholly covers, less its own.
pub spec fn Layout.saved_by(self, hull: Shape) -> Int {
  range_list(0, @slots.size).sum(slot => @bytes_within(hull, slot)) - hull.bytes()
}

pub spec fn Layout.bytes_within(self, hull: Shape, slot: Int) -> Int {
  claim result >= 0

  if @shape_in(slot) is some(shape) and shape.is_within(hull, @platter) { shape.bytes() } else { 0 }
}

pub spec fn Layout.shared_with(self, hull: Shape, slot: Int) -> Int {
  claim result >= 0

  if @shape_in(slot) is some(shape) { shared(hull, shape, @platter) } else { 0 }
}

pub fn Layout.new(take shapes: List<Compact>, platter: Platter) -> Layout {
  bounds.arrange(edit shapes)
  Layout.of(shapes, 0, platter)
}

fn Layout.of(take slots: List<Compact>, first: Size, platter: Platter) -> Layout {
  tree = Tree.of(slots.size, first, slot => bounds.around(slots[slot].shape(), platter))
  prove every end in 0..=slots.size {
    range_list(0, end).sum(slot => bytes_in(slots, tree, slot)) == record_bytes(slots[..end])
      and range_list(0, end).sum(slot => Int(bytes_in(slots, tree, slot) > 0)) == end
  }

  Layout { platter, count: slots.size, bytes: slots.sum(each => each.shape().bytes()), tree, slots }
}

// A copy of some slots, numbered from 0. They all have to be in use.
pub fn Layout.part(self, first: Size, end: Size) -> Layout {
  Layout.of(copy @slots[first..end], first, @platter)
}

inline fn Layout.is_in_use(self, slot: Size) -> Bool { @tree.box(slot).bottom > 0 }

pub fn Layout.shapes(self) -> List<Compact> {
  claim result.size == @count and record_bytes(result) == @bytes

  var shapes = List<Compact>()
  shapes.reserve_exact(@count)
  for slot, each in @slots {
    invariant record_bytes(shapes) == range_list(0, slot).sum(done => bytes_in(@slots, @tree, done))
    invariant shapes.size == range_list(0, slot).sum(done => Int(bytes_in(@slots, @tree, done) > 0))

    if @is_in_use(slot) { shapes.push(each) }
  }

  shapes
}

// The slot has to be in use.
pub inline fn Layout.shape(self, slot: Size) -> Shape { @slots[slot].shape() }

// Starts loading what a search around this slot will read.
pub inline fn Layout.prefetch(self, slot: Size) {
  @tree.prefetch(slot)
  for step in -2..=2 { @slots.prefetch(slot + 4 * step) }
}

// Finds the slots of the shapes that look cheapest to merge with this one.
pub simd fn Layout.find_nearest(self, slot: Size, count: Size, edit search: Search) {
  shape = @shape(slot)
  @tree.find_nearest(
    shape,
    slot,
    count,
    @platter,
    edit search,
    other => waste(shape, @shape(other), @platter),
  )
}

// Roughly what merging two shapes would lose, if the taller kept its slope and nothing else were
// there. Without this, a scratch would look nearer to those that cross it than to its own other
// half.
inline fn waste(a: Shape, b: Shape, platter: Platter) -> Int {
  (guide, other) = hull.taller_first(a, b)
  turns = hull.turns_toward(guide, other, platter)
  last = other.end() - 1
  at_first =
    other.unwrapped_start(other.track) + turns.at(other.track) - guide.unwrapped_start(other.track)
  at_last = other.unwrapped_start(last) + turns.at(last) - guide.unwrapped_start(last)
  width = max(guide.width, max(at_first, at_last) + other.width) - min(0, min(at_first, at_last))
  height = max(a.end(), b.end()) - min(a.track, b.track)
  height * min(width, platter.sectors) - a.area() - b.area()
}

// Works out exact prices, and keeps what it found for the last hull.
pub type Pricer {
  pub readonly hull: Shape? = none,
  pub readonly replaced: List<u32> = [],  // the slots of the shapes that are wholly inside it
  pub readonly near: List<Shape> = [],    // every shape that overlaps it, and maybe some others
  counter: Counter = Counter(),
}

pub fn Pricer.new() -> Pricer { Pricer {} }

pub fn Pricer.price(edit self, hull: Shape, layout: Layout) -> Price {
  claim @hull == hull

  @hull = hull
  layout.tree.find_near(hull, layout.platter, edit @replaced)
  @near.clear()
  var count = 0, bytes = 0
  for index in 0..@replaced.size {
    slot = @replaced[index]
    shape = layout.shape(slot)
    @near.push(shape)
    if @counter.is_inside(shape, hull, layout.platter) {
      @replaced[count] = slot
      count += 1
      bytes += shape.bytes()
    }
  }

  @replaced.truncate(count)
  Price {
    lost: hull.area() - @counter.count(hull, @near, layout.platter),
    saved: bytes - hull.bytes(),
  }
}

// Puts the hull in `slot`, which has to be one of those that it replaces.
pub fn Layout.apply(edit self, hull: Shape, slot: Size, replaced: [u32]) {
  // The new box goes in first, so that those above it don't shrink and then grow back.
  @put(slot, hull)
  for each in replaced {
    if each != slot { @put(each, none) }
  }
}

// The slot has to be in use.
inline fn Layout.put(edit self, slot: Size, shape: Shape?) {
  require @is_in_use(slot)

  spec (slots, tree) = (@slots, @tree)
  @bytes -= @slots[slot].shape().bytes()
  if shape is some(new) {
    @tree.set(slot, bounds.around(new, @platter))
    @slots[slot] = new.compact()
    @bytes += new.bytes()
  } else {
    @tree.set(slot, bounds.nowhere)
    @count -= 1
  }

  proof sum_differs_at(
    range_list(0, slots.size),
    slot,
    each => bytes_in(@slots, @tree, each),
    each => bytes_in(slots, tree, each),
  )
  proof sum_differs_at(
    range_list(0, slots.size),
    slot,
    each => Int(bytes_in(@slots, @tree, each) > 0),
    each => Int(bytes_in(slots, tree, each) > 0),
  )
}
