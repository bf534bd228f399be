// The shapes of a table while it's being merged, and what a change to them would cost.
import ./bounds
import ./hull
import ./overlap { Counter }
import ./platter { Platter }
import ./shape { Compact, Shape }
import ./tree { Search, Tree }

// A shape keeps its slot until it's replaced. An empty slot's box is `nowhere`.
pub type Layout {
  pub readonly platter: Platter,
  pub readonly count: Int,
  pub readonly bytes: Int,  // of the records
  pub readonly tree: Tree,
  slots: List<Compact>,
}

// `lost` counts sectors that no shape covers yet. Every bad sector is covered, so those are all
// good.
pub data Price { lost: Int, saved: Int }

pub fn Layout.new(take shapes: List<Compact>, platter: Platter) -> Layout {
  bounds.arrange(edit shapes)
  Layout.of(shapes, 0, platter)
}

fn Layout.of(take slots: List<Compact>, first: Size, platter: Platter) -> Layout {
  tree = Tree.of(slots.size, first, slot => bounds.around(slots[slot].shape(), platter))
  Layout { platter, count: slots.size, bytes: slots.sum(each => each.shape().bytes()), tree, slots }
}

// A copy of some slots, numbered from 0. They all have to be in use.
pub fn Layout.part(self, first: Size, end: Size) -> Layout {
  Layout.of(copy @slots[first..end], first, @platter)
}

inline fn Layout.is_in_use(self, slot: Size) -> Bool { @tree.box(slot).bottom > 0 }

pub fn Layout.shapes(self) -> List<Compact> {
  var shapes = List<Compact>()
  shapes.reserve_exact(@count)
  for slot, each in @slots {
    if @is_in_use(slot) { shapes.push(each) }
  }

  shapes
}

// The slot has to be in use.
pub inline fn Layout.shape(self, slot: Size) -> Shape { @slots[slot].shape() }

// Starts loading what a search around this slot will read.
pub inline fn Layout.prefetch(self, slot: Size) {
  @tree.prefetch(slot)
  for step in -2..=2 { @slots.prefetch(slot + 4 * step) }
}

// Finds the slots of the shapes that look cheapest to merge with this one.
pub simd fn Layout.find_nearest(self, slot: Size, count: Size, edit search: Search) {
  shape = @shape(slot)
  @tree.find_nearest(
    shape,
    slot,
    count,
    @platter,
    edit search,
    other => waste(shape, @shape(other), @platter),
  )
}

// Roughly what merging two shapes would lose, if the taller kept its slope and nothing else were
// there. Without this, a scratch would look nearer to those that cross it than to its own other
// half.
inline fn waste(a: Shape, b: Shape, platter: Platter) -> Int {
  (guide, other) = hull.taller_first(a, b)
  shift = hull.turns_toward(guide, other, platter)
  last = other.end() - 1
  at_first = other.unwrapped_start(other.track) + shift - guide.unwrapped_start(other.track)
  at_last = other.unwrapped_start(last) + shift - guide.unwrapped_start(last)
  width = max(guide.width, max(at_first, at_last) + other.width) - min(0, min(at_first, at_last))
  height = max(a.end(), b.end()) - min(a.track, b.track)
  height * min(width, platter.sectors) - a.area() - b.area()
}

// Works out exact prices. `replaced` has the slots of all that were wholly inside the last hull.
pub type Pricer {
  pub readonly replaced: List<u32> = [],
  near: List<Shape> = [],
  counter: Counter = Counter(),
}

pub fn Pricer.new() -> Pricer { Pricer {} }

pub fn Pricer.price(edit self, hull: Shape, layout: Layout) -> Price {
  layout.tree.find_near(hull, layout.platter, edit @replaced)
  @near.clear()
  var count = 0, bytes = 0
  for index in 0..@replaced.size {
    slot = @replaced[index]
    shape = layout.shape(slot)
    @near.push(shape)
    if @counter.is_inside(shape, hull, layout.platter) {
      @replaced[count] = slot
      count += 1
      bytes += shape.bytes()
    }
  }

  @replaced.truncate(count)
  Price {
    lost: hull.area() - @counter.count(hull, @near, layout.platter),
    saved: bytes - hull.bytes(),
  }
}

// Puts the hull in `slot`, which has to be one of those that it replaces.
pub fn Layout.apply(edit self, hull: Shape, slot: Size, replaced: [u32]) {
  // The new box goes in first, so that those above it don't shrink and then grow back.
  @tree.set(slot, bounds.around(hull, @platter))
  for each in replaced {
    @bytes -= @shape(each).bytes()
    if each != slot { @tree.set(each, bounds.nowhere) }
  }

  @slots[slot] = hull.compact()
  @count -= replaced.size - 1
  @bytes += hull.bytes()
}
