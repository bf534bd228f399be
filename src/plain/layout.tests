// The shapes of a table while it's being merged, and what a change to them would cost.
import ./bounds { Tree }
import ./hull
import ./overlap
import ../platter { Platter }
import ../shape { Shape }

// A shape keeps its slot until it's replaced.
pub type Layout {
  pub readonly platter: Platter,
  pub readonly slots: List<Shape?>,
  pub readonly count: Int,
  pub readonly bytes: Int,  // of the records
  tree: Tree,
}

// `lost` counts sectors that no shape covers yet. Every bad sector is covered, so those are all
// good.
pub data Price { lost: Int, saved: Int }

// A shape to add, and the slots of all that are wholly inside it, which it would replace.
pub data Plan { hull: Shape, price: Price, replaced: List<Size> }

pub fn Layout.new(take shapes: List<Shape>, platter: Platter) -> Layout {
  bounds.arrange(edit shapes)
  Layout {
    platter,
    slots: shapes.map(shape => some(shape)),
    count: shapes.size,
    bytes: shapes.sum(shape => shape.bytes()),
    tree: Tree.of(shapes.map(shape => bounds.around(shape, platter))),
  }
}

pub fn Layout.shapes(self) -> List<Shape> { @slots.filter_map(slot => slot) }

pub fn Layout.shape(self, slot: Size) -> Shape { @slots[slot] else panic("the slot is in use") }

// The slots of the shapes that look cheapest to merge with this one.
pub fn Layout.nearest(self, slot: Size, count: Size) -> List<Size> {
  shape = @shape(slot)
  neighbors = @tree.nearest(shape, count, @platter, other => {
    if other == slot { none } else { waste(shape, @shape(other), @platter) }
  })

  neighbors.map(neighbor => neighbor.slot)
}

// Roughly what merging two shapes would lose, if the taller kept its slope and nothing else were
// there. Without this, a scratch would look nearer to those that cross it than to its own other
// half.
fn waste(a: Shape, b: Shape, platter: Platter) -> Int {
  (guide, other) = hull.taller_first(a, b)
  turns = hull.turns_toward(guide, other, platter)
  last = other.end() - 1
  at_first =
    other.unwrapped_start(other.track) + turns.at(other.track) - guide.unwrapped_start(other.track)
  at_last = other.unwrapped_start(last) + turns.at(last) - guide.unwrapped_start(last)
  width = max(guide.width, max(at_first, at_last) + other.width) - min(0, min(at_first, at_last))
  height = max(a.end(), b.end()) - min(a.track, b.track)
  height * min(width, platter.sectors) - a.area() - b.area()
}

// A quick price, which loses no more than the true one and saves no less.
pub fn Layout.estimate(self, hull: Shape) -> Price {
  var covered = 0, bytes = 0
  @tree.each_meeting(hull, @platter, slot => {
    shape = @shape(slot)
    if overlap.may_be_inside(shape, hull, @platter) {
      covered += shape.area()
      bytes += shape.bytes()
    } else {
      covered += overlap.most_shared(hull, shape, @platter)
    }
  })

  Price { lost: max(0, hull.area() - covered), saved: bytes - hull.bytes() }
}

pub fn Layout.plan(self, hull: Shape) -> Plan {
  var near = List<Shape>(), replaced = List<Size>(), bytes = 0
  @tree.each_meeting(hull, @platter, slot => {
    shape = @shape(slot)
    if overlap.most_shared(hull, shape, @platter) == 0 { return }
    near.push(shape)
    if overlap.is_inside(shape, hull, @platter) {
      replaced.push(slot)
      bytes += shape.bytes()
    }
  })

  lost = hull.area() - overlap.count(hull, edit near, @platter)
  Plan { hull, price: Price { lost, saved: bytes - hull.bytes() }, replaced }
}

// Puts the hull in `slot`, which has to be one of those that it replaces.
pub fn Layout.apply(edit self, plan: Plan, slot: Size) {
  for each in plan.replaced {
    @slots[each] = none
    @tree.set(each, bounds.nowhere)
  }

  @slots[slot] = plan.hull
  @tree.set(slot, bounds.around(plan.hull, @platter))
  @count -= plan.replaced.size - 1
  @bytes -= plan.price.saved
}
