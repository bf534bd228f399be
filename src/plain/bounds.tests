// A binary tree of bounding boxes, which finds the shapes at a place without looking at the rest.
// Each shape has a numbered slot. The tree's layout is fixed, but a slot's box can change.
import ../platter { Platter, Span }
import ../shape { Shape, unit }

// Tracks `top..bottom` and sectors `left..right`. `right` counts on past the end of the ring.
pub data Bounds { top: i32, bottom: i32, left: i32, right: i32 }

pub const nowhere = Bounds { top: i32.max_value(), bottom: 0, left: i32.max_value(), right: 0 }

pub fn around(shape: Shape, platter: Platter) -> Bounds {
  shadow = shape.shadow(platter)
  Bounds {
    top: i32(shape.track),
    bottom: i32(shape.end()),
    left: i32(shadow.start),
    right: i32(shadow.start + shadow.width),
  }
}

pub fn Bounds.union(self, other: Bounds) -> Bounds {
  Bounds {
    top: min(@top, other.top),
    bottom: max(@bottom, other.bottom),
    left: min(@left, other.left),
    right: max(@right, other.right),
  }
}

// Whether the shape may cover a sector in the box. It's exact for all but steep streaks.
pub inline fn Bounds.meets(self, shape: Shape, platter: Platter) -> Bool {
  first = max(shape.track, @top)
  last = min(shape.end(), @bottom) - 1
  first <= last and @sectors_from(shape.sweep(first, last, platter), platter) == 0
}

// The sectors that the shape would gain if it were made longer and wider until it reached the box.
// It's never less for a smaller box inside this one.
pub inline fn Bounds.growth_to_reach(self, shape: Shape, platter: Platter) -> Int {
  if @bottom == 0 { return Int.max_value() }
  tracks = max(0, max(@top - shape.end(), shape.track - @bottom) + 1)
  sectors = @sectors_from(shape.sweep(@top, @bottom - 1, platter), platter)
  (shape.height + tracks) * (shape.width + sectors) - shape.area()
}

// How much wider the span would have to be to have one of the box's sectors.
inline fn Bounds.sectors_from(self, span: Span, platter: Platter) -> Int {
  ahead = platter.ahead(span.start, @left)
  max(0, min(ahead - span.width, platter.sectors - ahead - (@right - @left)) + 1)
}

// Node 1 is the root, the children of node n are 2n and 2n + 1, and the slots are the leaves.
pub type Tree { nodes: List<Bounds>, first_leaf: Size }

// Searches are quick if the boxes are in the order that `arrange` gives.
pub fn Tree.of(boxes: [Bounds]) -> Tree {
  first_leaf = leaves_for(boxes.size)
  var nodes = List.filled(2 * first_leaf, nowhere)
  nodes[first_leaf..first_leaf + boxes.size].copy_from(boxes)
  for node in reverse 1..first_leaf { nodes[node] = nodes[2 * node].union(nodes[2 * node + 1]) }
  Tree { nodes, first_leaf }
}

fn leaves_for(count: Size) -> Size { 1 << max(count - 1, 0).bit_width() }

pub fn Tree.set(edit self, slot: Size, box: Bounds) {
  var node = @first_leaf + slot
  @nodes[node] = box
  while node > 1 {
    node /= 2
    union = @nodes[2 * node].union(@nodes[2 * node + 1])
    if union == @nodes[node] { return }
    @nodes[node] = union
  }
}

// Visits each slot whose box the shape meets.
pub inline fn Tree.each_meeting(self, shape: Shape, platter: Platter, visit: fn(Size)) {
  var node = 1
  loop {
    if @nodes[node].meets(shape, platter) {
      if node < @first_leaf {
        node *= 2
        continue
      }

      visit(node - @first_leaf)
    }

    // Go on to the right sibling of this node, or of the nearest ancestor that has one.
    node = (node + 1) >> u64(node + 1).trailing_zeros()
    if node == 1 { return }
  }
}

pub data Neighbor { slot: Size, distance: Int }

// Returns up to `count` slots, nearest first. A slot's distance is the growth that it takes to
// reach its box, or `at_least(slot)` if that's more. If that's none, the slot is left out.
pub fn Tree.nearest(
  self,
  shape: Shape,
  count: Size,
  platter: Platter,
  at_least: fn(Size) -> Int?,
) -> List<Neighbor> {
  require count > 0

  var found = List<Neighbor>(), cutoff = Int.max_value()
  var pending: List<(Size, Int)> = [(1, @nodes[1].growth_to_reach(shape, platter))]
  while pending.pop() is some((node, growth)) {
    if growth >= cutoff { continue }
    if node < @first_leaf {
      left = (2 * node, @nodes[2 * node].growth_to_reach(shape, platter))
      right = (2 * node + 1, @nodes[2 * node + 1].growth_to_reach(shape, platter))
      pending.extend(if left.1 <= right.1 { [right, left] } else { [left, right] })
    } else if at_least(node - @first_leaf) is some(least) and least < cutoff {
      neighbor = Neighbor { slot: node - @first_leaf, distance: max(growth, least) }
      found.insert(found.partition_point(each => each.distance <= neighbor.distance), neighbor)
      found.truncate(count)
      if found.size == count { cutoff = found[count - 1].distance }
    }
  }

  found
}

// Orders the shapes so that those under each node of a Tree are close together, as in a k-d tree.
pub fn arrange(edit shapes: [Shape]) {
  if shapes.size <= 2 { return }
  if spread(shapes, shape => middle_track(shape)) >= spread(shapes, shape => shape.origin / unit) {
    shapes.sort_by_int(shape => middle_track(shape))
  } else {
    shapes.sort_by_int(shape => shape.origin / unit)
  }

  half = leaves_for(shapes.size) / 2
  arrange(edit shapes[..half])
  arrange(edit shapes[half..])
}

fn middle_track(shape: Shape) -> Int { shape.track + shape.height / 2 }

fn spread(shapes: [Shape], key: fn(Shape) -> Int) -> Int {
  var low = Int.max_value(), high = 0
  for shape in shapes { (low, high) = (min(low, key(shape)), max(high, key(shape))) }
  high - low
}
