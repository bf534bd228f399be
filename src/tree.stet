// A tree of bounding boxes, which finds the shapes at a place without looking at the rest. Each
// shape has a numbered slot. The tree's layout is fixed, but a slot's box can change.
//
// A node has 16 children, which are tested all at once. The slots are the nodes of level 0, and the
// parent of node n is node n / 16 of the next level.
part proofs/tree

import masks
import ./bounds { Bounds, nowhere }
import ./platter { Platter, Position }
import ./shape { Shape, fraction_bits, is_covered, unit }

const lane_bits = 4
const lanes = 1 << lane_bits
const most_levels = 8

type Level = Int where 0 <= it < most_levels

// The boxes of a node's children.
data Block { top: [i32; lanes], bottom: [i32; lanes], left: [i32; lanes], right: [i32; lanes] }

const empty_block = Block {
  top: [nowhere.top; lanes],
  bottom: [nowhere.bottom; lanes],
  left: [nowhere.left; lanes],
  right: [nowhere.right; lanes],
}

inline fn Block.box(self, node: Size) -> Bounds {
  k = node % lanes
  Bounds { top: @top[k], bottom: @bottom[k], left: @left[k], right: @right[k] }
}

inline fn Block.set(edit self, node: Size, box: Bounds) {
  claim every k in 0..lanes {
    @box(k) == if k == node % lanes { box } else { (old self).box(k) }
  }

  k = node % lanes
  (@top[k], @bottom[k], @left[k], @right[k]) = (box.top, box.bottom, box.left, box.right)
}

// Storing whole rows lets the union load them straight back.
inline fn Block.set_by_rows(edit self, node: Size, box: Bounds) {
  claim every k in 0..lanes {
    @box(k) == if k == node % lanes { box } else { (old self).box(k) }
  }

  lane = i32(node % lanes)
  for k in 0..lanes {
    @top[k] = if i32(k) == lane { box.top } else { @top[k] }
  }

  for k in 0..lanes {
    @bottom[k] = if i32(k) == lane { box.bottom } else { @bottom[k] }
  }

  for k in 0..lanes {
    @left[k] = if i32(k) == lane { box.left } else { @left[k] }
  }

  for k in 0..lanes {
    @right[k] = if i32(k) == lane { box.right } else { @right[k] }
  }
}

inline fn Block.union(self) -> Bounds {
  claim is_around(result, self)

  var top = nowhere.top, bottom = nowhere.bottom, left = nowhere.left, right = nowhere.right
  for k in 0..lanes { top = min(top, @top[k]) }
  for k in 0..lanes { bottom = max(bottom, @bottom[k]) }
  for k in 0..lanes { left = min(left, @left[k]) }
  for k in 0..lanes { right = max(right, @right[k]) }
  Bounds { top, bottom, left, right }
}

// A bit for each box that shares a sector with this one.
inline fn Block.meeting(self, box: Bounds, sectors: i32) -> u64 {
  claim every k in 0..64 {
    has_bit(result, k) == (k < lanes and touches(@box(k), box, sectors))
  }

  (right_before, left_after) = (box.right - sectors, box.left + sectors)
  masks.bitmask_x16(k => {
    is_beside = ((@left[k] < box.right) & (box.left < @right[k]))
      | (@left[k] < right_before)
      | (left_after < @right[k])
    (@top[k] < box.bottom) & (box.top < @bottom[k]) & is_beside
  })
}

// A level's nodes whose parent is n are in `blocks[starts[level] + n]`. A tree can be part of a
// larger one, whose numbers its nodes keep. So slot 0 is node `first`, and the last is node `last`.
pub type Tree {
  blocks: List<Block>,
  starts: [i32; most_levels],
  top_level: Level,
  first: u32,
  last: u32,
}

pub spec fn Tree.slots(self) -> Int { @last - @first + 1 }

// Whether each node's box is around those of its children.
pub spec fn Tree.is_sound(self) -> Bool {
  opaque

  @is_laid_out() and @is_nested_below(@top_level)
}

pub spec fn Tree.leaf(self, slot: Int) -> Bounds { @node_box(0, slot + @first) }

// Searches are quick if the boxes are in the order that `bounds.arrange` gives.
pub inline fn Tree.of(count: Size, first: Size = 0, box: fn(Size) -> Bounds) -> Tree {
  claim result.is_sound() and result.slots() == max(count, 1)
  claim every slot in 0..count { result.leaf(slot) == box(slot) }

  var tree = Tree.empty(u32(first), u32(first + max(count - 1, 0)))
  spec empty = tree
  for slot in 0..count {
    invariant tree.is_laid_out_as(empty)
    invariant every done in 0..slot { tree.leaf(done) == box(done) }

    tree.put(0, first + slot, box(slot))
  }

  tree.fill_parents()
  tree
}

// The parent of the node that a leaf is under, on some level.
inline fn parent_above(leaf: Size, level: Level) -> Size {
  claim result == above(leaf, level + 1)

  leaf >> (lane_bits * (level + 1))
}

fn Tree.empty(first: u32, last: u32) -> Tree {
  require first <= last
  claim result.is_laid_out() and result.first == first and result.last == last

  var starts = [i32(0); most_levels], blocks = 0, level = 0
  loop {
    invariant 0 <= level <= most_levels and blocks >= 0
    invariant every lower in 0..level {
      0 <= starts[lower] + above(first, lower + 1)
        and starts[lower] + above(last, lower + 1) < blocks
    }

    invariant every upper in 0..level {
      every lower in 0..upper {
        starts[lower] + above(last, lower + 1) < starts[upper] + above(first, upper + 1)
      }
    }

    starts[level] = i32(blocks - parent_above(first, level))
    parents = parent_above(last, level) - parent_above(first, level) + 1
    blocks += parents
    if parents == 1 {
      return Tree {
        blocks: List.filled(blocks, empty_block),
        starts,
        top_level: level,
        first,
        last,
      }
    }

    level += 1
  }
}

simd fn Tree.fill_parents(edit self) {
  proved require @is_laid_out()
  claim @is_laid_out_as(old self) and @is_sound()
  claim every slot in 0..@slots() { @leaf(slot) == (old self).leaf(slot) }

  for level in 0..@top_level {
    // The boxes are filled in from the leaves up.
    invariant @is_laid_out_as(old self) and @is_nested_below(level)
    invariant every slot in 0..@slots() { @leaf(slot) == (old self).leaf(slot) }

    for parent in parent_above(@first, level)..parent_above(@last, level) + 1 {
      invariant @is_laid_out_as(old self) and @is_nested_below(level)
      invariant every done in above(@first, level + 1)..parent { @is_nested_at(level, done) }

      union = @children(level, parent).union()
      @put(level + 1, parent, union)
    }
  }
}

inline fn Tree.put(edit self, level: Level, node: Size, box: Bounds) {
  proved require @is_laid_out() and @is_node(level, node)
  claim @is_changed_from(old self, level, node) and @node_box(level, node) == box

  @block(level, node).set(node, box)
}

inline fn Tree.children(self, level: Level, parent: Size) -> edit Block {
  @blocks[@starts[level] + parent]
}

// The block that has a node's own box.
inline fn Tree.block(self, level: Level, node: Size) -> edit Block {
  @children(level, node >> lane_bits)
}

pub inline fn Tree.box(self, slot: Size) -> Bounds {
  claim result == @leaf(slot)

  @block(0, slot + @first).box(slot + @first)
}

pub inline fn Tree.prefetch(self, slot: Size) {
  block = @block(0, slot + @first)
  block.top.prefetch(0)
  block.bottom.prefetch(0)
  block.left.prefetch(0)
  block.right.prefetch(0)
  block.right.prefetch(lanes - 1)
}

pub simd fn Tree.set(edit self, slot: Size, box: Bounds) {
  require slot + @first <= @last
  proved require @is_sound()
  claim @is_sound() and @slots() == (old self).slots()
  claim every each in 0..@slots() {
    @leaf(each) == if each == slot { box } else { (old self).leaf(each) }
  }

  var node = slot + @first, changed = box
  for level in 0..@top_level + 1 {
    invariant @is_laid_out_as(old self) and node == above(slot + @first, level)
    invariant @is_nested_except(level, node)
      and if level == 0 {
        changed == box
      } else {
        is_around(changed, @block_under(level - 1, node))
      }

    invariant every each in 0..@slots() {
      @leaf(each) == if each == slot and level > 0 { box } else { (old self).leaf(each) }
    }

    proof above_keeps_order(@first, slot + @first, level)
    proof above_keeps_order(slot + @first, @last, level)
    spec before = self
    edit block = @block(level, node)
    if block.box(node) == changed { return }
    block.set_by_rows(node, changed)
    spec stored = changed
    changed = block.union()
    prove @is_changed_from(before, level, node) and @node_box(level, node) == stored
    proof @moves_up(before, level, node)
    node >>= lane_bits
  }
}

// Whether two boxes overlap, when either may be moved on by a turn.
pub spec fn touches(a: Bounds, b: Bounds, sectors: Int) -> Bool {
  a.top < b.bottom
    and b.top < a.bottom
    and ((a.left < b.right and b.left < a.right)
      or a.left + sectors < b.right
      or b.left + sectors < a.right)
}

pub spec fn is_among(found: [u32], slot: Int) -> Bool {
  any each in found { each == slot }
}

// Replaces `found` with the slots whose boxes share a sector with this one.
pub simd fn Tree.find_in_box(self, box: Bounds, platter: Platter, edit found: List<u32>) {
  claim every slot in found { touches(@leaf(slot), box, platter.sectors) }
  claim every slot in 0..@slots() {
    if @is_sound() and touches(@leaf(slot), box, platter.sectors) { is_among(found, slot) }
  }

  @find(box, none, platter, edit found)
}

// Replaces `found` with the slots whose boxes the shape meets, and maybe some others close by.
pub simd fn Tree.find_near(self, shape: Shape, platter: Platter, edit found: List<u32>) {
  claim every slot in 0..@slots() {
    every position: Position {
      if @is_sound()
          and position.sector < platter.sectors
          and @leaf(slot).has(position, platter)
          and is_covered(shape, position, platter) {
        is_among(found, slot)
      }
    }
  }

  box = bounds.around(shape, platter)
  is_box_tight = box.right - box.left < shape.width + 64
  @find(box, if is_box_tight { none } else { shape }, platter, edit found)
}

// Given a shape, it skips the boxes that the shape doesn't meet.
// `found` has each level's nodes in turn, and all but the last are then removed.
inline fn Tree.find(self, box: Bounds, shape: Shape?, platter: Platter, edit found: List<u32>) {
  claim every slot in found { touches(@leaf(slot), box, platter.sectors) }
  claim every slot in 0..@slots() {
    if @is_sought(slot, box, shape, platter) { is_among(found, slot) }
  }

  found.clear()
  found.push(u32(parent_above(@first, @top_level)))
  prove every slot in 0..@slots() {
    if @is_sound() { above(slot + @first, @top_level + 1) == found[0] }
  }

  var done = 0
  for level in reverse 0..@top_level + 1 {
    invariant 0 <= done <= found.size
    invariant level > 0
      or every slot in found[done..] { touches(@leaf(slot), box, platter.sectors) }
    invariant every slot in 0..@slots() {
      if @is_sought(slot, box, shape, platter) { is_among(found[done..], @number(slot, level)) }
    }

    parents = found.size
    first = if level == 0 { Int(@first) } else { 0 }
    spec queued = found
    for index in done..parents {
      invariant every slot in 0..@slots() {
        if @is_sought(slot, box, shape, platter)
            and is_among(queued[done..index], @number(slot, level + 1)) {
          is_among(found[parents..], @number(slot, level))
        }
      }

      parent = Int(found[index])
      block = @children(level, parent)
      spec before = found
      var hits = block.meeting(box, i32(platter.sectors))
      while hits != 0 {
        invariant before.size <= found.size and found[..before.size] == before and hits < 1 << lanes
        invariant level > 0
          or every slot in found[parents..] { touches(@leaf(slot), box, platter.sectors) }
        invariant every k in 0..lanes {
          not has_bit(hits, k) or touches(block.box(k), box, platter.sectors)
        }

        invariant every k in 0..lanes {
          if touches(block.box(k), box, platter.sectors)
              and is_needed(block.box(k), shape, platter) {
            has_bit(hits, k) or is_among(found[parents..], parent * lanes + k - first)
          }
        }

        k = masks.first_set_bit(hits)
        if is_wanted(block.box(k), shape, platter) { found.push(u32(parent * lanes + k - first)) }
        hits = masks.clear_first_set_bit(hits)
      }

      prove every slot in 0..@slots() {
        if @is_sought(slot, box, shape, platter) and @number(slot, level + 1) == parent {
          is_among(found[parents..], @number(slot, level))
        }
      } by {
        @has_path(slot, level)
        spec k = above(slot + @first, level) % lanes
        prove block.box(k).encloses(@leaf(slot))
      }
    }

    done = parents
  }

  found.remove_range(0, done)
}

inline fn is_wanted(box: Bounds, shape: Shape?, platter: Platter) -> Bool {
  claim if is_needed(box, shape, platter) { result }

  box.meets(shape else return true, platter)
}

pub data Neighbor { slot: Size, distance: Int }

// Replaces `search.found` with up to `count` slots, nearest first to the shape in slot `home`. A
// slot's distance is the growth that it takes to reach its box, or `at_least(slot)` if that's more.
pub inline fn Tree.find_nearest(
  self,
  shape: Shape,
  home: Size,
  count: Size,
  platter: Platter,
  edit search: Search,
  at_least: fn(Size) -> Int,
) {
  require count > 0

  probe = Probe.of(shape, platter)
  leaf = home + @first
  search.found.clear()
  var cutoff = Int.max_value(), limit = no_key - 1

  // The search starts beside the shape, and widens by a level at a time.
  for widest in 0..=@top_level {
    var level = widest, parent = parent_above(leaf, widest)
    search.gaps[level] =
      probe.gaps(@children(level, parent), (leaf >> (lane_bits * widest)) % lanes)
    loop {
      key = search.gaps[level].take_least()
      if key > limit {
        if level == widest { break }
        (level, parent) = (level + 1, parent >> lane_bits)
        continue
      }

      k = Int(key % lanes)
      node = parent * lanes + k
      gaps = search.gaps[level]
      growth = if gaps.widths[k] > 0 {
        Int(gaps.heights[k]) * gaps.widths[k] - shape.area()
      } else {
        @block(level, node).box(node).growth_to_reach(shape, platter)
      }

      if growth > cutoff { continue }
      if level > 0 {
        (level, parent) = (level - 1, node)
        search.gaps[level] = probe.gaps(@children(level, parent), -1)
        continue
      }

      distance = max(growth, at_least(node - @first))
      if distance > cutoff { continue }
      search.add(Neighbor { slot: node - @first, distance })
      if search.found.size >= count {
        cutoff = search.found[count - 1].distance
        limit = F32(cutoff + shape.area()).bits() | (lanes - 1)
        while search.found[search.found.size - 1].distance > cutoff { search.found.pop() }
      }
    }
  }

  search.is_tie_unsure = @settle_ties(edit search.found, count, shape, leaf, platter)
}

// The result of a search for the nearest slots, and its scratch space.
pub type Search {
  pub readonly found: List<Neighbor> = [],
  pub readonly is_tie_unsure: Bool = false,  // whether a larger tree might settle one otherwise
  gaps: [Gaps; most_levels] = [Gaps {}; most_levels],
}

pub fn Search.new() -> Search { Search {} }

inline fn Search.add(edit self, neighbor: Neighbor) {
  var at = @found.size
  @found.push(neighbor)
  while at > 0 and @found[at - 1].distance > neighbor.distance {
    @found[at] = @found[at - 1]
    at -= 1
  }

  @found[at] = neighbor
}

// The size that a shape would have if it grew to reach each of a block's boxes. A width of 0 wasn't
// worked out. A key is at most the bits of that area as a float, and its lane is in its low bits.
data Gaps {
  keys: [u32; lanes] = [0; lanes],
  heights: [i32; lanes] = [0; lanes],
  widths: [i32; lanes] = [0; lanes],
}

const no_key = u32.max_value()

inline fn Gaps.take_least(edit self) -> u32 {
  var least = no_key, keys = @keys
  for k in 0..lanes { least = min(least, keys[k]) }
  for k in 0..lanes {
    keys[k] = if keys[k] == least { no_key } else { keys[k] }
  }

  @keys = keys
  least
}

// A shape in 32 bits. Its line is `fraction` into sector `start` on its middle track, and within
// `range` tracks of that it moves by less than a turn, and too little to overflow.
data Probe {
  top: i32,
  height: i32,
  width: i32,
  start: i32,
  fraction: i32,
  slope: i32,
  range: i32,
  sectors: i32,
}

inline fn Probe.of(shape: Shape, platter: Platter) -> Probe {
  middle = shape.track + shape.height / 2
  furthest = min(platter.sectors - 1, 8192) * unit
  Probe {
    top: i32(shape.track),
    height: i32(shape.height),
    width: i32(shape.width),
    start: i32(shape.start(middle, platter)),
    fraction: i32(shape.line_at(middle).floor_mod(unit)),
    slope: i32(shape.slope),
    range: if shape.slope == 0 { i32.max_value() } else { i32(furthest / shape.slope.abs()) },
    sectors: i32(platter.sectors),
  }
}

// This is `Bounds.growth_to_reach`, for all the boxes but one. Only the lanes that are empty or out
// of range can wrap, and their sums aren't used.
inline fn Probe.gaps(self, block: Block, skipped: Int) -> Gaps {
  var keys = [u32(0); lanes], heights = [i32(0); lanes], widths = [i32(0); lanes]
  (middle, end, skipped_lane) = (@top + @height / 2, @top + @height, i32(skipped))
  for k in 0..lanes {
    first = block.top[k] -% middle
    last = block.bottom[k] -% 1 -% middle
    at_first = (@fraction +% first *% @slope) >> fraction_bits
    at_last = (@fraction +% last *% @slope) >> fraction_bits
    swept = @width +% max(at_first, at_last) -% min(at_first, at_last)

    var ahead = block.left[k] -% @start
    ahead = ahead +% (if ahead < 0 { @sectors } else { 0 }) -% min(at_first, at_last)
    ahead = ahead +% (if ahead < 0 { @sectors } else { 0 })
    ahead = ahead -% (if ahead >= @sectors { @sectors } else { 0 })
    behind = @sectors -% ahead -% (block.right[k] -% block.left[k])
    width = @width +% max(0, min(ahead -% swept, behind) +% 1)

    widths[k] = if max(0 -% first, last) <= @range { width } else { 0 }
    heights[k] = @height +% max(0, max(block.top[k] -% end, @top -% block.bottom[k]) +% 1)
    area = F32(heights[k]) * F32(max(widths[k], @width))
    key = (area.bits() & ~u32(lanes - 1)) | u32(k)
    keys[k] = if (block.bottom[k] == 0) | (i32(k) == skipped_lane) { no_key } else { key }
  }

  Gaps { keys, heights, widths }
}

// Orders the slots that are equally near, and keeps the first `count`. Returns whether that took a
// box that's only partly in this tree.
fn Tree.settle_ties(
  self,
  edit found: List<Neighbor>,
  count: Size,
  shape: Shape,
  home: Size,
  platter: Platter,
) -> Bool {
  var is_unsure = false
  for index in 1..found.size {
    neighbor = found[index]
    var at = min(index, count)
    while at > 0 and found[at - 1].distance == neighbor.distance {
      (a, b) = (neighbor.slot + @first, found[at - 1].slot + @first)
      low_bits = (1 << (a ^ b).bit_width()) - 1
      if (a & ~low_bits) < @first or (a | low_bits) > @last { is_unsure = true }
      if not @comes_first(a, b, shape, home, platter) { break }
      found[at] = found[at - 1]
      at -= 1
    }

    found[at] = neighbor
  }

  found.truncate(count)
  is_unsure
}

// Halve the leaves until two of them are parted. The one in the nearer half comes first, or else
// the one in the lower half. That's the order in which a search of a binary tree would meet them.
inline fn Tree.comes_first(
  self,
  a: Size,
  b: Size,
  shape: Shape,
  home: Size,
  platter: Platter,
) -> Bool {
  bits = (a ^ b).bit_width() - 1
  lower = min(a, b) >> bits
  to_lower = if home >> bits == lower {
    0
  } else {
    @half(lower, bits).growth_to_reach(shape, platter)
  }

  is_lower_first = to_lower == 0
    or (home >> bits != lower + 1
      and to_lower <= @half(lower + 1, bits).growth_to_reach(shape, platter))
  (a < b) == is_lower_first
}

// The box around the leaves whose numbers are `prefix` and then any `bits` bits.
inline fn Tree.half(self, prefix: Size, bits: Size) -> Bounds {
  first = prefix << (bits % lane_bits)
  block = @block(bits / lane_bits, first)
  var box = block.box(first)
  for node in first + 1..first + (1 << (bits % lane_bits)) { box = box.union(block.box(node)) }
  box
}
