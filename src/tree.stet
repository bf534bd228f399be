// A tree of bounding boxes, which finds the shapes at a place without looking at the rest. Each
// shape has a numbered slot. The tree's layout is fixed, but a slot's box can change.
//
// A node has 16 children, which are tested all at once. The slots are the nodes of level 0, and the
// parent of node n is node n / 16 of the next level. The search for nearest neighbors is in
// nearest.stet.
part nearest, proofs/tree

import masks
import ./bounds { Bounds, nowhere }
import ./platter { Platter, Position }
import ./shape { Shape, fraction_bits, is_covered, unit }

const lane_bits = 4
const lanes = 1 << lane_bits
const most_levels = 8

type Level = Int where 0 <= it < most_levels

// The boxes of a node's children.
data Block { top: [i32; lanes], bottom: [i32; lanes], left: [i32; lanes], right: [i32; lanes] }

const empty_block = Block {
  top: [nowhere.top; lanes],
  bottom: [nowhere.bottom; lanes],
  left: [nowhere.left; lanes],
  right: [nowhere.right; lanes],
}

inline fn Block.box(self, node: Size) -> Bounds {
  k = node % lanes
  Bounds { top: @top[k], bottom: @bottom[k], left: @left[k], right: @right[k] }
}

inline fn Block.set(edit self, node: Size, box: Bounds) {
  claim every k in 0..lanes {
    @box(k) == if k == node % lanes { box } else { (old self).box(k) }
  }

  k = node % lanes
  (@top[k], @bottom[k], @left[k], @right[k]) = (box.top, box.bottom, box.left, box.right)
}

// Storing whole rows lets the union load them straight back.
inline fn Block.set_by_rows(edit self, node: Size, box: Bounds) {
  claim every k in 0..lanes {
    @box(k) == if k == node % lanes { box } else { (old self).box(k) }
  }

  lane = i32(node % lanes)
  for k in 0..lanes {
    @top[k] = if i32(k) == lane { box.top } else { @top[k] }
  }

  for k in 0..lanes {
    @bottom[k] = if i32(k) == lane { box.bottom } else { @bottom[k] }
  }

  for k in 0..lanes {
    @left[k] = if i32(k) == lane { box.left } else { @left[k] }
  }

  for k in 0..lanes {
    @right[k] = if i32(k) == lane { box.right } else { @right[k] }
  }
}

inline fn Block.union(self) -> Bounds {
  claim is_around(result, self)

  var top = nowhere.top, bottom = nowhere.bottom, left = nowhere.left, right = nowhere.right
  for k in 0..lanes { top = min(top, @top[k]) }
  for k in 0..lanes { bottom = max(bottom, @bottom[k]) }
  for k in 0..lanes { left = min(left, @left[k]) }
  for k in 0..lanes { right = max(right, @right[k]) }
  Bounds { top, bottom, left, right }
}

// A bit for each box that shares a sector with this one.
inline fn Block.meeting(self, box: Bounds, sectors: i32) -> u64 {
  claim every k in 0..64 {
    has_bit(result, k) == (k < lanes and touches(@box(k), box, sectors))
  }

  (right_before, left_after) = (box.right - sectors, box.left + sectors)
  masks.bitmask_x16(k => {
    is_beside = ((@left[k] < box.right) & (box.left < @right[k]))
      | (@left[k] < right_before)
      | (left_after < @right[k])
    (@top[k] < box.bottom) & (box.top < @bottom[k]) & is_beside
  })
}

// A level's nodes whose parent is n are in `blocks[starts[level] + n]`. A tree can be part of a
// larger one, whose numbers its nodes keep. So slot 0 is node `first`, and the last is node `last`.
pub type Tree {
  blocks: List<Block>,
  starts: [i32; most_levels],
  top_level: Level,
  first: u32,
  last: u32,
}

pub spec fn Tree.slots(self) -> Int { @last - @first + 1 }

// Whether each node's box is around those of its children.
pub spec fn Tree.is_sound(self) -> Bool {
  opaque

  @is_laid_out() and @is_nested_below(@top_level)
}

pub spec fn Tree.leaf(self, slot: Int) -> Bounds { @node_box(0, slot + @first) }

// Searches are quick if the boxes are in the order that `bounds.arrange` gives.
pub inline fn Tree.of(count: Size, first: Size = 0, box: fn(Size) -> Bounds) -> Tree {
  claim result.is_sound() and result.slots() == max(count, 1)
  claim every slot in 0..count { result.leaf(slot) == box(slot) }

  var tree = Tree.empty(u32(first), u32(first + max(count - 1, 0)))
  spec empty = tree
  for slot in 0..count {
    invariant tree.is_laid_out_as(empty)
    invariant every done in 0..slot { tree.leaf(done) == box(done) }

    tree.put(0, first + slot, box(slot))
  }

  tree.fill_parents()
  tree
}

// The parent of the node that a leaf is under, on some level.
inline fn parent_above(leaf: Size, level: Level) -> Size {
  claim result == above(leaf, level + 1)

  leaf >> (lane_bits * (level + 1))
}

fn Tree.empty(first: u32, last: u32) -> Tree {
  require first <= last
  claim result.is_laid_out() and result.first == first and result.last == last

  var starts = [i32(0); most_levels], blocks = 0, level = 0
  loop {
    invariant 0 <= level <= most_levels and blocks >= 0
    invariant every lower in 0..level {
      0 <= starts[lower] + above(first, lower + 1)
        and starts[lower] + above(last, lower + 1) < blocks
    }

    invariant every upper in 0..level {
      every lower in 0..upper {
        starts[lower] + above(last, lower + 1) < starts[upper] + above(first, upper + 1)
      }
    }

    starts[level] = i32(blocks - parent_above(first, level))
    parents = parent_above(last, level) - parent_above(first, level) + 1
    blocks += parents
    if parents == 1 {
      return Tree {
        blocks: List.filled(blocks, empty_block),
        starts,
        top_level: level,
        first,
        last,
      }
    }

    level += 1
  }
}

simd fn Tree.fill_parents(edit self) {
  proved require @is_laid_out()
  claim @is_laid_out_as(old self) and @is_sound()
  claim every slot in 0..@slots() { @leaf(slot) == (old self).leaf(slot) }

  for level in 0..@top_level {
    // The boxes are filled in from the leaves up.
    invariant @is_laid_out_as(old self) and @is_nested_below(level)
    invariant every slot in 0..@slots() { @leaf(slot) == (old self).leaf(slot) }

    for parent in parent_above(@first, level)..parent_above(@last, level) + 1 {
      invariant @is_laid_out_as(old self) and @is_nested_below(level)
      invariant every done in above(@first, level + 1)..parent { @is_nested_at(level, done) }

      union = @children(level, parent).union()
      @put(level + 1, parent, union)
    }
  }
}

inline fn Tree.put(edit self, level: Level, node: Size, box: Bounds) {
  proved require @is_laid_out() and @is_node(level, node)
  claim @is_changed_from(old self, level, node) and @node_box(level, node) == box

  @block(level, node).set(node, box)
}

inline fn Tree.children(self, level: Level, parent: Size) -> edit Block {
  @blocks[@starts[level] + parent]
}

// The block that has a node's own box.
inline fn Tree.block(self, level: Level, node: Size) -> edit Block {
  @children(level, node >> lane_bits)
}

pub inline fn Tree.box(self, slot: Size) -> Bounds {
  claim result == @leaf(slot)

  @block(0, slot + @first).box(slot + @first)
}

pub inline fn Tree.prefetch(self, slot: Size) {
  block = @block(0, slot + @first)
  block.top.prefetch(0)
  block.bottom.prefetch(0)
  block.left.prefetch(0)
  block.right.prefetch(0)
  block.right.prefetch(lanes - 1)
}

pub simd fn Tree.set(edit self, slot: Size, box: Bounds) {
  require slot + @first <= @last
  proved require @is_sound()
  claim @is_sound() and @slots() == (old self).slots()
  claim every each in 0..@slots() {
    @leaf(each) == if each == slot { box } else { (old self).leaf(each) }
  }

  var node = slot + @first, changed = box
  for level in 0..@top_level + 1 {
    invariant @is_laid_out_as(old self) and node == above(slot + @first, level)
    invariant @is_nested_except(level, node)
      and if level == 0 {
        changed == box
      } else {
        is_around(changed, @block_under(level - 1, node))
      }

    invariant every each in 0..@slots() {
      @leaf(each) == if each == slot and level > 0 { box } else { (old self).leaf(each) }
    }

    proof above_keeps_order(@first, slot + @first, level)
    proof above_keeps_order(slot + @first, @last, level)
    spec before = self
    edit block = @block(level, node)
    if block.box(node) == changed { return }
    block.set_by_rows(node, changed)
    spec stored = changed
    changed = block.union()
    prove @is_changed_from(before, level, node) and @node_box(level, node) == stored
    proof @moves_up(before, level, node)
    node >>= lane_bits
  }
}

// Whether two boxes overlap, when either may be moved on by a turn.
pub spec fn touches(a: Bounds, b: Bounds, sectors: Int) -> Bool {
  a.top < b.bottom
    and b.top < a.bottom
    and ((a.left < b.right and b.left < a.right)
      or a.left + sectors < b.right
      or b.left + sectors < a.right)
}

pub spec fn is_among(found: [u32], slot: Int) -> Bool {
  any each in found { each == slot }
}

// Replaces `found` with the slots whose boxes share a sector with this one.
pub simd fn Tree.find_in_box(self, box: Bounds, platter: Platter, edit found: List<u32>) {
  claim every slot in found { touches(@leaf(slot), box, platter.sectors) }
  claim every slot in 0..@slots() {
    if @is_sound() and touches(@leaf(slot), box, platter.sectors) { is_among(found, slot) }
  }

  @find(box, none, platter, edit found)
}

// Replaces `found` with the slots whose boxes the shape meets, and maybe some others close by.
pub simd fn Tree.find_near(self, shape: Shape, platter: Platter, edit found: List<u32>) {
  claim every slot in 0..@slots() {
    every position: Position {
      if @is_sound()
          and position.sector < platter.sectors
          and @leaf(slot).has(position, platter)
          and is_covered(shape, position, platter) {
        is_among(found, slot)
      }
    }
  }

  box = bounds.around(shape, platter)
  is_box_tight = box.right - box.left < shape.width + 64
  @find(box, if is_box_tight { none } else { shape }, platter, edit found)
}

// Given a shape, it skips the boxes that the shape doesn't meet.
// `found` has each level's nodes in turn, and all but the last are then removed.
inline fn Tree.find(self, box: Bounds, shape: Shape?, platter: Platter, edit found: List<u32>) {
  claim every slot in found { touches(@leaf(slot), box, platter.sectors) }
  claim every slot in 0..@slots() {
    if @is_sought(slot, box, shape, platter) { is_among(found, slot) }
  }

  found.clear()
  found.push(u32(parent_above(@first, @top_level)))
  prove every slot in 0..@slots() {
    if @is_sound() { above(slot + @first, @top_level + 1) == found[0] }
  }

  var done = 0
  for level in reverse 0..@top_level + 1 {
    invariant 0 <= done <= found.size
    invariant level > 0
      or every slot in found[done..] { touches(@leaf(slot), box, platter.sectors) }
    invariant every slot in 0..@slots() {
      if @is_sought(slot, box, shape, platter) { is_among(found[done..], @number(slot, level)) }
    }

    parents = found.size
    first = if level == 0 { Int(@first) } else { 0 }
    spec queued = found
    for index in done..parents {
      invariant every slot in 0..@slots() {
        if @is_sought(slot, box, shape, platter)
            and is_among(queued[done..index], @number(slot, level + 1)) {
          is_among(found[parents..], @number(slot, level))
        }
      }

      parent = Int(found[index])
      block = @children(level, parent)
      spec before = found
      var hits = block.meeting(box, i32(platter.sectors))
      while hits != 0 {
        invariant before.size <= found.size and found[..before.size] == before and hits < 1 << lanes
        invariant level > 0
          or every slot in found[parents..] { touches(@leaf(slot), box, platter.sectors) }
        invariant every k in 0..lanes {
          not has_bit(hits, k) or touches(block.box(k), box, platter.sectors)
        }

        invariant every k in 0..lanes {
          if touches(block.box(k), box, platter.sectors)
              and is_needed(block.box(k), shape, platter) {
            has_bit(hits, k) or is_among(found[parents..], parent * lanes + k - first)
          }
        }

        k = masks.first_set_bit(hits)
        if is_wanted(block.box(k), shape, platter) { found.push(u32(parent * lanes + k - first)) }
        hits = masks.clear_first_set_bit(hits)
      }

      prove every slot in 0..@slots() {
        if @is_sought(slot, box, shape, platter) and @number(slot, level + 1) == parent {
          is_among(found[parents..], @number(slot, level))
        }
      } by {
        @has_path(slot, level)
        spec k = above(slot + @first, level) % lanes
        prove block.box(k).encloses(@leaf(slot))
      }
    }

    done = parents
  }

  found.remove_range(0, done)
}

inline fn is_wanted(box: Bounds, shape: Shape?, platter: Platter) -> Bool {
  claim if is_needed(box, shape, platter) { result }

  box.meets(shape else return true, platter)
}
