// Why a search of the tree misses no slot.
part of tree

// The node that a leaf is under, on some level.
spec fn above(leaf: Int, level: Int) -> Int {
  claim leaf < 0 or result >= 0

  if level <= 0 { leaf } else { above(leaf, level - 1) / lanes }
}

proof fn above_keeps_order(a: Int, b: Int, level: Int) {
  require 0 <= a <= b
  claim above(a, level) <= above(b, level)
}

spec fn Tree.is_node(self, level: Int, node: Int) -> Bool {
  0 <= level <= @top_level and above(@first, level) <= node <= above(@last, level)
}

spec fn Tree.is_parent(self, level: Int, parent: Int) -> Bool {
  0 <= level <= @top_level and above(@first, level + 1) <= parent <= above(@last, level + 1)
}

// Each level has blocks of its own, and the top level has just one.
spec fn Tree.is_laid_out(self) -> Bool {
  @first <= @last
    and above(@first, @top_level + 1) == above(@last, @top_level + 1)
    and (every level in 0..@top_level + 1 {
      0 <= @starts[level] + above(@first, level + 1)
        and @starts[level] + above(@last, level + 1) < @blocks.size
    })
    and every upper in 0..@top_level + 1 {
      every lower in 0..upper {
        @starts[lower] + above(@last, lower + 1) < @starts[upper] + above(@first, upper + 1)
      }
    }
}

spec fn Tree.is_laid_out_as(self, other: Tree) -> Bool {
  @is_laid_out()
    and @blocks.size == other.blocks.size
    and @starts == other.starts
    and @top_level == other.top_level
    and @first == other.first
    and @last == other.last
}

spec fn Tree.block_under(self, level: Int, parent: Int) -> Block {
  @blocks.get((@starts.get(level) else 0) + parent) else empty_block
}

spec fn Tree.node_box(self, level: Int, node: Int) -> Bounds {
  @block_under(level, node / lanes).box(node.floor_mod(lanes))
}

// Whether they differ in no box but this node's.
spec fn Tree.is_changed_from(self, before: Tree, level: Int, node: Int) -> Bool {
  @is_laid_out_as(before)
    and (every k in 0..lanes {
      k == node % lanes
        or @block_under(level, node / lanes).box(k)
          == before.block_under(level, node / lanes).box(k)
    })
    and every other in 0..@top_level + 1 {
      every parent in above(@first, other + 1)..above(@last, other + 1) + 1 {
        (other == level and parent == node / lanes)
          or @block_under(other, parent) == before.block_under(other, parent)
      }
    }
}

spec fn is_around(box: Bounds, block: Block) -> Bool {
  every k in 0..lanes { box.encloses(block.box(k)) }
}

spec fn Tree.is_nested_at(self, level: Int, parent: Int) -> Bool {
  is_around(@node_box(level + 1, parent), @block_under(level, parent))
}

spec fn Tree.is_nested_below(self, end: Int) -> Bool {
  every level in 0..end {
    every parent in above(@first, level + 1)..above(@last, level + 1) + 1 {
      @is_nested_at(level, parent)
    }
  }
}

// Whether every node but this one is around its children.
spec fn Tree.is_nested_except(self, stale_level: Int, stale: Int) -> Bool {
  every level in 0..@top_level {
    every parent in above(@first, level + 1)..above(@last, level + 1) + 1 {
      (level + 1 == stale_level and parent == stale) or @is_nested_at(level, parent)
    }
  }
}

// Once a stale node is mended, only its parent can be stale.
proof fn Tree.moves_up(self, before: Tree, level: Int, node: Int) {
  require @is_changed_from(before, level, node),
    @is_node(level, node),
    before.is_nested_except(level, node)
  require level == 0 or is_around(@node_box(level, node), before.block_under(level - 1, node))
  claim @is_nested_except(level + 1, node / lanes)

  prove every other in 0..@top_level {
    every parent in above(@first, other + 1)..above(@last, other + 1) + 1 {
      (other == level and parent == node / lanes) or @is_nested_at(other, parent)
    }
  }
}

// Every node above a slot is in the tree, and is around that slot's box.
proof fn Tree.has_path(self, slot: Int, level: Int) {
  require @is_sound(), 0 <= slot < @slots(), 0 <= level <= @top_level
  claim @is_parent(level, above(slot + @first, level + 1))
  claim @node_box(level, above(slot + @first, level)).encloses(@leaf(slot))
  decreases level

  if level > 0 { @has_path(slot, level - 1) }
}

// What a search calls the node that a slot is under.
spec fn Tree.number(self, slot: Int, level: Int) -> Int {
  if level == 0 { slot } else { above(slot + @first, level) }
}

spec fn is_needed(box: Bounds, shape: Shape?, platter: Platter) -> Bool {
  sought = shape else return true
  any position: Position {
    position.sector < platter.sectors
      and box.has(position, platter)
      and is_covered(sought, position, platter)
  }
}

// Whether a search has to find this slot.
spec fn Tree.is_sought(self, slot: Int, box: Bounds, shape: Shape?, platter: Platter) -> Bool {
  @is_sound()
    and touches(@leaf(slot), box, platter.sectors)
    and is_needed(@leaf(slot), shape, platter)
}
