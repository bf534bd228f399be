// The search of a tree for the slots that are nearest to a shape. It's a part of that module, since
// it reads the blocks directly.
part of tree

pub data Neighbor { slot: Size, distance: Int }

// Replaces `search.found` with up to `count` slots, nearest first to the shape in slot `home`. A
// slot's distance is the growth that it takes to reach its box, or `at_least(slot)` if that's more.
pub inline fn Tree.find_nearest(
  self,
  shape: Shape,
  home: Size,
  count: Size,
  platter: Platter,
  edit search: Search,
  at_least: fn(Size) -> Int,
) {
  require count > 0

  probe = Probe.of(shape, platter)
  leaf = home + @first
  search.found.clear()
  var cutoff = Int.max_value(), limit = no_key - 1

  // The search starts beside the shape, and widens by a level at a time.
  for widest in 0..=@top_level {
    var level = widest, parent = parent_above(leaf, widest)
    search.gaps[level] =
      probe.gaps(@children(level, parent), (leaf >> (lane_bits * widest)) % lanes)
    loop {
      key = search.gaps[level].take_least()
      if key > limit {
        if level == widest { break }
        (level, parent) = (level + 1, parent >> lane_bits)
        continue
      }

      k = Int(key % lanes)
      node = parent * lanes + k
      gaps = search.gaps[level]
      growth = if gaps.widths[k] > 0 {
        Int(gaps.heights[k]) * gaps.widths[k] - shape.area()
      } else {
        @block(level, node).box(node).growth_to_reach(shape, platter)
      }

      if growth > cutoff { continue }
      if level > 0 {
        (level, parent) = (level - 1, node)
        search.gaps[level] = probe.gaps(@children(level, parent), -1)
        continue
      }

      distance = max(growth, at_least(node - @first))
      if distance > cutoff { continue }
      search.add(Neighbor { slot: node - @first, distance })
      if search.found.size >= count {
        cutoff = search.found[count - 1].distance
        limit = F32(cutoff + shape.area()).bits() | (lanes - 1)
        while search.found[search.found.size - 1].distance > cutoff { search.found.pop() }
      }
    }
  }

  search.is_tie_unsure = @settle_ties(edit search.found, count, shape, leaf, platter)
}

// The result of a search for the nearest slots, and its scratch space.
pub type Search {
  pub readonly found: List<Neighbor> = [],
  pub readonly is_tie_unsure: Bool = false,  // whether a larger tree might settle one otherwise
  gaps: [Gaps; most_levels] = [Gaps {}; most_levels],
}

pub fn Search.new() -> Search { Search {} }

inline fn Search.add(edit self, neighbor: Neighbor) {
  var at = @found.size
  @found.push(neighbor)
  while at > 0 and @found[at - 1].distance > neighbor.distance {
    @found[at] = @found[at - 1]
    at -= 1
  }

  @found[at] = neighbor
}

// The size that a shape would have if it grew to reach each of a block's boxes. A width of 0 wasn't
// worked out. A key is at most the bits of that area as a float, and its lane is in its low bits.
data Gaps {
  keys: [u32; lanes] = [0; lanes],
  heights: [i32; lanes] = [0; lanes],
  widths: [i32; lanes] = [0; lanes],
}

const no_key = u32.max_value()

inline fn Gaps.take_least(edit self) -> u32 {
  var least = no_key, keys = @keys
  for k in 0..lanes { least = min(least, keys[k]) }
  for k in 0..lanes {
    keys[k] = if keys[k] == least { no_key } else { keys[k] }
  }

  @keys = keys
  least
}

// A shape in 32 bits. Its line is `fraction` into sector `start` on its middle track, and within
// `range` tracks of that it moves by less than a turn, and too little to overflow.
data Probe {
  top: i32,
  height: i32,
  width: i32,
  start: i32,
  fraction: i32,
  slope: i32,
  range: i32,
  sectors: i32,
}

inline fn Probe.of(shape: Shape, platter: Platter) -> Probe {
  middle = shape.track + shape.height / 2
  furthest = min(platter.sectors - 1, 8192) * unit
  Probe {
    top: i32(shape.track),
    height: i32(shape.height),
    width: i32(shape.width),
    start: i32(shape.start(middle, platter)),
    fraction: i32(shape.line_at(middle).floor_mod(unit)),
    slope: i32(shape.slope),
    range: if shape.slope == 0 { i32.max_value() } else { i32(furthest / shape.slope.abs()) },
    sectors: i32(platter.sectors),
  }
}

// This is `Bounds.growth_to_reach`, for all the boxes but one. Only the lanes that are empty or out
// of range can wrap, and their sums aren't used.
inline fn Probe.gaps(self, block: Block, skipped: Int) -> Gaps {
  var keys = [u32(0); lanes], heights = [i32(0); lanes], widths = [i32(0); lanes]
  (middle, end, skipped_lane) = (@top + @height / 2, @top + @height, i32(skipped))
  for k in 0..lanes {
    first = block.top[k] -% middle
    last = block.bottom[k] -% 1 -% middle
    at_first = (@fraction +% first *% @slope) >> fraction_bits
    at_last = (@fraction +% last *% @slope) >> fraction_bits
    swept = @width +% max(at_first, at_last) -% min(at_first, at_last)

    var ahead = block.left[k] -% @start
    ahead = ahead +% (if ahead < 0 { @sectors } else { 0 }) -% min(at_first, at_last)
    ahead = ahead +% (if ahead < 0 { @sectors } else { 0 })
    ahead = ahead -% (if ahead >= @sectors { @sectors } else { 0 })
    behind = @sectors -% ahead -% (block.right[k] -% block.left[k])
    width = @width +% max(0, min(ahead -% swept, behind) +% 1)

    widths[k] = if max(0 -% first, last) <= @range { width } else { 0 }
    heights[k] = @height +% max(0, max(block.top[k] -% end, @top -% block.bottom[k]) +% 1)
    area = F32(heights[k]) * F32(max(widths[k], @width))
    key = (area.bits() & ~u32(lanes - 1)) | u32(k)
    keys[k] = if (block.bottom[k] == 0) | (i32(k) == skipped_lane) { no_key } else { key }
  }

  Gaps { keys, heights, widths }
}

// Orders the slots that are equally near, and keeps the first `count`. Returns whether that took a
// box that's only partly in this tree.
fn Tree.settle_ties(
  self,
  edit found: List<Neighbor>,
  count: Size,
  shape: Shape,
  home: Size,
  platter: Platter,
) -> Bool {
  var is_unsure = false
  for index in 1..found.size {
    neighbor = found[index]
    var at = min(index, count)
    while at > 0 and found[at - 1].distance == neighbor.distance {
      (a, b) = (neighbor.slot + @first, found[at - 1].slot + @first)
      low_bits = (1 << (a ^ b).bit_width()) - 1
      if (a & ~low_bits) < @first or (a | low_bits) > @last { is_unsure = true }
      if not @comes_first(a, b, shape, home, platter) { break }
      found[at] = found[at - 1]
      at -= 1
    }

    found[at] = neighbor
  }

  found.truncate(count)
  is_unsure
}

// Settles a tie as the untuned packer does, so that both make the same merges. That searches a
// binary tree (src/plain/bounds.tests), and keeps the leaf that it meets first. This tree isn't
// binary, so it works out which that would be: halve the leaves until the two are parted, and the
// one in the nearer half comes first, or else the one in the lower half.
inline fn Tree.comes_first(
  self,
  a: Size,
  b: Size,
  shape: Shape,
  home: Size,
  platter: Platter,
) -> Bool {
  bits = (a ^ b).bit_width() - 1
  lower = min(a, b) >> bits
  to_lower = if home >> bits == lower {
    0
  } else {
    @half(lower, bits).growth_to_reach(shape, platter)
  }

  is_lower_first = to_lower == 0
    or (home >> bits != lower + 1
      and to_lower <= @half(lower + 1, bits).growth_to_reach(shape, platter))
  (a < b) == is_lower_first
}

// The box around the leaves whose numbers are `prefix` and then any `bits` bits.
inline fn Tree.half(self, prefix: Size, bits: Size) -> Bounds {
  first = prefix << (bits % lane_bits)
  block = @block(bits / lane_bits, first)
  var box = block.box(first)
  for node in first + 1..first + (1 << (bits % lane_bits)) { box = box.union(block.box(node)) }
  box
}
