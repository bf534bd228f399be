// For each of a grid's cells, a short chain of the shapes that pass through it.

pub data Link { shape: u32, next: u32 }

pub const no_more: u32 = 0
pub const too_many = u32.max_value()  // The chain was given up, and only has its newest shape.
const longest_chain = 12

// Each cell's chain starts at the link with the cell's own number. An empty cell names shape 0,
// since testing a shape that isn't there costs less than a branch that's hard to predict.
pub type Chains {
  pub readonly links: List<Link>,
  lengths: List<u8>,
  added: ProofOnly<List<List<Int>>>,  // for each link, the shapes that it has to lead to
}
  claim 0 < @lengths.size <= @links.size == @added.size
  claim every at in 0..@links.size { is_linked(@links, @added, @lengths.size, at) }
  claim every at, link in @links { link.next != too_many or @lengths.get(at) == longest_chain }
  claim every cell, length in @lengths { length > 0 or @added[cell].size == 0 }

pub spec fn Chains.leads_to(self, at: Int, shape: Int) -> Bool {
  0 <= at < @added.size and @added[at].has(shape)
}

// Whether the shape has been added to this cell.
pub spec fn Chains.lists(self, cell: Int, shape: Int) -> Bool {
  cell < @lengths.size and @leads_to(cell, shape)
}

spec fn is_linked(links: [Link], added: [List<Int>], cells: Int, at: Int) -> Bool {
  link = links.get(at) else return false
  if link.next == too_many { return true }
  if link.next != no_more and not (cells <= link.next < added.size) { return false }
  at < added.size and every shape in added[at] {
    shape == link.shape or (link.next != no_more and added[link.next].has(shape))
  }
}

pub fn Chains.new(cells: Size) -> Chains {
  require cells > 0

  Chains {
    links: List.filled(cells, Link { shape: 0, next: no_more }),
    lengths: List.filled(cells, u8(0)),
    added: proof_only(range_list(0, cells).map(_ => List<Int>())),
  }
}

pub fn Chains.add(edit self, shape: u32, cells: [Int]) {
  claim every cell in cells { @lists(cell, shape) }
  claim every cell: Int {
    every other: Int {
      if (old self).lists(cell, other) { @lists(cell, other) }
    }
  }

  for cell in cells { @push(shape, cell) }
}

inline fn Chains.push(edit self, shape: u32, cell: Size) {
  require @links.size < too_many
  claim @lists(cell, shape)
  claim every each: Int {
    every other: Int {
      if (old self).lists(each, other) { @lists(each, other) }
    }
  }

  var next = no_more
  if @lengths[cell] == longest_chain {
    next = too_many
  } else {
    if @lengths[cell] > 0 {
      next = u32(@links.size)
      @links.push(@links[cell])
      @added = proof_only(@added + [@added[cell]])
    }

    @lengths[cell] += 1
  }

  @links[cell] = Link { shape, next }
  @added = proof_only(@added.with_item_at(cell, @added[cell] + [Int(shape)]))
}
