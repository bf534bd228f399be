// What a Lookup knows of its grid and its tree.
part of lookup

spec fn has(shape: Shape, position: Position, platter: Platter) -> Bool {
  position.sector < platter.sectors and is_covered(shape, position, platter)
}

spec fn Scale.fits(self, platter: Platter) -> Bool {
  @columns == ((platter.sectors - 1) >> @sector_bits) + 1
}

// Whether the shape is on the chain of every cell in which it covers a sector.
spec fn is_listed(
  chains: Chains,
  scale: Scale,
  index: Int,
  shape: Shape,
  platter: Platter,
) -> Bool {
  every position: Position {
    if has(shape, position, platter) { chains.lists(scale.cell(position), index) }
  }
}

spec fn Grid.lists_all(self, shapes: [Shape], platter: Platter) -> Bool {
  every index, shape in shapes { is_listed(@chains, @scale, index, shape, platter) }
}

spec fn Grid.is_crowded(self, shape: Shape, platter: Platter) -> Bool {
  any position: Position {
    has(shape, position, platter) and @chains.links.get(@scale.cell(position))?.next == too_many
  }
}

// Whether the indexes name every shape that covers a sector of a crowded cell, or else its twin.
spec fn Grid.has_crowded(self, indexes: [u32], shapes: [Shape], platter: Platter) -> Bool {
  every shape in shapes {
    if @is_crowded(shape, platter) {
      any index in indexes { shapes.get(index) == shape }
    }
  }
}
