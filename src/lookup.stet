// Answers whether a table covers a sector, usually in time that's logarithmic in the table's size.
import ./bounds { Tree }
import ./packed { Table }
import ./platter { Platter, Position, Span }
import ./shape { Shape, is_covered, upright }

pub type Lookup { pub readonly platter: Platter, pub readonly shapes: List<Shape>, tree: Tree }

pub fn Lookup.new(table: Table) -> Lookup {
  claim result.platter == table.platter and is_permutation(result.shapes, table.shapes)

  var shapes = copy table.shapes
  bounds.arrange(edit shapes)
  tree = Tree.of(shapes.map(shape => bounds.around(shape, table.platter)))
  Lookup { platter: table.platter, shapes, tree }
}

pub fn Lookup.covers(self, position: Position) -> Bool {
  require position.sector < @platter.sectors
  claim if result {
    any shape in @shapes { is_covered(shape, position, @platter) }
  }

  spot = upright(position.track, 1, Span { start: position.sector, width: 1 })
  var is_found = false
  @tree.each_meeting(spot, @platter, slot => {
    if @shapes[slot].covers(position, @platter) { is_found = true }
  })

  is_found
}
