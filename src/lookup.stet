// Answers whether a table covers a sector. A grid lists the few shapes that pass through each of
// its cells, and a tree of boxes answers for any cell that has too many.
import ./bounds
import ./packed { Table }
import ./platter { Platter, Position, Span }
import ./shape { Compact, Shape, is_covered, upright }
import ./tree { Tree }

pub type Lookup {
  pub readonly platter: Platter,
  pub readonly shapes: List<Shape>,
  grid: Grid,
  tree: Tree,
  in_slots: List<u32>,  // the index of the shape in each of the tree's slots
}

pub fn Lookup.new(table: Table) -> Lookup {
  claim result.platter == table.platter and result.shapes == table.shapes

  Table { platter, shapes } = table
  grid = Grid.of(shapes, platter)
  in_slots = grid.crowded_shapes(shapes, platter)
  tree = Tree.of(in_slots.size, slot => bounds.around(shapes[in_slots[slot]], platter))
  Lookup { platter, shapes, grid, tree, in_slots }
}

pub inline fn Lookup.covers(self, position: Position) -> Bool {
  require position.track < @platter.tracks, position.sector < @platter.sectors
  claim if result {
    any shape in @shapes { is_covered(shape, position, @platter) }
  }

  if @shapes.is_empty() { return false }
  var link = @grid.links[@grid.cell(position)]
  loop {
    // One branch, which is nearly always taken, whatever the answer.
    is_found = @shapes[link.shape].covers(position, @platter)
    if is_found | (link.next == no_more) { return is_found }
    if link.next == too_many { return @search_tree(position) }
    link = @grid.links[link.next]
  }
}

fn Lookup.search_tree(self, position: Position) -> Bool {
  require position.sector < @platter.sectors
  claim if result {
    any shape in @shapes { is_covered(shape, position, @platter) }
  }

  spot = upright(position.track, 1, Span { start: position.sector, width: 1 })
  var near = List<u32>()
  @tree.find_near(spot, @platter, edit near)
  near.any(slot => @shapes[@in_slots[slot]].covers(position, @platter))
}

// Each cell's chain starts at the link with the cell's own number. An empty cell names shape 0,
// since testing a shape that isn't there costs less than a branch that's hard to predict.
type Grid { track_bits: Shift, sector_bits: Shift, columns: u32, links: List<Link> }
type Shift = Int where 0 <= it <= 22
data Link { shape: u32, next: u32 }

const no_more: u32 = 0
const too_many = u32.max_value()
const longest_chain = 12
const cells_per_shape = 128
const most_cells = 1 << 16  // so that the grid stays in the cache
const column_bits = 5

inline fn Grid.cell(self, position: Position) -> Int {
  (position.track >> @track_bits) * @columns + (position.sector >> @sector_bits)
}

// A grid with no links yet, which is coarser if the shapes would fill its cells many times over.
fn Grid.sized_for(shapes: [Shape], platter: Platter) -> Grid {
  sector_bits = max(0, (platter.sectors - 1).bit_width() - column_bits)
  columns = ((platter.sectors - 1) >> sector_bits) + 1
  layers = shapes.sum(shape => shape.height) / platter.tracks
  cells = min(most_cells, cells_per_shape * shapes.size) / (layers / 64 + 1)
  track_bits = ((platter.tracks - 1) / max(1, cells / columns)).bit_width()
  Grid { track_bits, sector_bits, columns: u32(columns), links: [] }
}

fn Grid.of(shapes: [Shape], platter: Platter) -> Grid {
  var grid = Grid.sized_for(shapes, platter)
  cells = grid.cell(Position { track: platter.tracks - 1, sector: platter.sectors - 1 }) + 1
  var links = List.filled(cells, Link { shape: 0, next: no_more })
  var lengths = List.filled(cells, u8(0))

  // The largest shapes are the likeliest to cover a sector, so they go on the chains last.
  for index in shapes.sorted_indexes((a, b) => a.area() < b.area()) {
    grid.each_cell(shapes[index], platter, cell => {
      var next = no_more
      if lengths[cell] == longest_chain {
        next = too_many
      } else {
        if lengths[cell] > 0 {
          next = u32(links.size)
          links.push(links[cell])
        }

        lengths[cell] += 1
      }

      links[cell] = Link { shape: u32(index), next }
    })
  }

  grid.links = links
  grid
}

// The indexes of the shapes in any cell that has too many, in the order that a Tree needs.
fn Grid.crowded_shapes(self, shapes: [Shape], platter: Platter) -> List<u32> {
  var indexes = Map<Compact, u32>()
  for index, shape in shapes {
    var is_crowded = false
    @each_cell(shape, platter, cell => { is_crowded |= @links[cell].next == too_many })
    if is_crowded { indexes[shape.compact()] = u32(index) }
  }

  var crowded = indexes.keys()
  bounds.arrange(edit crowded)
  crowded.map(shape => indexes.get(shape) else panic("it's one of the keys"))
}

// Visits every cell in which the shape may cover a sector.
fn Grid.each_cell(self, shape: Shape, platter: Platter, visit: fn(Int)) {
  columns = Int(@columns)
  for row in (shape.track >> @track_bits)..=((shape.end() - 1) >> @track_bits) {
    first = max(shape.track, row << @track_bits)
    span = shape.sweep(first, min(shape.end(), (row + 1) << @track_bits) - 1, platter)
    last = span.start + span.width - 1
    left = span.start >> @sector_bits
    right = if last < platter.sectors {
      last >> @sector_bits
    } else {
      columns + min((last - platter.sectors) >> @sector_bits, left - 1)
    }

    for column in left..=right { visit(row * columns + column % columns) }
  }
}
