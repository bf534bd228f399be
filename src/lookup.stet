// Answers whether a table covers a sector. A grid lists the few shapes that pass through each of
// its cells, and a tree of boxes answers for any cell that has too many.
part proofs/lookup

import ./bounds { Bounds }
import ./chains { Chains, no_more, too_many }
import ./packed { Table }
import ./platter { Platter, Position, Span, is_in }
import ./shape { Compact, Shape, is_covered }
import ./tree { Tree }

pub type Lookup {
  pub readonly platter: Platter,
  pub readonly shapes: List<Shape>,
  grid: Grid,
  tree: Tree,
  in_slots: List<u32>,  // the index of the shape in each of the tree's slots
}
  claim @grid.lists_all(@shapes, @platter)
  claim @grid.has_crowded(@in_slots, @shapes, @platter)
  claim @tree.is_sound() and @tree.slots() >= @in_slots.size
  claim every slot, index in @in_slots {
    index < @shapes.size and @tree.leaf(slot).is_box_of(@shapes[index], @platter)
  }

pub fn Lookup.new(table: Table) -> Lookup {
  proved require table.is_possible()
  claim result.platter == table.platter and result.shapes == table.shapes

  Table { platter, shapes } = table
  grid = Grid.of(shapes, platter)
  in_slots = grid.crowded_shapes(shapes, platter)
  tree = Tree.of(in_slots.size, slot => bounds.around(shapes[in_slots[slot]], platter))
  Lookup { platter, shapes, grid, tree, in_slots }
}

pub inline fn Lookup.covers(self, position: Position) -> Bool {
  require position.track < @platter.tracks, position.sector < @platter.sectors
  claim result == any shape in @shapes { is_covered(shape, position, @platter) }

  if @shapes.is_empty() { return false }
  cell = @grid.scale.cell(position)
  links = @grid.chains.links[..]
  var link = links[cell]
  spec var at = cell
  loop {
    invariant 0 <= at < links.size and link == links[at] and (at == cell or link.next != too_many)
    invariant every index, shape in @shapes {
      if is_covered(shape, position, @platter) { @grid.chains.leads_to(at, index) }
    }

    // One branch, which is nearly always taken, whatever the answer.
    is_found = @shapes[link.shape].covers(position, @platter)
    if is_found | (link.next == no_more) { return is_found }
    if link.next == too_many { return @search_tree(position) }
    spec at = link.next
    link = links[link.next]
  }
}

fn Lookup.search_tree(self, position: Position) -> Bool {
  require position.sector < @platter.sectors
  claim result == any index in @in_slots { is_covered(@shapes[index], position, @platter) }

  (track, sector) = (i32(position.track), i32(position.sector))
  spot = Bounds { top: track, bottom: track + 1, left: sector, right: sector + 1 }
  var near = List<u32>()
  @tree.find_in_box(spot, @platter, edit near)
  near.any(slot => @shapes[@in_slots[slot]].covers(position, @platter))
}

type Grid { scale: Scale, chains: Chains }

// A cell has `1 << track_bits` tracks and `1 << sector_bits` sectors.
data Scale { track_bits: Shift, sector_bits: Shift, columns: u32 }
type Shift = Int where 0 <= it <= 22

const cells_per_shape = 128
const most_cells = 1 << 16  // so that the grid stays in the cache
const column_bits = 5

inline fn Scale.cell(self, position: Position) -> Int {
  (position.track >> @track_bits) * @columns + (position.sector >> @sector_bits)
}

// It's coarser if the shapes would fill the cells many times over.
fn Scale.of(shapes: [Shape], platter: Platter) -> Scale {
  claim result.fits(platter)

  sector_bits = max(0, (platter.sectors - 1).bit_width() - column_bits)
  columns = ((platter.sectors - 1) >> sector_bits) + 1
  layers = shapes.sum(shape => shape.height) / platter.tracks
  cells = min(most_cells, cells_per_shape * shapes.size) / (layers / 64 + 1)
  track_bits = ((platter.tracks - 1) / max(1, cells / columns)).bit_width()
  Scale { track_bits, sector_bits, columns: u32(columns) }
}

fn Grid.of(shapes: [Shape], platter: Platter) -> Grid {
  proved require every shape in shapes { shape.is_on(platter) }
  claim result.scale.fits(platter) and result.lists_all(shapes, platter)

  scale = Scale.of(shapes, platter)
  last = scale.cell(Position { track: platter.tracks - 1, sector: platter.sectors - 1 })
  var chains = Chains(last + 1), cells = List<Int>()

  // The largest shapes are the likeliest to cover a sector, so they go on the chains last.
  order = shapes.sorted_indexes((a, b) => a.area() < b.area())
  for rank, index in order {
    invariant every done in order[..rank] { is_listed(chains, scale, done, shapes[done], platter) }

    scale.find_cells(shapes[index], platter, edit cells)
    chains.add(u32(index), cells)
  }

  Grid { scale, chains }
}

// The indexes of the shapes in any cell that has too many, in the order that a Tree needs.
fn Grid.crowded_shapes(self, shapes: [Shape], platter: Platter) -> List<u32> {
  proved require @scale.fits(platter) and every shape in shapes { shape.is_on(platter) }
  claim every index in result { index < shapes.size }
  claim @has_crowded(result, shapes, platter)

  var indexes = Map<Compact, u32>(), cells = List<Int>()
  for index, shape in shapes {
    invariant every key, value in indexes { value < shapes.size and shapes[value] == key.shape() }
    invariant every done in shapes[..index] {
      not @is_crowded(done, platter) or indexes.has(done.compact())
    }

    @scale.find_cells(shape, platter, edit cells)
    if cells.any(cell => @chains.links[cell].next == too_many) {
      indexes[shape.compact()] = u32(index)
    }
  }

  var crowded = indexes.keys()
  bounds.arrange(edit crowded)
  prove every shape in shapes {
    not @is_crowded(shape, platter) or crowded.has(shape.compact())
  }

  crowded.map(shape => indexes.get(shape) else panic("it's one of the keys"))
}

// Replaces `cells` with all those in which the shape may cover a sector.
fn Scale.find_cells(self, shape: Shape, platter: Platter, edit cells: List<Int>) {
  proved require @fits(platter) and shape.is_on(platter)
  claim every position: Position {
    if has(shape, position, platter) { cells.has(@cell(position)) }
  }

  cells.clear()
  for row in (shape.track >> @track_bits)..((shape.end() - 1) >> @track_bits) + 1 {
    invariant every position: Position {
      if has(shape, position, platter) and position.track >> @track_bits < row {
        cells.has(@cell(position))
      }
    }

    first = max(shape.track, row << @track_bits)
    last = min(shape.end(), (row + 1) << @track_bits) - 1
    @add_cells(row, shape.sweep(first, last, platter), platter, edit cells)
  }
}

// Adds the cells of a row that have any of the span's sectors.
inline fn Scale.add_cells(self, row: Int, span: Span, platter: Platter, edit cells: List<Int>) {
  proved require @fits(platter) and span.start < platter.sectors
  claim every cell in old cells { cells.has(cell) }
  claim every sector in 0..platter.sectors {
    if is_in(platter, span, sector) { cells.has(row * @columns + (sector >> @sector_bits)) }
  }

  columns = Int(@columns)
  last = span.start + span.width - 1
  left = span.start >> @sector_bits
  right = if last < platter.sectors {
    last >> @sector_bits
  } else {
    columns + min((last - platter.sectors) >> @sector_bits, left - 1)
  }

  for column in left..right + 1 {
    invariant every each in 0..columns {
      if left <= each < column or left <= each + columns < column {
        cells.has(row * columns + each)
      }
    }

    cells.push(row * columns + column % columns)
  }

  prove every sector in 0..platter.sectors {
    if is_in(platter, span, sector) {
      0 <= sector >> @sector_bits < columns
        and (left <= sector >> @sector_bits <= right
          or left <= (sector >> @sector_bits) + columns <= right)
    }
  }
}
