// A table while it's being refitted, and what a change to its records would give back.
import ./bounds
import ./duty { Piece, RunIndex }
import ./layout { Layout }
import ./overlap { Counter, most_shared }
import ./platter { Platter }
import ./shape { Shape }
import ./tree { Tree }

// Records are numbered as they're added, and a number is never used again.
pub type Id = Size

// A record takes its place in the tree from the one that it replaces, so a slot may have several.
pub type Draft {
  pub readonly platter: Platter,
  pub readonly bytes: Int,  // of the records
  records: List<Record>,
  tree: Tree,
  in_slots: List<List<Id>>,
}
  claim @tree.is_sound()

data Record { shape: Shape, slot: Size }

// Each record's id is its slot in the layout, all of which have to be in use.
pub fn Draft.new(layout: Layout) -> Draft {
  Draft {
    platter: layout.platter,
    bytes: layout.bytes,
    records: List.filled_by(layout.count, slot => Record { shape: layout.shape(slot), slot }),
    tree: layout.tree,
    in_slots: List.filled_by(layout.count, slot => [slot]),
  }
}

pub fn Draft.ids(self) -> List<Id> { @in_slots.flatten() }
pub fn Draft.shape(self, id: Id) -> Shape { @records[id].shape }
pub fn Draft.shapes(self) -> List<Shape> { @ids().map(id => @shape(id)) }

// Finds the records that share a sector with the shape, and maybe a few that come close.
pub fn Draft.near(self, shape: Shape) -> List<Id> {
  var slots = List<u32>(), found = List<Id>()
  @tree.find_near(shape, @platter, edit slots)
  for slot in slots {
    for id in @in_slots[slot] {
      if most_shared(shape, @shape(id), @platter) > 0 { found.push(id) }
    }
  }

  found
}

fn Draft.shapes_near(self, shape: Shape, left_out: Id) -> List<Shape> {
  @near(shape).filter(id => id != left_out).map(id => @shape(id))
}

// The bad sectors that would be uncovered if the record were taken out.
pub fn Draft.duty(self, id: Id, run_index: RunIndex) -> List<Piece> {
  run_index.duty(@shape(id), @shapes_near(@shape(id), id))
}

// How many sectors the shapes would add to the table, if this record were taken out first.
pub fn Draft.added_by(self, shapes: [Shape], taken_out: Id, edit counter: Counter) -> Int {
  var added = 0
  for index, shape in shapes {
    others = @shapes_near(shape, taken_out) + shapes[..index]
    added += shape.area() - counter.count(shape, others, @platter)
  }

  added
}

// Returns the ids of the new records.
pub fn Draft.replace(edit self, id: Id, shapes: [Shape]) -> List<Id> {
  slot = @records[id].slot
  @in_slots[slot].retain(each => each != id)
  @bytes -= @shape(id).bytes()

  var ids = List<Id>()
  for shape in shapes {
    ids.push(@records.size)
    @records.push(Record { shape, slot })
    @bytes += shape.bytes()
    @tree.set(slot, @tree.box(slot).union(bounds.around(shape, @platter)))
  }

  @in_slots[slot].extend(ids)
  ids
}
