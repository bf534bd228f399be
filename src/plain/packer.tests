// This folder has the packer as it was before it was tuned. The tests hold the fast one to its
// answers, down to how each tie is settled, so don't share code between the two.
import ../platter { Platter, Position }
import ../shape { Shape }
import ./merger { Merger }
import ./recognize

// Each merge is its shape, the sectors lost, the bytes saved and the number of shapes replaced.
pub data Outcome { shapes: List<Shape>, merges: List<(Shape, Int, Int, Int)> }

// `room` is the number of bytes for records.
pub fn pack(bad: [Position], platter: Platter, room: Int, partners: Int) -> Outcome {
  var outcome = merge_to_fit(recognize.shapes(bad, platter), platter, room, partners)
  outcome.shapes.sort_by(shape => (shape.track, shape.origin))
  outcome
}

pub fn merge_to_fit(shapes: [Shape], platter: Platter, room: Int, partners: Int) -> Outcome {
  if shapes.sum(shape => shape.bytes()) <= room {
    return Outcome { shapes: copy shapes, merges: [] }
  }

  var merger = Merger(copy shapes, platter, partners), merges = List<(Shape, Int, Int, Int)>()
  while merger.layout.bytes > room {
    merge = merger.merge_cheapest() else panic("there's room for the smallest table")
    merges.push((merge.shape, merge.price.lost, merge.price.saved, merge.replaced))
  }

  Outcome { shapes: merger.layout.shapes(), merges }
}
