// The ways to improve one record, and the order in which they're taken.
import ./draft { Draft, Id }
import ./duty { Flaws }
import ./fit { Block }
import ./overlap { Counter }
import ./shape { Shape }

// Replaces a record with `parts`, which cover its duty.
pub data Change { parts: List<Shape>, worth: Worth }

// `regained` is in good sectors, and `spent` in bytes, which is negative if some are saved.
pub data Worth { regained: Int, spent: Int }

// A change that only tidies gives nothing back. Those come last, since they leave more duty to the
// records nearby, which may be about to shrink.
pub type Stage = free | tidying

pub fn Worth.stage(self) -> Stage {
  if @regained > 0 or @spent < 0 { :free } else { :tidying }
}

pub fn Worth.beats(self, other: Worth) -> Bool {
  if @stage() != other.stage() { return Int(@stage()) < Int(other.stage()) }
  (@regained, -@spent) > (other.regained, -other.spent)
}

// Returns changes that each lower the table's loss, or else its bytes, or else its records' areas,
// so they can't go on forever. There's always one if the record has slack.
pub fn for_record(id: Id, draft: Draft, flaws: Flaws) -> List<Change> {
  shape = draft.shape(id)
  duty = draft.duty(id, [id], flaws)
  var counter = Counter(), changes = List<Change>()
  parts: List<Shape> = if duty.is_empty() {
    []
  } else {
    [Block.around(duty).in_shape(shape, draft.platter)]
  }

  if parts.sum(part => part.area()) < shape.area() {
    changes.push(Change { parts, worth: worth_of([id], parts, draft, edit counter) })
  }

  changes
}

// What it's worth to replace some records with the shapes, if every bad sector stays covered.
pub fn worth_of(taken_out: [Id], shapes: [Shape], draft: Draft, edit counter: Counter) -> Worth {
  before = taken_out.map(id => draft.shape(id))
  Worth {
    regained: draft.added_by(before, taken_out, edit counter)
      - draft.added_by(shapes, taken_out, edit counter),
    spent: shapes.sum(shape => shape.bytes()) - before.sum(shape => shape.bytes()),
  }
}
