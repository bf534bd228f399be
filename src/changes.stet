// The ways to improve one record, and the order in which they're taken.
import ./draft { Draft, Id }
import ./duty { Piece, RunIndex }
import ./edges { Edges }
import ./fit { Region }
import ./overlap { Counter }
import ./shape { Shape }
import ./splits { Splits }

// Replaces a record with `parts`, which cover its duty.
pub data Change { parts: List<Shape>, worth: Worth }

// `regained` is in good sectors, and `spent` in bytes, which is negative if some are saved.
pub data Worth { regained: Int, spent: Int }

// A change that only tidies gives nothing back. Those come last, since they leave more duty to the
// records nearby, which may be about to shrink.
pub type Stage = free | paid | tidying

pub fn Worth.stage(self) -> Stage {
  if @spent > 0 { :paid } else if @regained > 0 or @spent < 0 { :free } else { :tidying }
}

pub fn Worth.beats(self, other: Worth) -> Bool {
  if @stage() != other.stage() { return Int(@stage()) < Int(other.stage()) }
  if @stage() is :paid { return @regained * other.spent > other.regained * @spent }
  (@regained, -@spent) > (other.regained, -other.spent)
}

fn Worth.is_as_good_as(self, other: Worth) -> Bool {
  @regained >= other.regained and @spent <= other.spent
}

// Returns a record's changes, best first. If it has slack, one of them spends nothing. If a cut
// would lower the loss, one of them lowers it as much for no more bytes.
pub fn for_record(id: Id, draft: Draft, run_index: RunIndex) -> List<Change> {
  duty = draft.duty(id, run_index)
  var planner = Planner { id, shape: draft.shape(id), draft }
  if duty.is_empty() {
    planner.consider([])
    return planner.changes
  }

  whole = Region.around(duty)
  trimmed = planner.shapes_of([whole])
  planner.consider(trimmed)
  rows = edges.rows_of(duty, planner.shape)
  for strip in Edges.of(rows).strips() { planner.consider([strip.shape(draft.platter)]) }

  var by_column = copy duty, splits = Splits(draft.platter)
  by_column.sort_by_int(piece => piece.from)
  splits.try_tracks(rows)
  splits.try_columns(by_column, planner.shape)
  for parts in splits.best() { planner.consider(parts) }

  by_trimming = worth_of(id, trimmed, draft, edit planner.counter).regained
  for (end, top) in gaps(duty, piece => (piece.track, piece.track + 1)) {
    gap = Region { ..whole, top: end, end: top }
    planner.consider_cut([Region { ..whole, end }, Region { ..whole, top }], gap, by_trimming)
  }

  for (to, from) in gaps(by_column, piece => (piece.from, piece.to)) {
    gap = Region { ..whole, from: to, to: from }
    planner.consider_cut([Region { ..whole, to }, Region { ..whole, from }], gap, by_trimming)

    // It may be narrower the other way around the track.
    planner.consider(planner.shapes_of([Region { ..whole, from, to: to + draft.platter.sectors }]))
  }

  planner.changes.sort_with((a, b) => a.worth.beats(b.worth))
  planner.changes
}

// The longest ranges between those of the pieces, which have to be in order of their starts.
fn gaps(pieces: [Piece], range: fn(Piece) -> (Int, Int)) -> List<(Int, Int)> {
  var found = List<(Int, Int)>(), reached = range(pieces[0]).1
  for piece in pieces {
    (start, end) = range(piece)
    if start > reached { found.push((reached, start)) }
    reached = max(reached, end)
  }

  found
}

// It keeps only the changes that no other is as good as.
type Planner {
  id: Id,
  shape: Shape,
  draft: read Draft,
  changes: List<Change> = [],
  counter: Counter = Counter(),
}

fn Planner.shapes_of(self, regions: [Region]) -> List<Shape> {
  regions.map(region => region.strip(@shape).shape(@draft.platter))
}

fn Planner.consider(edit self, parts: [Shape]) {
  if @is_promising(parts) { @keep(parts, worth_of(@id, parts, @draft, edit @counter)) }
}

// A cut gives back what trimming the record would, and what no other record covers of the gap. A
// long record may have a gap every few tracks, so it would be too slow to count the parts for each.
fn Planner.consider_cut(edit self, regions: [Region], gap: Region, by_trimming: Int) {
  parts = @shapes_of(regions)
  if not @is_promising(parts) { return }
  regained = by_trimming + @draft.added_by(@shapes_of([gap]), @id, edit @counter)
  @keep(parts, Worth { regained, spent: @spent_on(parts) })
}

fn Planner.spent_on(self, parts: [Shape]) -> Int {
  parts.sum(part => part.bytes()) - @shape.bytes()
}

// Every change lowers the records' total area, or else their bytes, so they can't go on forever.
fn Planner.is_promising(self, parts: [Shape]) -> Bool {
  // Parts that are inside the record can't give back more than this.
  hoped = Worth {
    regained: @shape.area() - parts.sum(part => part.area()),
    spent: @spent_on(parts),
  }

  (hoped.regained, -hoped.spent) > (0, 0) and not @has_as_good(hoped)
}

// No change raises the loss, or spends a byte without lowering it.
fn Planner.keep(edit self, parts: [Shape], worth: Worth) {
  if (worth.regained, -worth.spent) < (0, 0) or @has_as_good(worth) { return }
  @changes.retain(change => not worth.is_as_good_as(change.worth))
  @changes.push(Change { parts: copy parts, worth })
}

fn Planner.has_as_good(self, worth: Worth) -> Bool {
  @changes.any(change => change.worth.is_as_good_as(worth))
}

// What it's worth to replace a record with the parts, if every bad sector stays covered.
pub fn worth_of(id: Id, parts: [Shape], draft: Draft, edit counter: Counter) -> Worth {
  shape = draft.shape(id)
  Worth {
    regained: draft.added_by([shape], id, edit counter) - draft.added_by(parts, id, edit counter),
    spent: parts.sum(part => part.bytes()) - shape.bytes(),
  }
}
