// The ways to improve one record, and the order in which they're taken.
import ./draft { Draft, Id }
import ./duty { Piece, RunIndex }
import ./edges { Edges, Row }
import ./fit { Region }
import ./overlap { Counter }
import ./shape { Shape }
import ./splits { Splits }

// Replaces a record with `parts`, which cover its duty.
pub data Change { parts: List<Shape>, worth: Worth }

// `regained` is in good sectors, and `spent` in bytes, which is negative if some are saved.
pub data Worth { regained: Int, spent: Int }

// A change that only tidies gives nothing back. Those come last, since they leave more duty to the
// records nearby, which may be about to shrink.
pub type Stage = free | paid | tidying

pub fn Worth.stage(self) -> Stage {
  if @spent > 0 { :paid } else if @regained > 0 or @spent < 0 { :free } else { :tidying }
}

pub fn Worth.beats(self, other: Worth) -> Bool {
  if @stage() != other.stage() { return Int(@stage()) < Int(other.stage()) }
  if @stage() is :paid { return @regained * other.spent > other.regained * @spent }
  (@regained, -@spent) > (other.regained, -other.spent)
}

fn Worth.is_as_good_as(self, other: Worth) -> Bool {
  @regained >= other.regained and @spent <= other.spent
}

// Returns a record's changes, best first. If it has slack, one of them spends nothing. If a cut
// would lower the loss, one of them lowers it as much for no more bytes.
pub fn for_record(id: Id, draft: Draft, run_index: RunIndex) -> List<Change> {
  duty = draft.duty(id, run_index)
  var planner = Planner(id, draft)
  if duty.is_empty() {
    planner.consider([])
    return planner.changes
  }

  rows = edges.rows_of(duty, planner.shape)
  var by_column = copy duty
  by_column.sort_by_int(piece => piece.from)

  // Of two changes that are worth the same, the one that's tried first is kept.
  trim = planner.try_trim(duty)
  planner.try_slopes(rows)
  planner.try_splits(rows, by_column)
  planner.try_track_cuts(trim, duty)
  planner.try_column_cuts(trim, by_column)

  planner.changes.sort_with((a, b) => a.worth.beats(b.worth))
  planner.changes
}

// What it's worth to replace a record with the parts, if every bad sector stays covered.
pub fn worth_of(id: Id, parts: [Shape], draft: Draft) -> Worth {
  var planner = Planner(id, draft)
  added = planner.added_by(parts)
  planner.worth(parts, added)
}

// Looks for the changes to one record. What shapes *add* is the number of their sectors that no
// other record covers.
type Planner {
  id: Id,
  shape: Shape,
  draft: read Draft,
  added_now: Int,  // by the record as it is
  counter: Counter,
  changes: List<Change> = [],  // only those that no other is as good as
}

fn Planner.new(id: Id, draft: Draft) -> Planner {
  var counter = Counter()
  shape = draft.shape(id)
  added_now = draft.added_by([shape], id, edit counter)
  Planner { id, shape, draft, added_now, counter }
}

// The smallest region of a record that has all of its duty, and what that adds.
data Trim { region: Region, added: Int }

fn Planner.try_trim(edit self, duty: [Piece]) -> Trim {
  region = Region.around(duty)
  parts = @shapes_of([region])
  @consider(parts)
  Trim { region, added: @added_by(parts) }
}

fn Planner.try_slopes(edit self, rows: [Row]) {
  for strip in Edges.of(rows).strips() { @consider([strip.shape(@draft.platter)]) }
}

fn Planner.try_splits(edit self, rows: [Row], by_column: [Piece]) {
  var splits = Splits(@draft.platter)
  splits.try_tracks(rows)
  splits.try_columns(by_column, @shape)
  for parts in splits.best() { @consider(parts) }
}

fn Planner.try_track_cuts(edit self, trim: Trim, duty: [Piece]) {
  whole = trim.region
  for (end, top) in gaps(duty, piece => (piece.track, piece.track + 1)) {
    gap = Region { ..whole, top: end, end: top }
    @consider_cut(trim, gap, [Region { ..whole, end }, Region { ..whole, top }])
  }
}

fn Planner.try_column_cuts(edit self, trim: Trim, by_column: [Piece]) {
  whole = trim.region
  for (to, from) in gaps(by_column, piece => (piece.from, piece.to)) {
    gap = Region { ..whole, from: to, to: from }
    @consider_cut(trim, gap, [Region { ..whole, to }, Region { ..whole, from }])

    // It may be narrower the other way around the track.
    @consider(@shapes_of([Region { ..whole, from, to: to + @draft.platter.sectors }]))
  }
}

// The longest ranges between those of the pieces, which have to be in order of their starts.
fn gaps(pieces: [Piece], range: fn(Piece) -> (Int, Int)) -> List<(Int, Int)> {
  var found = List<(Int, Int)>(), reached = range(pieces[0]).1
  for piece in pieces {
    (start, end) = range(piece)
    if start > reached { found.push((reached, start)) }
    reached = max(reached, end)
  }

  found
}

fn Planner.shapes_of(self, regions: [Region]) -> List<Shape> {
  regions.map(region => region.strip(@shape).shape(@draft.platter))
}

fn Planner.added_by(edit self, shapes: [Shape]) -> Int {
  @draft.added_by(shapes, @id, edit @counter)
}

// Every change is priced here, from the sectors that its parts add.
fn Planner.worth(self, parts: [Shape], added: Int) -> Worth {
  Worth { regained: @added_now - added, spent: @spent_on(parts) }
}

fn Planner.spent_on(self, parts: [Shape]) -> Int {
  parts.sum(part => part.bytes()) - @shape.bytes()
}

fn Planner.consider(edit self, parts: [Shape]) {
  if @is_promising(parts) { @keep(parts, @added_by(parts)) }
}

// A cut's sides add what the trim does, less its gap. A long record may have a gap every few
// tracks, so it would be too slow to count the sides themselves for each.
fn Planner.consider_cut(edit self, trim: Trim, gap: Region, sides: [Region]) {
  parts = @shapes_of(sides)
  if @is_promising(parts) { @keep(parts, trim.added - @added_by(@shapes_of([gap]))) }
}

// Every change lowers the records' total area, or else their bytes, so they can't go on forever.
fn Planner.is_promising(self, parts: [Shape]) -> Bool {
  // Parts that are inside the record can't give back more than this.
  hoped = Worth {
    regained: @shape.area() - parts.sum(part => part.area()),
    spent: @spent_on(parts),
  }

  (hoped.regained, -hoped.spent) > (0, 0) and not @has_as_good(hoped)
}

// No change raises the loss, or spends a byte without lowering it.
fn Planner.keep(edit self, parts: [Shape], added: Int) {
  worth = @worth(parts, added)
  if (worth.regained, -worth.spent) < (0, 0) or @has_as_good(worth) { return }
  @changes.retain(change => not worth.is_as_good_as(change.worth))
  @changes.push(Change { parts: copy parts, worth })
}

fn Planner.has_as_good(self, worth: Worth) -> Bool {
  @changes.any(change => change.worth.is_as_good_as(worth))
}
