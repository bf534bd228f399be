// Turns a scan into a packed table that fits its limit.
import ./layout { Price }
import ./lookup { Lookup }
import ./loss { good_covered, has_run }
import ./merger { Merge, PartnerCount }
import ./packed { Table }
import ./platter { Platter, Position }
import ./recognize
import ./refit
import ./rounds
import ./runs { Run }
import ./shape { Kind, Shape }

// The bytes in a page of flash. A page of 1 needs no padding.
pub type PageSize = Int where 1 <= it <= 65_536

// A scan's bad sectors, which have to be on the platter, and what their table has to fit.
pub data Request {
  bad: List<Run>,
  platter: Platter,
  limit: Int,
  partners: PartnerCount,
  page: PageSize = 1,
}

pub data Packing {
  recognized: List<Kind>,
  merges: List<Merge>,
  shapes: List<Shape>,
  bytes: List<u8>,
  padding: Size,          // how many of those bytes only fill the last page
  lost: Int,              // the number of good sectors that the table covers
  regained: Int? = none,  // how many more it covered before, if it's been refitted
}

pub data LimitTooSmall { needed: Int }

pub fn pack(request: Request) -> Packing {
  proved require runs.is_in_order(request.bad)
  claim if succeeds {
    result.bytes.size <= request.limit and result.fills_pages(request.page)
  }

  claim if succeeds { packed.decode(result.bytes).shapes == result.shapes }
  claim if succeeds {
    has_every_run(packed.decode(result.bytes), request.bad, request.platter)
  }

  claim if succeeds {
    result.lost == good_covered(packed.decode(result.bytes).shapes, request.bad, request.platter)
  }

  // A table that fits is merged no further.
  claim if succeeds and result.merges.last() is some(last) {
    in_whole_pages(result.bytes.size - result.padding + last.saved, request.page) > request.limit
  }

  // A limit is only refused if it's too small for a table of one record.
  claim if request.limit >= in_whole_pages(23, request.page) { succeeds }

  needed = smallest_table(request.bad).round_up(request.page)
  if request.limit < needed { fail LimitTooSmall { needed } }

  unmerged = recognize.shapes(request.bad, request.platter)
  recognized = unmerged.map(each => each.shape().kind())
  room = request.room_for_records()
  outcome = rounds.merge_to_fit(unmerged, request.platter, room, request.partners)
  Checked { shapes, bytes, padding, lost } =
    check(outcome.shapes.map(each => each.shape()), request)
  used = bytes.size - padding - packed.overhead
  saved = recognized.sum(kind => kind.bytes) - used
  if not adds_up(outcome.merges, Price { lost, saved }) { panic("a merge's price was miscounted") }
  if outcome.merges.last() is some(last) and used + last.saved <= room {
    panic("the table was merged after it fit")
  }

  Packing { recognized, merges: take outcome.merges, shapes, bytes, padding, lost }
}

// `merged` is what `pack` returned for the same request.
pub fn refitted(take merged: Packing, request: Request) -> Packing {
  proved require runs.is_in_order(request.bad)
  claim result.bytes.size <= request.limit and result.fills_pages(request.page)
  claim packed.decode(result.bytes).shapes == result.shapes
  claim has_every_run(packed.decode(result.bytes), request.bad, request.platter)
  claim result.lost
    == good_covered(packed.decode(result.bytes).shapes, request.bad, request.platter)
  claim result.regained is some(regained) and regained == (old merged).lost - result.lost
  claim result.recognized == (old merged).recognized and result.merges == (old merged).merges

  // It's never worse.
  claim result.lost <= (old merged).lost
  claim if result.lost == (old merged).lost { result.bytes.size <= (old merged).bytes.size }

  outcome = refit.improve(merged.shapes, request.bad, request.platter, request.room_for_records())
  Checked { shapes, bytes, padding, lost } = check(outcome.shapes, request)
  regained = merged.lost - lost
  if bytes.size > request.limit { panic("the refitted table is over its limit") }
  if regained != outcome.regained { panic("what a refit gave back was miscounted") }
  if (lost, bytes.size) > (merged.lost, merged.bytes.size) { panic("the refitted table is worse") }

  Packing { ..merged, shapes, bytes, padding, lost, regained }
}

// Padding counts against the limit, so a part of a page at the end of that is no use.
fn Request.room_for_records(self) -> Int { @limit - @limit % @page - packed.overhead }

data Checked { shapes: List<Shape>, bytes: List<u8>, padding: Size, lost: Int }

// Puts the records in order and encodes them, and then checks their cover and counts their loss.
fn check(take shapes: List<Shape>, request: Request) -> Checked {
  proved require runs.is_in_order(request.bad)
  claim result.bytes.size
    == packed.overhead + (old shapes).sum(shape => shape.bytes()) + result.padding
  claim result.bytes.size % request.page == 0 and result.padding < request.page
  claim packed.decode(result.bytes).shapes == result.shapes
  claim result.shapes.sum(shape => shape.bytes()) == (old shapes).sum(shape => shape.bytes())
  claim has_every_run(packed.decode(result.bytes), request.bad, request.platter)
  claim result.lost
    == good_covered(packed.decode(result.bytes).shapes, request.bad, request.platter)

  Request { bad, platter, page, .. } = request
  shapes.sort_by(shape => (shape.track, shape.origin))
  if not shapes.all(shape => shape.is_on(platter)) { panic("a shape is off the platter") }
  unpadded = packed.overhead + shapes.sum(shape => shape.bytes())
  padding = unpadded.round_up(page) - unpadded
  bytes = packed.encode(Table { platter, shapes }, padding)

  // So what's counted of the shapes is true of the bytes, whatever their padding.
  proof packed.reads_back(Table { platter, shapes }, padding)
  if not covers_all(bytes, bad, platter) { panic("the table misses a bad sector") }

  lost = loss.count(shapes, bad, platter)
  Checked { shapes, bytes, padding, lost }
}

// One arc can cover anything on a track, and one patch anything on the platter.
fn smallest_table(bad: [Run]) -> Int {
  first = bad.first() else return packed.overhead
  is_on_one_track = bad.all(run => run.track == first.track)
  packed.overhead + if is_on_one_track { Kind.arc.bytes } else { Kind.patch.bytes }
}

// Whether the prices that the merges were chosen by come to what the table really lost and saved.
fn adds_up(merges: [Merge], total: Price) -> Bool {
  merges.sum(merge => merge.lost) == total.lost
    and merges.sum(merge => Int(merge.saved)) == total.saved
}

// Reads the table back as a drive would, since a flaw that it missed would lose someone's data.
fn covers_all(bytes: [u8], bad: [Run], platter: Platter) -> Bool {
  claim if result { has_every_run(packed.decode(bytes), bad, platter) }
  claim if packed.decode(bytes) returns table { result == has_every_run(table, bad, platter) }

  table = packed.decode(bytes) catch _ { return false }
  lookup = Lookup(table)
  table.platter == platter and bad.all(run => covers_run(lookup, run))
}

fn covers_run(lookup: Lookup, run: Run) -> Bool {
  claim result == has_run(lookup.shapes, run, lookup.platter)

  for sector in Int(run.first)..Int(run.last) + 1 {
    if not lookup.covers(Position { track: run.track, sector }) { return false }
  }

  true
}

spec fn has_every_run(table: Table, bad: [Run], platter: Platter) -> Bool {
  table.platter == platter and every run in bad { has_run(table.shapes, run, platter) }
}

// Whether it's a whole number of pages, with no more padding than that takes, and counts it truly.
spec fn Packing.fills_pages(self, page: PageSize) -> Bool {
  @bytes.size % page == 0
    and @padding < page
    and @bytes.size == packed.overhead + @shapes.sum(shape => shape.bytes()) + @padding
}

spec fn in_whole_pages(size: Int, page: PageSize) -> Int { size.ceil_div(page) * page }
