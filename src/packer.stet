// Turns a scan into a packed table that fits its limit.
import ./lookup { Lookup }
import ./merger { Merge, PartnerCount }
import ./packed { Table }
import ./platter { Platter, Position }
import ./recognize
import ./rounds
import ./shape { Kind, Shape, is_covered }

pub data Packing {
  recognized: List<Shape>,
  merges: List<Merge>,
  shapes: List<Shape>,
  bytes: List<u8>,
}

// The number of good sectors that the table covers.
pub fn Packing.lost(self) -> Int { @merges.sum(merge => merge.lost) }

pub data LimitTooSmall { needed: Int }

// `bad` has to be on the platter and in order, with no repeats.
pub fn pack(bad: [Position], platter: Platter, limit: Int, partners: PartnerCount) -> Packing {
  claim if succeeds { result.bytes.size <= limit }
  claim if succeeds { has_every_flaw(packed.decode(result.bytes), bad, platter) }

  // A limit is only refused if it's too small for a table of one record.
  claim if limit >= 23 { succeeds }

  needed = smallest_table(bad)
  if limit < needed { fail LimitTooSmall { needed } }

  recognized = recognize.shapes(bad, platter)
  outcome = rounds.merge_to_fit(recognized, platter, limit - packed.overhead, partners)
  var shapes = take outcome.shapes
  shapes.sort_by(shape => (shape.track, shape.origin))
  bytes = packed.encode(Table { platter, shapes })
  if bytes.size > limit { panic("the merged table is over its limit") }
  if not covers_all(bytes, bad, platter) { panic("the merged table misses a bad sector") }
  Packing { recognized, merges: take outcome.merges, shapes, bytes }
}

// One arc can cover anything on a track, and one patch anything on the platter.
fn smallest_table(bad: [Position]) -> Int {
  first = bad.first() else return packed.overhead
  is_on_one_track = bad.all(position => position.track == first.track)
  packed.overhead + if is_on_one_track { Kind.arc.bytes } else { Kind.patch.bytes }
}

// Reads the table back as a drive would, since a flaw that it missed would lose someone's data.
fn covers_all(bytes: [u8], bad: [Position], platter: Platter) -> Bool {
  claim if result { has_every_flaw(packed.decode(bytes), bad, platter) }

  table = packed.decode(bytes) catch _ { return false }
  lookup = Lookup(table)
  table.platter == platter and bad.all(position => lookup.covers(position))
}

spec fn has_every_flaw(table: Table, bad: [Position], platter: Platter) -> Bool {
  table.platter == platter and every position in bad {
    any shape in table.shapes { is_covered(shape, position, platter) }
  }
}
