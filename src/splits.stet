// Divides a record's duty in two, so that each part can have a smaller shape. Unlike a cut, a split
// needs no gap, and its parts may have slopes of their own.
import ./band { Band }
import ./duty { Piece }
import ./edges { Edges, Row }
import ./fit { Region, Strip }
import ./outline { Corner }
import ./platter { Platter }
import ./shape { Kind, Shape }

// For each number of bytes that two records can take, the split with the least area so far.
pub type Splits { platter: Platter, by_bytes: List<Split?> }

data Split { parts: [Strip; 2], area: Int }

pub fn Splits.new(platter: Platter) -> Splits {
  Splits { platter, by_bytes: List.filled(2 * Kind.streak.bytes + 1, none) }
}

pub fn Splits.best(self) -> List<List<Shape>> {
  @by_bytes.filter_map(split => split.map(found => found.parts.map(part => part.shape(@platter))))
}

inline fn Splits.offer(edit self, first: Strip, second: Strip) {
  area = first.area(@platter) + second.area(@platter)
  edit best = @by_bytes[first.bytes() + second.bytes()]
  if best is some(split) and split.area <= area { return }
  best = Split { parts: [first, second], area }
}

// Tries a split between each row and the next.
pub fn Splits.try_tracks(edit self, rows: [Row]) {
  (top, end) = (rows[0].track, rows[rows.size - 1].track + 1)
  var upper = List<[Band; 2]>(), growth = Growth(rows[0])
  for row in rows[1..] {
    upper.push([growth.level, growth.slanted])
    growth.add(row)
  }

  // The lower parts grow from the bottom, as if the platter were upside down.
  growth = Growth(flipped(rows[rows.size - 1]))
  for index in reverse 0..rows.size - 1 {
    for below in [growth.level, Band { ..growth.slanted, slope: -growth.slanted.slope }] {
      second = Strip.over(below, rows[index + 1].track, end)
      for above in upper[index] {
        @offer(Strip.over(above, top, rows[index].track + 1), second)
      }
    }

    growth.add(flipped(rows[index]))
  }
}

fn flipped(row: Row) -> Row { Row { ..row, track: -row.track } }

// Tries a split between each piece and the next, which have to be in order of their first columns.
pub fn Splits.try_columns(edit self, pieces: [Piece], shape: Shape) {
  var region = Region.of(pieces[pieces.size - 1]), on_right = List<(Int, Region)>()
  for index in reverse 1..pieces.size {
    region = region.union(Region.of(pieces[index]))
    if pieces[index - 1].from < pieces[index].from { on_right.push((index, region)) }
  }

  var on_left = Region.of(pieces[0]), done = 0
  for _, (index, right) in reverse on_right {
    on_left = on_left.union(Region.around(pieces[done..index]))
    done = index
    @offer(on_left.strip(shape), right.strip(shape))
  }
}

// Two bands around more and more rows. The slanted one is always as few sectors wide as any, but it
// only gets a new slope when the old one would make it wider.
type Growth { edges: Edges, level: Band, slanted: Band }

fn Growth.new(first: Row) -> Growth {
  edges = Edges.of([first])
  Growth { level: edges.band(0), slanted: edges.band(0), edges }
}

inline fn Growth.add(edit self, row: Row) {
  @edges.add(row)
  @level = widened(@level, row)
  wider = widened(@slanted, row)
  @slanted = if wider.width() > @slanted.width() { @edges.narrowest() } else { wider }
}

inline fn widened(band: Band, row: Row) -> Band {
  Band {
    ..band,
    left: min(band.left, Corner { track: row.track, sector: row.first }.place(band.slope)),
    right: max(band.right, Corner { track: row.track, sector: row.last }.place(band.slope)),
  }
}
