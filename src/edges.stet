// The convex outline of some sectors, and the narrowest band that holds them. Sectors are
// unwrapped, so they may be outside the ring.
import ./band { Band }
import ./duty { Piece }
import ./fit { Strip }
import ./outline { Corner, Tilt }
import ./shape { Shape, unit }

// The first and the last of a track's sectors.
pub data Row { track: i32, first: Int, last: Int }

pub fn rows_of(duty: [Piece], shape: Shape) -> List<Row> {
  var rows = List<Row>()
  for piece in duty {
    start = shape.unwrapped_start(piece.track)
    if edit rows.last() is some(row) and row.track == piece.track {
      row.last = start + piece.to - 1
    } else {
      rows.push(Row { track: piece.track, first: start + piece.from, last: start + piece.to - 1 })
    }
  }

  rows
}

// The right side's sectors are negated, so that both sides bulge toward lower numbers.
pub type Edges { left: List<Corner> = [], right: List<Corner> = [] }

pub fn Edges.of(rows: [Row]) -> Edges {
  var edges = Edges {}
  for row in rows { edges.add(row) }
  edges
}

// Rows have to be added in order of their tracks.
pub fn Edges.add(edit self, row: Row) {
  add_corner(edit @left, Corner { track: row.track, sector: row.first })
  add_corner(edit @right, Corner { track: row.track, sector: -row.last })
}

inline fn add_corner(edit side: List<Corner>, corner: Corner) {
  while side.size >= 2 and not sticks_out(side[side.size - 2], side[side.size - 1], corner) {
    side.pop()
  }

  side.push(corner)
}

inline fn sticks_out(above: Corner, middle: Corner, below: Corner) -> Bool {
  (middle.sector - above.sector) * (below.track - above.track)
    < (below.sector - above.sector) * (middle.track - above.track)
}

// The smallest arc or patch around it, and the narrowest streak. It mustn't be empty.
pub fn Edges.strips(self) -> [Strip; 2] {
  (top, end) = (Int(@left[0].track), Int(@left[@left.size - 1].track) + 1)
  [Strip.over(@band(0), top, end), Strip.over(@narrowest(), top, end)]
}

pub fn Edges.band(self, slope: Tilt) -> Band {
  Band { slope, left: least_place(@left, slope), right: -least_place(@right, -slope) }
}

fn least_place(side: [Corner], slope: Tilt) -> Int {
  var least = side[0].place(slope)
  for corner in side { least = min(least, corner.place(slope)) }
  least
}

// The search goes this far either way, which is a whole turn on the largest platter.
const steepest = 1 << 32

// As the slope grows, the left line touches later corners and the right line earlier ones. The band
// narrows until they pass each other.
pub fn Edges.narrowest(self) -> Band {
  var on_left = 0, on_right = @right.size - 1, slope = 0
  while @left[on_left].track < @right[on_right].track {
    (down, up) = (@left[on_left..], @right[on_right - 1..])
    left_slope = ((down[1].sector - down[0].sector) * unit).floor_div(down[1].track - down[0].track)
    right_slope = ((up[0].sector - up[1].sector) * unit).floor_div(up[1].track - up[0].track)
    slope = min(left_slope, right_slope)
    if left_slope <= right_slope { on_left += 1 } else { on_right -= 1 }
  }

  // The best slope is a fraction, so try the whole numbers on both sides of it.
  below = slope.clamp(-steepest, steepest)
  (low, high) = (@band(below), @band(below + 1))
  if low.spread() <= high.spread() { low } else { high }
}
