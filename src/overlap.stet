// Counts how much of a hull is covered already, by shapes that may overlap one another.
import ./platter { Platter, Track }
import ./shape { Shape, fraction_bits, unit }

// `is_inside` says whether all of the shape is in the hull. If it's false to begin with, `count`
// works it out.
pub data Part { shape: Shape, slot: Size, is_inside: Bool }

// Sectors `start..end` of a track, counted from the hull's start on that track.
data Piece { start: Int, end: Int }

// A part that the sweep has reached, and how many of its sectors have been found in the hull.
data Active { index: Size, shape: Shape, is_inside: Bool, found: Int = 0 }

// Returns the number of the hull's sectors that are in any of the parts, which it may reorder. Each
// part has to share a track with the hull.
//
// It sweeps down the tracks in bands, in each of which the same parts are present.
pub fn count(hull: Shape, edit parts: [Part], platter: Platter) -> Int {
  parts.sort_by_int(part => part.shape.track)
  var active = List<Active>(), pieces = List<Piece>()
  var covered = 0, next = 0, top = hull.track
  loop {
    while parts.get(next) is some(part) and part.shape.track <= top {
      active.push(Active { index: next, shape: part.shape, is_inside: part.is_inside })
      next += 1
    }

    var bottom = if parts.get(next) is some(part) { part.shape.track } else { hull.end() }
    for each in active { bottom = min(bottom, each.shape.end()) }
    covered += count_band(hull, top, bottom, edit active, edit pieces, platter)

    for each in active {
      if each.found == each.shape.area() { parts[each.index].is_inside = true }
    }

    if bottom == hull.end() { return covered }
    active.retain(each => each.shape.end() > bottom)
    top = bottom
  }
}

fn count_band(
  hull: Shape,
  top: Track,
  bottom: Int,
  edit active: [Active],
  edit pieces: List<Piece>,
  platter: Platter,
) -> Int {
  if active.is_empty() { return 0 }
  if active is [only] and only.is_inside { return only.shape.width * (bottom - top) }
  if hull.slope == 0 and active.all(each => each.shape.slope == 0) {
    return count_rows(hull, top, bottom - top, edit active, edit pieces, platter)
  }

  var covered = 0
  for track in top..bottom {
    covered += count_rows(hull, track, 1, edit active, edit pieces, platter)
  }

  covered
}

// Counts one track, which stands for `rows` that are alike. `pieces` is scratch space.
fn count_rows(
  hull: Shape,
  track: Track,
  rows: Int,
  edit active: [Active],
  edit pieces: List<Piece>,
  platter: Platter,
) -> Int {
  pieces.clear()
  hull_start = hull.start(track, platter)
  for edit each in active {
    start = platter.ahead(hull_start, each.shape.start(track, platter))
    end = start + each.shape.width
    for piece in [
      Piece { start, end: min(end, hull.width) },
      Piece { start: 0, end: min(end - platter.sectors, hull.width) },
    ] {
      if piece.start < piece.end {
        pieces.push(piece)
        each.found += (piece.end - piece.start) * rows
      }
    }
  }

  pieces.sort_by_int(piece => piece.start)
  var covered = 0, reached = 0
  for piece in pieces {
    covered += max(0, piece.end - max(piece.start, reached))
    reached = max(reached, piece.end)
  }

  covered * rows
}

// Returns a quick upper bound on the sectors that two shapes share.
pub fn most_shared(a: Shape, b: Shape, platter: Platter) -> Int {
  top = max(a.track, b.track)
  bottom = min(a.end(), b.end())
  if top >= bottom { return 0 }
  lane = Lane.of(b, a, top, bottom, platter)
  if lane.misses(a, platter) { return 0 }

  // Shapes with different slopes only overlap for so long each time that one passes the other.
  var rows = bottom - top
  if a.slope != b.slope {
    passes = (lane.end - lane.start + a.width) / platter.sectors + 1
    rows = min(rows, passes * ((a.width + b.width + 2) * unit / (a.slope - b.slope).abs() + 1))
  }

  rows * min(a.width, b.width)
}

// A quick test that's true of every shape that's inside the hull, and of few others.
pub fn may_be_inside(shape: Shape, hull: Shape, platter: Platter) -> Bool {
  hull.track <= shape.track
    and shape.end() <= hull.end()
    and [shape.track, shape.end() - 1].all(track => {
      offset = platter.ahead(hull.start(track, platter), shape.start(track, platter))
      hull.width == platter.sectors or offset + shape.width <= hull.width
    })
}

// The sectors that a shape stays within for some tracks, counted from the hull's start on each.
// `start` is on the ring, and `end` counts on past the end of it.
data Lane { start: Int, end: Int }

inline fn Lane.of(shape: Shape, hull: Shape, top: Track, bottom: Int, platter: Platter) -> Lane {
  first = offset(shape, hull, top)
  last = offset(shape, hull, bottom - 1)

  // The two starts are rounded down separately, so they can be a sector further apart than the
  // lines.
  start = min(first, last) >> fraction_bits
  end = (max(first, last) + unit - 1) >> fraction_bits
  on_ring = platter.on_ring(start)
  Lane { start: on_ring, end: on_ring + end - start + shape.width }
}

// How far one shape's line is ahead of the other's, before either is rounded.
fn offset(shape: Shape, hull: Shape, track: Track) -> Int {
  shape.line_at(track) - hull.line_at(track)
}

fn Lane.misses(self, hull: Shape, platter: Platter) -> Bool {
  @start >= hull.width and @end <= platter.sectors
}
