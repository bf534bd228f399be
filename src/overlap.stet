// Counts how much of a hull is covered already, by shapes that may overlap one another.
import ./platter { Platter, Track }
import ./shape { Shape }

// `is_inside` says whether all of the shape is in the hull. If it's false to begin with, `count`
// works it out.
pub data Part { shape: Shape, slot: Size, is_inside: Bool }

// Sectors `start..end` of a track, counted from the hull's start on that track.
data Piece { start: Int, end: Int }

// A part that the sweep has reached, and how many of its sectors have been found in the hull.
data Active { index: Size, shape: Shape, is_inside: Bool, found: Int = 0 }

// Returns the number of the hull's sectors that are in any of the parts, which it may reorder. Each
// part has to share a track with the hull.
//
// It sweeps down the tracks in bands, in each of which the same parts are present.
pub fn count(hull: Shape, edit parts: [Part], platter: Platter) -> Int {
  parts.sort_by_int(part => part.shape.track)
  var active = List<Active>(), pieces = List<Piece>()
  var covered = 0, next = 0, top = hull.track
  loop {
    while parts.get(next) is some(part) and part.shape.track <= top {
      active.push(Active { index: next, shape: part.shape, is_inside: part.is_inside })
      next += 1
    }

    var bottom = if parts.get(next) is some(part) { part.shape.track } else { hull.end() }
    for each in active { bottom = min(bottom, each.shape.end()) }
    covered += count_band(hull, top, bottom, edit active, edit pieces, platter)

    for each in active {
      if each.found == each.shape.area() { parts[each.index].is_inside = true }
    }

    if bottom == hull.end() { return covered }
    active.retain(each => each.shape.end() > bottom)
    top = bottom
  }
}

fn count_band(
  hull: Shape,
  top: Track,
  bottom: Int,
  edit active: [Active],
  edit pieces: List<Piece>,
  platter: Platter,
) -> Int {
  if active.is_empty() { return 0 }
  if active is [only] and only.is_inside { return only.shape.width * (bottom - top) }
  if hull.slope == 0 and active.all(each => each.shape.slope == 0) {
    return count_rows(hull, top, bottom - top, edit active, edit pieces, platter)
  }

  var covered = 0
  for track in top..bottom {
    covered += count_rows(hull, track, 1, edit active, edit pieces, platter)
  }

  covered
}

// Counts one track, which stands for `rows` that are alike. `pieces` is scratch space.
fn count_rows(
  hull: Shape,
  track: Track,
  rows: Int,
  edit active: [Active],
  edit pieces: List<Piece>,
  platter: Platter,
) -> Int {
  pieces.clear()
  hull_start = hull.start(track, platter)
  for edit each in active {
    start = platter.ahead(hull_start, each.shape.start(track, platter))
    end = start + each.shape.width
    for piece in [
      Piece { start, end: min(end, hull.width) },
      Piece { start: 0, end: min(end - platter.sectors, hull.width) },
    ] {
      if piece.start < piece.end {
        pieces.push(piece)
        each.found += (piece.end - piece.start) * rows
      }
    }
  }

  pieces.sort_by_int(piece => piece.start)
  var covered = 0, reached = 0
  for piece in pieces {
    covered += max(0, piece.end - max(piece.start, reached))
    reached = max(reached, piece.end)
  }

  covered * rows
}
