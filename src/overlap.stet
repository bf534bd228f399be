// Counts how much of a hull is covered already, by shapes that may overlap one another.
import ./platter { Platter, Track }
import ./shape { Shape, fraction_bits, unit }

// `is_inside` says whether all of the shape is in the hull. If it's false to begin with, `count`
// works it out.
pub data Part { shape: Shape, slot: Size, is_inside: Bool }

// Sectors `start..end`, counted from the hull's start on each track. `start` is on the ring, and
// `end` may count on past the end of it.
data Lane { start: Int, end: Int }

// A part that the sweep has reached, and how many of its sectors have been found in the hull.
data Active { index: Size, shape: Shape, is_inside: Bool, found: Int = 0 }

// Returns the number of the hull's sectors that are in any of the parts, which it may reorder. Each
// part has to share a track with the hull.
//
// It sweeps down the tracks in bands, in each of which the same parts are present.
pub fn count(hull: Shape, edit parts: [Part], platter: Platter) -> Int {
  parts.sort_by_int(part => part.shape.track)
  var active = List<Active>(), lanes = List<Lane>()
  var covered = 0, next = 0, top = hull.track
  loop {
    while parts.get(next) is some(part) and part.shape.track <= top {
      active.push(Active { index: next, shape: part.shape, is_inside: part.is_inside })
      next += 1
    }

    var bottom = if parts.get(next) is some(part) { part.shape.track } else { hull.end() }
    for each in active { bottom = min(bottom, each.shape.end()) }
    covered += count_band(hull, top, bottom, edit active, edit lanes, platter)

    for each in active {
      if each.found == each.shape.area() { parts[each.index].is_inside = true }
    }

    if bottom == hull.end() { return covered }
    active.retain(each => each.shape.end() > bottom)
    top = bottom
  }
}

// In a band this short, it's quicker to count each track than to look for a shortcut.
const short_band = 4

// Slanted shapes are mostly well clear of one another and of the hull's edges, so this halves the
// band until it finds such stretches, and only counts track by track where they come close.
fn count_band(
  hull: Shape,
  top: Track,
  bottom: Int,
  edit active: [Active],
  edit lanes: List<Lane>,
  platter: Platter,
) -> Int {
  rows = bottom - top
  if hull.slope == 0 and active.all(each => each.shape.slope == 0) {
    return count_rows(hull, top, rows, edit active, edit lanes, platter)
  }

  var covered = 0
  if rows <= short_band {
    for track in top..bottom {
      covered += count_rows(hull, track, 1, edit active, edit lanes, platter)
    }

    return covered
  }

  // Move the parts that may be in the hull to the front.
  var near = 0, are_all_inside = true
  lanes.clear()
  for index in 0..active.size {
    lane = Lane.of(active[index].shape, hull, top, bottom, platter)
    if lane.misses(hull, platter) { continue }
    if not active[index].is_inside and not lane.is_inside(hull, platter) { are_all_inside = false }
    lanes.push(lane)
    active.swap(index, near)
    near += 1
  }

  if are_all_inside and are_apart(edit lanes, platter) {
    for edit each in active[..near] {
      each.found += each.shape.width * rows
      covered += each.shape.width * rows
    }

    return covered
  }

  middle = top + rows / 2
  count_band(hull, top, middle, edit active[..near], edit lanes, platter)
    + count_band(hull, middle, bottom, edit active[..near], edit lanes, platter)
}

// Whether no two of the lanes can hold the same sector. It may reorder them.
fn are_apart(edit lanes: [Lane], platter: Platter) -> Bool {
  if lanes.size < 2 { return true }
  lanes.sort_by_int(lane => lane.start)
  for index in 1..lanes.size {
    if lanes[index - 1].end > lanes[index].start { return false }
  }

  lanes[lanes.size - 1].end <= lanes[0].start + platter.sectors
}

// Counts one track, which stands for `rows` that are alike. `lanes` is scratch space.
fn count_rows(
  hull: Shape,
  track: Track,
  rows: Int,
  edit active: [Active],
  edit lanes: List<Lane>,
  platter: Platter,
) -> Int {
  lanes.clear()
  hull_start = hull.start(track, platter)
  for edit each in active {
    start = platter.ahead(hull_start, each.shape.start(track, platter))
    end = start + each.shape.width
    for lane in [
      Lane { start, end: min(end, hull.width) },
      Lane { start: 0, end: min(end - platter.sectors, hull.width) },
    ] {
      if lane.start < lane.end {
        lanes.push(lane)
        each.found += (lane.end - lane.start) * rows
      }
    }
  }

  lanes.sort_by_int(lane => lane.start)
  var covered = 0, reached = 0
  for lane in lanes {
    covered += max(0, lane.end - max(lane.start, reached))
    reached = max(reached, lane.end)
  }

  covered * rows
}

// Returns a quick upper bound on the sectors that two shapes share.
pub fn most_shared(a: Shape, b: Shape, platter: Platter) -> Int {
  top = max(a.track, b.track)
  bottom = min(a.end(), b.end())
  if top >= bottom { return 0 }
  lane = Lane.of(b, a, top, bottom, platter)
  if lane.misses(a, platter) { return 0 }

  // Shapes with different slopes only overlap for so long each time that one passes the other.
  var rows = bottom - top
  if a.slope != b.slope {
    passes = (lane.end - lane.start + a.width) / platter.sectors + 1
    rows = min(rows, passes * ((a.width + b.width + 2) * unit / (a.slope - b.slope).abs() + 1))
  }

  rows * min(a.width, b.width)
}

// A quick test that's true of every shape that's inside the hull, and of few others.
pub fn may_be_inside(shape: Shape, hull: Shape, platter: Platter) -> Bool {
  hull.track <= shape.track
    and shape.end() <= hull.end()
    and [shape.track, shape.end() - 1].all(track => {
      offset = platter.ahead(hull.start(track, platter), shape.start(track, platter))
      hull.width == platter.sectors or offset + shape.width <= hull.width
    })
}

// The sectors that a shape stays within for some tracks.
inline fn Lane.of(shape: Shape, hull: Shape, top: Track, bottom: Int, platter: Platter) -> Lane {
  first = offset(shape, hull, top)
  last = offset(shape, hull, bottom - 1)

  // The two starts are rounded down separately, so they can be a sector further apart than the
  // lines.
  start = min(first, last) >> fraction_bits
  end = (max(first, last) + unit - 1) >> fraction_bits
  on_ring = platter.on_ring(start)
  Lane { start: on_ring, end: on_ring + end - start + shape.width }
}

// How far one shape's line is ahead of the other's, before either is rounded.
fn offset(shape: Shape, hull: Shape, track: Track) -> Int {
  shape.line_at(track) - hull.line_at(track)
}

fn Lane.misses(self, hull: Shape, platter: Platter) -> Bool {
  @start >= hull.width and @end <= platter.sectors
}

fn Lane.is_inside(self, hull: Shape, platter: Platter) -> Bool {
  @end <= hull.width or hull.width == platter.sectors
}
