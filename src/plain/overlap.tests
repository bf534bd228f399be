// Counts how much of a hull is covered already, by shapes that may overlap one another.
//
// A shape's edges are straight lines, rounded down to whole sectors, and rounding down never swaps
// two of them. So for as long as no lines cross, the same edges bound the covered sectors on every
// track, and each can be summed in one go. The work depends on the crossings, and not on the area.
import ../platter { Platter, Track }
import ../shape { Shape, fraction_bits, unit }

// Returns the number of the hull's sectors that are in any of the shapes, which it may reorder.
// Each has to share a track with the hull.
pub fn count(hull: Shape, edit shapes: [Shape], platter: Platter) -> Int {
  shapes.sort_by_int(shape => shape.track)
  var present = List<Shape>(), edges = List<Edge>()
  var covered = 0, next = 0, top = hull.track
  while top < hull.end() {
    present.retain(shape => shape.end() > top)
    while shapes.get(next) is some(shape) and shape.track <= top {
      present.push(shape)
      next += 1
    }

    var bottom = shapes.get(next)?.track else hull.end()
    for shape in present { bottom = min(bottom, shape.end()) }
    while top < bottom {
      stretch = count_stretch(hull, top, bottom - top, present, edit edges, platter)
      covered += stretch.covered
      top += stretch.rows
    }
  }

  covered
}

// `at` is how far its line is ahead of the hull's left edge, in the units of a slope. `step` is 1
// where a shape begins, and -1 where it ends.
data Edge { at: Int, slope: Int, step: Int }

data Stretch { rows: Int, covered: Int }

// Counts from `top` until two edges cross, or for `most_rows`. `edges` is scratch space.
fn count_stretch(
  hull: Shape,
  top: Track,
  most_rows: Int,
  shapes: [Shape],
  edit edges: List<Edge>,
  platter: Platter,
) -> Stretch {
  ring = platter.sectors * unit
  left = Edge { at: 0, slope: hull.slope, step: 0 }
  right = Edge { ..left, at: hull.width * unit }
  next_left = Edge { ..left, at: ring }

  var rows = most_rows, depth = 0  // how many shapes are over the hull's left edge
  edges.clear()
  for shape in shapes {
    begins = offset(shape, hull, top, platter)
    var ends = begins + shape.width * unit
    if ends > ring {
      ends -= ring
      depth += 1
    }

    for edge in [
      Edge { at: begins, slope: shape.slope, step: 1 },
      Edge { at: ends, slope: shape.slope, step: -1 },
    ] {
      if edge.at < right.at {
        edges.push(edge)
      } else {
        rows = rows_in_order(right, edge, rows_in_order(edge, next_left, rows))
      }
    }
  }

  edges.sort_with((a, b) => a.at < b.at or (a.at == b.at and a.slope < b.slope))
  var previous = left
  for edge in edges {
    rows = rows_in_order(previous, edge, rows)
    previous = edge
  }

  rows = rows_in_order(previous, right, rows)

  // Each covered run adds where it ends, and takes away where it begins.
  fraction = hull.line_at(top).floor_mod(unit)
  var covered = if depth > 0 { -left.sum(fraction, rows) } else { 0 }
  for edge in edges {
    if depth == 0 { covered -= edge.sum(fraction, rows) }
    depth += edge.step
    if depth == 0 { covered += edge.sum(fraction, rows) }
  }

  if depth > 0 { covered += right.sum(fraction, rows) }
  Stretch { rows, covered }
}

// How far one shape's line is ahead of the other's, going forward around the track.
inline fn offset(shape: Shape, hull: Shape, track: Track, platter: Platter) -> Int {
  ahead = shape.line_at(track) - hull.line_at(track)
  platter.on_ring(ahead >> fraction_bits) * unit + ahead.floor_mod(unit)
}

// For how many rows, up to `most`, one edge stays at or behind another.
inline fn rows_in_order(behind: Edge, ahead: Edge, most: Int) -> Int {
  gap = ahead.at - behind.at
  closing = behind.slope - ahead.slope
  if closing * (most - 1) <= gap { most } else { gap / closing + 1 }
}

// Adds up the edge's sectors over some rows, where the hull's line starts `fraction` into sector 0.
fn Edge.sum(self, fraction: Int, rows: Int) -> Int { floor_sum(@at + fraction, @slope, rows) }

// The sum of `(start + row * slope) / unit`, each rounded down, for the rows `0..rows`. That counts
// the lattice points under a line, which Euclid's algorithm does by swapping the axes at each step.
fn floor_sum(start: Int, slope: Int, rows: Int) -> Int {
  var total = (start >> fraction_bits) * rows + (slope >> fraction_bits) * (rows * (rows - 1) / 2)
  var base = start.floor_mod(unit), rise = slope.floor_mod(unit), run = unit, length = rows
  while length > 1 and rise * length + base >= run {
    height = rise * length + base
    (length, base, rise, run) = (height / run, height % run, run, rise)
    total += rise / run * (length * (length - 1) / 2) + base / run * length
    (base, rise) = (base % run, rise % run)
  }

  total
}

// Whether the hull covers all of the shape.
pub fn is_inside(shape: Shape, hull: Shape, platter: Platter) -> Bool {
  if not may_be_inside(shape, hull, platter) { return false }
  if shape.height <= 2 or (shape.slope == 0 and hull.slope == 0) { return true }
  var alone = [shape]
  count(hull, edit alone, platter) == shape.area()
}

// A quick test that's true of every shape that's inside the hull, and of few others.
pub fn may_be_inside(shape: Shape, hull: Shape, platter: Platter) -> Bool {
  hull.track <= shape.track
    and shape.end() <= hull.end()
    and [shape.track, shape.end() - 1].all(track => {
      offset = platter.ahead(hull.start(track, platter), shape.start(track, platter))
      hull.width == platter.sectors or offset + shape.width <= hull.width
    })
}

// Returns a quick upper bound on the sectors that two shapes share.
pub fn most_shared(a: Shape, b: Shape, platter: Platter) -> Int {
  top = max(a.track, b.track)
  rows = min(a.end(), b.end()) - top
  if rows <= 0 { return 0 }

  // Seen from a's left edge, b stays between these lines.
  drift = (b.slope - a.slope) * (rows - 1)
  begins = offset(b, a, if drift < 0 { top + rows - 1 } else { top }, platter)
  ends = begins + drift.abs() + b.width * unit
  ring = platter.sectors * unit
  if begins >= a.width * unit and ends <= ring { return 0 }

  narrower = min(a.width, b.width)
  if drift == 0 { return rows * narrower }

  // Shapes with different slopes only overlap for so long each time that one passes the other.
  passes = (ends - begins + a.width * unit) / ring + 1
  rows_each = (a.width + b.width) * unit / (b.slope - a.slope).abs() + 1
  min(rows, passes * rows_each) * narrower
}
