// Counts how much of a hull is covered already, by shapes that may overlap one another.
part proofs/overlap

import parallel
import ./passes { Frame, Pass, Tally }
import ./platter { Platter, Position, Track }
import ./shape { Shape, fraction_bits, is_covered, shared, shared_on, unit }
import ./steep

// It only holds scratch space.
pub type Counter { passes: List<Pass> = [], tally: Tally = Tally() }

pub fn Counter.new() -> Counter { Counter {} }

// A tall hull is counted in sections, on all cores. Each has about this many passes, or steep
// tracks.
const turns_per_section = 48
const steep_tracks_per_section = 768

// A shape is steep if it comes around to the hull in fewer tracks than this, and more than once.
const steep_tracks = 128

// How many sectors a shape may move around the track, as seen from the hull.
inline fn drift_of(shape: Shape, hull: Shape) -> Int {
  ((shape.slope - hull.slope).abs() * min(shape.height, hull.height)) >> fraction_bits
}

// Returns the number of the hull's sectors that are in any of the shapes.
pub fn Counter.count(edit self, hull: Shape, shapes: [Shape], platter: Platter) -> Int {
  if shapes.sum(shape => drift_of(shape, hull)) < platter.sectors {
    return @count_passes(hull, hull.track, hull.end(), shapes, platter)
  }

  var steep_spans = List<(Int, Int)>(), drift = 0
  for shape in shapes {
    is_quick = (shape.slope - hull.slope).abs() * steep_tracks > platter.sectors * unit
    if is_quick and drift_of(shape, hull) > platter.sectors {
      steep_spans.push((min(shape.track, hull.end()), min(shape.end(), hull.end())))
    } else {
      drift += drift_of(shape, hull)
    }
  }

  steep_spans.sort()
  gentle_tracks =
    hull.height.ceil_div(drift / (max(turns_per_section, shapes.size / 4) * platter.sectors) + 1)
  var sections = List<Section>(), done = hull.track
  for (top, end) in steep_spans {
    if end <= max(top, done) { continue }
    Section { top: done, end: top }.cut(gentle_tracks, edit sections)
    steep_part = Section { top: max(top, done), end, is_steep: true }
    steep_part.cut(steep_tracks_per_section, edit sections)
    done = end
  }

  Section { top: done, end: hull.end() }.cut(gentle_tracks, edit sections)
  if sections.size == 1 { return @count_section(hull, sections[0], shapes, platter) }
  counts = parallel.map(sections, section => {
    var counter = Counter()
    counter.count_section(hull, section, shapes, platter)
  })

  counts.sum()
}

// The tracks `top..end`, and whether a steep shape is on them.
data Section { top: Int, end: Int, is_steep: Bool = false }

fn Section.cut(self, tracks: Int, edit sections: List<Section>) {
  var top = @top
  while top < @end {
    sections.push(Section { ..self, top, end: min(top + tracks, @end) })
    top += tracks
  }
}

fn Counter.count_section(
  edit self,
  hull: Shape,
  section: Section,
  shapes: [Shape],
  platter: Platter,
) -> Int {
  if section.is_steep {
    return steep.count(hull, section.top, section.end, shapes, platter)
  }

  @count_passes(hull, section.top, section.end, shapes, platter)
}

fn Counter.count_passes(
  edit self,
  hull: Shape,
  top: Track,
  end: Int,
  shapes: [Shape],
  platter: Platter,
) -> Int {
  frame = frame_of(hull, top, end - top)
  @passes.clear()
  for shape in shapes {
    add_passes(edit @passes, shape, hull, top, frame.rows, platter)
  }

  @tally.covered(frame, edit @passes)
}

inline fn frame_of(hull: Shape, top: Track, rows: Int) -> Frame {
  Frame {
    rows,
    width: hull.width,
    fraction: hull.line_at(top).floor_mod(unit),
    rise: hull.slope.floor_mod(unit),
  }
}

// Adds a pass for each time that the shape comes around to the hull, on `rows` tracks from `top`.
inline fn add_passes(
  edit passes: List<Pass>,
  shape: Shape,
  hull: Shape,
  top: Track,
  rows: Int,
  platter: Platter,
) {
  first = max(shape.track - top, 0)
  end = min(shape.end() - top, rows)
  if first >= end { return }

  slope = shape.slope - hull.slope
  leftmost = if slope < 0 { end - 1 } else { first }
  reach = slope.abs() * (end - 1 - first) + shape.width * unit
  ring = platter.sectors * unit
  var begins = offset(shape, hull, top + leftmost, platter)
  begins -= ring * Int(begins >= hull.width * unit)
  while begins + reach > 0 {
    pass = Pass { first, end, at: begins - slope * leftmost, slope, width: shape.width * unit }
    may_stray = reach > 64 * unit
    trimmed = if may_stray { pass.over(hull.width) } else { pass }
    if trimmed.first < trimmed.end { passes.push(trimmed) }
    begins -= ring
  }
}

// How far one shape's line is ahead of the other's, going forward around the track.
inline fn offset(shape: Shape, hull: Shape, track: Track, platter: Platter) -> Int {
  claim result == gap(hull, shape, track).floor_mod(platter.sectors * unit)

  ahead = shape.line_at(track) - hull.line_at(track)
  platter.on_ring(ahead >> fraction_bits) * unit + ahead.floor_mod(unit)
}

// Whether the hull covers all of the shape.
pub inline fn Counter.is_inside(edit self, shape: Shape, hull: Shape, platter: Platter) -> Bool {
  if not may_be_inside(shape, hull, platter) { return false }
  if shape.height <= 2 or (shape.slope == 0 and hull.slope == 0) { return true }
  @has_middle(hull, shape, platter)
}

// The same, once it's known that the hull covers the shape's first and last tracks.
fn Counter.has_middle(edit self, hull: Shape, shape: Shape, platter: Platter) -> Bool {
  if hull.width == platter.sectors { return true }
  frame = frame_of(hull, shape.track, shape.height)
  ahead = platter.on_ring(shape.unwrapped_start(shape.track) - hull.unwrapped_start(shape.track))
  pass = Pass {
    first: 0,
    end: shape.height,
    at: ahead * unit + shape.origin % unit - frame.fraction,
    slope: shape.slope - hull.slope,
    width: shape.width * unit,
  }

  // A shape that's steep enough could jump the gap between the hull's two sides.
  longest_step = (pass.slope.abs() >> fraction_bits) + 2
  if longest_step < platter.sectors - hull.width + shape.width { return pass.stays_in(frame) }
  @count(hull, [shape], platter) == shape.area()
}

// A quick test that's true of every shape that's inside the hull, and of few others.
pub inline fn may_be_inside(shape: Shape, hull: Shape, platter: Platter) -> Bool {
  claim if shape.is_on(platter) and hull.is_on(platter) and shape.is_within(hull, platter) {
    result
  }

  prove if shape.is_on(platter) and hull.is_on(platter) and shape.is_within(hull, platter) {
    is_inside_on(shape, hull, shape.track, platter)
      and is_inside_on(shape, hull, shape.end() - 1, platter)
  } by {
    row_is_inside(shape, hull, shape.track, platter)
  }

  if (shape.track < hull.track) | (shape.end() > hull.end()) { return false }
  last = shape.end() - 1
  at_first = platter.on_ring(shape.unwrapped_start(shape.track) - hull.unwrapped_start(shape.track))
  at_last = platter.on_ring(shape.unwrapped_start(last) - hull.unwrapped_start(last))
  hull.width == platter.sectors or max(at_first, at_last) + shape.width <= hull.width
}

// Returns a quick upper bound on the sectors that two shapes share.
pub inline fn most_shared(a: Shape, b: Shape, platter: Platter) -> Int {
  claim result >= shared(a, b, platter)

  top = max(a.track, b.track)
  rows = min(a.end(), b.end()) - top
  proof shared_by_rows(a, b, platter)
  if rows <= 0 { return 0 }

  // Seen from a's left edge, b stays between these lines.
  drift = (b.slope - a.slope) * (rows - 1)
  begins = offset(b, a, if drift < 0 { top + rows - 1 } else { top }, platter)
  ends = begins + drift.abs() + b.width * unit
  ring = platter.sectors * unit
  if begins >= a.width * unit and ends <= ring {
    proof never_close(a, b, top, rows, begins, platter)
    return 0
  }

  narrower = min(a.width, b.width)
  if drift == 0 { return rows * narrower }

  // Shapes with different slopes only overlap for so long each time that one passes the other.
  swept = ends - begins + a.width * unit
  passes = if swept < ring { 1 } else { swept / ring + 1 }
  rows_each = (a.width + b.width) * unit / (b.slope - a.slope).abs() + 1
  proof seldom_close(a, b, top, rows, platter)
  min(rows, passes * rows_each) * narrower
}
