// Describes the bad sectors by shapes, without covering any good ones.
import parallel
import ./hull { Outlines }
import ./platter { Platter, Span }
import ./runs { Run }
import ./shape { Compact, Kind, Shape, unit, upright }

const runs_per_part = 4096

// `bad` has to be as `runs.in_order` leaves it. No two of the shapes overlap.
pub fn shapes(bad: [Run], platter: Platter) -> List<Compact> {
  // No shape crosses an empty track, so the parts between those are traced separately.
  var parts = List<[Run]>(), start = 0
  while start < bad.size {
    var end = min(start + runs_per_part, bad.size)
    while end < bad.size and bad[end].track <= bad[end - 1].track + 1 { end += 1 }
    parts.push(bad[start..end])
    start = end
  }

  parallel.map(parts, part => trace_part(part, platter)).flatten()
}

fn trace_part(bad: [Run], platter: Platter) -> List<Compact> {
  var tracer = Tracer { platter, arcs: arcs_of(bad, platter) }, found = List<Compact>()
  for first in 0..tracer.arcs.size {
    if not tracer.arcs[first].is_taken { found.push(tracer.take_flaw(first).compact()) }
  }

  found
}

// `next_track` is the index of the first arc that's on a later track.
data Arc { track: u32, start: u16, width: u32, next_track: Size = 0, is_taken: Bool = false }

inline fn Arc.shape(self) -> Shape { upright(@track, 1, Span { start: @start, width: @width }) }

// The arcs are in order of track, and then of start.
fn arcs_of(bad: [Run], platter: Platter) -> List<Arc> {
  var arcs = List<Arc>(), first = 0
  while first < bad.size {
    var end = first + 1
    while end < bad.size and bad[end].track == bad[first].track { end += 1 }

    // A run that reaches the end of the track goes on into one that starts at sector 0.
    wraps = bad[first].first == 0 and end - first > 1 and bad[end - 1].last == platter.sectors - 1
    kept = bad[first + Int(wraps)..end]
    next_track = arcs.size + kept.size
    for run in kept {
      arcs.push(Arc { track: run.track, start: run.first, width: u32(run.width()), next_track })
    }

    if wraps { arcs[next_track - 1].width += u32(bad[first].width()) }
    first = end
  }

  arcs
}

// Follows flaws from track to track. A trail is the arcs below its first that a shape is made of.
type Tracer {
  platter: Platter,
  arcs: List<Arc>,
  outlines: Outlines = Outlines(),
  trail: List<Size> = [],
  best_trail: List<Size> = [],
}

// Returns the tallest shape that starts with this arc and takes fewer bytes than its arcs would.
fn Tracer.take_flaw(edit self, first: Size) -> Shape {
  arc = @arcs[first].shape()
  (below, end) = @track_below(first) else return arc

  // Try the arcs on the next track that start closest to this one, going forward and going back.
  ahead = @index_from(below, end, @arcs[first].start)
  seconds = [
    if ahead < end { ahead } else { below },
    if ahead > below { ahead - 1 } else { end - 1 },
  ]
  var best = arc
  @best_trail.clear()
  for second in seconds.first_items(end - below) {
    shape = @follow(arc, second) else continue
    if shape.bytes() < shape.height * Kind.arc.bytes and shape.height > best.height {
      best = shape
      swap(edit @trail, edit @best_trail)
    }
  }

  for index in @best_trail { @arcs[index].is_taken = true }
  best
}

// The range of the arcs on the track after this one's, if it has any.
inline fn Tracer.track_below(self, index: Size) -> (Size, Size)? {
  below = @arcs[index].next_track
  next = try @arcs.get(below)
  if next.track == @arcs[index].track + 1 { (below, next.next_track) } else { none }
}

// The first arc in a range that starts at or after this sector.
inline fn Tracer.index_from(self, first: Size, end: Size, sector: Int) -> Int {
  first + @arcs[first..end].partition_point(arc => arc.start < sector)
}

// Leaves the shape's arcs in `trail`.
inline fn Tracer.follow(edit self, first: Shape, second: Size) -> Shape? {
  var shape = try @extend(first, second), last = second
  @trail.clear()
  loop {
    @trail.push(last)
    (index, longer) = @next_step(shape, last) else return shape
    (last, shape) = (index, longer)
  }
}

// The slope so far is only an estimate, so the next arc may be a sector to either side of its line.
fn Tracer.next_step(edit self, shape: Shape, last: Size) -> (Size, Shape)? {
  (below, end) = try @track_below(last)
  for error in [0, -1, 1] {
    start = @platter.on_ring(shape.unwrapped_start(shape.end()) + error)
    index = @index_from(below, end, start)
    if index < end and @arcs[index].start == start {
      if @extend(shape, index) is some(longer) { return (index, longer) }
    }
  }

  none
}

// Returns a shape that covers exactly this one and a free arc on the track after it, if there's
// one.
inline fn Tracer.extend(edit self, shape: Shape, index: Size) -> Shape? {
  if @arcs[index].is_taken | (@arcs[index].width != shape.width) { return none }
  arc = @arcs[index].shape()
  if shape.start(arc.track, @platter) * unit == arc.origin {
    return Shape { ..shape, height: shape.height + 1 }
  }

  streak = try @outlines.streak_around(shape, arc, @platter)
  if streak.width == shape.width { streak } else { none }
}
