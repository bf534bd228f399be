// Describes the bad sectors by shapes, without covering any good ones.
import ./hull { Outlines }
import ./platter { Platter, Position, Span }
import ./shape { Kind, Shape, unit, upright }

// `bad` has to be in order, with no repeats. No two of the shapes overlap.
pub fn shapes(bad: [Position], platter: Platter) -> List<Shape> {
  var arcs = List<Shape>()
  for on_track in bad.chunks_by(position => position.track) {
    add_arcs(edit arcs, on_track, platter)
  }

  var tracer = Tracer { platter, is_taken: List.filled(arcs.size, false), arcs }
  var found = List<Shape>()
  for first in 0..tracer.arcs.size {
    if not tracer.is_taken[first] { found.push(tracer.take_flaw(first)) }
  }

  found
}

// Adds an arc for each unbroken run of one track's bad sectors, in the order of their starts.
fn add_arcs(edit arcs: List<Shape>, bad: [Position], platter: Platter) {
  var runs = List<Span>()
  for position in bad {
    if edit runs.last() is some(run) and run.start + run.width == position.sector {
      run.width += 1
    } else {
      runs.push(Span { start: position.sector, width: 1 })
    }
  }

  // A run that reaches the end of the track goes on into one that starts at sector 0.
  if runs.size > 1 and bad[0].sector == 0 and bad[bad.size - 1].sector == platter.sectors - 1 {
    first = runs.remove(0)
    runs[runs.size - 1].width += first.width
  }

  for run in runs { arcs.push(upright(bad[0].track, 1, run)) }
}

// Follows flaws from track to track. The arcs are in order of track, and then of start.
type Tracer {
  platter: Platter,
  arcs: List<Shape>,
  is_taken: List<Bool>,
  outlines: Outlines = Outlines(),
}

// A shape, and the arcs below its first one that it's made of.
data Trail { shape: Shape, below: List<Size> = [] }

// Returns the tallest shape that starts with this arc and takes fewer bytes than its arcs would.
fn Tracer.take_flaw(edit self, first: Size) -> Shape {
  var best = Trail { shape: @arcs[first] }
  for second in @neighbors_below(@arcs[first]) {
    trail = @follow(@arcs[first], second) else continue
    is_smaller = trail.shape.bytes() < trail.shape.height * Kind.arc.bytes
    if is_smaller and trail.shape.height > best.shape.height { best = trail }
  }

  for index in best.below { @is_taken[index] = true }
  best.shape
}

// The arcs on the next track that start closest to this one, going forward and going back.
fn Tracer.neighbors_below(self, arc: Shape) -> List<Size> {
  first = @index_from(arc.end(), 0)
  count = @index_from(arc.end() + 1, 0) - first
  if count == 0 { return [] }
  forward = @index_from(arc.end(), arc.origin / unit) - first
  if count == 1 {
    [first]
  } else {
    [first + forward % count, first + (forward + count - 1) % count]
  }
}

// The first arc that starts at or after this place.
fn Tracer.index_from(self, track: Int, sector: Int) -> Size {
  @arcs.partition_point(arc => (arc.track, arc.origin) < (track, sector * unit))
}

fn Tracer.follow(edit self, first: Shape, second: Size) -> Trail? {
  var trail = Trail { shape: try @extend(first, second), below: [second] }
  while @next_step(trail.shape) is some((index, longer)) {
    trail.shape = longer
    trail.below.push(index)
  }

  trail
}

// The slope so far is only an estimate, so the next arc may be a sector to either side of its line.
fn Tracer.next_step(edit self, shape: Shape) -> (Size, Shape)? {
  if shape.end() == @platter.tracks { return none }
  for error in [0, -1, 1] {
    start = (shape.unwrapped_start(shape.end()) + error).floor_mod(@platter.sectors)
    index = @index_from(shape.end(), start)
    if @arcs.get(index) is some(arc) and arc.track == shape.end() and arc.origin == start * unit {
      if @extend(shape, index) is some(longer) { return (index, longer) }
    }
  }

  none
}

// Returns a shape that covers exactly this one and a free arc on the track after it, if there's
// one.
fn Tracer.extend(edit self, shape: Shape, index: Size) -> Shape? {
  arc = @arcs[index]
  if @is_taken[index] or arc.width != shape.width { return none }
  if shape.start(arc.track, @platter) * unit == arc.origin {
    return Shape { ..shape, height: shape.height + 1 }
  }

  streak = try @outlines.streak_around(shape, arc, @platter)
  if streak.width == shape.width { streak } else { none }
}
