// Describes the bad sectors by shapes, without covering any good ones.
part proofs/recognize

import parallel
import ./hull { Outlines }
import ./overlap
import ./platter { Platter, Position, Span }
import ./runs { Run, is_in_order, is_listed }
import ./shape { Compact, Kind, Shape, is_covered, unit, upright }

const runs_per_part = 4096

// Whether the shapes cover every bad sector, and no good one.
pub spec fn is_exact(found: [Compact], bad: [Run], platter: Platter) -> Bool {
  every position: Position {
    if position.sector < platter.sectors {
      is_found(found, position, platter) == is_listed(bad, position)
    }
  }
}

spec fn is_found(found: [Compact], position: Position, platter: Platter) -> Bool {
  any each in found { is_covered(each.shape(), position, platter) }
}

// No two of the shapes overlap.
pub fn shapes(bad: [Run], platter: Platter) -> List<Compact> {
  require bad.all(run => run.is_on(platter))
  proved require is_in_order(bad)
  claim is_exact(result, bad, platter)

  // No shape crosses an empty track, so the parts between those are traced separately.
  var parts = List<[Run]>(), start = 0
  while start < bad.size {
    invariant 0 <= start <= bad.size and every part in parts { is_scan(part, platter) }
    invariant every position: Position {
      is_listed(bad[..start], position) == any part in parts { is_listed(part, position) }
    }

    var end = min(start + runs_per_part, bad.size)
    while end < bad.size and bad[end].track <= bad[end - 1].track + 1 { end += 1 }
    parts.push(bad[start..end])
    start = end
  }

  found = parallel.map(parts, part => trace_part(part, platter))
  prove every index, part in parts { is_exact(found[index], part, platter) }
  proof joins_up(found, parts, platter)
  found.flatten()
}

fn trace_part(bad: [Run], platter: Platter) -> List<Compact> {
  proved require is_scan(bad, platter)
  claim is_exact(result, bad, platter)

  var tracer = Tracer { platter, arcs: arcs_of(bad, platter) }, found = List<Compact>()
  spec arcs = tracer.arcs
  for first in 0..tracer.arcs.size {
    invariant every position: Position {
      if position.sector < platter.sectors and is_found(found, position, platter) {
        is_on_an_arc(arcs, position, platter)
      }
    }

    invariant every index, arc in arcs {
      every position: Position {
        if (index < first or tracer.arcs[index].is_taken)
            and position.sector < platter.sectors
            and arc.has(position, platter) {
          is_found(found, position, platter)
        }
      }
    }

    if not tracer.arcs[first].is_taken { found.push(tracer.take_flaw(first).compact()) }
  }

  found
}

// `next_track` is the index of the first arc that's on a later track.
data Arc { track: u32, start: u16, width: u32, next_track: Size = 0, is_taken: Bool = false }

inline fn Arc.of(run: Run, next_track: Size) -> Arc {
  Arc { track: run.track, start: run.first, width: u32(run.width()), next_track }
}

inline fn Arc.shape(self) -> Shape { upright(@track, 1, Span { start: @start, width: @width }) }

// The arcs are in order of track, and then of start.
fn arcs_of(bad: [Run], platter: Platter) -> List<Arc> {
  proved require is_scan(bad, platter)
  claim are_linked(result, platter) and every arc in result { not arc.is_taken }
  claim every position: Position {
    if position.sector < platter.sectors {
      is_on_an_arc(result, position, platter) == is_listed(bad, position)
    }
  }

  var arcs = List<Arc>(), first = 0
  while first < bad.size {
    var end = first + 1
    while end < bad.size and bad[end].track == bad[first].track { end += 1 }

    add_track(edit arcs, bad[first..end], platter)
    first = end
  }

  arcs
}

inline fn add_track(edit arcs: List<Arc>, runs: [Run], platter: Platter) {
  proved require runs.size > 0
    and is_scan(runs, platter)
    and every run in runs { run.track == runs[0].track }
  proved require are_linked(arcs, platter) and every arc in arcs { not arc.is_taken }
  claim are_linked(arcs, platter) and every arc in arcs { not arc.is_taken }
  claim every position: Position {
    if position.sector < platter.sectors {
      is_on_an_arc(arcs, position, platter)
        == (is_on_an_arc(old arcs, position, platter) or is_listed(runs, position))
    }
  }

  // A run that reaches the end of the track goes on into one that starts at sector 0.
  wraps = runs[0].first == 0 and runs.size > 1 and runs[runs.size - 1].last == platter.sectors - 1
  kept = runs[Int(wraps)..]
  next_track = arcs.size + kept.size
  for run in kept { arcs.push(Arc.of(run, next_track)) }

  prove every index, run in kept { arcs[old arcs.size + index] == Arc.of(run, next_track) }

  if wraps { arcs[next_track - 1].width += u32(runs[0].width()) }
}

// Follows flaws from track to track. A trail is the arcs below its first that a shape is made of.
type Tracer {
  platter: Platter,
  arcs: List<Arc>,
  outlines: Outlines = Outlines(),
  trail: List<Size> = [],
  best_trail: List<Size> = [],
}
  claim are_linked(@arcs, @platter)

// Returns the tallest shape that starts with this arc and takes fewer bytes than its arcs would.
fn Tracer.take_flaw(edit self, first: Size) -> Shape {
  claim are_same(@arcs, old @arcs)
  claim every position: Position {
    if position.sector < @platter.sectors and is_covered(result, position, @platter) {
      is_on_an_arc(old @arcs, position, @platter)
    }
  }

  claim every index, arc in old @arcs {
    every position: Position {
      if (index == first or (@arcs[index].is_taken and not arc.is_taken))
          and position.sector < @platter.sectors
          and arc.has(position, @platter) {
        is_covered(result, position, @platter)
      }
    }
  }

  arc = @arcs[first].shape()
  proof @arcs[first].is_its_shape(@platter)
  (below, end) = @track_below(first) else return arc

  // Try the arcs on the next track that start closest to this one, going forward and going back.
  ahead = @index_from(below, end, @arcs[first].start)
  seconds = [
    if ahead < end { ahead } else { below },
    if ahead > below { ahead - 1 } else { end - 1 },
  ]
  var best = arc
  @best_trail.clear()
  for second in seconds.first_items(end - below) {
    invariant @arcs == old @arcs and is_made_of(best, arc, @best_trail, @arcs, @platter)

    shape = @follow(arc, second) else continue
    if shape.bytes() < shape.height * Kind.arc.bytes and shape.height > best.height {
      best = shape
      swap(edit @trail, edit @best_trail)
    }
  }

  for index in @best_trail { @arcs[index].is_taken = true }

  best
}

// The range of the arcs on the track after this one's, if it has any.
inline fn Tracer.track_below(self, index: Size) -> (Size, Size)? {
  claim if result is some((first, end)) {
    first < end <= @arcs.size
      and every each in first..end { @arcs[each].track == @arcs[index].track + 1 }
  }

  below = @arcs[index].next_track
  next = try @arcs.get(below)
  if next.track == @arcs[index].track + 1 { (below, next.next_track) } else { none }
}

// The first arc in a range that starts at or after this sector.
inline fn Tracer.index_from(self, first: Size, end: Size, sector: Int) -> Int {
  first + @arcs[first..end].partition_point(arc => arc.start < sector)
}

// Leaves the shape's arcs in `trail`.
inline fn Tracer.follow(edit self, first: Shape, second: Size) -> Shape? {
  proved require first.is_on(@platter) and is_next(first, @arcs, second)
  claim if result is some(shape) { is_made_of(shape, first, @trail, @arcs, @platter) }

  var shape = try @extend(first, second), last = second
  @trail.clear()
  loop {
    @trail.push(last)
    (index, longer) = @next_step(shape, last) else return shape
    (last, shape) = (index, longer)
  }
}

// The slope so far is only an estimate, so the next arc may be a sector to either side of its line.
fn Tracer.next_step(edit self, shape: Shape, last: Size) -> (Size, Shape)? {
  proved require shape.is_on(@platter) and is_last(shape, @arcs, last)
  claim if result is some((index, longer)) { is_extended(longer, shape, @arcs, index, @platter) }

  (below, end) = try @track_below(last)
  for error in [0, -1, 1] {
    start = @platter.on_ring(shape.unwrapped_start(shape.end()) + error)
    index = @index_from(below, end, start)
    if index < end and @arcs[index].start == start {
      if @extend(shape, index) is some(longer) { return (index, longer) }
    }
  }

  none
}

// Returns a shape that covers exactly this one and a free arc on the track after it, if there's
// one.
inline fn Tracer.extend(edit self, shape: Shape, index: Size) -> Shape? {
  proved require shape.is_on(@platter) and is_next(shape, @arcs, index)
  claim if result is some(longer) { is_extended(longer, shape, @arcs, index, @platter) }

  if @arcs[index].is_taken | (@arcs[index].width != shape.width) { return none }
  arc = @arcs[index].shape()
  if shape.start(arc.track, @platter) * unit == arc.origin {
    prove every sector in 0..@platter.sectors {
      (sector - shape.unwrapped_start(arc.track)).floor_mod(@platter.sectors)
        == (sector - arc.origin / unit).floor_mod(@platter.sectors)
    }

    return Shape { ..shape, height: shape.height + 1 }
  }

  streak = try @outlines.streak_around(shape, arc, @platter)
  if streak.width != shape.width { return none }
  proof fills_its_tracks(shape, streak, @platter)
  proof fills_its_tracks(arc, streak, @platter)
  streak
}
