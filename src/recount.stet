// Counts the sectors that a table covers, a track at a time. It checks the quicker counts that
// price the merges, so it must never share code with them.
import parallel
import ./platter { Platter, Position, Track }
import ./shape { Shape, is_covered }

pub spec fn is_in_any(shapes: [Shape], track: Int, sector: Int, platter: Platter) -> Bool {
  0 <= track < platter.tracks
    and 0 <= sector < platter.sectors
    and any shape in shapes { is_covered(shape, Position { track, sector }, platter) }
}

pub spec fn covered_on(shapes: [Shape], track: Int, platter: Platter) -> Int {
  range_list(0, platter.sectors).count(sector => is_in_any(shapes, track, sector, platter))
}

pub spec fn covered_between(shapes: [Shape], top: Int, end: Int, platter: Platter) -> Int {
  range_list(top, end).sum(track => covered_on(shapes, track, platter))
}

const bands = 64

pub fn covered(shapes: [Shape], platter: Platter) -> Int {
  proved require every shape in shapes { shape.is_on(platter) }
  claim result == covered_between(shapes, 0, platter.tracks, platter)

  counts = parallel.filled_by(bands, band => {
    count_tracks(shapes, border(band, platter), border(band + 1, platter), platter)
  })

  var total = 0
  for band, count in counts {
    invariant total == covered_between(shapes, 0, border(band, platter), platter)

    total += count
  }

  total
}

fn border(band: Int, platter: Platter) -> Int { platter.tracks * band / bands }

const most_tracks_at_once = 32

// Halves the tracks `top..end` until they're few, or the same shapes are on all of them.
fn count_tracks(shapes: [Shape], top: Int, end: Int, platter: Platter) -> Int {
  require 0 <= top <= end <= platter.tracks
  proved require every shape in shapes { shape.is_on(platter) }
  claim result == covered_between(shapes, top, end, platter)

  if top == end { return 0 }
  near = shapes.filter(shape => shape.track < end and shape.end() > top)
  prove every track in top..end {
    covered_on(near, track, platter) == covered_on(shapes, track, platter)
  } by {
    same_count(near, track, shapes, track, platter)
  }

  is_steady = near.all(shape => shape.track <= top and shape.end() >= end)
  if not is_steady and end - top > most_tracks_at_once {
    middle = (top + end) / 2
    return count_tracks(near, top, middle, platter) + count_tracks(near, middle, end, platter)
  }

  var stretches = List<Stretch>()
  if is_steady and near.all(shape => shape.slope == 0) {
    prove every track in top..end {
      covered_on(near, track, platter) == covered_on(near, top, platter)
    } by {
      same_count(near, track, near, top, platter)
    }

    return (end - top) * count_track(near, top, platter, edit stretches)
  }

  var total = 0
  for track in top..end {
    invariant total == covered_between(shapes, top, track, platter)

    total += count_track(near, track, platter, edit stretches)
  }

  total
}

proof fn same_count(a: [Shape], a_track: Int, b: [Shape], b_track: Int, platter: Platter) {
  require every sector in 0..platter.sectors {
    is_in_any(a, a_track, sector, platter) == is_in_any(b, b_track, sector, platter)
  }

  claim covered_on(a, a_track, platter) == covered_on(b, b_track, platter)
}

// The sectors `first..end` of a track. It doesn't wrap.
data Stretch { first: Int, end: Int }

spec fn has_sector(stretches: [Stretch], sector: Int) -> Bool {
  any stretch in stretches { stretch.first <= sector < stretch.end }
}

// `stretches` is scratch space.
fn count_track(
  shapes: [Shape],
  track: Track,
  platter: Platter,
  edit stretches: List<Stretch>,
) -> Int {
  require track < platter.tracks
  proved require every shape in shapes { shape.is_on(platter) }
  claim result == covered_on(shapes, track, platter)

  stretches.clear()
  for index, shape in shapes {
    invariant every stretch in stretches { 0 <= stretch.first <= stretch.end <= platter.sectors }
    invariant every sector in 0..platter.sectors {
      has_sector(stretches, sector) == is_in_any(shapes[..index], track, sector, platter)
    }

    add_stretches(edit stretches, shape, track, platter)
  }

  stretches.sort_by(stretch => stretch.first)
  union_size(stretches, platter.sectors)
}

inline fn add_stretches(
  edit stretches: List<Stretch>,
  shape: Shape,
  track: Track,
  platter: Platter,
) {
  proved require shape.is_on(platter)
  proved require every stretch in stretches { 0 <= stretch.first <= stretch.end <= platter.sectors }
  claim every stretch in stretches { 0 <= stretch.first <= stretch.end <= platter.sectors }
  claim every sector in 0..platter.sectors {
    has_sector(stretches, sector)
      == (has_sector(old stretches, sector)
        or is_covered(shape, Position { track, sector }, platter))
  }

  if not (shape.track <= track < shape.end()) { return }
  first = shape.start(track, platter)
  end = first + shape.width
  prove every sector in 0..platter.sectors {
    is_covered(shape, Position { track, sector }, platter)
      == (first <= sector < end or sector < end - platter.sectors)
  }

  stretches.push(Stretch { first, end: min(end, platter.sectors) })
  if end > platter.sectors {
    stretches.push(Stretch { first: 0, end: end - platter.sectors })
  }
}

inline fn union_size(stretches: [Stretch], sectors: Size) -> Int {
  proved require every stretch in stretches { 0 <= stretch.first <= stretch.end <= sectors }
  proved require every later in 0..stretches.size {
    every earlier in 0..later { stretches[earlier].first <= stretches[later].first }
  }

  claim result == range_list(0, sectors).count(sector => has_sector(stretches, sector))

  var total = 0, reached = 0
  for index, stretch in stretches {
    invariant 0 <= reached <= sectors and every done in stretches[..index] { done.end <= reached }
    invariant total == range_list(0, reached).count(sector => has_sector(stretches, sector))

    from = max(reached, stretch.first)
    to = max(from, stretch.end)
    prove range_list(reached, from).count(sector => has_sector(stretches, sector)) == 0
    prove range_list(from, to).count(sector => has_sector(stretches, sector)) == to - from
    total += to - from
    reached = to
  }

  prove range_list(reached, sectors).count(sector => has_sector(stretches, sector)) == 0
  total
}
