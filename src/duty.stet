// A record's duty is the bad sectors that no other record covers. Anything else that it covers can
// be given up.
import ./platter { Platter, Track }
import ./runs { Run }
import ./shape { Shape }

// The columns `from..to` on a track. A shape's column 0 is its first sector on each track, so a
// piece never wraps, and a streak's pieces line up as a patch's do.
pub data Piece { track: i32, from: i32, to: i32 }

// Finds a scan's runs by their tracks. `starts` has the index of the first run on each track that
// has any.
pub type RunIndex { pub readonly platter: Platter, bad: [Run], starts: List<Size> }

// `bad` has to be in order.
pub fn RunIndex.new(bad: [Run], platter: Platter) -> RunIndex {
  var starts = List<Size>()
  for index, run in bad {
    if index == 0 or bad[index - 1].track != run.track { starts.push(index) }
  }

  RunIndex { platter, bad, starts }
}

// Returns the shape's bad sectors that none of the others covers, by track and then by column.
pub fn RunIndex.duty(self, shape: Shape, others: [Shape]) -> List<Piece> {
  var pieces = List<Piece>(), shared = List<(Int, Int)>()
  var waiting = others.sorted_by(other => -other.track), present = List<Shape>()
  for row in @first_row_from(shape.track)..@first_row_from(shape.end()) {
    runs = @bad[@starts[row]..(@starts.get(row + 1) else @bad.size)]
    track: Track = runs[0].track
    while waiting.last() is some(other) and other.track <= track {
      present.push(other)
      waiting.pop()
    }

    present.retain(other => other.end() > track)
    start = shape.start(track, @platter)
    shared.clear()
    for other in present {
      from = @platter.ahead(start, other.start(track, @platter))
      to = from + other.width
      if to > @platter.sectors { shared.push((0, to - @platter.sectors)) }
      if from < shape.width { shared.push((from, to)) }
    }

    shared.sort()
    var done = 0
    for (from, to) in shared {
      @add_pieces(edit pieces, runs, start, done, from)
      done = max(done, to)
    }

    @add_pieces(edit pieces, runs, start, done, shape.width)
  }

  pieces
}

fn RunIndex.first_row_from(self, track: Int) -> Int {
  @starts.partition_point(index => @bad[index].track < track)
}

// Adds what one track's runs have of the columns `from..to`, if column 0 is the sector `start`.
inline fn RunIndex.add_pieces(
  self,
  edit pieces: List<Piece>,
  runs: [Run],
  start: Int,
  from: Int,
  to: Int,
) {
  if from >= to { return }
  for zero in [start, start - @platter.sectors] {
    if zero + to <= 0 { return }
    for run in runs[runs.partition_point(each => each.last < zero + from)..] {
      if run.first >= zero + to { break }
      pieces.push(Piece {
        track: i32(run.track),
        from: i32(max(from, run.first - zero)),
        to: i32(min(to, Int(run.last) + 1 - zero)),
      })
    }
  }
}
