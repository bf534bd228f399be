// Describes the bad sectors by shapes, without covering any good ones.
import ./platter { Platter, Position, Span }
import ./shape { Shape, upright }

// `bad` has to be in order, with no repeats. No two of the shapes overlap.
pub fn shapes(bad: [Position], platter: Platter) -> List<Shape> {
  var arcs = List<Shape>()
  for on_track in bad.chunks_by(position => position.track) {
    add_arcs(edit arcs, on_track, platter)
  }

  arcs
}

// Adds an arc for each unbroken run of one track's bad sectors, in the order of their starts.
fn add_arcs(edit arcs: List<Shape>, bad: [Position], platter: Platter) {
  var runs = List<Span>()
  for position in bad {
    if edit runs.last() is some(run) and run.start + run.width == position.sector {
      run.width += 1
    } else {
      runs.push(Span { start: position.sector, width: 1 })
    }
  }

  // A run that reaches the end of the track goes on into one that starts at sector 0.
  if runs.size > 1 and bad[0].sector == 0 and bad[bad.size - 1].sector == platter.sectors - 1 {
    first = runs.remove(0)
    runs[runs.size - 1].width += first.width
  }

  for run in runs { arcs.push(upright(bad[0].track, 1, run)) }
}
