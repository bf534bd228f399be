// A scan's bad sectors, as runs along their tracks.
import parallel
import ./platter { Position, max_sectors, max_tracks }

// The sectors `first..=last` of a track. It doesn't wrap.
pub data Run { track: u32 where it < max_tracks, first: u16, last: u16 }

pub fn Run.width(self) -> Int { Int(@last) - @first + 1 }

// Adds a sector, to the last run if it comes next.
pub inline fn add(edit runs: List<Run>, position: Position) {
  if edit runs.last() is some(run)
      and (run.track == position.track) & (Int(run.last) + 1 == position.sector) {
    run.last = u16(position.sector)
  } else {
    runs.push(Run {
      track: u32(position.track),
      first: u16(position.sector),
      last: u16(position.sector),
    })
  }
}

// Sorts by track and then by sector, and joins the runs that overlap or touch.
pub fn in_order(take runs: List<Run>) -> List<Run> {
  if not runs.is_sorted_by(run => place(run)) { parallel.sort_by_int(edit runs, run => place(run)) }

  var kept = 0
  for index in 0..runs.size {
    run = runs[index]
    if kept > 0
        and (runs[kept - 1].track == run.track) & (run.first <= Int(runs[kept - 1].last) + 1) {
      runs[kept - 1].last = max(runs[kept - 1].last, run.last)
    } else {
      runs[kept] = run
      kept += 1
    }
  }

  runs.truncate(kept)
  runs.shrink_to_fit()
  runs
}

fn place(run: Run) -> Int { Int(run.track) * max_sectors + run.first }
