// A scan's bad sectors, as runs along their tracks.
import parallel
import ./platter { Platter, Position, max_sectors, max_tracks }

// The sectors `first..=last` of a track. It doesn't wrap.
pub data Run { track: u32 where it < max_tracks, first: u16, last: u16 } where first <= last

pub fn Run.width(self) -> Int { Int(@last) - @first + 1 }

pub fn Run.is_on(self, platter: Platter) -> Bool {
  @track < platter.tracks and @last < platter.sectors
}

pub spec fn Run.has(self, position: Position) -> Bool {
  position.track == @track and @first <= position.sector <= @last
}

pub spec fn is_listed(runs: [Run], position: Position) -> Bool {
  any run in runs { run.has(position) }
}

// Whether each run comes after all the earlier ones, and touches none of them.
pub spec fn is_in_order(runs: [Run]) -> Bool {
  every later in 0..runs.size {
    every earlier in 0..later { runs[earlier].is_before(runs[later]) }
  }
}

pub spec fn Run.is_before(self, other: Run) -> Bool {
  @track < other.track or (@track == other.track and @last + 1 < other.first)
}

// Adds a sector, to the last run if it comes next.
pub inline fn add(edit runs: List<Run>, position: Position) {
  claim every each: Position {
    is_listed(runs, each) == (is_listed(old runs, each) or each == position)
  }

  if edit runs.last() is some(run)
      and (run.track == position.track) & (Int(run.last) + 1 == position.sector) {
    run.last = u16(position.sector)
  } else {
    runs.push(Run {
      track: u32(position.track),
      first: u16(position.sector),
      last: u16(position.sector),
    })
  }
}

// Sorts by track and then by sector, and joins the runs that overlap or touch.
pub fn in_order(take runs: List<Run>) -> List<Run> {
  claim is_in_order(result)
  claim every position: Position { is_listed(result, position) == is_listed(old runs, position) }

  if not runs.is_sorted_by(run => place(run)) { parallel.sort_by_int(edit runs, run => place(run)) }

  spec sorted = runs
  var kept = 0
  for index in 0..runs.size {
    invariant runs.size == sorted.size and 0 <= kept <= index and runs[index..] == sorted[index..]
    invariant is_in_order(runs[..kept])
    invariant every later in index..sorted.size {
      kept == 0 or place(runs[kept - 1]) <= place(sorted[later])
    }

    invariant every position: Position {
      is_listed(runs[..kept], position) == is_listed(sorted[..index], position)
    }

    run = runs[index]
    if kept > 0
        and (runs[kept - 1].track == run.track) & (run.first <= Int(runs[kept - 1].last) + 1) {
      runs[kept - 1].last = max(runs[kept - 1].last, run.last)
    } else {
      runs[kept] = run
      kept += 1
    }
  }

  runs.truncate(kept)
  runs.shrink_to_fit()
  runs
}

fn place(run: Run) -> Int { Int(run.track) * max_sectors + run.first }
