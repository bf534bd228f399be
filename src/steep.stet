// Counts the sectors that some shapes cover in a hull, 16 tracks at a time. That's quicker than
// following their edges when one of them comes around to the hull every few tracks.
//
// No number in a lane is more than three turns of sectors, or 17 fractions, so none of them wraps.
import masks
import ./platter { Platter, Track }
import ./shape { Shape, fraction_bits, unit }

const lanes = 16

// A shape as seen from the hull's line. It's `ahead` of that on a block's first track, and each
// block adds `stride`. Lane k is `sectors[k]` and `fractions[k]` further on. All are under a turn.
data Runner {
  top: i32,
  end: i32,
  width: i32,
  ahead: Int,
  stride: Int,
  sectors: [i32; lanes],
  fractions: [i32; lanes],
}

inline fn Runner.of(shape: Shape, hull: Shape, track: Track, platter: Platter) -> Runner {
  ring = platter.sectors * unit
  slope = (shape.slope - hull.slope).floor_mod(ring)
  var sectors = [i32(0); lanes], fractions = [i32(0); lanes], stride = 0
  for k in 0..lanes {
    (sectors[k], fractions[k]) = (i32(stride >> fraction_bits), i32(stride.floor_mod(unit)))
    stride += slope - ring * Int(stride + slope >= ring)
  }

  ahead = (shape.line_at(track) - hull.line_at(track)).floor_mod(ring)
  Runner {
    top: i32(shape.track),
    end: i32(shape.end()),
    width: i32(shape.width),
    ahead,
    stride,
    sectors,
    fractions,
  }
}

// A run of the hull's sectors in each lane.
data Runs { from: [i32; lanes] = [0; lanes], to: [i32; lanes] = [0; lanes] }

// Counts on the tracks `top..end`.
pub simd fn count(hull: Shape, top: Track, end: Int, shapes: [Shape], platter: Platter) -> Int {
  var waiting = shapes.filter(shape => shape.track < end and shape.end() > top)
  waiting.sort_by_int(shape => -shape.track)

  (sectors, hull_width, ring) = (i32(platter.sectors), i32(hull.width), platter.sectors * unit)
  var runners = List<Runner>(), runs = List<Runs>(), covered = 0
  for track in top..end by lanes {
    while waiting.last() is some(shape) and shape.track < track + lanes {
      runners.push(Runner.of(shape, hull, track, platter))
      waiting.pop()
    }

    (fraction, rise) = (i32(hull.line_at(track).floor_mod(unit)), i32(hull.slope.floor_mod(unit)))
    runs.clear()
    for index in reverse 0..runners.size {
      edit runner = runners[index]
      (whole, part) = (i32(runner.ahead >> fraction_bits), i32(runner.ahead.floor_mod(unit)))
      (first_lane, end_lane) = (runner.top - i32(track), min(runner.end, i32(end)) - i32(track))

      // A shape may reach the hull both from where it starts, and from a turn before that.
      var near = Runs {}, wrapped = Runs {}
      for k in 0..lanes {
        carry =
          (((fraction +% i32(k) *% rise) & 0xffff) +% part +% runner.fractions[k]) >> fraction_bits
        var start = whole +% runner.sectors[k] +% carry
        start = start -% (if start >= sectors { sectors } else { 0 })
        start = start -% (if start >= sectors { sectors } else { 0 })
        width = if (first_lane <= i32(k)) & (i32(k) < end_lane) { runner.width } else { 0 }
        near.from[k] = min(start, hull_width)
        near.to[k] = min(start +% width, hull_width)
        wrapped.to[k] = min(max(start +% width -% sectors, 0), hull_width)
      }

      insert(edit runs, near)
      insert(edit runs, wrapped)
      runner.ahead += runner.stride - ring * Int(runner.ahead + runner.stride >= ring)
      if end_lane <= lanes { _ = runners.swap_remove(index) }
    }

    covered += union_size(runs)
  }

  covered
}

// Keeps each lane's starts in order, and its ends too. Pairing them afresh covers the same sectors.
inline fn insert(edit runs: List<Runs>, new: Runs) {
  if masks.bitmask_x16(k => new.from[k] < new.to[k]) == 0 { return }
  var from = new.from, to = new.to
  for edit run in runs {
    (old_from, old_to) = (copy run.from, copy run.to)
    for k in 0..lanes { run.from[k] = min(old_from[k], from[k]) }
    for k in 0..lanes { run.to[k] = min(old_to[k], to[k]) }
    for k in 0..lanes {
      (from[k], to[k]) = (max(old_from[k], from[k]), max(old_to[k], to[k]))
    }
  }

  runs.push(Runs { from, to })
}

inline fn union_size(runs: [Runs]) -> Int {
  var sizes = [i32(0); lanes], reached = [i32(0); lanes], total = 0
  for run in runs {
    for k in 0..lanes {
      sizes[k] = sizes[k] +% run.to[k] -% max(run.from[k], reached[k])
    }

    reached = run.to
  }

  for k in 0..lanes { total += sizes[k] }
  total
}
