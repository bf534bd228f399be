// Why the quick tests never rule out too much.
part of overlap

pub spec fn is_inside_on(shape: Shape, hull: Shape, track: Track, platter: Platter) -> Bool {
  ahead = (shape.unwrapped_start(track) - hull.unwrapped_start(track)).floor_mod(platter.sectors)
  hull.track <= track < hull.end()
    and (hull.width == platter.sectors or ahead + shape.width <= hull.width)
}

pub proof fn row_is_inside(shape: Shape, hull: Shape, track: Track, platter: Platter) {
  require shape.is_on(platter),
    hull.is_on(platter),
    shape.is_within(hull, platter),
    shape.track <= track < shape.end()
  claim is_inside_on(shape, hull, track, platter)

  n = platter.sectors
  (own, other) = (shape.unwrapped_start(track), hull.unwrapped_start(track))
  first = Position { track, sector: own.floor_mod(n) }
  platter.turns_cancel(own, own)
  platter.turns_cancel(own, other)
  prove is_covered(hull, first, platter)
  ahead = (own - other).floor_mod(n)
  if hull.width < n and ahead + shape.width > hull.width {
    past = Position { track, sector: (other + hull.width).floor_mod(n) }
    platter.turns_cancel(other + hull.width, own)
    platter.turns_cancel(other + hull.width, other)
    prove (other + hull.width - own).floor_mod(n) == hull.width - ahead
    prove is_covered(shape, past, platter)
  }
}

// How far b's line is ahead of a's on a track.
spec fn gap(a: Shape, b: Shape, track: Int) -> Int {
  b.origin + (track - b.track) * b.slope - a.origin - (track - a.track) * a.slope
}

// Whether the lines are close enough on this track for the shapes to overlap.
spec fn is_close(a: Shape, b: Shape, track: Int, platter: Platter) -> Bool {
  ahead = gap(a, b, track).floor_mod(platter.sectors * unit)
  ahead < a.width * unit or ahead + b.width * unit > platter.sectors * unit
}

spec fn close_rows(a: Shape, b: Shape, top: Int, rows: Int, platter: Platter) -> Int {
  claim 0 <= result <= max(rows, 0)

  if rows <= 0 {
    0
  } else {
    close_rows(a, b, top, rows - 1, platter) + Int(is_close(a, b, top + rows - 1, platter))
  }
}

proof fn overlap_is_close(a: Shape, b: Shape, track: Int, sector: Int, platter: Platter) {
  require a.has(track, sector, platter), b.has(track, sector, platter)
  claim is_close(a, b, track, platter)

  n = platter.sectors
  (a_line, b_line) =
    (a.origin + (track - a.track) * a.slope, b.origin + (track - b.track) * b.slope)
  (in_a, in_b) = (sector - a_line.floor_div(unit), sector - b_line.floor_div(unit))
  near =
    (in_a.floor_mod(n) - in_b.floor_mod(n)) * unit + b_line.floor_mod(unit) - a_line.floor_mod(unit)
  turns = in_a.floor_div(n) - in_b.floor_div(n)
  prove gap(a, b, track) == turns * (n * unit) + near
}

proof fn division_is(top: Int, bottom: Int, quotient: Int) {
  require 0 <= top - quotient * bottom < bottom
  claim top.floor_div(bottom) == quotient and top.floor_mod(bottom) == top - quotient * bottom
}

proof fn shared_by_row(a: Shape, b: Shape, track: Int, platter: Platter) {
  claim shared_on(a, b, track, platter)
    <= if max(a.track, b.track) <= track < min(a.end(), b.end())
        and is_close(a, b, track, platter) {
          min(a.width, b.width)
        } else {
          0
        }

  a.has_its_width(track, platter)
  b.has_its_width(track, platter)
  prove every sector in 0..platter.sectors {
    if a.has(track, sector, platter) and b.has(track, sector, platter) {
      is_close(a, b, track, platter)
    }
  } by {
    overlap_is_close(a, b, track, sector, platter)
  }
}

proof fn shared_by_rows(a: Shape, b: Shape, platter: Platter) {
  spec top = max(a.track, b.track)
  spec rows = min(a.end(), b.end()) - top
  claim shared(a, b, platter) <= close_rows(a, b, top, rows, platter) * min(a.width, b.width)

  shared_above(a, b, platter.tracks, platter)
}

proof fn shared_above(a: Shape, b: Shape, end: Int, platter: Platter) {
  require end >= 0

  spec top = max(a.track, b.track)
  spec rows = min(a.end(), b.end()) - top
  claim range_list(0, end).sum(track => shared_on(a, b, track, platter))
    <= close_rows(a, b, top, min(rows, end - top), platter) * min(a.width, b.width)

  decreases end

  if end > 0 {
    shared_above(a, b, end - 1, platter)
    shared_by_row(a, b, end - 1, platter)
  }
}

proof fn never_close(a: Shape, b: Shape, top: Int, rows: Int, begins: Int, platter: Platter) {
  spec drift = (b.slope - a.slope) * (rows - 1)
  spec leftmost = gap(a, b, if drift < 0 { top + rows - 1 } else { top })
  spec ring = platter.sectors * unit

  require rows > 0, begins == leftmost.floor_mod(ring)
  require begins >= a.width * unit, begins + drift.abs() + b.width * unit <= ring

  claim close_rows(a, b, top, rows, platter) == 0

  prove every track in top..top + rows { not is_close(a, b, track, platter) } by {
    prove min(drift, 0) <= (track - top) * (b.slope - a.slope) <= max(drift, 0)
  }

  prove every some_rows in 0..=rows { close_rows(a, b, top, some_rows, platter) == 0 }
}

// How many of the points `start + row * step` are in the first `window` of some turn of the ring.
spec fn hits(start: Int, step: Int, rows: Int, window: Int, ring: Int) -> Int {
  require ring > 0

  if rows <= 0 {
    0
  } else {
    hits(start, step, rows - 1, window, ring)
      + Int((start + (rows - 1) * step).floor_mod(ring) < window)
  }
}

// Each turn that has been passed had at most `window / step + 1` hits.
spec fn most_hits(start: Int, at: Int, step: Int, window: Int, ring: Int) -> Int {
  require ring > 0, step > 0

  turns = at.floor_div(ring) - (start - window).floor_div(ring) - 1
  turns * (window / step + 1) + min(window, at.floor_mod(ring)) / step + 1
}

proof fn few_hits(start: Int, step: Int, rows: Int, window: Int, ring: Int) {
  require ring > 0, step > 0, window > 0, rows > 0
  claim hits(start, step, rows, window, ring)
    <= most_hits(start, start + (rows - 1) * step, step, window, ring)
  decreases rows

  if rows > 1 { few_hits(start, step, rows - 1, window, ring) }
}

proof fn close_is_a_hit(a: Shape, b: Shape, track: Int, platter: Platter) {
  require is_close(a, b, track, platter)

  spec ring = platter.sectors * unit
  claim (gap(a, b, track) + b.width * unit).floor_mod(ring) < (a.width + b.width) * unit
  claim (a.width * unit - gap(a, b, track)).floor_mod(ring) < (a.width + b.width) * unit

  (turns, ahead) = (gap(a, b, track).floor_div(ring), gap(a, b, track).floor_mod(ring))
  if (a.width + b.width) * unit < ring {
    nearest = if ahead < a.width * unit { turns } else { turns + 1 }
    division_is(gap(a, b, track) + b.width * unit, ring, nearest)
  }
}

proof fn seldom_close(a: Shape, b: Shape, top: Int, rows: Int, platter: Platter) {
  require rows > 0, a.slope != b.slope

  spec step = (b.slope - a.slope).abs()
  spec window = (a.width + b.width) * unit
  spec ring = platter.sectors * unit
  claim close_rows(a, b, top, rows, platter)
    <= ((step * (rows - 1) + window) / ring + 1) * (window / step + 1)

  start = if b.slope > a.slope {
    gap(a, b, top) + b.width * unit
  } else {
    a.width * unit - gap(a, b, top)
  }

  prove every row in 0..rows {
    if is_close(a, b, top + row, platter) { (start + row * step).floor_mod(ring) < window }
  } by {
    close_is_a_hit(a, b, top + row, platter)
  }

  prove every some_rows in 0..=rows {
    close_rows(a, b, top, some_rows, platter) <= hits(start, step, some_rows, window, ring)
  }

  few_hits(start, step, rows, window, ring)
  last = start + (rows - 1) * step
  passes = last.floor_div(ring) - (start - window).floor_div(ring)
  prove min(window, last.floor_mod(ring)) / step <= window / step
  prove passes <= (step * (rows - 1) + window) / ring + 1
}

pub proof fn shared_in_one_pass(a: Shape, b: Shape, platter: Platter) {
  spec rows = min(a.end(), b.end()) - max(a.track, b.track)
  spec step = (b.slope - a.slope).abs()
  spec window = (a.width + b.width) * unit

  require rows > 0, step * (rows - 1) + window < platter.sectors * unit

  spec passing = if step == 0 { rows } else { min(rows, window / step + 1) }
  claim shared(a, b, platter) <= passing * min(a.width, b.width)

  shared_by_rows(a, b, platter)
  if step > 0 { seldom_close(a, b, max(a.track, b.track), rows, platter) }
}
