// Why a window's flat, 32-bit lines can stand for shapes on the ring.
part of estimate

spec fn Window.is_small(self) -> Bool { @radius <= widest and 4 * @radius + 8 <= @platter.sectors }

spec fn Placed.origin(self) -> Int { i32.wrap(@line + @top * @slope) }
spec fn Placed.line_at(self, track: Int) -> Int { @origin() + (track - @top) * @slope }
spec fn Placed.start(self, track: Int) -> Int { @line_at(track).floor_div(unit) }

spec fn Placed.fits_at(self, track: Int, radius: Int) -> Bool {
  -radius <= @start(track) and @start(track) + @width <= radius
}

spec fn Placed.is_flat(self, radius: Int) -> Bool {
  0 <= @top < @bottom <= @top + tallest
    and @width > 0
    and (@bottom > @top + 1 or @slope == 0)
    and @fits_at(@top, radius)
    and @fits_at(@bottom - 1, radius)
}

spec fn Placed.is_in(self, box: Bounds) -> Bool {
  (at_first, at_last) = (@start(@top), @start(@bottom - 1))
  box.top <= @top
    and @bottom <= box.bottom
    and box.left <= min(at_first, at_last)
    and max(at_first, at_last) + @width <= box.right
}

// Whether it's this shape, moved into the window by whole turns.
spec fn Placed.stands_for(self, shape: Shape, window: Window) -> Bool {
  @is_flat(window.radius)
    and shape.is_on(window.platter)
    and @top == shape.track
    and @bottom == shape.end()
    and @slope == shape.slope
    and @width == shape.width
    and @origin().floor_mod(unit) == shape.origin % unit
    and (@origin().floor_div(unit) + window.middle - shape.origin / unit).floor_mod(
      window.platter.sectors
    ) == 0
}

proof fn is_placed_at(window: Window, shape: Shape, box: Bounds, left: Int, start: Int) {
  require window.is_small(), box.is_box_of(shape, window.platter)

  spec right = left + box.right - box.left

  require (left - box.left + window.middle).floor_mod(window.platter.sectors) == 0,
    -window.radius <= left,
    right <= window.radius
  require start == if shape.slope < 0 { right - shape.width } else { left }

  spec last =
    (start * unit + shape.origin % unit + (shape.height - 1) * shape.slope).floor_div(unit)
  claim (start + window.middle - shape.origin / unit).floor_mod(window.platter.sectors) == 0
  claim left == min(start, last) and right == max(start, last) + shape.width

  (at_first, at_last) =
    (shape.origin / unit, (shape.origin + (shape.height - 1) * shape.slope).floor_div(unit))
  prove if shape.slope < 0 { at_last <= at_first } else { at_first <= at_last }
}

proof fn Placed.is_between(self, first: Int, track: Int, last: Int) {
  require first <= track <= last
  claim min(@start(first), @start(last)) <= @start(track) <= max(@start(first), @start(last))
}

proof fn Placed.fits_between(self, track: Int, radius: Int) {
  require @is_flat(radius), @top <= track < @bottom
  claim @fits_at(track, radius)
}

proof fn gap_is_between(a: Placed, b: Placed, first: Int, track: Int, last: Int) {
  require first <= track <= last

  spec (at_first, at_last) =
    (b.line_at(first) - a.line_at(first), b.line_at(last) - a.line_at(last))
  claim min(at_first, at_last) <= b.line_at(track) - a.line_at(track) <= max(at_first, at_last)
}

proof fn Placed.is_gentle(self, radius: Int) {
  require @is_flat(radius)
  claim Int(@slope).abs()
    <= Int(@slope).abs() * (@bottom - 1 - @top)
    < (2 * radius - @width + 1) * unit
}

spec fn overlap_on(a: Placed, b: Placed, track: Int) -> Bool {
  max(a.top, b.top) <= track < min(a.bottom, b.bottom)
    and a.start(track) < b.start(track) + b.width
    and b.start(track) < a.start(track) + a.width
}

spec fn has_ends_inside(hull: Placed, shape: Placed) -> Bool {
  hull.top <= shape.top
    and shape.bottom <= hull.bottom
    and 0 <= shape.start(shape.top) - hull.start(shape.top) <= hull.width - shape.width
    and 0
      <= shape.start(shape.bottom - 1) - hull.start(shape.bottom - 1)
      <= hull.width - shape.width
}

// The most tracks on which the two can overlap.
spec fn passing_rows(a: Placed, b: Placed) -> Int {
  rows = min(a.bottom, b.bottom) - max(a.top, b.top)
  if a.slope == b.slope {
    rows
  } else {
    min(rows, (a.width + b.width) * unit / (b.slope - a.slope).abs() + 1)
  }
}

// What a lane has to add for a shape.
spec fn covers_overlap(
  covered: Int,
  bytes: Int,
  hull: Placed,
  shape: Placed,
  shape_bytes: Int,
) -> Bool {
  opaque

  if not (hull.is_flat(widest) and shape.is_flat(widest) and shape.is_in(shape.box())) {
    return true
  }

  is_enough_if_met = covered == (shape.bottom - shape.top) * shape.width
    or covered >= passing_rows(hull, shape) * min(hull.width, shape.width)
  covered >= 0
    and (bytes == shape_bytes or (bytes == 0 and not has_ends_inside(hull, shape)))
    and (is_enough_if_met or not any track: Int { overlap_on(hull, shape, track) })
}

proof fn Placed.stays_with(self, shape: Shape, window: Window, track: Int) {
  require @stands_for(shape, window)

  spec start = (shape.origin + (track - shape.track) * shape.slope).floor_div(unit)
  claim (@start(track) + window.middle - start).floor_mod(window.platter.sectors) == 0
}

// Where a covered sector is in the window.
spec fn Placed.spot(self, shape: Shape, window: Window, track: Int, sector: Int) -> Int {
  start = (shape.origin + (track - shape.track) * shape.slope).floor_div(unit)
  @start(track) + (sector - start).floor_mod(window.platter.sectors)
}

proof fn Placed.has_spot(self, shape: Shape, window: Window, track: Int, sector: Int) {
  require @stands_for(shape, window), shape.has(track, sector, window.platter)

  spec spot = @spot(shape, window, track, sector)
  claim @start(track) <= spot < @start(track) + @width and @fits_at(track, window.radius)
  claim (spot + window.middle - sector).floor_mod(window.platter.sectors) == 0

  @stays_with(shape, window, track)
}

proof fn same_if_close(a: Int, b: Int, other: Int, sectors: Int) {
  require sectors > 0,
    (a - b).abs() < sectors,
    (a + other).floor_mod(sectors) == 0,
    (b + other).floor_mod(sectors) == 0
  claim a == b
}

// A hull and a shape, and what stands for each in a window.
spec data Pair {
  hull: Shape,
  shape: Shape,
  placed_hull: Placed,
  placed_shape: Placed,
  window: Window,
}

spec fn Pair.is_placed(self) -> Bool {
  @window.is_small()
    and @placed_hull.stands_for(@hull, @window)
    and @placed_shape.stands_for(@shape, @window)
}

proof fn Pair.overlap_at(self, track: Int, sector: Int) {
  require @is_placed(),
    @hull.has(track, sector, @window.platter),
    @shape.has(track, sector, @window.platter)
  claim overlap_on(@placed_hull, @placed_shape, track)

  @placed_hull.has_spot(@hull, @window, track, sector)
  @placed_shape.has_spot(@shape, @window, track, sector)
  same_if_close(
    @placed_hull.spot(@hull, @window, track, sector),
    @placed_shape.spot(@shape, @window, track, sector),
    @window.middle - sector,
    @window.platter.sectors,
  )
}

proof fn Pair.is_inside_on(self, track: Track) {
  require @is_placed(),
    @shape.is_within(@hull, @window.platter),
    @shape.track <= track < @shape.end()
  claim @hull.track <= track < @hull.end()
  claim 0 <= @placed_shape.start(track) - @placed_hull.start(track) <= @hull.width - @shape.width

  overlap.row_is_inside(@shape, @hull, track, @window.platter)
  @placed_hull.stays_with(@hull, @window, track)
  @placed_shape.stays_with(@shape, @window, track)
  @placed_hull.fits_between(track, @window.radius)
  @placed_shape.fits_between(track, @window.radius)
  sectors = @window.platter.sectors
  gap = @shape.unwrapped_start(track) - @hull.unwrapped_start(track)
  flat_gap = @placed_shape.start(track) - @placed_hull.start(track)
  prove (flat_gap - gap).floor_mod(sectors) == 0
  same_if_close(flat_gap, gap.floor_mod(sectors), -gap, sectors)
}

proof fn Pair.passes_once(self) {
  require @is_placed(), max(@hull.track, @shape.track) < min(@hull.end(), @shape.end())
  claim shared(@hull, @shape, @window.platter)
    <= passing_rows(@placed_hull, @placed_shape) * min(@hull.width, @shape.width)

  rows = min(@hull.end(), @shape.end()) - max(@hull.track, @shape.track)
  @placed_hull.is_gentle(@window.radius)
  @placed_shape.is_gentle(@window.radius)
  prove @hull.slope.abs() * (rows - 1) <= @hull.slope.abs() * (@hull.height - 1)
  prove @shape.slope.abs() * (rows - 1) <= @shape.slope.abs() * (@shape.height - 1)
  prove (@shape.slope - @hull.slope).abs() * (rows - 1)
    <= @hull.slope.abs() * (rows - 1) + @shape.slope.abs() * (rows - 1)
  overlap.shared_in_one_pass(@hull, @shape, @window.platter)
}

// What a lane adds for a slot is at least what that slot takes off the true price.
proof fn Pair.is_counted(self, covered: Int, bytes: Int, layout: Layout, slot: Int) {
  require @is_placed(), @placed_shape.is_in(@placed_shape.box())
  require layout.platter == @window.platter, layout.shape_in(slot) == @shape
  require covers_overlap(covered, bytes, @placed_hull, @placed_shape, @shape.bytes())
  claim covered >= layout.shared_with(@hull, slot) and bytes >= layout.bytes_within(@hull, slot)

  layout.counts_if_met(@hull, slot)
  if not layout.is_met(@hull, slot) { return }
  prove every position: Position {
    if @hull.has(position.track, position.sector, layout.platter)
        and @shape.has(position.track, position.sector, layout.platter) {
      overlap_on(@placed_hull, @placed_shape, position.track)
    }
  } by {
    @overlap_at(position.track, position.sector)
  }

  @passes_once()
  shares_at_most_its_area(@hull, @shape, layout.platter)
  if @shape.is_within(@hull, layout.platter) {
    @is_inside_on(@shape.track)
    @is_inside_on(@shape.end() - 1)
  }
}

// A box in the window has its hulls' sectors once it's moved back onto the ring.
proof fn Placed.is_on_ring(
  self,
  hull: Shape,
  window: Window,
  flat: Bounds,
  moved: Bounds,
  position: Position,
) {
  require window.is_small(),
    @stands_for(hull, window),
    @is_in(flat),
    -window.radius <= flat.left,
    flat.right <= window.radius
  require moved.top == flat.top,
    moved.bottom == flat.bottom,
    moved.right - moved.left == flat.right - flat.left
  require moved.left == (window.middle + flat.left).floor_mod(window.platter.sectors)
  require hull.has(position.track, position.sector, window.platter)
  claim moved.has(position, window.platter)

  @has_spot(hull, window, position.track, position.sector)
  @is_between(@top, position.track, @bottom - 1)
}
