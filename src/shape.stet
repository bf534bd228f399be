// Arcs, patches and streaks. Each covers the same number of sectors on each of a run of tracks, and
// they differ in how much their records have to say about it.
part proofs/shape

import ./platter {
  Platter, Position, Sector, SectorCount, Span, Track, TrackCount, is_in, max_sectors,
}

// A streak's origin and slope are counted in 65,536ths of a sector.
pub const fraction_bits = 16
pub const unit = 1 << fraction_bits

pub type Origin = Int where 0 <= it < 1 << 32
pub type Slope = Int where -(1 << 31) <= it < 1 << 31

// `bytes` is the size of its record in the packed table.
pub table Kind | bytes: Size {
  arc          | 7   // on one track
  patch        | 10  // the same sectors of several tracks
  streak       | 16  // moves around by its slope from each track to the next
}

// On the track `track + row`, it starts at `origin + row * slope`, rounded down to a whole sector.
pub data Shape {
  track: Track,
  height: TrackCount,
  origin: Origin,
  slope: Slope,
  width: SectorCount,
} where ((slope == 0) & (origin % unit == 0)) | ((slope != 0) & (height > 1))

// Makes an arc or a patch.
pub fn upright(track: Track, height: TrackCount, span: Span) -> Shape {
  Shape { track, height, origin: span.start * unit, slope: 0, width: span.width }
}

pub fn Shape.kind(self) -> Kind {
  if @slope != 0 { :streak } else if @height > 1 { :patch } else { :arc }
}

pub inline fn Shape.bytes(self) -> Size {
  claim result == @kind().bytes

  Kind.arc.bytes
    + Int(@height > 1) * (Kind.patch.bytes - Kind.arc.bytes)
    + Int(@slope != 0) * (Kind.streak.bytes - Kind.patch.bytes)
}

pub fn Shape.area(self) -> Size { @height * @width }

// The track after its last.
pub fn Shape.end(self) -> Int { @track + @height }

pub fn Shape.is_on(self, platter: Platter) -> Bool {
  @end() <= platter.tracks and @origin < platter.sectors * unit and @width <= platter.sectors
}

// Where its line crosses a track, in the units of its origin.
pub fn Shape.line_at(self, track: Track) -> Int { @origin + (track - @track) * @slope }

// Its first sector on a track, counting on past the end of the ring and back below 0.
pub fn Shape.unwrapped_start(self, track: Track) -> Int { @line_at(track) >> fraction_bits }

pub fn Shape.start(self, track: Track, platter: Platter) -> Sector {
  platter.on_ring(@unwrapped_start(track))
}

// It has no branches, since a lookup's answers are hard to predict.
pub inline fn Shape.covers(self, position: Position, platter: Platter) -> Bool {
  claim if position.sector < platter.sectors { result == is_covered(self, position, platter) }

  ahead = (position.sector - @unwrapped_start(position.track)).floor_mod(platter.sectors)
  (@track <= position.track) & (position.track < @end()) & (ahead < @width)
}

// What a record means, as README.md gives it.
pub spec fn is_covered(shape: Shape, position: Position, platter: Platter) -> Bool {
  row = position.track - shape.track
  start = (shape.origin + row * shape.slope).floor_div(65_536)
  0 <= row < shape.height and (position.sector - start).floor_mod(platter.sectors) < shape.width
}

// The number of sectors that both cover.
pub spec fn shared(a: Shape, b: Shape, platter: Platter) -> Int {
  range_list(0, platter.tracks).sum(track => shared_on(a, b, track, platter))
}

pub spec fn shared_on(a: Shape, b: Shape, track: Int, platter: Platter) -> Int {
  range_list(0, platter.sectors)
    .count(sector => a.has(track, sector, platter) and b.has(track, sector, platter))
}

// `is_covered`, for any two numbers.
pub spec fn Shape.has(self, track: Int, sector: Int, platter: Platter) -> Bool {
  0 <= track < platter.tracks
    and 0 <= sector < platter.sectors
    and is_covered(self, Position { track, sector }, platter)
}

// Whether the hull covers every sector that it does.
pub spec fn Shape.is_within(self, hull: Shape, platter: Platter) -> Bool {
  every position: Position {
    if position.sector < platter.sectors and is_covered(self, position, platter) {
      is_covered(hull, position, platter)
    }
  }
}

// The sectors that it passes over from one track to another, if it's extended as far as those.
pub inline fn Shape.sweep(self, first: Track, last: Track, platter: Platter) -> Span {
  claim result.start < platter.sectors and result.width <= max(@width, platter.sectors)
  claim every position: Position {
    if first <= position.track <= last
        and position.sector < platter.sectors
        and is_covered(self, position, platter) {
      is_in(platter, result, position.sector)
    }
  } by {
    sweep_has(self, first, last, position, platter)
  }

  (at_first, at_last) = (@unwrapped_start(first), @unwrapped_start(last))
  width = @width + max(at_first, at_last) - min(at_first, at_last)
  if width >= platter.sectors and @slope != 0 { return Span { start: 0, width: platter.sectors } }
  Span { start: platter.on_ring(min(at_first, at_last)), width }
}

// The sectors that it covers on any of its tracks, and those between them.
pub inline fn Shape.shadow(self, platter: Platter) -> Span {
  require @is_on(platter)

  @sweep(@track, @end() - 1, platter)
}

// A shape in 16 bytes, for lists that hold a great many.
pub data Compact { sizes: u64, origin: u32, slope: i32 }
  where if slope == 0 { origin % unit == 0 } else { (sizes >> track_bits) % (1 << track_bits) > 0 }

const track_bits = 22

pub inline fn Shape.compact(self) -> Compact {
  claim result.shape() == self

  sizes = @track + ((@height - 1) << track_bits) + ((@width - 1) << (2 * track_bits))
  Compact { sizes: u64(sizes), origin: u32(@origin), slope: i32(@slope) }
}

pub inline fn Compact.track(self) -> Track { Int(@sizes % (1 << track_bits)) }

pub inline fn Compact.height(self) -> TrackCount {
  Int((@sizes >> track_bits) % (1 << track_bits)) + 1
}

pub inline fn Compact.width(self) -> SectorCount {
  Int((@sizes >> (2 * track_bits)) % max_sectors) + 1
}

pub inline fn Compact.area(self) -> Size { @height() * @width() }
pub inline fn Compact.end(self) -> Int { @track() + @height() }

pub inline fn Compact.shape(self) -> Shape {
  Shape { track: @track(), height: @height(), origin: @origin, slope: @slope, width: @width() }
}
