// The platter's surface: tracks, each of which is a ring of sectors.

// These limits are what a record of the packed table can hold.
pub const max_tracks = 1 << 22
pub const max_sectors = 1 << 16

pub type TrackCount = Int where 1 <= it <= max_tracks
pub type SectorCount = Int where 1 <= it <= max_sectors
pub type Track = Int where 0 <= it < max_tracks
pub type Sector = Int where 0 <= it < max_sectors

// `sectors` is the number on each track.
pub data Platter { tracks: TrackCount, sectors: SectorCount }
pub data Position { track: Track, sector: Sector }

// A stretch of a track, which may run past its last sector and on from sector 0.
pub data Span { start: Sector, width: SectorCount }

// How many sectors forward `to` is from `from`, going around the track if need be.
pub fn Platter.ahead(self, from: Sector, to: Sector) -> Sector {
  require from < @sectors

  to - from + @sectors * Int(to < from)
}

// Brings a sector that's counted past either end of the track back onto it.
pub inline fn Platter.on_ring(self, sector: Int) -> Sector {
  claim result == sector.floor_mod(@sectors)

  // Most are within a turn of the ring, and need no division.
  near = sector + @sectors * Int(sector < 0)
  if 0 <= near < @sectors { near } else { sector.floor_mod(@sectors) }
}

// Moves an offset by whole turns, until it's at most half a turn forward or back.
pub fn Platter.shorter_way(self, offset: Int) -> Int {
  forward = @on_ring(offset)
  if 2 * forward < @sectors { forward } else { forward - @sectors }
}

// Returns the shortest span that has all of both.
pub fn Platter.join(self, a: Span, b: Span) -> Span {
  require a.start < @sectors, b.start < @sectors
  claim result.start < @sectors and result.width <= @sectors
  claim every sector in 0..@sectors {
    if is_in(self, a, sector) or is_in(self, b, sector) { is_in(self, result, sector) }
  }

  from_a = max(a.width, @ahead(a.start, b.start) + b.width)
  from_b = max(b.width, @ahead(b.start, a.start) + a.width)
  (width, start) = min((from_a, a.start), (from_b, b.start))
  if width >= @sectors { Span { start: 0, width: @sectors } } else { Span { start, width } }
}

pub spec fn is_in(platter: Platter, span: Span, sector: Int) -> Bool {
  span.start <= sector < span.start + span.width
    or sector + platter.sectors < span.start + span.width
}

// The way from one sector to another doesn't depend on whole turns.
pub proof fn Platter.turns_cancel(self, to: Int, from: Int) {
  claim (to.floor_mod(@sectors) - from).floor_mod(@sectors) == (to - from).floor_mod(@sectors)
}
