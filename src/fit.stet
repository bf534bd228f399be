// Parts of records, and the cheapest kind of record for each.
import ./band { Band }
import ./duty { Piece }
import ./platter { Platter, Span }
import ./shape { Kind, Shape, unit, upright }

// The tracks `top..end` and the columns `from..to` of a record.
pub data Region { top: Int, end: Int, from: Int, to: Int }

pub fn Region.of(piece: Piece) -> Region {
  Region { top: piece.track, end: piece.track + 1, from: piece.from, to: piece.to }
}

pub fn Region.around(pieces: [Piece]) -> Region {
  var region = Region.of(pieces[0])
  for piece in pieces { region = region.union(Region.of(piece)) }
  region
}

pub fn Region.union(self, other: Region) -> Region {
  Region {
    top: min(@top, other.top),
    end: max(@end, other.end),
    from: min(@from, other.from),
    to: max(@to, other.to),
  }
}

pub fn Region.strip(self, shape: Shape) -> Strip {
  origin = shape.line_at(@top) + @from * unit
  Strip { top: @top, end: @end, origin, slope: shape.slope, width: @to - @from }
}

// Like a streak on the tracks `top..end`, but its origin and slope may be out by whole turns, and
// it may be wider than a track.
pub data Strip { top: Int, end: Int, origin: Int, slope: Int, width: Int }

// The narrowest that covers a band on the tracks `top..end`.
pub fn Strip.over(band: Band, top: Int, end: Int) -> Strip {
  Strip { top, end, origin: band.line_at(top), slope: band.slope, width: band.width() }
}

pub fn Strip.area(self, platter: Platter) -> Int { (@end - @top) * min(@width, platter.sectors) }

// Its record takes no more than this.
pub fn Strip.bytes(self) -> Size {
  kind: Kind = if @end - @top == 1 { :arc } else if @slope == 0 { :patch } else { :streak }
  kind.bytes
}

// Returns the cheapest kind of record that covers just the same sectors.
pub fn Strip.shape(self, platter: Platter) -> Shape {
  height = @end - @top
  if @width >= platter.sectors {
    return upright(@top, height, Span { start: 0, width: platter.sectors })
  }

  ring = platter.sectors * unit
  (origin, slope) = (@origin.floor_mod(ring), (@slope + ring / 2).floor_mod(ring) - ring / 2)
  if (origin + (height - 1) * slope).floor_div(unit) == origin / unit {
    return upright(@top, height, Span { start: origin / unit, width: @width })
  }

  Shape { track: @top, height, origin, slope, width: @width }
}
