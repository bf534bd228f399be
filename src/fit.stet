// The smallest shapes around some of a record's duty.
import ./duty { Piece }
import ./platter { Platter, Span }
import ./shape { Shape, unit, upright }

// The tracks `top..end` and the columns `from..to` of a record.
pub data Block { top: Int, end: Int, from: Int, to: Int }

pub fn Block.of(piece: Piece) -> Block {
  Block { top: piece.track, end: piece.track + 1, from: piece.from, to: piece.to }
}

pub fn Block.around(pieces: [Piece]) -> Block {
  var block = Block.of(pieces[0])
  for piece in pieces { block = block.union(Block.of(piece)) }
  block
}

pub fn Block.union(self, other: Block) -> Block {
  Block {
    top: min(@top, other.top),
    end: max(@end, other.end),
    from: min(@from, other.from),
    to: max(@to, other.to),
  }
}

// Returns the cheapest kind of record that covers just this part of the shape.
pub fn Block.in_shape(self, shape: Shape, platter: Platter) -> Shape {
  along(@top, @end, shape.line_at(@top) + @from * unit, shape.slope, @to - @from, platter)
}

// The same for a streak on the tracks `top..end`, whose origin and slope may be out by whole turns.
fn along(top: Int, end: Int, origin: Int, slope: Int, width: Int, platter: Platter) -> Shape {
  height = end - top
  if width >= platter.sectors {
    return upright(top, height, Span { start: 0, width: platter.sectors })
  }

  ring = platter.sectors * unit
  (start, step) = (origin.floor_mod(ring), (slope + ring / 2).floor_mod(ring) - ring / 2)
  if (start + (height - 1) * step).floor_div(unit) == start / unit {
    return upright(top, height, Span { start: start / unit, width })
  }

  Shape { track: top, height, origin: start, slope: step, width }
}
