// Why a shape stays within its sweep.
part of shape

proof fn sweep_has(shape: Shape, first: Track, last: Track, position: Position, platter: Platter) {
  require first <= position.track <= last,
    position.sector < platter.sectors,
    is_covered(shape, position, platter)

  spec low = min(shape.unwrapped_start(first), shape.unwrapped_start(last))
  spec high = max(shape.unwrapped_start(first), shape.unwrapped_start(last))
  claim (position.sector - low.floor_mod(platter.sectors)).floor_mod(platter.sectors)
    < shape.width + high - low

  start = shape.unwrapped_start(position.track)
  prove min(shape.line_at(first), shape.line_at(last))
    <= shape.line_at(position.track)
    <= max(shape.line_at(first), shape.line_at(last))
  prove low <= start <= high
  ahead = (position.sector - start).floor_mod(platter.sectors)
  prove (position.sector - low.floor_mod(platter.sectors)).floor_mod(platter.sectors)
    == (ahead + start - low).floor_mod(platter.sectors)
}
