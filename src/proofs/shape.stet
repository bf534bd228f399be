// Why a shape stays within its sweep.
part of shape

proof fn sweep_has(shape: Shape, first: Track, last: Track, position: Position, platter: Platter) {
  require first <= position.track <= last,
    position.sector < platter.sectors,
    is_covered(shape, position, platter)

  spec low = min(shape.unwrapped_start(first), shape.unwrapped_start(last))
  spec high = max(shape.unwrapped_start(first), shape.unwrapped_start(last))
  claim (position.sector - low.floor_mod(platter.sectors)).floor_mod(platter.sectors)
    < shape.width + high - low

  start = shape.unwrapped_start(position.track)
  ahead = (position.sector - start).floor_mod(platter.sectors)
  prove (position.sector - low.floor_mod(platter.sectors)).floor_mod(platter.sectors)
    == (ahead + start - low).floor_mod(platter.sectors)
}

pub proof fn Shape.has_its_width(self, track: Int, platter: Platter) {
  spec is_on_track = @track <= track < min(@end(), platter.tracks)
  claim range_list(0, platter.sectors).count(sector => @has(track, sector, platter))
    == if is_on_track { min(@width, platter.sectors) } else { 0 }

  if not is_on_track { return }
  n = platter.sectors
  start = (@origin + (track - @track) * @slope).floor_div(unit).floor_mod(n)
  end = start + min(@width, n)
  prove every sector in 0..n {
    @has(track, sector, platter) == (start <= sector < end or sector < end - n)
  }

  prove every done in 0..=n {
    range_list(0, done).count(sector => @has(track, sector, platter))
      == max(0, min(done, end) - start) + max(0, min(done, end - n))
  }
}

pub proof fn shares_at_most_its_area(a: Shape, b: Shape, platter: Platter) {
  claim shared(a, b, platter) <= b.area()

  prove every track in 0..platter.tracks {
    shared_on(a, b, track, platter) <= if b.track <= track < b.end() { b.width } else { 0 }
  } by {
    b.has_its_width(track, platter)
  }

  prove every end in 0..=platter.tracks {
    range_list(0, end).sum(track => shared_on(a, b, track, platter))
      <= max(0, min(end, b.end()) - b.track) * b.width
  }
}
