// Why adding up a hull's overlaps with each shape can only understate what it loses.
part of layout

// The number of the hull's sectors that are in no shape of the slots `0..end`.
spec fn Layout.uncovered(self, hull: Shape, end: Int) -> Int {
  range_list(0, @platter.tracks).sum(track => @uncovered_on(hull, end, track))
}

spec fn Layout.uncovered_on(self, hull: Shape, end: Int, track: Int) -> Int {
  range_list(0, @platter.sectors).count(sector => @is_uncovered(hull, end, track, sector))
}

spec fn Layout.is_uncovered(self, hull: Shape, end: Int, track: Int, sector: Int) -> Bool {
  hull.has(track, sector, @platter) and not any slot in 0..end {
    @shape_in(slot) is some(shape) and shape.has(track, sector, @platter)
  }
}

pub proof fn Layout.loses_the_rest(self, hull: Shape) {
  require hull.is_on(@platter)
  claim @lost_by(hull)
    >= max(0, hull.area() - range_list(0, @slot_count()).sum(slot => @shared_with(hull, slot)))

  @rest_is_uncovered(hull, @slots.size)
}

proof fn Layout.rest_is_uncovered(self, hull: Shape, end: Int) {
  require hull.is_on(@platter), end >= 0
  claim @uncovered(hull, end)
    >= hull.area() - range_list(0, end).sum(slot => @shared_with(hull, slot))
  decreases end

  if end == 0 {
    prove every track in 0..@platter.tracks {
      @uncovered_on(hull, 0, track) == if hull.track <= track < hull.end() { hull.width } else { 0 }
    } by {
      hull.has_its_width(track, @platter)
      prove every sector in 0..@platter.sectors {
        @is_uncovered(hull, 0, track, sector) == hull.has(track, sector, @platter)
      }
    }

    prove every tracks in 0..=@platter.tracks {
      range_list(0, tracks).sum(track => @uncovered_on(hull, 0, track))
        == max(0, min(tracks, hull.end()) - hull.track) * hull.width
    }

    return
  }

  @rest_is_uncovered(hull, end - 1)
  if @shape_in(end - 1) is some(shape) {
    prove every track in 0..@platter.tracks {
      @uncovered_on(hull, end, track) + shared_on(hull, shape, track, @platter)
        >= @uncovered_on(hull, end - 1, track)
    } by {
      prove every sector in 0..@platter.sectors {
        Int(@is_uncovered(hull, end, track, sector))
            + Int(hull.has(track, sector, @platter) and shape.has(track, sector, @platter))
          >= Int(@is_uncovered(hull, end - 1, track, sector))
      }
    }

    prove @uncovered(hull, end) + shared(hull, shape, @platter) >= @uncovered(hull, end - 1)
  } else {
    prove every track in 0..@platter.tracks {
      @uncovered_on(hull, end, track) == @uncovered_on(hull, end - 1, track)
    } by {
      prove every sector in 0..@platter.sectors {
        @is_uncovered(hull, end, track, sector) == @is_uncovered(hull, end - 1, track, sector)
      }
    }
  }
}

// Whether the hull has a sector of the slot's shape.
pub spec fn Layout.is_met(self, hull: Shape, slot: Int) -> Bool {
  shape = @shape_in(slot) else return false
  any position: Position {
    hull.has(position.track, position.sector, @platter)
      and shape.has(position.track, position.sector, @platter)
  }
}

pub proof fn Layout.counts_if_met(self, hull: Shape, slot: Int) {
  claim @is_met(hull, slot) or (@shared_with(hull, slot) == 0 and @bytes_within(hull, slot) == 0)

  shape = @shape_in(slot) else return
  if @is_met(hull, slot) { return }
  prove every track in 0..@platter.tracks { shared_on(hull, shape, track, @platter) == 0 } by {
    prove every sector in 0..@platter.sectors {
      not (hull.has(track, sector, @platter) and shape.has(track, sector, @platter))
    } by {
      position = Position { track, sector }
      prove not (hull.has(position.track, position.sector, @platter)
        and shape.has(position.track, position.sector, @platter))
    }
  }

  corner = Position { track: shape.track, sector: shape.origin / 65_536 }
  prove shape.has(corner.track, corner.sector, @platter)
  prove not hull.has(corner.track, corner.sector, @platter)
}
