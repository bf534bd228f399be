// Why the recognized shapes have exactly the sectors of the runs.
part of recognize

spec fn is_scan(bad: [Run], platter: Platter) -> Bool {
  is_in_order(bad) and every run in bad { run.is_on(platter) }
}

spec fn Arc.has(self, position: Position, platter: Platter) -> Bool {
  position.track == @track
    and (@start <= position.sector < @start + @width
      or position.sector + platter.sectors < @start + @width)
}

spec fn Arc.is_on(self, platter: Platter) -> Bool {
  @track < platter.tracks and @start < platter.sectors and 0 < @width <= platter.sectors
}

proof fn Arc.is_its_shape(self, platter: Platter) {
  require @is_on(platter)
  claim every position: Position {
    if position.sector < platter.sectors {
      @has(position, platter) == is_covered(@shape(), position, platter)
    }
  }
}

spec fn is_on_an_arc(arcs: [Arc], position: Position, platter: Platter) -> Bool {
  any arc in arcs { arc.has(position, platter) }
}

// Whether each arc is on the platter, and those up to its `next_track` are on its own track.
spec fn are_linked(arcs: [Arc], platter: Platter) -> Bool {
  every index, arc in arcs {
    arc.is_on(platter)
      and index < arc.next_track <= arcs.size
      and every each in index..arc.next_track { arcs[each].track == arc.track }
  }
}

// Whether they only differ in which are taken.
spec fn are_same(arcs: [Arc], before: [Arc]) -> Bool {
  arcs.size == before.size
    and every index, arc in before { arcs[index] == Arc { ..arc, is_taken: arcs[index].is_taken } }
}

spec fn is_next(shape: Shape, arcs: [Arc], index: Int) -> Bool {
  0 <= index < arcs.size and arcs[index].track == shape.end()
}

spec fn is_last(shape: Shape, arcs: [Arc], index: Int) -> Bool {
  0 <= index < arcs.size and arcs[index].track + 1 == shape.end()
}

spec fn is_extended(
  longer: Shape,
  shape: Shape,
  arcs: [Arc],
  index: Int,
  platter: Platter,
) -> Bool {
  longer.is_on(platter) and is_last(longer, arcs, index) and every position: Position {
    if position.sector < platter.sectors {
      is_covered(longer, position, platter)
        == (is_covered(shape, position, platter) or arcs[index].has(position, platter))
    }
  }
}

spec fn is_made_of(
  shape: Shape,
  first: Shape,
  trail: [Size],
  arcs: [Arc],
  platter: Platter,
) -> Bool {
  (every index in trail { index < arcs.size }) and every position: Position {
    if position.sector < platter.sectors {
      is_covered(shape, position, platter)
        == (is_covered(first, position, platter)
          or any index in trail { arcs[index].has(position, platter) })
    }
  }
}

// A hull that's no wider than a shape inside it has no other sectors on that shape's tracks.
proof fn fills_its_tracks(shape: Shape, hull: Shape, platter: Platter) {
  require shape.is_on(platter),
    hull.is_on(platter),
    shape.is_within(hull, platter),
    shape.width == hull.width
  claim every position: Position {
    if shape.track <= position.track < shape.end() and is_covered(hull, position, platter) {
      is_covered(shape, position, platter)
    }
  } by {
    overlap.row_is_inside(shape, hull, position.track, platter)
    (own, other) = (shape.unwrapped_start(position.track), hull.unwrapped_start(position.track))
    prove hull.width == platter.sectors
      or (position.sector - own).floor_mod(platter.sectors)
        == (position.sector - other).floor_mod(platter.sectors)
  }
}

proof fn joins_up(found: [List<Compact>], parts: [[Run]], platter: Platter) {
  require found.size == parts.size,
    every index, part in parts { is_exact(found[index], part, platter) }
  claim every position: Position {
    if position.sector < platter.sectors {
      is_found(found.flat_map(each => each), position, platter)
        == any part in parts { is_listed(part, position) }
    }
  }
}
