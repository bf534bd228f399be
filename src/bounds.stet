// Bounding boxes, and an order of shapes that keeps a Tree's boxes small.
import parallel
import ./platter { Platter, Position, Span }
import ./shape { Compact, Shape, is_covered, unit }

// Tracks `top..bottom` and sectors `left..right`. `right` counts on past the end of the ring.
pub data Bounds { top: i32, bottom: i32, left: i32, right: i32 }

pub const nowhere = Bounds { top: i32.max_value(), bottom: 0, left: i32.max_value(), right: 0 }

pub inline fn around(shape: Shape, platter: Platter) -> Bounds {
  claim result.is_box_of(shape, platter)

  shadow = shape.shadow(platter)
  Bounds {
    top: i32(shape.track),
    bottom: i32(shape.end()),
    left: i32(shadow.start),
    right: i32(shadow.start + shadow.width),
  }
}

pub spec fn Bounds.has(self, position: Position, platter: Platter) -> Bool {
  @top <= position.track < @bottom
    and (@left <= position.sector < @right or @left <= position.sector + platter.sectors < @right)
}

// Whether it has all of the shape, and is no larger than it has to be unless it goes all around.
pub spec fn Bounds.is_box_of(self, shape: Shape, platter: Platter) -> Bool {
  (at_first, at_last) = (
    shape.unwrapped_start(shape.track),
    (shape.origin + (shape.height - 1) * shape.slope).floor_div(unit),
  )
  is_snug = @left == min(at_first, at_last).floor_mod(platter.sectors)
    and @right - @left == shape.width + (at_last - at_first).abs()
  shape.is_on(platter)
    and @top == shape.track
    and @bottom == shape.end()
    and 0 <= @left < platter.sectors
    and (is_snug or @right - @left == platter.sectors)
    and every position: Position {
      if position.sector < platter.sectors and is_covered(shape, position, platter) {
        @has(position, platter)
      }
    }
}

pub spec fn Bounds.encloses(self, other: Bounds) -> Bool {
  @top <= other.top and other.bottom <= @bottom and @left <= other.left and other.right <= @right
}

pub fn Bounds.area(self) -> Int { Int(@bottom - @top) * (@right - @left) }

pub fn Bounds.union(self, other: Bounds) -> Bounds {
  Bounds {
    top: min(@top, other.top),
    bottom: max(@bottom, other.bottom),
    left: min(@left, other.left),
    right: max(@right, other.right),
  }
}

// Whether the shape may cover a sector in the box. It's exact for all but steep streaks.
pub inline fn Bounds.meets(self, shape: Shape, platter: Platter) -> Bool {
  claim every position: Position {
    if position.sector < platter.sectors
        and @has(position, platter)
        and is_covered(shape, position, platter) {
      result
    }
  }

  first = max(shape.track, @top)
  last = min(shape.end(), @bottom) - 1
  first <= last and @sectors_from(shape.sweep(first, last, platter), platter) == 0
}

// The sectors that the shape would gain if it were made longer and wider until it reached the box.
// It's never less for a smaller box inside this one.
pub inline fn Bounds.growth_to_reach(self, shape: Shape, platter: Platter) -> Int {
  if @bottom == 0 { return Int.max_value() }
  tracks = max(0, max(@top - shape.end(), shape.track - @bottom) + 1)
  sectors = @sectors_from(shape.sweep(@top, @bottom - 1, platter), platter)
  (shape.height + tracks) * (shape.width + sectors) - shape.area()
}

// How much wider the span would have to be to have one of the box's sectors.
inline fn Bounds.sectors_from(self, span: Span, platter: Platter) -> Int {
  ahead = platter.ahead(span.start, @left)
  max(0, min(ahead - span.width, platter.sectors - ahead - (@right - @left)) + 1)
}

fn leaves_for(count: Size) -> Size { 1 << max(count - 1, 0).bit_width() }

// Orders the shapes so that those under each node of a Tree are close together, as in a k-d tree.
pub fn arrange(edit shapes: [Compact]) {
  claim is_permutation(shapes, old shapes)

  arrange_sorted(edit shapes, none)
}

type Axis = tracks | sectors

const fewest_to_share = 4096

// `sorted_on` is the axis along which they're in order already.
fn arrange_sorted(edit shapes: [Compact], sorted_on: Axis?) {
  claim is_permutation(shapes, old shapes)

  if shapes.size <= 2 { return }
  axis = longer_axis(shapes, sorted_on)
  if sorted_on is none {
    parallel.sort_by_int(edit shapes, shape => place_on(axis, shape))
  } else if sorted_on != axis {
    shapes.sort_by_int(shape => place_on(axis, shape))
  }

  half = leaves_for(shapes.size) / 2
  if shapes.size >= fewest_to_share {
    shapes.parallel_chunks(half, (_, edit part) => arrange_sorted(edit part, axis))
  } else {
    arrange_sorted(edit shapes[..half], axis)
    arrange_sorted(edit shapes[half..], axis)
  }
}

inline fn place_on(axis: Axis, shape: Compact) -> Int {
  match axis {
    :tracks => shape.track() + shape.height() / 2
    :sectors => shape.origin / unit
  }
}

inline fn longer_axis(shapes: [Compact], sorted_on: Axis?) -> Axis {
  if spread(shapes, :tracks, sorted_on) >= spread(shapes, :sectors, sorted_on) {
    :tracks
  } else {
    :sectors
  }
}

inline fn spread(shapes: [Compact], axis: Axis, sorted_on: Axis?) -> Int {
  if sorted_on == axis {
    return place_on(axis, shapes[shapes.size - 1]) - place_on(axis, shapes[0])
  }

  var low = Int.max_value(), high = 0
  for shape in shapes {
    (low, high) = (min(low, place_on(axis, shape)), max(high, place_on(axis, shape)))
  }

  high - low
}
