// The smallest shapes that cover two others. Neither depends on the order of the two.
import ./outline { Corner, Outline }
import ../platter { Platter, Position }
import ../shape { Shape, fraction_bits, is_covered, unit, upright }

// Returns a patch, or an arc if both are on one track.
pub fn upright_around(a: Shape, b: Shape, platter: Platter) -> Shape {
  require a.is_on(platter), b.is_on(platter)

  track = min(a.track, b.track)
  span = platter.join(a.shadow(platter), b.shadow(platter))
  upright(track, max(a.end(), b.end()) - track, span)
}

// Returns the narrowest streak that goes from one to the other by the shorter way around, if it's
// narrower than a track and has a slope.
pub fn streak_around(a: Shape, b: Shape, platter: Platter) -> Shape? {
  track = min(a.track, b.track)
  height = max(a.end(), b.end()) - track
  if height == 1 { return none }

  (guide, other) = taller_first(a, b)
  var outline = Outline {}
  turns = turns_toward(guide, other, platter)
  outline.add(guide, _ => 0)
  outline.add(other, each => turns.at(each))

  ring = platter.sectors * unit
  band = narrowest_band(outline, ring)
  slope = (band.slope + ring / 2).floor_mod(ring) - ring / 2
  width = (band.spread() >> fraction_bits) + 1
  if slope == 0 or width >= platter.sectors { return none }

  // Centering the line gives it the best chance of matching the rest of the scratch.
  slack = width * unit - 1 - band.spread()
  origin = band.left.sector * unit + (track - band.left.track) * band.slope + unit - 1 - slack / 2
  Shape { track, height, origin: origin.floor_mod(ring), slope, width }
}

// The taller shape's slope is the better known. The other fields only settle ties.
pub fn taller_first(a: Shape, b: Shape) -> (Shape, Shape) {
  if rank(a) >= rank(b) { (a, b) } else { (b, a) }
}

fn rank(shape: Shape) -> (Int, Int, Int, Int, Int) {
  (shape.height, shape.track, shape.origin, shape.slope, shape.width)
}

// Whole turns, in sectors: `shift` on the track `middle`, and `twist` more on each one after it.
pub data Turns { middle: Int, shift: Int, twist: Int }

pub fn Turns.at(self, track: Int) -> Int { @shift + (track - @middle) * @twist }

// The turns that bring the middle of `other` closest to the guide's line, and its slope closest to
// the guide's.
pub fn turns_toward(guide: Shape, other: Shape, platter: Platter) -> Turns {
  middle = other.track + other.height / 2
  offset =
    other.unwrapped_start(middle) - guide.unwrapped_start(middle) + (other.width - guide.width) / 2
  twist = [0, -platter.sectors, platter.sectors].min_by(
    each => (other.slope + each * unit - guide.slope).abs()
  ) else panic("there are three")
  Turns { middle, shift: platter.shorter_way(offset) - offset, twist }
}

// Two parallel lines that hold an outline, and the corners that they touch.
data Band { slope: Int, left: Corner, right: Corner }

fn Band.of(outline: Outline, slope: Int) -> Band {
  left = outline.left.min_by(corner => corner.sector * unit - corner.track * slope)
  right = outline.right.max_by(corner => corner.sector * unit - corner.track * slope)
  (some(l), some(r)) = (left, right) else panic("every shape has corners")
  Band { slope, left: l, right: r }
}

// The distance between the lines along a track, in the units of a slope.
fn Band.spread(self) -> Int { @upright_spread() + @gradient() * @slope }
fn Band.upright_spread(self) -> Int { (@right.sector - @left.sector) * unit }

// How much the spread grows with the slope, while the lines touch the same corners.
fn Band.gradient(self) -> Int { @left.track - @right.track }

// Searches the slopes in `-steepest..steepest`. The spread is a convex function of the slope, with
// a straight piece for each pair of corners, so the next slope to try is where two known pieces
// cross.
fn narrowest_band(outline: Outline, steepest: Int) -> Band {
  var low = Band.of(outline, -steepest), high = Band.of(outline, steepest - 1)
  while high.slope - low.slope > 1 and low.gradient() < 0 and high.gradient() > 0 {
    crossing = (low.upright_spread() - high.upright_spread()) / (high.gradient() - low.gradient())
    band = Band.of(outline, crossing.clamp(low.slope + 1, high.slope - 1))
    if band.gradient() < 0 { low = band } else { high = band }
  }

  if low.spread() < high.spread() { low } else { high }
}
