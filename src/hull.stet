// The smallest shapes that cover two others. Neither depends on the order of the two.
part proofs/hull

import ./band { Band }
import ./outline { Corner, Outline, Tilt, is_between, place_of }
import ./platter { Platter, Position }
import ./shape { Shape, is_covered, unit, upright }

// Returns a patch, or an arc if both are on one track.
pub fn upright_around(a: Shape, b: Shape, platter: Platter) -> Shape {
  require a.is_on(platter), b.is_on(platter)
  claim result.is_on(platter)
  claim every position: Position {
    if position.sector < platter.sectors
        and (is_covered(a, position, platter) or is_covered(b, position, platter)) {
      is_covered(result, position, platter)
    }
  }

  track = min(a.track, b.track)
  span = platter.join(a.shadow(platter), b.shadow(platter))
  upright(track, max(a.end(), b.end()) - track, span)
}

// The outlines of recent shapes, since one that's just been paired is likely to be paired again.
pub type Outlines { recent: List<Outline> = List.filled(1 << cache_bits, Outline.new()) }

const cache_bits = 5

pub fn Outlines.new() -> Outlines { Outlines {} }

// Returns where the shape's outline is, which is never at `in_use`.
inline fn Outlines.find(edit self, shape: Shape, in_use: Int) -> Size {
  claim @recent.size == old @recent.size
    and result < @recent.size
    and @recent[result].shape == shape
  claim @recent.get(in_use) == (old @recent).get(in_use)

  hash = Int((u32.wrap(shape.track + shape.origin) *% 0x9e37_79b1) >> (32 - cache_bits))
  index = if hash == in_use { hash ^ 1 } else { hash }
  if @recent[index].shape != shape { @recent[index].trace(shape) }
  index
}

// Returns the narrowest streak that goes from one to the other by the shorter way around, if it's
// narrower than a track and has a slope.
pub fn Outlines.streak_around(edit self, a: Shape, b: Shape, platter: Platter) -> Shape? {
  claim if result is some(streak) {
    a.is_within(streak, platter)
      and b.is_within(streak, platter)
      and streak.track == min(a.track, b.track)
      and streak.end() == max(a.end(), b.end())
  }

  claim if result is some(streak) and a.is_on(platter) and b.is_on(platter) {
    streak.is_on(platter)
  }

  track = min(a.track, b.track)
  height = max(a.end(), b.end()) - track
  if height == 1 { return none }

  (guide, other) = taller_first(a, b)
  first = @find(guide, -1)
  second = @find(other, first)
  pair = Pair {
    guide: @recent[first],
    other: @recent[second],
    turns: turns_toward(guide, other, platter),
  }

  // The best slope may be past half a turn, and then it's the same as a gentler one the other way.
  ring = platter.sectors * unit
  band = tightest_grip(pair, ring).band()
  slope = band.slope - ring * (Int(band.slope >= ring / 2) - Int(band.slope < -ring / 2))
  width = band.width()
  if slope == 0 or width >= platter.sectors { return none }

  origin = band.line_at(track)
  streak = Shape { track, height, origin: origin.floor_mod(ring), slope, width }

  proof is_in_band(guide, Turns {}, streak, origin, band, platter)
  proof is_in_band(other, pair.turns, streak, origin, band, platter)
  streak
}

// The taller shape's slope is the better known. The other fields only settle ties.
pub inline fn taller_first(a: Shape, b: Shape) -> (Shape, Shape) {
  if rank(a) >= rank(b) { (a, b) } else { (b, a) }
}

fn rank(shape: Shape) -> (Int, Int, Int, Int, Int) {
  (shape.height, shape.track, shape.origin, shape.slope, shape.width)
}

// Whole turns to add to a shape's unwrapped sectors, which leave it where it is on the platter.
// They come to `shift` sectors on track 0, and `twist` more on each track after that.
pub data Turns { shift: Int = 0, twist: Int = 0 }

pub inline fn Turns.at(self, track: Int) -> Int { @shift + track * @twist }

// The turns that bring the middle of `other` closest to the guide's line, and its slope closest to
// the guide's.
pub inline fn turns_toward(guide: Shape, other: Shape, platter: Platter) -> Turns {
  claim result.are_whole(platter)

  middle = other.track + other.height / 2
  offset =
    other.unwrapped_start(middle) - guide.unwrapped_start(middle) + (other.width - guide.width) / 2
  (steeper, half_turn) = (other.slope - guide.slope, platter.sectors * unit / 2)
  twist = platter.sectors * (Int(steeper < -half_turn) - Int(steeper > half_turn))
  Turns { shift: platter.shorter_way(offset) - offset - middle * twist, twist }
}

// Two outlines, of which the second is moved along its tracks by `turns`.
data Pair { guide: read Outline, other: read Outline, turns: Turns }

// The corners of a pair that a band with this slope touches.
data Grip { slope: Tilt, left: Corner, right: Corner }

// A tie goes to the guide's corner. That can decide between slopes that are equally good.
inline fn Grip.of(pair: Pair, slope: Tilt) -> Grip {
  claim result.slope == slope and result.holds(pair)

  (left, right) = pair.guide.touching(slope)
  var (other_left, other_right) = pair.other.touching(slope - pair.turns.twist * unit)
  other_left.sector += pair.turns.at(other_left.track)
  other_right.sector += pair.turns.at(other_right.track)
  Grip {
    slope,
    left: if other_left.place(slope) < left.place(slope) { other_left } else { left },
    right: if other_right.place(slope) > right.place(slope) { other_right } else { right },
  }
}

inline fn Grip.band(self) -> Band {
  Band { slope: @slope, left: @left.place(@slope), right: @right.place(@slope) }
}

// The spread of a band with no slope through the same corners, and how much that grows with the
// slope.
fn Grip.upright_spread(self) -> Int { (@right.sector - @left.sector) * unit }
fn Grip.gradient(self) -> Int { Int(@left.track) - @right.track }

// Searches the slopes in `-steepest..steepest` for the band with the least spread. That's a convex
// function of the slope, with a straight piece for each pair of corners, so the next slope to try
// is where two known pieces cross.
fn tightest_grip(pair: Pair, steepest: Int) -> Grip {
  claim result.holds(pair)

  var low = Grip.of(pair, -steepest), high = Grip.of(pair, steepest - 1)
  while high.slope - low.slope > 1 and low.gradient() < 0 and high.gradient() > 0 {
    crossing = (low.upright_spread() - high.upright_spread()) / (high.gradient() - low.gradient())
    grip = Grip.of(pair, crossing.clamp(low.slope + 1, high.slope - 1))
    if grip.gradient() < 0 { low = grip } else { high = grip }
  }

  if low.band().spread() < high.band().spread() { low } else { high }
}
