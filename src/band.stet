// Two parallel lines around some sectors, and the line that a streak needs to cover them.
import ./outline { Tilt }
import ./shape { fraction_bits, unit }

// `left` and `right` are the lines' places, as `Corner.place` gives them.
pub data Band { slope: Tilt, left: Int, right: Int }

// The distance between the lines along a track, in the units of a slope.
pub inline fn Band.spread(self) -> Int { @right - @left }

// The fewest sectors that a streak with its slope can cover it in.
pub inline fn Band.width(self) -> Int { (@spread() >> fraction_bits) + 1 }

// Where that streak's line crosses a track. It's centered in the slack that the width leaves, which
// gives it the best chance of matching the rest of a scratch.
pub inline fn Band.line_at(self, track: Int) -> Int {
  slack = @width() * unit - 1 - @spread()
  @left + track * @slope + unit - 1 - slack / 2
}
