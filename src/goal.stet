// When a round of merging ends, whether one merger makes it or several zones do.
import ./layout { Layout, record_bytes }
import ./shape { Compact }

// It's met when the records fit in `room`, or there are only `count` of them.
pub data Goal { room: Int, count: Int }

pub fn Goal.is_met(self, layout: Layout) -> Bool { layout.bytes <= @room or layout.count <= @count }

pub spec fn Goal.is_met_by(self, shapes: [Compact]) -> Bool {
  record_bytes(shapes) <= @room or shapes.size <= @count
}
