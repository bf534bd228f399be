// Turns a scan into a packed table that fits its limit.
import ./packed
import ./platter { Platter, Position }
import ./recognize
import ./shape { Shape }

pub data Packing { bytes: List<u8>, shapes: List<Shape> }

pub data LimitTooSmall { needed: Int }

// `bad` has to be on the platter and in order, with no repeats.
pub fn pack(bad: [Position], platter: Platter, limit: Int) -> Packing {
  claim if succeeds { result.bytes.size <= limit }

  shapes = recognize.shapes(bad, platter)
  bytes = packed.encode(packed.Table { platter, shapes })
  if bytes.size > limit { fail LimitTooSmall { needed: bytes.size } }
  Packing { bytes, shapes }
}
