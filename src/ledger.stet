// Keeps the exact prices of hulls that are over many shapes. Such a hull may have the best bid
// again after every merge inside it, and pricing it afresh each time would take time in the square
// of its length. So its last price is brought up to date, from just the merges since then.
import ./fit { Region }
import ./layout { Layout, Price }
import ./overlap { Counter, most_shared }
import ./platter { Platter }
import ./shape { Compact, Shape }

// A hull that's near fewer shapes than this is quick enough to price afresh.
const many_shapes = 128

// `size` is the number of shapes in all of the merges.
pub type Ledger {
  quotes: Map<Compact, Quote> = Map(),
  merges: List<PastMerge> = [],
  size: Int = 0,
  counter: Counter = Counter(),
}

// A hull's price after the first `seen` merges, and how many shapes it took to work that out.
data Quote { price: Price, seen: Size, shapes: Size }

// `near` has every shape that its hull overlapped.
data PastMerge { hull: Shape, near: List<Shape> }

pub fn Ledger.new() -> Ledger { Ledger {} }

// Notes a hull's price, which was worked out from this many shapes.
pub inline fn Ledger.note_price(edit self, hull: Compact, price: Price, shapes: Size) {
  if shapes >= many_shapes { @quotes[hull] = Quote { price, seen: @merges.size, shapes } }
}

// It has to be told of every merge.
pub inline fn Ledger.note_merge(edit self, hull: Shape, near: [Shape], layout: Layout) {
  if @quotes.is_empty() { return }
  @merges.push(PastMerge { hull, near: copy near })
  @size += near.size

  // Starting again keeps it about as small as the layout.
  if @size > layout.count { self = Ledger() }
}

// Returns none if the hull's price wasn't kept, or would be quicker to work out afresh.
pub fn Ledger.price(edit self, hull: Compact, platter: Platter) -> Price? {
  edit quote = @quotes.get(hull) else return none
  var price = quote.price, shapes = 0, tracks = 0
  for merge in @merges[quote.seen..] {
    shapes += 1
    if shapes > quote.shapes { return none }
    if most_shared(hull.shape(), merge.hull, platter) == 0 { continue }
    (shapes, tracks) = (shapes + merge.near.size, tracks + merge.hull.height)
    if shapes > quote.shapes or tracks > hull.height() { return none }
    price = merge.repriced(hull.shape(), price, platter, edit @counter)
  }

  (quote.price, quote.seen) = (price, @merges.size)
  price
}

// The price of a hull that shares a track with the merge, given its price just before.
fn PastMerge.repriced(
  self,
  hull: Shape,
  before: Price,
  platter: Platter,
  edit counter: Counter,
) -> Price {
  (top, end) = (max(hull.track, @hull.track), min(hull.end(), @hull.end()))
  part = Region { top, end, from: 0, to: hull.width }.strip(hull).shape(platter)
  covered = counter.count(part, @near + [@hull], platter) - counter.count(part, @near, platter)

  var saved = before.saved
  if counter.is_inside(@hull, hull, platter) { saved += @hull.bytes() }
  for shape in @near {
    if counter.is_inside(shape, hull, platter) and counter.is_inside(shape, @hull, platter) {
      saved -= shape.bytes()
    }
  }

  Price { lost: before.lost - covered, saved }
}
