// The order in which merges are taken, and a queue that keeps them in that order as prices change.

// `area` is that of the merged shape.
pub data Bid { lost: Size, saved: Saving, area: Size }
pub type Saving = Int where it > 0

// The fewest sectors lost for each byte saved comes first, with no rounding. A tie goes to the
// smaller shape, so that a long scratch is put together from pairs of pieces, and not one piece at
// a time.
pub fn Bid.beats(self, other: Bid) -> Bool {
  (i128(@lost) * other.saved, @area) < (i128(other.lost) * @saved, other.area)
}

data Entry { bid: Bid, slot: Size }

// A tournament, in which each slot may have a bid. Node n holds the winner of nodes 2n and 2n + 1,
// and the slots are the second half of the nodes.
pub type Queue { nodes: List<Entry?> }

pub fn Queue.new(slots: Size) -> Queue { Queue { nodes: List.filled(2 * max(slots, 1), none) } }

// The slot with the best bid.
pub fn Queue.first(self) -> Size? { @nodes[1]?.slot }

pub fn Queue.set(edit self, slot: Size, bid: Bid?) {
  var node = @nodes.size / 2 + slot
  @nodes[node] = bid.map(each => Entry { bid: each, slot })
  while node > 1 {
    node /= 2
    best = winner(@nodes[2 * node], @nodes[2 * node + 1])
    if best == @nodes[node] { return }
    @nodes[node] = best
  }
}

fn winner(left: Entry?, right: Entry?) -> Entry? {
  (some(a), some(b)) = (left, right) else return left else right
  if b.bid.beats(a.bid) { b } else { a }
}
