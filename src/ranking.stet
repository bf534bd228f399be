// The order in which merges are taken, and a queue that keeps them in that order as prices change.

// `area` is that of the merged shape.
pub data Bid { lost: Size, saved: Saving, area: Size }
pub type Saving = Int where it > 0

// The fewest sectors lost for each byte saved comes first, with no rounding. A tie goes to the
// smaller shape, so that a long scratch is put together from pairs of pieces, and not one piece at
// a time.
pub inline fn Bid.beats(self, other: Bid) -> Bool {
  claim if @lost * other.saved < other.lost * @saved { result }
  claim if @lost * other.saved > other.lost * @saved { not result }

  // Nearly all products fit in 64 bits, and those are compared without a branch.
  if max(max(@lost, @saved), max(other.lost, other.saved)) < 1 << 31 {
    return @lost * other.saved < other.lost * @saved + Int(@area < other.area)
  }

  (i128(@lost) * other.saved, @area) < (i128(other.lost) * @saved, other.area)
}

pub fn worse(a: Bid?, b: Bid) -> Bid {
  if a is some(bid) and b.beats(bid) { bid } else { b }
}

// A slot's bid. Of two that are equal, the one with the lower `turn` comes first.
data Entry { lost: Size, area: Size, saved: u32 where it > 0, turn: u32 }

// Every bid beats this one, since it loses more sectors than a platter has.
const no_entry = Entry { lost: 1 << 39, area: 0, saved: 1, turn: u32.max_value() }
const late = 1 << 31

inline fn Entry.beats(self, other: Entry) -> Bool {
  is_earlier = @area < other.area + Int(@turn < other.turn)
  if max(@saved, other.saved) < 1 << 23 {
    return @lost * Int(other.saved) < other.lost * Int(@saved) + Int(is_earlier)
  }

  i128(@lost) * Int(other.saved) < i128(other.lost) * Int(@saved) + Int(is_earlier)
}

// Equal bids are taken in order of their slots, starting from this one and going around. That's
// the order of the leaves of a complete binary tree.
pub fn first_in_turn(slots: Size) -> Size { (1 << max(slots - 1, 0).bit_width()) - slots }

// A tournament, in which each slot may have a bid. Node n holds the winner of nodes 2n and 2n + 1,
// and the slots are the second half of the nodes.
pub type Queue { nodes: List<Entry>, first_in_turn: Int }

pub inline fn Queue.of(slots: Size, first_in_turn: Int, bid: fn(Size) -> Bid?) -> Queue {
  var queue = Queue { nodes: List.filled(2 * max(slots, 1), no_entry), first_in_turn }
  for slot in 0..slots { queue.nodes[slots + slot] = queue.entry(slot, bid(slot)) }
  edit nodes = queue.nodes
  for node in reverse 1..slots {
    nodes[node] = nodes[2 * node + Int(nodes[2 * node + 1].beats(nodes[2 * node]))]
  }

  queue
}

inline fn Queue.entry(self, slot: Size, bid: Bid?) -> Entry {
  Bid { lost, saved, area } = bid else return no_entry
  Entry { lost, area, saved: u32(saved), turn: u32(slot + late * Int(slot < @first_in_turn)) }
}

// The slot with the best bid.
pub inline fn Queue.first(self) -> Size? {
  turn = @nodes[1].turn
  if turn == no_entry.turn { none } else { Int(turn) % late }
}

pub inline fn Queue.prefetch(self, slot: Size) {
  for level in 0..6 { @nodes.prefetch(((@nodes.size / 2 + slot) >> level) ^ 1) }
}

pub fn Queue.set(edit self, slot: Size, bid: Bid?) {
  var node = @nodes.size / 2 + slot, best = @entry(slot, bid)
  edit nodes = @nodes[..]
  nodes[node] = best
  while node > 1 {
    if nodes[node ^ 1].beats(best) {
      best = nodes[node ^ 1]

      // If another slot had won here already, nothing above has changed.
      if best.turn == nodes[node / 2].turn { return }
    }

    node /= 2
    nodes[node] = best
  }
}
