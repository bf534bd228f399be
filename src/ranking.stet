// The order in which merges are taken, and a queue that keeps them in that order as prices change.
part proofs/ranking

// `area` is that of the merged shape.
pub data Bid { lost: Loss, saved: Saving, area: Size }
pub type Loss = Int where 0 <= it < too_many_sectors
pub type Saving = Int where it > 0

const too_many_sectors = 1 << 39  // No platter has this many.

// The fewest sectors lost for each byte saved comes first, with no rounding. A tie goes to the
// smaller shape, so that a long scratch is put together from pairs of pieces, and not one piece at
// a time.
pub inline fn Bid.beats(self, other: Bid) -> Bool {
  claim if @lost * other.saved < other.lost * @saved { result }
  claim if @lost * other.saved > other.lost * @saved { not result }
  claim if @lost * other.saved == other.lost * @saved { result == (@area < other.area) }

  // Nearly all products fit in 64 bits, and those are compared without a branch.
  if max(max(@lost, @saved), max(other.lost, other.saved)) < 1 << 31 {
    return @lost * other.saved < other.lost * @saved + Int(@area < other.area)
  }

  (i128(@lost) * other.saved, @area) < (i128(other.lost) * @saved, other.area)
}

pub fn worse(a: Bid?, b: Bid) -> Bid {
  if a is some(bid) and b.beats(bid) { bid } else { b }
}

// A slot's bid. Of two that are equal, the one with the lower `turn` comes first.
data Entry {
  lost: Int where 0 <= it <= too_many_sectors,
  area: Size,
  saved: u32 where it > 0,
  turn: u32,
}

// Every bid beats this one, since it loses more sectors than a platter has.
const no_entry = Entry { lost: too_many_sectors, area: 0, saved: 1, turn: u32.max_value() }
const late = 1 << 31

spec fn Entry.is_before(self, other: Entry) -> Bool {
  opaque

  (own, others) = (@lost * other.saved, other.lost * @saved)
  own < others
    or (own == others and (@area < other.area or (@area == other.area and @turn < other.turn)))
}

inline fn Entry.beats(self, other: Entry) -> Bool {
  claim result == @is_before(other)

  is_earlier = @area < other.area + Int(@turn < other.turn)
  if max(@saved, other.saved) < 1 << 23 {
    return @lost * Int(other.saved) < other.lost * Int(@saved) + Int(is_earlier)
  }

  i128(@lost) * Int(other.saved) < i128(other.lost) * Int(@saved) + Int(is_earlier)
}

// Equal bids are taken in order of their slots, starting from this one and going around. That
// settles ties as the untuned packer does, so that both make the same merges. Its queue is one
// binary tree over all the slots (src/plain/ranking.tests), in which the left leaf wins, and this
// slot's is the leftmost. Here the slots may be spread over several zones' queues, so each bid
// carries its turn.
pub fn first_in_turn(slots: Size) -> Size { (1 << max(slots - 1, 0).bit_width()) - slots }

// A tournament, in which each slot may have a bid. Node n holds the winner of nodes 2n and 2n + 1,
// and the slots are the second half of the nodes.
pub type Queue { nodes: List<Entry>, first_in_turn: Int }
  claim is_laid_out(@nodes)
  claim every node in 1..@nodes.size / 2 { has_winner(@nodes, node) }

pub spec fn Queue.slots(self) -> Int { @nodes.size / 2 }

pub spec fn Queue.bid(self, slot: Int) -> Bid? {
  entry = @nodes.get(@slots() + slot) else return none
  if entry.lost == too_many_sectors {
    none
  } else {
    Bid { lost: entry.lost, saved: entry.saved, area: entry.area }
  }
}

pub inline fn Queue.of(slots: Size, first_in_turn: Int, bid: fn(Size) -> Bid?) -> Queue {
  require slots < late
  claim result.slots() == max(slots, 1)
  claim every slot in 0..result.slots() {
    result.bid(slot) == if slot < slots { bid(slot) } else { none }
  }

  var nodes = List.filled(2 * max(slots, 1), no_entry)
  for slot in 0..slots {
    nodes[slots + slot] = entry_of(slot, bid(slot), first_in_turn)
  }

  spec leaves = nodes[nodes.size / 2..]
  for node in reverse 1..slots {
    invariant nodes.size == 2 * max(slots, 1) and nodes[nodes.size / 2..] == leaves
    invariant every done in node..slots { has_winner(nodes, done) }

    nodes[node] = nodes[2 * node + Int(nodes[2 * node + 1].beats(nodes[2 * node]))]
  }

  Queue { nodes, first_in_turn }
}

inline fn entry_of(slot: Size, bid: Bid?, first_in_turn: Int) -> Entry {
  Bid { lost, saved, area } = bid else return no_entry
  Entry { lost, area, saved: u32(saved), turn: u32(slot + late * Int(slot < first_in_turn)) }
}

// The slot with the best bid.
pub inline fn Queue.first(self) -> Size? {
  claim if result is some(slot) { slot < @slots() and @bid(slot) is not none }
  claim every other in 0..@slots() {
    if @bid(other) is some(rival) {
      result is some(slot) and @bid(slot) is some(best) and not rival.beats(best)
    }
  }

  proof comes_from_a_slot(@nodes, 1)
  prove every other in 0..@slots() { not @nodes[@slots() + other].is_before(@nodes[1]) } by {
    root_is_first(@nodes, @slots() + other)
  }

  turn = @nodes[1].turn
  if turn == no_entry.turn { none } else { Int(turn) % late }
}

pub inline fn Queue.prefetch(self, slot: Size) {
  for level in 0..6 { @nodes.prefetch(((@nodes.size / 2 + slot) >> level) ^ 1) }
}

pub fn Queue.set(edit self, slot: Size, bid: Bid?) {
  claim @slots() == (old self).slots() and slot < @slots() and @bid(slot) == bid
  claim every other in 0..@slots() { other == slot or @bid(other) == (old self).bid(other) }

  var node = @nodes.size / 2 + slot, best = entry_of(slot, bid, @first_in_turn)
  edit nodes = @nodes[..]
  nodes[node] = best
  spec leaves = nodes[nodes.size / 2..]
  while node > 1 {
    invariant 1 <= node < nodes.size and nodes[node] == best and nodes[nodes.size / 2..] == leaves
    invariant every each in 1..nodes.size / 2 { each == node / 2 or has_winner(nodes, each) }

    prove node ^ 1 == if node % 2 == 0 { node + 1 } else { node - 1 }
    if nodes[node ^ 1].beats(best) {
      best = nodes[node ^ 1]

      // If another slot had won here already, nothing above has changed.
      if best == nodes[node / 2] { return }
    }

    node /= 2
    nodes[node] = best
  }
}
