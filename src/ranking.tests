import ./plain/ranking as plain

fn bid(lost: Size, saved: Saving, area: Size = 1) -> Bid { Bid { lost, saved, area } }

expect bid(10, 7).beats(bid(6, 4)) and not bid(6, 4).beats(bid(10, 7))
expect bid(0, 4, area: 2).beats(bid(0, 7, area: 3)) and not bid(1, 2).beats(bid(2, 4))

// Floats would call this a tie, and the products don't fit in 64 bits.
expect bid((1 << 38) + 1, 1 << 38, area: 2).beats(bid(1 << 38, (1 << 38) - 1))

test "the queue agrees with a list" (size: u8, changes: List<(u8, (u8, u8)?)>) {
  slots = Int(size) % 12 + 1
  var queue = Queue.of(slots, 0, _ => none), bids = List.filled<Bid?>(slots, none)
  for (position, price) in changes {
    slot = position % slots
    bids[slot] = price.map(((lost, saved)) => bid(lost, Int(saved) + 1))
    queue.set(slot, bids[slot])

    ratio = queue.first().map(first => bids[first].map(b => F64(b.lost) / F64(b.saved)) else -1.0)
    expect ratio
      == bids.filter_map(each => each.map(b => F64(b.lost) / F64(b.saved))).min_by(r => r)
  }
}

test "equal bids come in the plain queue's order" (
  size: u8,
  changes: List<(u8, u8?)>,
  is_large: Bool,
) {
  (slots, scale) = (Int(size) % 12 + 1, if is_large { 1 << 30 } else { 1 })
  var queue = Queue.of(slots, first_in_turn(slots), _ => none), expected = plain.Queue(slots)
  for (position, choice) in changes {
    next = choice.map(n => bid(Int(n % 2) * scale * 256, Int(n % 3 + 1) * scale, n / 128))
    queue.set(position % slots, next)
    expected.set(position % slots, next.map(b => plain.Bid {
      lost: b.lost,
      saved: b.saved,
      area: b.area,
    }))

    expect queue.first() == expected.first()
  }
}
