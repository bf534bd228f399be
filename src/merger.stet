// The greedy merge. Each shape is paired with its nearest neighbors, and each pair's candidates are
// the hulls around it.
//
// A merge changes the price of any candidate that it overlaps. Working those out afresh would be
// slow, so a candidate only keeps a bid, which is never worse than its true price. The best bid is
// priced exactly, and it's merged only if it still beats all the other bids.
import ./bidding { Bidder, Candidate, Owner, is_unbeaten }
import ./bounds
import ./layout { Layout, Price, Pricer }
import ./ledger { Ledger }
import ./ranking { Bid, Loss, Queue }
import ./shape { Compact, Shape }
import ./tree { Search, Tree }
import ./platter { Platter }

// Not a `Size`, whose 0 would show in the help.
pub type PartnerCount = Int where 1 <= it <= 1 << 56

// `replaced` is how many shapes it took the place of.
pub data Merge { hull: Compact, lost: Loss, saved: u32 where it > 0, replaced: u32 }

pub fn Merge.bid(self) -> Bid { Bid { lost: @lost, saved: @saved, area: @hull.area() } }

// A merge, with the slot that it fills and that slot's partner. `is_tied` says whether the slot had
// another hull whose bid was as good.
pub data Move { merge: Merge, slot: u32, partner: u32, is_tied: Bool }

// It lasts for one round. `pricer` and `search` have the last move's replaced shapes and partners.
pub type Merger {
  pub readonly layout: Layout,
  partners: PartnerCount,
  merge_count: u32 = 0,
  owners: List<Owner>,  // for each slot
  reach: Tree,          // around the hulls of each slot's candidates
  queue: Queue,         // of each slot's best bid
  bidder: Bidder = Bidder(),
  ledger: Ledger = Ledger(),
  pub readonly pricer: Pricer = Pricer(),
  pub readonly search: Search = Search(),
  slots: List<u32> = [],  // scratch space
}
  claim @reach.is_sound() and @queue.slots() == max(@owners.size, 1)
  claim every slot in 0..@queue.slots() { is_queued(@queue, @owners, slot) }

spec fn is_queued(queue: Queue, owners: [Owner], slot: Int) -> Bool {
  queue.bid(slot) == owners.get(slot)?.best_bid()
}

// Whether no candidate of any slot has a better bid.
spec fn Merger.is_cheapest(self, bid: Bid) -> Bool {
  every owner in @owners { is_unbeaten(bid, owner.candidates) }
}

pub fn Merger.new(
  take layout: Layout,
  take owners: List<Owner>,
  partners: PartnerCount,
  first_in_turn: Int,
) -> Merger {
  queue = Queue.of(owners.size, first_in_turn, slot => owners[slot].best_bid())
  reach = Tree.of(owners.size, slot => owners[slot].reach(layout.platter))
  Merger { layout, partners, owners, reach, queue }
}

const slots_per_batch = 128

// Draws up each slot's first candidates.
pub fn pair_all(layout: Layout, partners: PartnerCount) -> List<Owner> {
  each = min(partners, max(layout.count - 1, 0))
  var nearest = List.filled(layout.count * each, u32(0))
  nearest.parallel_chunks(slots_per_batch * max(each, 1), (start, edit part) => {
    var search = Search()
    for index in 0..part.size / each {
      layout.find_nearest(start / each + index, each, edit search)
      for rank, neighbor in search.found { part[index * each + rank] = u32(neighbor.slot) }
    }
  })

  var owners = List.filled(layout.count, Owner())
  owners.parallel_chunks(slots_per_batch, (first, edit part) => {
    var bidder = Bidder(), own = List<u32>()
    for index, edit owner in part {
      slot = first + index

      // If two shapes choose each other, only the one in the lower slot keeps their candidates.
      own.clear()
      for partner in nearest.chunk(slot, each) {
        if partner > slot or not nearest.chunk(partner, each).has(u32(slot)) { own.push(partner) }
      }

      owner = Owner(bidder.candidates(layout, slot, own))
    }
  })

  owners
}

// Returns none if no candidate would save a byte.
pub fn Merger.merge_cheapest(edit self) -> Move? {
  (slot, merge) = try @cheapest()
  owner = @owners[slot]
  is_tied = owner.candidates.any(each => {
    not merge.bid().beats(each.bid()) and each.hull != merge.hull and @has_partner(slot, each)
  })

  move = Move { merge, slot: u32(slot), partner: owner.candidates[owner.best].partner, is_tied }
  @apply(merge.hull.shape(), merge.lost, slot)
  move
}

// Prices the best bid afresh, until one is still the best at its true price. The pricer is left
// with that one's shapes.
fn Merger.cheapest(edit self) -> (Size, Merge)? {
  claim if result is some((slot, merge)) {
    @is_cheapest(merge.bid())
      and @pricer.hull == merge.hull.shape()
      and @owners[slot].candidates.any(
        each => each.hull == merge.hull and each.bid() == merge.bid()
      )
  }

  claim if result is none {
    every owner in @owners { owner.candidates.is_empty() }
  }

  loop {
    slot = try @queue.first()
    @layout.prefetch(slot)
    @queue.prefetch(slot)
    @owners[slot].prefetch()
    index = @owners[slot].best
    candidate = @owners[slot].candidates[index]
    if not @has_partner(slot, candidate) {
      @drop_best(slot)
      continue
    }

    // A kept price can correct a bid, but only a fresh one finds the shapes that a merge replaces.
    if @ledger.price(candidate.hull, @layout.platter) is some(kept) and kept != candidate.price() {
      @correct_best(slot, kept)
      continue
    }

    price = @pricer.price(candidate.hull.shape(), @layout)
    if price != candidate.price() { @correct_best(slot, price) }
    if price.saved > 0 and @queue.first() == slot and @owners[slot].best == index {
      replaced = u32(@pricer.replaced.size)
      spec bid = Bid { lost: price.lost, saved: price.saved, area: candidate.hull.area() }
      prove @queue.bid(slot) == bid and @owners[slot].candidates[index].hull == candidate.hull
      prove every other, owner in @owners { is_unbeaten(bid, owner.candidates) } by {
        prove is_queued(@queue, @owners, other)
        bidding.beaten_by_none(bid, owner)
      }

      return (
        slot,
        Merge { hull: candidate.hull, lost: price.lost, saved: u32(price.saved), replaced },
      )
    }

    @ledger.note_price(candidate.hull, price, @pricer.near.size)
  }
}

// Gives a slot's best candidate its true price, or drops it if it would no longer save a byte.
inline fn Merger.correct_best(edit self, slot: Size, price: Price) {
  if price.saved <= 0 { return @drop_best(slot) }
  bid = @owners[slot].candidates[@owners[slot].best].price()
  if price.lost < bid.lost or price.saved > bid.saved {
    panic("a bid was worse than its true price")
  }

  @owners[slot].reprice_best(price)
  @queue.set(slot, @owners[slot].best_bid())
}

inline fn Merger.drop_best(edit self, slot: Size) {
  @owners[slot].drop_best()
  @queue.set(slot, @owners[slot].best_bid())
}

// A shape chooses its partners when it's made, so a newer one in a partner's slot has replaced it.
inline fn Merger.has_partner(self, slot: Size, candidate: Candidate) -> Bool {
  @owners[candidate.partner].made_by <= @owners[slot].made_by
}

fn Merger.apply(edit self, hull: Shape, lost: Int, slot: Size) {
  proved require @pricer.hull == hull

  @merge_count += 1
  @reach.prefetch(slot)

  // The slots that are emptied count as newer too.
  for index, each in @pricer.replaced {
    invariant @owners.size == old @owners.size
    invariant every other in 0..@owners.size {
      if @pricer.replaced[..index].any(done => done == other) {
        @owners[other].best_bid() is none
      } else {
        is_queued(@queue, @owners, other)
      }
    }

    @owners[each] = Owner([], @merge_count)
  }

  @layout.apply(hull, slot, @pricer.replaced)
  @ledger.note_merge(hull, @pricer.near, @layout)
  if lost > 0 {
    @reach.find_near(hull, @layout.platter, edit @slots)
    discount(edit @owners, edit @queue, @reach, @slots, hull, lost, @layout.platter)
  }

  @layout.find_nearest(slot, @partners, edit @search)
  @slots.clear()
  for neighbor in @search.found { @slots.push(u32(neighbor.slot)) }
  @owners[slot] = Owner(@bidder.candidates(@layout, slot, @slots), @merge_count)
  @reach.set(slot, @owners[slot].reach(@layout.platter))
  for index, each in @pricer.replaced {
    invariant @reach.is_sound() and @queue.slots() == max(@owners.size, 1)
    invariant every other in 0..@owners.size {
      other == slot
        or is_queued(@queue, @owners, other)
        or @pricer.replaced[index..].any(left => left == other)
    }

    if each == slot { continue }
    @reach.set(each, bounds.nowhere)
    @queue.set(each, none)
  }

  @queue.set(slot, @owners[slot].best_bid())
}

// Lowers the bids of the candidates that a new shape may overlap, whose slots are all in `near`.
fn discount(
  edit owners: [Owner],
  edit queue: Queue,
  reach: Tree,
  near: [u32],
  shape: Shape,
  lost: Int,
  platter: Platter,
) {
  proved require queue.slots() == max(owners.size, 1)
  claim queue.slots() == max(owners.size, 1)
  claim every slot in 0..owners.size {
    (not is_queued(old queue, old owners, slot) or is_queued(queue, owners, slot))
      and owners[slot].candidates.size == (old owners)[slot].candidates.size
  }

  for slot in near {
    owners[slot].prefetch()
    queue.prefetch(slot)
  }

  for slot in near {
    if reach.box(slot).meets(shape, platter) and owners[slot].discount(shape, lost, platter) {
      queue.set(slot, owners[slot].best_bid())
    }
  }
}
