// The greedy merge. Each shape is paired with its nearest neighbors, and each pair's candidates are
// the hulls around it.
//
// A merge changes the price of any candidate that it overlaps. Working those out afresh would be
// slow, so a candidate only keeps a bid, which is never worse than its true price. The best bid is
// priced exactly, and it's merged only if it still beats all the other bids.
import parallel
import ./bounds { Bounds }
import ./hull { Outlines }
import ./layout { Layout, Price, Pricer }
import ./overlap
import ./platter { Platter }
import ./ranking { Bid, Queue }
import ./shape { Shape }
import ./tree { Search, Tree }

pub type PartnerCount = Size where it > 0

// `replaced` is how many shapes it took the place of.
pub data Merge { shape: Shape, price: Price, replaced: Int }

data Candidate { hull: Shape, partner: Size, bid: Bid }

// `made_by` is the number of the merge that made the slot's shape, or 0 if no merge of this round
// did.
data Owner { made_by: Int = 0, candidates: List<Candidate> = [] }

pub type Merger {
  pub readonly layout: Layout,
  partners: PartnerCount,
  merge_count: Int = 0,
  outlines: Outlines = Outlines(),
  pricer: Pricer = Pricer(),
  search: Search = Search(),
  near: List<u32> = [],
  owners: List<Owner>,  // for each slot
  reach: Tree,          // around the hulls of each slot's candidates
  queue: Queue,         // of each slot's best bid
}

pub fn Merger.new(take shapes: List<Shape>, platter: Platter, partners: PartnerCount) -> Merger {
  layout = Layout(shapes, platter)
  nearest = parallel.filled_by(layout.count, slot => {
    var search = Search()
    partners_of(layout, slot, partners, edit search)
  })

  // If two shapes choose each other, only the one in the lower slot keeps their candidates.
  var owners = List.filled(layout.count, Owner {})
  owners.parallel_chunks(512, (first, edit part) => {
    var outlines = Outlines()
    for index, edit owner in part {
      slot = first + index
      own = nearest[slot].filter(partner => partner > slot or not nearest[partner].has(slot))
      owner.candidates = candidates_for(layout, slot, own, edit outlines)
    }
  })

  var queue = Queue(owners.size)
  for slot, owner in owners { queue.set(slot, owner.best_bid()) }
  reach = Tree.of(owners.size, slot => owners[slot].reach(platter))
  Merger { layout, partners, owners, reach, queue }
}

// Returns none if nothing would save a byte, which is when just one arc or patch is left, or none.
pub fn Merger.merge_cheapest(edit self) -> Merge? {
  (slot, merge) = try @cheapest()
  @apply(merge, slot)

  // Shapes lose their partners to other merges, so a new round begins whenever half have gone.
  if 2 * @layout.count <= @owners.size {
    self = Merger(@layout.shapes(), @layout.platter, @partners)
  }

  merge
}

fn partners_of(layout: Layout, slot: Size, count: Size, edit search: Search) -> List<Size> {
  layout.find_nearest(slot, count, edit search)
  search.found.map(neighbor => neighbor.slot)
}

fn candidates_for(
  layout: Layout,
  slot: Size,
  partners: [Size],
  edit outlines: Outlines,
) -> List<Candidate> {
  shape = layout.shape(slot)
  var found = List<Candidate>()

  // A streak can be merged with itself, since a patch's record is shorter.
  if shape.kind() is :streak {
    propose(edit found, layout, hull.upright_around(shape, shape, layout.platter), slot)
  }

  for partner in partners {
    other = layout.shape(partner)
    patch = hull.upright_around(shape, other, layout.platter)
    propose(edit found, layout, patch, partner)
    if outlines.streak_around(shape, other, layout.platter) is some(streak)
        and streak.width < patch.width {
      propose(edit found, layout, streak, partner)
    }
  }

  found
}

// No merge makes another save more, so a hull that saves nothing now can be forgotten.
fn propose(edit found: List<Candidate>, layout: Layout, hull: Shape, partner: Size) {
  var near = List<u32>()
  if bid_for(hull, layout.estimate(hull, edit near)) is some(bid) {
    found.push(Candidate { hull, partner, bid })
  }
}

fn bid_for(hull: Shape, price: Price) -> Bid? {
  if price.saved > 0 {
    Bid { lost: price.lost, saved: price.saved, area: hull.area() }
  } else {
    none
  }
}

fn Merger.cheapest(edit self) -> (Size, Merge)? {
  loop {
    slot = try @queue.first()
    index = @owners[slot].best() else panic("a slot in the queue has a candidate")
    merge = @reprice(slot, index)
    @requeue(slot)
    if merge is some(exact) and @queue.first() == slot and @owners[slot].best() == index {
      return (slot, exact)
    }
  }
}

// Makes a candidate's bid exact, or drops it if it's no longer a candidate.
fn Merger.reprice(edit self, slot: Size, index: Size) -> Merge? {
  candidate = @owners[slot].candidates[index]
  if @has_partner(slot, candidate) {
    price = @pricer.price(candidate.hull, @layout)
    if bid_for(candidate.hull, price) is some(bid) {
      @owners[slot].candidates[index].bid = bid
      return Merge { shape: candidate.hull, price, replaced: @pricer.replaced.size }
    }
  }

  _ = @owners[slot].candidates.swap_remove(index)
  none
}

// A shape chooses its partners when it's made, so a newer one in a partner's slot has replaced it.
fn Merger.has_partner(self, slot: Size, candidate: Candidate) -> Bool {
  @layout.is_in_use(candidate.partner)
    and @owners[candidate.partner].made_by <= @owners[slot].made_by
}

fn Merger.apply(edit self, merge: Merge, slot: Size) {
  for each in @pricer.replaced {
    @owners[each] = Owner {}
    @reach.set(each, bounds.nowhere)
    @queue.set(each, none)
  }

  @layout.apply(merge.shape, slot, @pricer.replaced)
  if merge.price.lost > 0 { @discount(merge.shape, merge.price.lost) }
  @merge_count += 1
  candidates = candidates_for(
    @layout,
    slot,
    partners_of(@layout, slot, @partners, edit @search),
    edit @outlines,
  )
  @owners[slot] = Owner { made_by: @merge_count, candidates }
  @reach.set(slot, @owners[slot].reach(@layout.platter))
  @requeue(slot)
}

// A sector can only be lost once, so each candidate that may overlap the new shape bids as if it
// had as many as it could of the sectors that were just lost.
fn Merger.discount(edit self, shape: Shape, lost: Int) {
  platter = @layout.platter
  @reach.find_near(shape, platter, edit @near)
  for slot in @near {
    if not @reach.box(slot).meets(shape, platter) { continue }
    edit owner = @owners[slot]
    var is_changed = false
    for edit candidate in owner.candidates {
      discount =
        min(overlap.most_shared(shape, candidate.hull, platter), min(lost, candidate.bid.lost))
      candidate.bid.lost -= discount
      if discount > 0 { is_changed = true }
    }

    if is_changed { @queue.set(slot, owner.best_bid()) }
  }
}

fn Merger.requeue(edit self, slot: Size) { @queue.set(slot, @owners[slot].best_bid()) }

fn Owner.reach(self, platter: Platter) -> Bounds {
  var reach = bounds.nowhere
  for each in @candidates { reach = reach.union(bounds.around(each.hull, platter)) }
  reach
}

fn Owner.best_bid(self) -> Bid? { @best().map(index => @candidates[index].bid) }

fn Owner.best(self) -> Size? {
  if @candidates.is_empty() { return none }
  var best = 0
  for index, candidate in @candidates {
    if candidate.bid.beats(@candidates[best].bid) { best = index }
  }

  best
}
