// A shape's candidates, which are the hulls around it and each of its partners.
import ./bounds { Bounds }
import ./estimate
import ./hull { Outlines }
import ./layout { Layout, Price }
import ./overlap
import ./platter { Platter }
import ./ranking { Bid, Loss }
import ./shape { Compact, Shape }

pub data Candidate { hull: Compact, lost: Loss, saved: u32 where it > 0, partner: u32 }

pub inline fn Candidate.bid(self) -> Bid { Bid { lost: @lost, saved: @saved, area: @hull.area() } }

// The price that it bids, which may be better than its true one.
pub inline fn Candidate.price(self) -> Price { Price { lost: @lost, saved: @saved } }

// Whether its bid is no worse than its true price.
pub spec fn Candidate.is_hopeful(self, layout: Layout) -> Bool {
  @lost <= layout.lost_by(@hull.shape()) and @saved >= layout.saved_by(@hull.shape())
}

// `made_by` is the number of the merge that made the slot's shape, or 0 if no merge of this round
// did. `best` is the first of the candidates that none beats.
pub type Owner {
  pub readonly candidates: List<Candidate>,
  pub readonly made_by: u32,
  pub readonly best: u32 = 0,
}
  claim is_best(@candidates, @best)

spec fn is_best(candidates: [Candidate], best: Int) -> Bool {
  candidates.size == 0
    or (0 <= best < candidates.size and is_unbeaten(candidates[best].bid(), candidates))
}

pub spec fn is_unbeaten(bid: Bid, candidates: [Candidate]) -> Bool {
  every rival in candidates { not rival.bid().beats(bid) }
}

pub inline fn Owner.new(take candidates: List<Candidate> = [], made_by: u32 = 0) -> Owner {
  best = best_of(candidates)
  Owner { candidates, made_by, best }
}

inline fn best_of(candidates: [Candidate]) -> u32 {
  claim is_best(candidates, result)

  var best = candidates.first()?.bid() else return 0
  var best_index: u32 = 0
  for index in 1..candidates.size {
    invariant best_index < index
      and best == candidates[best_index].bid()
      and is_unbeaten(best, candidates[..index])

    bid = candidates[index].bid()
    if bid.beats(best) { (best, best_index) = (bid, u32(index)) }
  }

  best_index
}

pub inline fn Owner.best_bid(self) -> Bid? { @candidates.get(@best)?.bid() }

pub proof fn beaten_by_none(bid: Bid, owner: Owner) {
  require if owner.best_bid() is some(best) { not best.beats(bid) }
  claim is_unbeaten(bid, owner.candidates)
}

pub inline fn Owner.prefetch(self) {
  for index in 0..12 by 2 { @candidates.prefetch(index) }
}

pub fn Owner.reach(self, platter: Platter) -> Bounds {
  var reach = bounds.nowhere
  for each in @candidates {
    reach = reach.union(bounds.around(each.hull.shape(), platter))
  }

  reach
}

// Numbers the partners from `first`, and moves out the candidates of those that aren't in
// `first..end`.
pub fn Owner.confine(edit self, first: Size, end: Size, edit left_out: List<Candidate>) {
  if @candidates.any(each => not (first <= each.partner < end)) {
    left_out.append(@candidates.filter(each => not (first <= each.partner < end)))
    @candidates.retain(each => first <= each.partner < end)
    @best = best_of(@candidates)
  }

  for edit candidate in @candidates { candidate.partner -= u32(first) }
}

pub fn Owner.drop_best(edit self) {
  _ = @candidates.swap_remove(@best)
  @best = best_of(@candidates)
}

pub fn Owner.reprice_best(edit self, price: Price) {
  edit candidate = @candidates[@best]
  (candidate.lost, candidate.saved) = (price.lost, u32(price.saved))
  @best = best_of(@candidates)
}

// A sector can only be lost once, so each candidate that may overlap a new shape bids as if it had
// as many as it could of the sectors that were just lost. Returns whether the best bid changed.
pub inline fn Owner.discount(edit self, shape: Shape, lost: Int, platter: Platter) -> Bool {
  require lost >= 0
  claim result or @best_bid() == (old self).best_bid()
  claim @candidates.size == old @candidates.size

  var is_changed = false
  for index in 0..@candidates.size {
    invariant @candidates.size == old @candidates.size and is_best(@candidates, @best)
    invariant is_changed
      or (@best == old @best and @candidates.get(@best) == (old @candidates).get(@best))

    candidate = @candidates[index]
    if (candidate.lost == 0)
        | (candidate.hull.end() <= shape.track)
        | (candidate.hull.track() >= shape.end()) {
      continue
    }

    shared = overlap.most_shared(shape, candidate.hull.shape(), platter)
    if shared == 0 { continue }

    spec before = @candidates
    @candidates[index].lost -= min(shared, min(lost, candidate.lost))
    (bid, best) = (@candidates[index].bid(), @candidates[@best].bid())
    prove not before[@best].bid().beats(best)
    prove every rival in before { not rival.bid().beats(best) } by {
      ranking.ranks_in_line(best, before[@best].bid(), rival.bid())
    }

    prove every rival in before { best.beats(bid) or not rival.bid().beats(bid) } by {
      ranking.ranks_in_line(bid, best, rival.bid())
    }

    if bid.beats(best) | ((index <= @best) & (not best.beats(bid))) {
      @best = u32(index)
      is_changed = true
    }
  }

  is_changed
}

// Draws up candidates. It only holds scratch space.
pub type Bidder {
  outlines: Outlines = Outlines(),
  hulls: List<Shape> = [],
  partners: List<u32> = [],  // for each hull
  near: List<u32> = [],
  found: List<Candidate> = [],
}

pub fn Bidder.new() -> Bidder { Bidder {} }

pub fn Bidder.candidates(
  edit self,
  layout: Layout,
  slot: Size,
  partners: [u32],
) -> List<Candidate> {
  claim every each in result { each.is_hopeful(layout) }

  @list_hulls(layout, slot, partners)
  @found.clear()
  for first in 0..@hulls.size by estimate.lanes {
    invariant every each in @found { each.is_hopeful(layout) }

    estimate.each_price(
      @hulls[first..].first_items(estimate.lanes),
      layout,
      edit @near,
      (k, price) => {
        // No merge makes another save more, so a hull that saves nothing now can be forgotten.
        if price.saved <= 0 { return }
        (hull, partner) = (@hulls[first + k].compact(), @partners[first + k])
        @found.push(Candidate { hull, lost: price.lost, saved: u32(price.saved), partner })
      },
    )
  }

  copy @found
}

fn Bidder.list_hulls(edit self, layout: Layout, slot: Size, partners: [u32]) {
  shape = layout.shape(slot)
  @hulls.clear()
  @partners.clear()

  // A streak can be merged with itself, since a patch's record is shorter.
  if shape.kind() is :streak {
    @propose(hull.upright_around(shape, shape, layout.platter), u32(slot))
  }

  for partner in partners {
    other = layout.shape(partner)
    patch = hull.upright_around(shape, other, layout.platter)
    @propose(patch, partner)
    if @outlines.streak_around(shape, other, layout.platter) is some(streak)
        and streak.width < patch.width {
      @propose(streak, partner)
    }
  }
}

inline fn Bidder.propose(edit self, around: Shape, partner: u32) {
  @hulls.push(around)
  @partners.push(partner)
}
