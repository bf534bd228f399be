// Replays the zones' moves on the whole platter, cheapest first, and checks that one Merger would
// have made the same ones.
//
// No two zones share a track, so a merge in one changes no price or bid in another. All that a zone
// can get wrong is a slot's list of candidates. That's harmless if none that it left out is ever
// the cheapest, and if such a slot only wins with a true candidate that its others don't tie with.
import parallel
import ./bidding { Bidder, Candidate }
import ./goal { Goal }
import ./layout { Layout, Pricer }
import ./merger { Merge, Move, PartnerCount }
import ./ranking { Bid }
import ./shape { Compact }
import ./tree { Search }

// Some of a zone's moves. For each in turn, `slots` has those that it replaced, and then the new
// shape's partners if they're doubted. `is_last` says that the zone has no candidates left.
pub data Journal {
  zone: Size,
  moves: List<LoggedMove> = [],
  slots: List<u32> = [],
  is_last: Bool = false,
}

// `doubted` is the number of the new shape's partners, if the zone wasn't sure of them.
pub data LoggedMove { move: Move, doubted: u32? }

// What's yet to be replayed from one zone, starting partway through its first journal.
type Backlog {
  journals: Deque<Journal> = Deque(),
  next_move: Size = 0,
  next_slot: Size = 0,
  is_complete: Bool = false,
}

// The bid of a zone's next move. `turn` settles ties as a Queue would.
data ZoneBid { bid: Bid, turn: Int, zone: Size }

fn ZoneBid.beats(self, other: ZoneBid) -> Bool {
  @bid.beats(other.bid) or (@turn < other.turn and not other.bid.beats(@bid))
}

pub type Referee {
  layout: Layout,
  goal: Goal,
  partners: PartnerCount,
  slot_count: Size,
  backlogs: List<Backlog>,
  bids: Heap<ZoneBid> = Heap(),
  awaited: Int,  // how many zones have yet to say what their next move is
  merges: List<Merge> = [],
  level: Bid? = none,  // the worst of the merges
  left_out: List<Candidate> = [],
  suspects: Map<Int, List<u32>> = Map(),  // the slots with wrong lists, and their false partners
  is_refuted: Bool = false,
  search: Search = Search(),
  bidder: Bidder = Bidder(),
}

pub fn Referee.new(
  take layout: Layout,
  borders: [Int],
  goal: Goal,
  partners: PartnerCount,
) -> Referee {
  zones = borders.size - 1
  Referee {
    slot_count: layout.count,
    layout,
    goal,
    partners,
    backlogs: List.filled_by(zones, _ => Backlog {}),
    awaited: zones,
  }
}

// Notes the candidates that were taken from some slots before the round began.
pub fn Referee.leave_out(edit self, take candidates: List<Candidate>, slots: [Int]) {
  @left_out.append(candidates)
  for slot in slots { @suspects[slot] = [] }
}

pub fn Referee.is_over(self) -> Bool { @is_refuted or @goal.is_met(@layout) }

pub fn Referee.replay(edit self, take journals: List<Journal>) {
  for journal in take journals {
    zone = journal.zone
    was_awaited = @backlogs[zone].journals.size == 0
    @backlogs[zone].is_complete = journal.is_last
    if not journal.moves.is_empty() { @backlogs[zone].journals.push_back(journal) }
    if was_awaited {
      @awaited -= 1
      @take_bid(zone)
    }
  }

  while @awaited == 0 and not @is_over() {
    best = @bids.pop(ZoneBid.beats) else return
    @replay_next(best.zone)
    @take_bid(best.zone)
  }
}

fn Referee.take_bid(edit self, zone: Size) {
  backlog = @backlogs[zone]
  if backlog.journals.first() is some(journal) {
    move = journal.moves[backlog.next_move].move
    turn = (move.slot - ranking.first_in_turn(@slot_count)).floor_mod(@slot_count)
    @bids.push(ZoneBid { bid: move.merge.bid(), turn, zone }, ZoneBid.beats)
  } else if not backlog.is_complete {
    @awaited += 1
  }
}

fn Referee.replay_next(edit self, zone: Size) {
  edit backlog = @backlogs[zone]
  LoggedMove { move, doubted } = backlog.journals[0].moves[backlog.next_move]
  if @suspects.swap_remove(move.slot) is some(false_partners)
      and (move.is_tied or false_partners.has(move.partner)) {
    @is_refuted = true
  }

  slots = backlog.journals[0].slots[backlog.next_slot..]
  @layout.apply(move.merge.hull.shape(), move.slot, slots[..move.merge.replaced])
  @merges.push(move.merge)
  @level = ranking.worse(@level, move.merge.bid())
  guessed = doubted.map(count => copy slots[move.merge.replaced..][..count])

  backlog.next_move += 1
  backlog.next_slot += move.merge.replaced + (doubted else 0)
  if backlog.next_move == backlog.journals[0].moves.size {
    _ = backlog.journals.pop_front()
    (backlog.next_move, backlog.next_slot) = (0, 0)
  }

  if guessed is some(partners) { @check_partners(move.slot, partners) }
}

fn Referee.check_partners(edit self, slot: Size, guessed: [u32]) {
  @layout.find_nearest(slot, @partners, edit @search)
  partners = @search.found.map(neighbor => u32(neighbor.slot))
  if partners == guessed { return }
  @suspects[slot] = guessed.filter(partner => not partners.has(partner))
  @left_out.append(
    @bidder.candidates(@layout, slot, partners.filter(partner => not guessed.has(partner)))
  )
}

// Returns the shapes that are left and the merges, unless they may be wrong.
pub fn Referee.verdict(take self, goal: Goal) -> (List<Compact>, List<Merge>)? {
  claim if result is some((shapes, _)) { goal.is_met_by(shapes) }

  if @is_refuted or not goal.is_met(@layout) { return none }
  level = try @level

  // A candidate never lost less than it does now, or saved more than it did at first.
  had_chances = parallel.map(@left_out.chunks(64).list(), batch => {
    var pricer = Pricer()
    batch.any(each => not level.beats(Bid {
      ..each.bid(),
      lost: pricer.price(each.hull.shape(), @layout).lost,
    }))
  })

  if had_chances.has(true) { none } else { (@layout.shapes(), take @merges) }
}
