// Merges a round on several cores. The platter is cut where it has a run of empty tracks, and each
// zone is merged as if the others weren't there. That's only a guess, which the referee checks.
import parallel
import ./bidding { Candidate, Owner }
import ./goal { Goal }
import ./layout { Layout }
import ./merger { Merge, Merger, PartnerCount }
import ./platter { max_tracks }
import ./ranking { Bid }
import ./referee { Journal, LoggedMove, Referee }
import ./shape { Compact, Kind, Shape }

// A round is only cut up if it has `fewest_shapes`, and only at a gap that a hull would lose too
// much by crossing: `gap_tracks`, and as many more for each sector that a typical bid would lose
// to save an arc.
pub data Zoning {
  fewest_shapes: Size = 4096,
  gap_tracks: Size = 16,
  most_zones: Size where it > 0 = 64,
}

// Returns the first slot of each zone, and then the number of slots.
pub fn borders(layout: Layout, owners: [Owner], zoning: Zoning) -> List<Int> {
  count = owners.size
  if count < max(zoning.fewest_shapes, 2) { return [0, count] }
  var samples = List.filled_by(255, index => {
    owners[index * count / 255].best_bid().map(bid => Kind.arc.bytes * bid.lost / bid.saved) else 0
  })

  samples.sort()
  least_gap = zoning.gap_tracks * (1 + samples[samples.size * 3 / 4])

  // The first track that's used by any slot from each one on.
  var tops = List.filled(count + 1, i32.max_value())
  for slot in reverse 0..count { tops[slot] = min(tops[slot + 1], layout.tree.box(slot).top) }

  // Each run of slots is cut at its widest gap.
  var found: List<Int> = [0], bottom = 0
  run = count.ceil_div(zoning.most_zones)
  for index in 0..count.ceil_div(run) {
    var widest = least_gap - 1, border: Int? = none
    for slot in max(index * run, 1)..min((index + 1) * run, count) {
      bottom = max(bottom, layout.tree.box(slot - 1).bottom)
      if tops[slot] - bottom > widest { (widest, border) = (tops[slot] - bottom, slot) }
    }

    if border is some(slot) { found.push(slot) }
  }

  found + [count]
}

// Returns the shapes that are left and the merges, exactly as one Merger would have made them, or
// none if the zones may have affected one another.
pub fn merge(
  layout: Layout,
  take owners: List<Owner>,
  borders: [Int],
  goal: Goal,
  partners: PartnerCount,
) -> (List<Compact>, List<Merge>)? {
  claim if result is some((shapes, _)) { goal.is_met_by(shapes) }

  var agenda = parallel.work_through(
    Agenda(layout, owners, borders, goal, partners),
    at_once: jobs_at_once,
    next: (edit agenda) => agenda.next_job(),
    run: (take job) => run(job),
    finish: (edit agenda, take done) => agenda.finish(done),
  )

  finished = agenda.referee.take() else panic("every job has finished")
  finished.verdict(goal)
}

// More would have zones that are ahead take cores from the one that's furthest behind.
const jobs_at_once = 4

// Its shapes are on the tracks `top..bottom`, and no other zone's are on `above..below`.
type Zone {
  number: Size,
  first_slot: Size,
  merger: Merger,
  partners: PartnerCount,
  top: Int,
  bottom: Int,
  above: Int? = none,
  below: Int? = none,
  moves_per_job: Size,
  level: Bid? = none,         // the worst that it has merged at
  left_out: List<Candidate>,  // the first candidates whose partners are in other zones
  confined: List<Int>,        // the slots that those were taken from
}

// Moves the owners into the zone.
fn Zone.of(
  layout: Layout,
  edit owners: [Owner],
  number: Size,
  first: Size,
  partners: PartnerCount,
) -> Zone {
  end = first + owners.size
  var own = List<Owner>()
  var left_out = List<Candidate>()
  var confined = List<Int>()
  var top = max_tracks
  var bottom = 0
  own.reserve_exact(owners.size)
  for index, edit owner in owners {
    before = left_out.size
    owner.confine(first, end, edit left_out)
    if left_out.size > before { confined.push(first + index) }
    own.push(replace(edit owner, Owner()))

    box = layout.tree.box(first + index)
    (top, bottom) = (min(top, box.top), max(bottom, box.bottom))
  }

  first_in_turn = ranking.first_in_turn(layout.count) - first
  merger = Merger(layout.part(first, end), own, partners, first_in_turn)
  Zone {
    number,
    first_slot: first,
    merger,
    partners,
    top,
    bottom,
    moves_per_job: owners.size / 64 + 2,
    left_out,
    confined,
  }
}

fn Zone.advance(edit self) -> Journal {
  var journal = Journal { zone: @number }
  first = u32(@first_slot)
  for _ in 0..@moves_per_job {
    var move = @merger.merge_cheapest() else return Journal { ..journal, is_last: true }
    (move.slot, move.partner) = (move.slot + first, move.partner + first)
    @level = ranking.worse(@level, move.merge.bid())

    for slot in @merger.pricer.replaced { journal.slots.push(slot + first) }
    var doubted: u32? = none
    if @may_have_other_partners(move.merge.hull.shape()) {
      doubted = u32(@merger.search.found.size)
      for neighbor in @merger.search.found { journal.slots.push(u32(neighbor.slot) + first) }
    }

    journal.moves.push(LoggedMove { move, doubted })
  }

  journal
}

// Whether a search of the whole platter might give the newest shape other partners, or another
// order. Reaching another zone would take at least its width for each track between them.
fn Zone.may_have_other_partners(self, shape: Shape) -> Bool {
  furthest = @merger.search.found.get(@partners - 1) else return true
  @merger.search.is_tie_unsure
    or (@above is some(above) and (shape.track - above + 1) * shape.width <= furthest.distance)
    or (@below is some(below) and (below - shape.end() + 1) * shape.width <= furthest.distance)
}

// No zone knows when the round will end, so each runs a little at a time until the referee says so.
// The referee and the zones are each either here or in a job.
type Agenda {
  idle: List<Zone>,
  referee: Referee?,
  journals: List<Journal> = [],
  is_over: Bool = false,
}

type Job = advance(Zone) | replay(Referee, List<Journal>)
type Done = advanced(Zone, Journal) | replayed(Referee)

fn Agenda.new(
  layout: Layout,
  take owners: List<Owner>,
  borders: [Int],
  goal: Goal,
  partners: PartnerCount,
) -> Agenda {
  var idle = parallel.map_parts(
    edit owners,
    borders,
    (number, edit part) => Zone.of(layout, edit part, number, borders[number], partners),
  )
  owners = []

  var referee = Referee(copy layout, borders, goal, partners)
  for number in 0..idle.size {
    referee.leave_out(idle[number].left_out.take(), idle[number].confined)
    if number > 0 {
      (idle[number].above, idle[number - 1].below) = (idle[number - 1].bottom, idle[number].top)
    }
  }

  Agenda { idle, referee }
}

fn Agenda.next_job(edit self) -> Job? {
  if @is_over { return none }
  if not @journals.is_empty() and @referee.take() is some(referee) {
    return :replay(referee, @journals.take())
  }

  if @idle.is_empty() { return none }

  var last = 0
  for index, zone in @idle {
    if zone.is_behind(@idle[last]) { last = index }
  }

  :advance(@idle.swap_remove(last))
}

fn Zone.is_behind(self, other: Zone) -> Bool {
  (some(level), some(other_level)) = (@level, other.level) else return @level is none
  level.beats(other_level)
}

fn run(take job: Job) -> Done {
  match take job {
    :advance(waiting) => {
      var zone = waiting
      journal = zone.advance()
      :advanced(zone, journal)
    }
    :replay(waiting, journals) => {
      var referee = waiting
      referee.replay(journals)
      :replayed(referee)
    }
  }
}

fn Agenda.finish(edit self, take done: Done) {
  match take done {
    :advanced(zone, journal) => {
      if not journal.is_last { @idle.push(zone) }
      @journals.push(journal)
    }
    :replayed(referee) => {
      @is_over = referee.is_over()
      @referee = referee
    }
  }
}
