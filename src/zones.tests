import random
import ./helpers { arc, wide }
import ./tree { Search }

const to_half = Goal { room: 0, count: 16 }

// Two dotted lines, which make a zone each.
fn lines(gap: Int) -> Layout {
  Layout(List.filled_by(32, i => arc(3 * i + gap * (i / 16), 5, 1).compact()), wide)
}

fn merge_lines(layout: Layout) -> (List<Compact>, List<Merge>)? {
  merge(layout, merger.pair_all(layout, 6), [0, 16, 32], to_half, 6)
}

fn merge_whole(layout: Layout, aim: Goal, partners: PartnerCount) -> (List<Compact>, List<Merge>) {
  first_in_turn = ranking.first_in_turn(layout.count)
  var whole = Merger(layout, merger.pair_all(layout, partners), partners, first_in_turn)
  var merges = List<Merge>()
  while not aim.is_met(whole.layout) and whole.merge_cheapest() is some(move) {
    merges.push(move.merge)
  }

  (whole.layout.shapes(), merges)
}

test "zones that are far apart are accepted" {
  expect merge_lines(lines(500)) == merge_whole(lines(500), to_half, 6)
}

test "zones are refused if the cheapest merge is across their border" {
  expect merge_lines(lines(-1)) is none
}

test "a round is only cut at a wide gap" {
  layout = Layout(List.filled_by(32, i => arc(3 * i + 500 * (i / 20), 5, 1).compact()), wide)
  owners = merger.pair_all(layout, 6)
  expect borders(layout, owners, Zoning { fewest_shapes: 0 }) == [0, 20, 32]
  expect borders(layout, owners, Zoning {}) == [0, 32]
}

// In a test, `work_through` finishes each job before it takes the next. This lets them overlap.
fn run_in_any_order(take agenda: Agenda, edit rng: random.Rng) -> Referee {
  var running = List<Job>()
  loop {
    while running.size < jobs_at_once and agenda.next_job() is some(job) { running.push(job) }
    if running.is_empty() {
      return agenda.referee.take() else panic("every job has finished")
    }

    // The oldest job is often left waiting, as if its core were busy.
    index = if rng.chance(0.7) { running.size - 1 } else { rng.below(running.size) }
    agenda.finish(run(running.remove(index)))
  }
}

test "whichever jobs finish first, zones that are accepted have one merger's merges" (seed: u32) {
  var rng = random.new(seed), spots = Set<Compact>(), top = 0
  for _ in 0..rng.between(2, 6) {
    for _ in 0..rng.between(3, 16) {
      spots.add(arc(top + rng.below(9), 2 * rng.below(9), 1).compact())
    }

    top += 9 + rng.below(1 << rng.below(8))
  }

  layout = Layout(spots.keys(), wide)
  (aim, partners) = (Goal { room: rng.below(300), count: layout.count / 2 }, rng.between(1, 6))
  owners = merger.pair_all(layout, partners)
  cuts = borders(layout, owners, Zoning { fewest_shapes: 0, gap_tracks: 0, most_zones: 8 })
  verdict = run_in_any_order(Agenda(layout, owners, cuts, aim, partners), edit rng).verdict(aim)
  expect verdict == merge(layout, owners, cuts, aim, partners)
  if verdict is some(outcome) { expect outcome == merge_whole(layout, aim, partners) }
}

// A wrong partner seldom changes a merge, so this looks at the partners themselves.
test "partners that a zone doesn't doubt are those of the whole platter" (seed: u32) {
  var rng = random.new(seed), spots = Set<Compact>(), search = Search()
  for _ in 0..60 { spots.add(arc(rng.below(60), 2 * rng.below(4), 1).compact()) }
  var layout = Layout(spots.keys(), wide)
  partners = rng.between(1, 4)
  owners = merger.pair_all(layout, partners)
  cuts = borders(layout, owners, Zoning { fewest_shapes: 0, gap_tracks: 0, most_zones: 4 })
  var agenda = Agenda(layout, owners, cuts, to_half, partners)
  for edit zone in agenda.idle {
    zone.moves_per_job = 1
    loop {
      journal = zone.advance()
      LoggedMove { move, doubted } = journal.moves.first() else break
      layout.apply(move.merge.hull.shape(), move.slot, journal.slots[..move.merge.replaced])
      if doubted is not none { continue }
      layout.find_nearest(move.slot, partners, edit search)
      expect search.found.map(each => each.slot)
        == zone.merger.search.found.map(each => each.slot + zone.first_slot)
    }
  }
}
