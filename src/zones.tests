import ./helpers { arc }
import ./platter { Platter }

const wide = Platter { tracks: 1000, sectors: 100 }

const goal = Goal { room: 0, count: 16 }

// Two dotted lines, which make a zone each.
fn lines(gap: Int) -> Layout {
  Layout(List.filled_by(32, i => arc(3 * i + gap * (i / 16), 5, 1).compact()), wide)
}

fn merge_lines(layout: Layout) -> (List<Compact>, List<Merge>)? {
  merge(layout, merger.pair_all(layout, 6), [0, 16, 32], goal, 6)
}

test "zones that are far apart are accepted" {
  layout = lines(500)
  var whole = Merger(layout, merger.pair_all(layout, 6), 6, 0), merges = List<Merge>()
  while not goal.is_met(whole.layout) and whole.merge_cheapest() is some(move) {
    merges.push(move.merge)
  }

  expect merge_lines(layout) == (whole.layout.shapes(), merges)
}

test "zones are refused if the cheapest merge is across their border" {
  expect merge_lines(lines(-1)) is none
}

test "a round is only cut at a wide gap" {
  layout = Layout(List.filled_by(32, i => arc(3 * i + 500 * (i / 20), 5, 1).compact()), wide)
  owners = merger.pair_all(layout, 6)
  expect borders(layout, owners, Zoning { fewest_shapes: 0 }) == [0, 20, 32]
  expect borders(layout, owners, Zoning {}) == [0, 32]
}
