import ./helpers { at, runs_of }

expect runs_of([at(2, 0), at(1, 9), at(2, 0), at(1, 3)])
    .map(run => (run.track, run.first, run.last))
  == [(1, 3, 3), (1, 9, 9), (2, 0, 0)]

test "the runs have each sector once, in order, and none touches the next" (places: List<u8>) {
  positions = places.map(place => at(place / 128, place % 12))
  runs = runs_of(positions)
  expect runs.flat_map(run => List.filled_by(run.width(), i => at(run.track, run.first + i)))
    == helpers.sorted(Set.of(positions).keys())
  for i in 1..runs.size {
    expect place(runs[i]) > place(runs[i - 1]) + runs[i - 1].width()
  }
}
