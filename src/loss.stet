// The number of good sectors that a table gives up, from its shapes alone.
import ./platter { Platter, Position }
import ./recount { is_in_any }
import ./runs { Run }
import ./shape { Shape }

// The shapes have to cover all of the bad runs.
pub fn count(shapes: [Shape], bad: [Run], platter: Platter) -> Int {
  proved require every shape in shapes { shape.is_on(platter) }
  proved require runs.is_in_order(bad) and every run in bad { has_run(shapes, run, platter) }
  claim result == good_covered(shapes, bad, platter)

  var lost = recount.covered(shapes, platter)
  prove lost == good_covered(shapes, bad[..0], platter) by { without_flaws(shapes, platter) }
  for index, run in bad {
    // The runs that are yet to come still count as good.
    invariant lost == good_covered(shapes, bad[..index], platter)

    proof one_more_flaw(shapes, bad[..index], run, platter)
    lost -= run.width()
  }

  lost
}

// How many of the platter's sectors are in some shape, and in none of the bad runs.
pub spec fn good_covered(shapes: [Shape], bad: [Run], platter: Platter) -> Int {
  range_list(0, platter.tracks).sum(track => good_covered_on(shapes, bad, track, platter))
}

spec fn good_covered_on(shapes: [Shape], bad: [Run], track: Int, platter: Platter) -> Int {
  range_list(0, platter.sectors).count(sector => is_lost(shapes, bad, track, sector, platter))
}

spec fn is_lost(shapes: [Shape], bad: [Run], track: Int, sector: Int, platter: Platter) -> Bool {
  is_in_any(shapes, track, sector, platter) and not runs.is_listed(bad, Position { track, sector })
}

pub spec fn has_run(shapes: [Shape], run: Run, platter: Platter) -> Bool {
  every sector in Int(run.first)..Int(run.last) + 1 {
    is_in_any(shapes, run.track, sector, platter)
  }
}

proof fn without_flaws(shapes: [Shape], platter: Platter) {
  claim good_covered(shapes, [], platter)
    == recount.covered_between(shapes, 0, platter.tracks, platter)

  prove every track in 0..platter.tracks {
    good_covered_on(shapes, [], track, platter) == recount.covered_on(shapes, track, platter)
  }
}

proof fn one_more_flaw(shapes: [Shape], bad: [Run], run: Run, platter: Platter) {
  require has_run(shapes, run, platter), every earlier in bad { earlier.is_before(run) }
  claim good_covered(shapes, bad + [run], platter)
    == good_covered(shapes, bad, platter) - run.width()

  prove every track in 0..platter.tracks {
    good_covered_on(shapes, bad + [run], track, platter)
      == good_covered_on(shapes, bad, track, platter)
        - (if track == run.track { run.width() } else { 0 })
  } by {
    one_more_flaw_on(shapes, bad, run, track, platter)
  }

  sum_differs_at(
    range_list(0, platter.tracks),
    run.track,
    track => good_covered_on(shapes, bad + [run], track, platter),
    track => good_covered_on(shapes, bad, track, platter),
  )
}

proof fn one_more_flaw_on(shapes: [Shape], bad: [Run], run: Run, track: Int, platter: Platter) {
  require has_run(shapes, run, platter), every earlier in bad { earlier.is_before(run) }
  claim good_covered_on(shapes, bad + [run], track, platter)
    == good_covered_on(shapes, bad, track, platter)
      - (if track == run.track { run.width() } else { 0 })

  prove every sector in 0..platter.sectors {
    Int(is_lost(shapes, bad + [run], track, sector, platter))
      == Int(is_lost(shapes, bad, track, sector, platter))
        - Int(track == run.track and run.first <= sector <= run.last)
  }

  prove every end in 0..=platter.sectors {
    range_list(0, end).count(sector => is_lost(shapes, bad + [run], track, sector, platter))
      == range_list(0, end).count(sector => is_lost(shapes, bad, track, sector, platter))
        - (if track == run.track { max(0, min(end, run.last + 1) - run.first) } else { 0 })
  }
}
