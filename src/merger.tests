import random
import ./helpers { any_platter, arc, cells, covered_by, patch, random_scan, random_shape, wide }
import ./hull
import ./plain/hull as plain_hull
import ./platter { Platter, Position }
import ./plain/recognize
import ./recount

// A table as sets of sectors, which prices a merge by the spec's words.
type Model { platter: Platter, shapes: List<Shape> }

fn Model.covered(self) -> Set<Position> { covered_by(@shapes, @platter) }

fn Model.bytes(self) -> Int {
  @shapes.sum(shape => if shape.slope != 0 { 16 } else if shape.height > 1 { 10 } else { 7 })
}

fn Model.with_hull(self, hull: Shape) -> Model {
  inside = covered_by([hull], @platter)
  kept = @shapes.filter(shape => not cells(shape, @platter).all(cell => inside.has(cell)))
  Model { platter: @platter, shapes: kept + [hull] }
}

fn Model.price(self, hull: Shape) -> Price {
  after = @with_hull(hull)
  Price { lost: after.covered().size - @covered().size, saved: @bytes() - after.bytes() }
}

fn merger_of(take shapes: List<Shape>, platter: Platter, partners: PartnerCount) -> Merger {
  layout = Layout(shapes.map(shape => shape.compact()), platter)
  Merger(layout, pair_all(layout, partners), partners, ranking.first_in_turn(layout.count))
}

fn Merger.shapes(self) -> List<Shape> { @layout.shapes().map(each => each.shape()) }

// Makes a merge, and begins a new round if half of the shapes have gone.
fn Merger.next_merge(edit self) -> Merge? {
  move = try @merge_cheapest()
  if 2 * @layout.count <= @owners.size { self = merger_of(@shapes(), @layout.platter, @partners) }

  move.merge
}

// Merges until nothing is left to merge, and compares each merge with the hulls that `rivals`
// lists.
fn check_merges(take merger: Merger, rivals: fn(Merger) -> List<Shape>) {
  var model = Model { platter: merger.layout.platter, shapes: merger.shapes() }
  loop {
    hulls = Set.of(rivals(merger))
    merge = merger.next_merge() else break
    expect hulls.has(merge.hull.shape())
    expect (Price { lost: merge.lost, saved: merge.saved }) == model.price(merge.hull.shape())
      and merge.saved > 0
    for rival in hulls {
      price = model.price(rival)
      if price.saved > 0 { expect merge.lost * price.saved <= price.lost * merge.saved }
    }

    after = model.with_hull(merge.hull.shape())
    expect merge.replaced == model.shapes.size + 1 - after.shapes.size
    model = after
    expect Set.of(merger.shapes()) == Set.of(model.shapes)
    expect merger.layout.bytes == model.bytes()
  }

  expect model.shapes.size <= 1 and model.bytes() <= 10
}

// Either what a scan gives, or shapes that overlap from the start.
fn random_merger(seed: u32, partners: PartnerCount) -> Merger {
  var rng = random.new(seed)
  platter = Platter { tracks: rng.between(1, 14), sectors: rng.between(1, 14) }
  if rng.chance(0.5) {
    return merger_of(recognize.shapes(random_scan(edit rng, platter), platter), platter, partners)
  }

  merger_of(List.filled_by(rng.below(10), _ => random_shape(edit rng, platter)), platter, partners)
}

fn check_against_all_pairs(seed: u32) {
  check_merges(random_merger(seed, 1000), merger => {
    platter = merger.layout.platter
    var hulls = List<Shape>()
    for a in merger.shapes() {
      for b in merger.shapes() {
        // Only a streak is a candidate by itself.
        if a == b and a.slope == 0 and merger.shapes().count(each => each == a) == 1 { continue }
        around = hull.upright_around(a, b, platter)
        hulls.push(around)
        if a != b
            and plain_hull.streak_around(a, b, platter) is some(streak)
            and streak.width < around.width {
          hulls.push(streak)
        }
      }
    }

    hulls
  })
}

test "with enough partners, no pair of shapes has a cheaper merge" (seed: u32) {
  check_against_all_pairs(seed)
}

// A streak ends up inside a patch that was there from the start, but sweeps over its one gap.
test "so it is when shapes start inside one another" { check_against_all_pairs(4_208_095_273) }

// That's why an arc or a patch would save nothing by itself.
test "merging a scan never leaves one shape inside another" (seed: u32) {
  var rng = random.new(seed)
  platter = Platter { tracks: rng.between(1, 14), sectors: rng.between(1, 14) }
  recognized = recognize.shapes(random_scan(edit rng, platter), platter)
  var merger = merger_of(recognized, platter, rng.between(1, 9))
  while merger.next_merge() is not none {
    sets = merger.shapes().map(shape => covered_by([shape], platter))
    for outer in sets { expect sets.count(inner => outer.has_all(inner)) == 1 }
  }
}

test "with few partners, no candidate is cheaper, whatever its bid was" (seed: u32, few: u8) {
  check_merges(random_merger(seed, Int(few) % 4 + 1), merger => {
    var hulls = List<Shape>()
    for slot, owner in merger.owners {
      for each in owner.candidates {
        if merger.has_partner(slot, each) { hulls.push(each.hull.shape()) }
      }
    }

    hulls
  })
}

test "a greater loss is taken first if it saves enough more" {
  // The patch would lose 6 sectors and save 4 bytes, and the arc 9 for 7.
  var merger = merger_of([arc(0, 0, 1), arc(7, 0, 1), arc(500, 95, 1), arc(500, 5, 1)], wide, 8)
  expect merger.next_merge()
    == Merge { hull: arc(500, 95, 11).compact(), lost: 9, saved: 7, replaced: 2 }
  expect merger.next_merge()?.hull.shape() == patch(0, 8, 0, 1)
}

test "a sector that one merge gave up isn't lost again by the next" {
  // Each pair would lose 9 sectors, and the far one would come second if the other two didn't
  // cross.
  cross = [arc(10, 0, 3), arc(10, 12, 3), patch(3, 3, 7, 1), arc(15, 7, 1)]
  var merger = merger_of(cross + [patch(500, 4, 0, 1), arc(513, 0, 1)], wide, 8)
  losses = List.filled_by(3, _ => merger.next_merge()?.lost)
  expect losses == [9, 8, 9]
}

// A bid that's too high seldom changes which merge wins, so this looks at the bids themselves.
test "no bid is ever worse than its candidate's true price" (seed: u32) {
  var rng = random.new(seed)
  platter = Platter { tracks: rng.between(10, 60), sectors: rng.between(10, 60) }
  spots = List.filled_by(25, _ => arc(rng.below(platter.tracks), rng.below(platter.sectors), 1))
  var merger =
    merger_of(spots + List.filled_by(5, _ => random_shape(edit rng, platter)), platter, 3)
  var pricer = Pricer()
  while merger.next_merge() is not none {
    for owner in merger.owners {
      for candidate in owner.candidates {
        price = pricer.price(candidate.hull.shape(), merger.layout)
        expect candidate.lost <= price.lost and candidate.saved >= price.saved
      }
    }
  }
}

// There are enough slots for the trees to have two levels, so a discount has to search for its
// bids.
test "among many long shapes, no bid is too high and each loss is the recount's" (seed: u32) {
  var rng = random.new(seed), pricer = Pricer()
  platter = Platter { ..any_platter(edit rng), tracks: rng.between(20, 200) }
  shapes = List.filled_by(rng.between(17, 40), _ => {
    shape = random_shape(edit rng, platter)
    if rng.chance(0.7) { arc(shape.track, shape.origin / 65_536, 1) } else { shape }
  })

  var merger = merger_of(shapes, platter, 2), covered = recount.covered(merger.shapes(), platter)
  while merger.next_merge() is some(merge) {
    covered += merge.lost
    expect recount.covered(merger.shapes(), platter) == covered
    for owner in merger.owners {
      for candidate in owner.candidates {
        price = pricer.price(candidate.hull.shape(), merger.layout)
        expect candidate.lost <= price.lost and candidate.saved >= price.saved
      }
    }
  }
}
