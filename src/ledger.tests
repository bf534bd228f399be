import random
import ./helpers { arc, patch, random_shape, wide }
import ./hull { Outlines }
import ./layout { Pricer }

// Merges, and tells the ledger.
fn Ledger.merge(edit self, hull: Shape, edit layout: Layout) {
  var pricer = Pricer()
  _ = pricer.price(hull, layout)
  layout.apply(hull, pricer.replaced[0], pricer.replaced)
  @note_merge(hull, pricer.near, layout)
}

test "a price follows the merges inside its hull, across its edge and elsewhere" {
  spots = List.filled_by(200, index => arc(5 * index, index % 2 * 50, 1).compact())
  var layout = Layout(spots, wide), ledger = Ledger()
  tall = patch(0, 1000, 99, 3).compact()
  expect ledger.price(tall, wide) is none
  ledger.note_price(tall, Price { lost: 2900, saved: 690 }, many_shapes)

  ledger.merge(patch(0, 11, 0, 1), edit layout)
  expect ledger.price(tall, wide) == Price { lost: 2900 - 9, saved: 690 - 4 }

  ledger.merge(patch(20, 6, 0, 51), edit layout)
  ledger.merge(patch(35, 11, 50, 1), edit layout)
  expect ledger.price(tall, wide) == Price { lost: 2900 - 9 - 11, saved: 690 - 4 - 7 }
}

test "after any merges, a price that it gives is the one that's worked out afresh" (seed: u32) {
  var rng = random.new(seed), ledger = Ledger(), pricer = Pricer(), outlines = Outlines()
  platter = Platter { tracks: rng.between(1, 300), sectors: rng.between(1, 40) }
  shapes = List.filled_by(60, _ => {
    shape = random_shape(edit rng, platter)
    Shape { ..shape, height: min(shape.height, 2 << rng.below(6)) }.compact()
  })

  var layout = Layout(shapes, platter)
  watched = List.filled_by(8, _ => random_shape(edit rng, platter))
  while layout.count > 2 {
    for each in watched {
      if rng.chance(0.3) { continue }
      fresh = pricer.price(each, layout)
      match ledger.price(each.compact(), platter) {
        some(known) => expect known == fresh
        none => ledger.note_price(each.compact(), fresh, many_shapes)
      }
    }

    left = layout.shapes()
    first = rng.below(left.size - 1)
    (a, b) = (left[first].shape(), left[first + 1].shape())
    streak = if rng.chance(0.7) { outlines.streak_around(a, b, platter) } else { none }
    ledger.merge(streak else hull.upright_around(a, b, platter), edit layout)
  }
}
