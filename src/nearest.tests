import random
import ./bounds { around, nowhere }
import ./helpers { any_platter, random_platter, random_shape }
import ./plain/bounds as plain

test "the nearest slots are those that sorting would give, after boxes change" (seed: u32) {
  var rng = random.new(seed)
  platter = Platter { tracks: rng.between(1, 200), sectors: rng.between(1, 200) }
  var boxes =
    List.filled_by(rng.between(1, 40), _ => around(random_shape(edit rng, platter), platter))
  var tree = Tree.of(boxes.size, slot => boxes[slot])
  for _ in 0..20 {
    slot = rng.below(boxes.size)
    boxes[slot] = if rng.chance(0.5) {
      nowhere
    } else {
      around(random_shape(edit rng, platter), platter)
    }

    tree.set(slot, boxes[slot])
  }

  expect tree == Tree.of(boxes.size, slot => boxes[slot])

  probe = random_shape(edit rng, platter)
  tree.set(0, around(probe, platter))
  var distances = List<Int>()
  for slot in 1..boxes.size {
    if boxes[slot] != nowhere {
      distances.push(max(slot, boxes[slot].growth_to_reach(probe, platter)))
    }
  }

  var search = Search()
  tree.find_nearest(probe, 0, 5, platter, edit search, slot => slot)
  expect search.found.map(neighbor => neighbor.distance) == distances.sorted().first_items(5)
}

test "slots that are equally near come in the binary tree's order" (seed: u32) {
  var rng = random.new(seed), search = Search()
  platter = if rng.chance(0.5) { random_platter(edit rng) } else { any_platter(edit rng) }
  shapes = List.filled_by(rng.between(1, 300), _ => random_shape(edit rng, platter))
  tree = Tree.of(shapes.size, slot => around(shapes[slot], platter))
  binary = plain.Tree.of(shapes.map(shape => plain.around(shape, platter)))
  for _ in 0..10 {
    (home, count) = (rng.below(shapes.size), rng.between(1, 9))
    tree.find_nearest(shapes[home], home, count, platter, edit search, slot => slot % 3)
    expected = binary.nearest(shapes[home], count, platter, slot => if slot == home {
      none
    } else {
      slot % 3
    })

    expect search.found.map(each => each.slot) == expected.map(each => each.slot)
  }
}
