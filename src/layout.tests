import ./helpers { arc, patch, wide }
import ./shape { unit }

fn layout_of(shapes: [Shape], platter: Platter) -> Layout {
  Layout(shapes.map(shape => shape.compact()), platter)
}

fn Layout.slot_of(self, shape: Shape) -> Size {
  @slots.find(shape.compact()) else panic("it's there")
}

fn Layout.nearest(self, slot: Size, count: Size) -> List<Size> {
  var search = Search()
  @find_nearest(slot, count, edit search)
  search.found.map(neighbor => neighbor.slot)
}

test "a price counts what's covered already, and replaces all that's inside" {
  (first, last, between, crossing) = (arc(0, 98, 1), arc(3, 1, 1), arc(1, 99, 2), arc(2, 0, 50))
  var layout = layout_of([first, last, between, crossing], wide)
  var pricer = Pricer()
  around = patch(0, 4, 98, 4)
  expect pricer.price(around, layout) == Price { lost: 16 - 1 - 1 - 2 - 2, saved: 3 * 7 - 10 }

  layout.apply(around, layout.slot_of(first), pricer.replaced)
  expect layout.shapes().map(each => each.shape()).sorted_by(shape => shape.track)
    == [around, crossing]
  expect layout.count == 2 and layout.bytes == 17
}

test "the nearest shape may be across the start of the track" {
  layout = layout_of([arc(5, 0, 1), arc(5, 9, 1), arc(5, 97, 1), arc(500, 0, 1)], wide)
  nearest = layout.nearest(layout.slot_of(arc(5, 0, 1)), 2)
  expect nearest.map(slot => layout.shape(slot)) == [arc(5, 97, 1), arc(5, 9, 1)]
}

test "a streak is nearer to its other half than to a scratch that crosses it" {
  upper = Shape { track: 0, height: 100, origin: 0, slope: unit / 4, width: 1 }
  lower = Shape { ..upper, track: 120, origin: 30 * unit }
  layout = layout_of([upper, lower, arc(50, 0, 40)], wide)
  expect layout.nearest(layout.slot_of(upper), 1) == [layout.slot_of(lower)]
}

test "so it is if one half goes forward by nearly half a turn, and the other back" {
  upper = Shape { track: 0, height: 100, origin: 0, slope: 50 * unit - 1, width: 1 }
  lower = Shape { ..upper, track: 120, slope: 1 - 50 * unit }
  layout = layout_of([upper, lower, arc(50, 0, 40)], wide)
  expect layout.nearest(layout.slot_of(upper), 1) == [layout.slot_of(lower)]
}
