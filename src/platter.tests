const ten = Platter { tracks: 1, sectors: 10 }

expect ten.ahead(2, 7) == 5 and ten.ahead(7, 2) == 5 and ten.ahead(9, 0) == 1
expect ten.shorter_way(9) == -1 and ten.shorter_way(-27) == 3 and ten.shorter_way(5) == -5

fn sectors_of(span: Span) -> List<Int> { List.filled_by(span.width, i => (span.start + i) % 10) }

fn all_spans() -> List<Span> {
  List.filled_by(100, i => Span { start: i / 10, width: i % 10 + 1 })
}

test "no shorter span has both, and their order doesn't matter" {
  spans = all_spans()
  a = spans[each(0..100)]
  for b in spans {
    wanted = Set.of(sectors_of(a) + sectors_of(b))
    shortest = spans.filter(span => Set.of(sectors_of(span)).has_all(wanted)).min_by(s => s.width)
    expect ten.join(a, b).width == shortest?.width
    expect ten.join(a, b) == ten.join(b, a)
  }
}
