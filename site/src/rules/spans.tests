test "ticks that follow each other make one span" {
  var spans = List<Span>()
  for tick in [3, 4, 5, 7] { add_tick(edit spans, tick) }
  expect spans == [Span { from: 3, until: 6 }, Span { from: 7, until: 8 }]
}

test "spans that overlap or touch are joined, in whatever order they come" {
  spans = [(9, 12), (0, 5), (1, 2), (5, 8), (9, 10)].map(((from, until)) => Span { from, until })
  expect join(spans) == [Span { from: 0, until: 8 }, Span { from: 9, until: 12 }]
  expect join([]).is_empty()
}
