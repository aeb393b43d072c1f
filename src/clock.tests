test "times and lengths are written as people say them" {
  expect "{Span { start: day_minutes + 485, end: day_minutes + 1050 }}" == "Tue 8:05–17:30"
  expect "{Span { start: 1320, end: day_minutes + 360 }}" == "Mon 22:00–6:00"
  expect "{Span { start: 600, end: 2 * day_minutes + 60 }}" == "Mon 10:00–Wed 1:00"
  expect [0, 45, 120, 65].map(length_text) == ["0 min", "45 min", "2 h", "1 h 5 min"]
}

test "spans that only touch share nothing" {
  (early, late) = (Span { start: 0, end: 10 }, Span { start: 10, end: 20 })
  expect not early.overlaps(late) and early.shared_minutes(late) == 0
  expect early.widened(5, 5) == Span { start: 0, end: 15 }
}

test "cutting holes leaves exactly the other minutes" (span: Span, holes: List<Span>) {
  pieces = span.without(holes)
  for minute in (holes + [span]).flat_map(edge => [
    edge.start - 1,
    edge.start,
    edge.end - 1,
    edge.end,
  ]) {
    is_left = span.has(minute) and not holes.any(hole => hole.has(minute))
    expect pieces.count(piece => piece.has(minute)) == if is_left { 1 } else { 0 }
  }
}
