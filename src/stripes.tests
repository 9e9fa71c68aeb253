fn stripe(index: Size, start: Size, end: Size) -> Stripe {
  Stripe { index, span: Span { start, end } }
}

test "tracks take turns, and an empty one has a stripe too" {
  expect in_turns(cut([5, 0, 4], [2, 2, 2])) == [
    stripe(0, 0, 2),
    stripe(1, 0, 0),
    stripe(2, 0, 2),
    stripe(0, 2, 4),
    stripe(2, 2, 4),
    stripe(0, 4, 5),
  ]
}

test "each track is cut by its own measure" {
  expect cut([4, 4], [3, 4]) == [stripe(0, 0, 3), stripe(0, 3, 4), stripe(1, 0, 4)]
}
