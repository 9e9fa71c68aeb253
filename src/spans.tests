test "a span's pieces follow each other, and cover it" (start: u8, size: u8, less_one: u8) {
  whole = Span { start, end: Int(start) + size }
  frames = Int(less_one) + 1
  pieces = whole.pieces(frames)
  expect pieces.first()?.start == whole.start
  expect pieces.last()?.end == whole.end
  for i in 1..pieces.size {
    expect pieces[i - 1].size() == frames
    expect pieces[i].start == pieces[i - 1].end
    expect 0 < pieces[i].size() <= frames
  }
}
