// Lemmas about stripes that cover their tracks.
part of stripes

proof fn pieces_cover(pieces: [Span]) {
  require pieces.size > 0, every i in 1..pieces.size { pieces[i].start == pieces[i - 1].end }
  claim tracks.is_in_order(pieces)
  claim every frame in pieces[0].start..pieces[pieces.size - 1].end {
    tracks.has_frame(pieces, frame)
  }

  if pieces.size > 1 { pieces_cover(pieces[..pieces.size - 1]) }
}
