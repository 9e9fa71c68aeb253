// Lemmas about stripes that cover their tracks.
part of stripes

proof fn pieces_cover(pieces: [Span]) {
  require pieces.size > 0, every i in 1..pieces.size { pieces[i].start == pieces[i - 1].end }
  claim spans.is_in_order(pieces)
  claim every frame in pieces[0].start..pieces[pieces.size - 1].end {
    spans.has_frame(pieces, frame)
  }

  if pieces.size > 1 { pieces_cover(pieces[..pieces.size - 1]) }
}

// How many of a track's frames these stripes have.
pub spec fn frames_done(stripes: [Stripe], index: Int) -> Int {
  claim result >= 0

  stripes.sum(stripe => if stripe.index == index { stripe.span.size() } else { 0 })
}

proof fn done_is_the_start(stripes: [Stripe], lengths: [Size], index: Size, count: Int) {
  require cover(stripes, lengths), index < lengths.size, 0 <= count <= stripes.size

  spec done = frames_done(stripes[..count], index)
  claim done <= lengths[index]
  claim every k in 0..count { stripes[k].index != index or stripes[k].span.end <= done }
  claim every k in count..stripes.size {
    stripes[k].index != index or stripes[k].span.start >= done
  }

  if count > 0 { done_is_the_start(stripes, lengths, index, count - 1) }
}

// Each stripe starts where its track's earlier ones left off, and together they reach its end.
pub proof fn follow_each_other(stripes: [Stripe], lengths: [Size]) {
  require cover(stripes, lengths)
  claim every k in 0..stripes.size {
    stripes[k].span.start == frames_done(stripes[..k], stripes[k].index)
  } by {
    done_is_the_start(stripes, lengths, stripes[k].index, k)
  }

  claim every index in 0..lengths.size { frames_done(stripes, index) == lengths[index] } by {
    done_is_the_start(stripes, lengths, index, stripes.size)
  }
}
