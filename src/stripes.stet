// Shares out an album's frames among the cores.
part proofs/stripes

import ./spans { Span }

// About how many bytes of a track's stored samples a core takes on at once.
pub const usual_stripe_bytes = 24 << 20

// Some frames of the track at `index`, which one core works through.
pub data Stripe { index: Size, span: Span }

pub spec fn Stripe.has(self, index: Int, frame: Int) -> Bool {
  @index == index and @span.start <= frame < @span.end
}

// Each frame of each track is in just one stripe, and a track's stripes are in order. Only an empty
// track has an empty one.
pub spec fn cover(stripes: [Stripe], lengths: [Size]) -> Bool {
  (every stripe in stripes {
    stripe.index < lengths.size
      and stripe.span.end <= lengths[stripe.index]
      and (stripe.span.start < stripe.span.end or lengths[stripe.index] == 0)
  })
    and (every index in 0..lengths.size {
      every frame in 0..lengths[index] {
        any stripe in stripes { stripe.has(index, frame) }
      }
    })
    and every j in 0..stripes.size {
      every i in 0..j {
        if stripes[i].index == stripes[j].index { stripes[i].span.end <= stripes[j].span.start }
      }
    }
}

// Cuts tracks of these lengths into stripes, each of up to its track's `stripe_frames`. Every track
// has at least one, so even an empty one is checked for changes.
pub fn cut(lengths: [Size], stripe_frames: [Int]) -> List<Stripe> {
  require stripe_frames.size == lengths.size, every frames in stripe_frames { frames > 0 }
  claim cover(result, lengths)

  var stripes = List<Stripe>()
  for index, length in lengths {
    invariant cover(stripes, lengths[..index])

    pieces = Span { start: 0, end: length }.pieces(stripe_frames[index])
    proof pieces_cover(pieces)
    more = pieces.map(span => Stripe { index, span })
    prove every frame in 0..length {
      any stripe in more { stripe.has(index, frame) }
    } by {
      prove every i in 0..pieces.size { more[i].span == pieces[i] }
    }

    prove cover(stripes + more, lengths[..index + 1])
    stripes.append(more)
  }

  stripes
}

// A file takes one write at a time, so this has the tracks take turns.
pub fn in_turns(stripes: [Stripe]) -> List<Stripe> {
  claim every lengths: List<Size> {
    if cover(stripes, lengths) { cover(result, lengths) }
  }

  stripes.sorted_by(stripe => stripe.span.start)
}
