// Stretches of a track's frames, and lists of them.

// The frames from `start` up to, but not including, `end`.
pub data Span { start: Size, end: Size } where start <= end

pub fn Span.size(self) -> Size { @end - @start }

pub fn Span.overlap(self, other: Span) -> Span? {
  start = max(@start, other.start)
  end = min(@end, other.end)
  if start < end { Span { start, end } } else { none }
}

// Cuts this span into pieces of `frames` frames, the last of which may be shorter. An empty span is
// one empty piece.
pub fn Span.pieces(self, frames: Int) -> List<Span> {
  require frames > 0
  claim result.size > 0, result[0].start == @start, result[result.size - 1].end == @end
  claim every i in 1..result.size { result[i].start == result[i - 1].end }
  claim every piece in result { @start <= piece.start and piece.end <= @end }
  claim result.size == 1 or every piece in result { piece.start < piece.end }

  List.filled_by(max(@size().ceil_div(frames), 1), index => {
    start = @start + index * frames
    Span { start, end: start + min(frames, @end - start) }
  })
}

pub spec fn is_in_order(spans: [Span]) -> Bool {
  every j in 0..spans.size {
    every i in 0..j { spans[i].end <= spans[j].start }
  }
}

pub spec fn has_frame(spans: [Span], frame: Int) -> Bool {
  any i in 0..spans.size { spans[i].start <= frame < spans[i].end }
}

pub spec fn is_clear_of(span: Span, holes: [Span]) -> Bool {
  every hole in holes { max(span.start, hole.start) >= min(span.end, hole.end) }
}

// Takes spans in the order of their starts, and joins those that touch or overlap.
pub fn joined(spans: [Span]) -> List<Span> {
  spec are_sorted = every j in 0..spans.size {
    every i in 0..j { spans[i].start <= spans[j].start }
  }

  claim is_in_order(result)
  claim every i in 1..result.size { result[i - 1].end < result[i].start }
  claim if are_sorted {
    every frame: Size { has_frame(result, frame) == has_frame(spans, frame) }
  }

  var all = List<Span>()
  for index, span in spans {
    invariant not are_sorted
      or all.is_empty()
      or (index > 0 and all[all.size - 1].start <= spans[index - 1].start)

    if edit all.last() is some(last) and span.start <= last.end {
      last.end = max(last.end, span.end)
    } else {
      all.push(span)
    }
  }

  all
}

// The parts of this span that are in none of `holes`, which are in order.
pub fn Span.without(self, holes: [Span]) -> List<Span> {
  proved require is_in_order(holes)
  claim every part in result { is_clear_of(part, holes) }
  claim is_in_order(result), every part in result { @start <= part.start < part.end <= @end }
  claim every frame: Size {
    has_frame(result, frame) == (@start <= frame < @end and not has_frame(holes, frame))
  }

  var parts = List<Span>(), start = @start
  for index, hole in holes {
    invariant @start <= start <= @end
    invariant every frame in @start..start { has_frame(parts, frame) or has_frame(holes, frame) }
    invariant every earlier in holes[..index] {
      earlier.overlap(self) is none or min(earlier.end, @end) <= start
    }

    cut = hole.overlap(self) else continue
    if start < cut.start { parts.push(Span { start, end: cut.start }) }
    start = max(start, cut.end)
  }

  if start < @end { parts.push(Span { start, end: @end }) }
  parts
}
