// Lemmas about where frames and samples lie.
part of tracks

// A word of a tile is in a part's range just if its frame is in that part.
pub proof fn word_is_in_part(track: Track, part: Span, tile: Span, i: Int) {
  require tile.start <= part.start, 0 <= i

  spec channels = track.format.channels
  spec from = (part.start - tile.start) * channels
  spec to = (part.end - tile.start) * channels
  claim (from <= i < to) == (part.start <= tile.start + i / channels < part.end)
  claim if from <= i {
    part.start + (i - from) / channels == tile.start + i / channels
  }

  claim (to - from) % channels == 0
}
