// The terms and lemmas that tie the plain version to the model.
part of plain

spec fn is_stored_size(bits: Int) -> Bool { bits == 8 or bits == 16 or bits == 24 or bits == 32 }

// The command would accept these options.
spec fn Album.has_valid_format(self) -> Bool {
  is_stored_size(@source_bits)
    and 1 <= @channels <= 255
    and 1 <= @rate < 1 << 32
    and 2 <= @target_bits <= 24
}

spec fn silent_frames(levels: [Int], channels: Int) -> [Bool] {
  opaque

  require channels >= 1
  claim result.size == levels.size / channels
  claim every frame in 0..result.size { result[frame] == is_silent_frame(levels, channels, frame) }

  range_list(0, levels.size / channels).map(frame => is_silent_frame(levels, channels, frame))
}

spec fn is_silent_frame(levels: [Int], channels: Int, frame: Int) -> Bool {
  every i in frame * channels..(frame + 1) * channels { (levels.get(i) else 0) == 0 }
}

proof fn frame_is_silent(levels: [Int], channels: Int, frame: Int) {
  require channels >= 1, 0 <= frame < levels.size / channels
  claim 0 <= frame * channels, frame * channels + channels <= levels.size
  claim is_silent_frame(levels, channels, frame)
    == levels[frame * channels..frame * channels + channels].all(level => level == 0)
}

spec fn runs_of(silent: [Bool]) -> List<List<Bool>> { silent.chunks_by(is_silent => is_silent) }

// What the run that starts at `start` is, and whether it's a gap.
proof fn first_run(silent: [Bool], rate: Int, start: Int) {
  require 0 <= start < silent.size, silence.is_between_runs(silent, start)

  spec runs = runs_of(silent[start..])
  spec end = start + runs[0].size
  claim runs.size > 0,
    start < end <= silent.size,
    runs[0] == silent[start..end],
    runs[1..] == runs_of(silent[end..])
  claim silence.is_between_runs(silent, end)
  claim every frame in start..end {
    model.is_in_gap(silent, rate, frame)
      == (silent[frame] and (100 * (end - start) >= rate or start == 0 or end == silent.size))
  }

  prove every frame in start..end { silent[frame] == silent[start] }
  prove end == silent.size or silent[end] != silent[start]
  if 100 * (end - start) >= rate or start == 0 or end == silent.size {
    prove not silent[start] or model.is_gap(silent, rate, start, end)
  } else {
    silence.no_gap_fits(silent, rate, start, end)
  }
}
