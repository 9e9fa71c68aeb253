// The terms and lemmas that tie runs of silence to the model's gaps.
part of silence

// No run of silence goes across the start of this frame.
pub spec fn is_between_runs(silent: [Bool], frame: Int) -> Bool {
  frame <= 0 or frame >= silent.size or not silent[frame - 1] or not silent[frame]
}

spec fn is_whole_run(silent: [Bool], start: Int, end: Int) -> Bool {
  0 <= start < end <= silent.size
    and is_between_runs(silent, start)
    and is_between_runs(silent, end)
    and every frame in start..end { silent[frame] }
}

spec fn are_runs_before(
  runs: [Span],
  silent: [Bool],
  rate: Int,
  first_frame: Int,
  end: Int,
) -> Bool {
  end <= silent.size
    and spans.is_in_order(runs)
    and (every run in runs {
      first_frame <= run.start < run.end <= first_frame + end
        and every frame in run.start..run.end { silent[frame - first_frame] }
    })
    and every frame in 0..end {
      if model.is_in_gap(silent, rate, frame) { spans.has_frame(runs, first_frame + frame) }
    }
}

// A short stretch between two runs, and away from the ends, has no room for a gap.
pub proof fn no_gap_fits(silent: [Bool], rate: Int, from: Int, to: Int) {
  require is_between_runs(silent, from), is_between_runs(silent, to)
  require to <= from or (0 < from and to < silent.size and 100 * (to - from) < rate)
  claim every frame in from..to { not model.is_in_gap(silent, rate, frame) }
}

proof fn kept_runs_are_gaps(runs: [Span], all: [Span], kept: [Span], silent: [Bool], rate: Int) {
  require are_runs_of(runs, silent, rate, 0), silent.size <= 1 << 56
  require spans.is_in_order(all), every k in 1..all.size { all[k - 1].end < all[k].start }
  require every frame: Size { spans.has_frame(all, frame) == spans.has_frame(runs, frame) }

  require every run in kept {
    all.has(run) and (100 * run.size() >= rate or run.start == 0 or run.end == silent.size)
  }

  require every run in all {
    if 100 * run.size() >= rate or run.start == 0 or run.end == silent.size { kept.has(run) }
  }

  claim every frame in 0..silent.size {
    spans.has_frame(kept, frame) == model.is_in_gap(silent, rate, frame)
  }

  prove every run in all {
    every frame in run.start..run.end { frame < silent.size and silent[frame] }
  } by {
    prove spans.has_frame(all, frame)
  }

  prove every run in kept {
    run.start == run.end or model.is_gap(silent, rate, run.start, run.end)
  }

  prove every start in 0..silent.size {
    every end in 0..silent.size + 1 {
      if model.is_gap(silent, rate, start, end) {
        every frame in start..end { spans.has_frame(kept, frame) }
      }
    }
  } by {
    prove every frame in start..end { model.is_in_gap(silent, rate, frame) }
    prove every i in 0..all.size {
      if all[i].start <= start < all[i].end { end <= all[i].end and kept.has(all[i]) }
    }
  }
}

// A gap that goes across a cut is at an end of both parts.
proof fn gap_is_in_a_part(a: [Bool], b: [Bool], rate: Int, frame: Int) {
  require model.is_in_gap(a + b, rate, frame)
  claim if frame < a.size {
    model.is_in_gap(a, rate, frame)
  } else {
    model.is_in_gap(b, rate, frame - a.size)
  }

  prove every start in 0..frame + 1 {
    every end in frame + 1..a.size + b.size + 1 {
      if model.is_gap(a + b, rate, start, end) {
        if frame < a.size {
          model.is_in_gap(a, rate, frame)
        } else {
          model.is_in_gap(b, rate, frame - a.size)
        }
      }
    }
  } by {
    prove if frame >= a.size { model.is_gap(b, rate, max(start - a.size, 0), end - a.size) }
  }
}

pub proof fn runs_join(
  first: [Span],
  next: [Span],
  a: [Bool],
  b: [Bool],
  rate: Int,
  first_frame: Int,
) {
  require are_runs_of(first, a, rate, first_frame), are_runs_of(next, b, rate, first_frame + a.size)
  claim are_runs_of(first + next, a + b, rate, first_frame)

  prove every frame in 0..a.size + b.size {
    if model.is_in_gap(a + b, rate, frame) { spans.has_frame(first + next, first_frame + frame) }
  } by {
    gap_is_in_a_part(a, b, rate, frame)
  }
}
