// These try the choice of gain together with the plans that follow from it.
import ./gains
import ./level { Extremes }
import ./tracks { Format }

const track = Track {
  number: 1,
  format: Format { encoding: :signed24, channels: 2, rate: 1000 },
  frames: 100,
}

const full_scale = Extremes { low: i32.min_value(), high: 0x7fff_0000 }
const loud_16_bit = Survey { set_bits: 0xffff_0000, after_fades: full_scale }
const loud_24_bit = Survey { set_bits: 0xffff_ff00, after_fades: Extremes { high: 0x7ffe_8100 } }
const quiet_24_bit = Survey { set_bits: 0xffff_ff00, after_fades: Extremes { high: 0x100 } }

test "a track that fits doesn't turn the album down, even at full scale" {
  expect gains.highest_safe([loud_16_bit, quiet_24_bit], 16) == level.unity
  expect Plan(track, loud_16_bit, level.unity, 16, seed: 0).dithered.is_empty()
  expect Plan(track, quiet_24_bit, level.unity, 16, seed: 0).dithered == [track.whole()]
}

test "once the album is turned down, a track that fitted needs headroom too" {
  gain = gains.highest_safe([loud_24_bit, loud_16_bit], 16)
  expect gain == full_scale.safe_gain(16)
  expect gain < gains.highest_safe([loud_24_bit], 16) < level.unity
  expect Plan(track, loud_16_bit, gain, 16, seed: 0).dithered == [track.whole()]
}

test "gaps are left out of the dither, whatever the gain" {
  silent_runs = [
    Span { start: 0, end: 2 },
    Span { start: 20, end: 29 },
    Span { start: 50, end: 60 },
  ]
  plan = Plan(
    track,
    Survey { ..quiet_24_bit, silent_runs },
    each(level.unity, level.unity / 2),
    16,
    seed: 0,
  )
  expect plan.dithered == [Span { start: 2, end: 50 }, Span { start: 60, end: 100 }]
}

test "a track that fits is only dithered in its fades, and only they need headroom" {
  fading = Track { ..track, fade_in: 10, fade_out: 30 }
  expect Plan(fading, loud_16_bit, level.unity, 16, seed: 0).dithered
    == [Span { start: 0, end: 10 }, Span { start: 70, end: 100 }]
  expect gains.highest_safe([Survey { ..loud_16_bit, inside_fades: quiet_24_bit.after_fades }], 16)
    == level.unity
  expect gains.highest_safe([Survey { ..loud_16_bit, inside_fades: full_scale }], 16) < level.unity
}
