import ./decibels { Decibels }
import ./level { Extremes }
import ./spans { Span }
import ./tracks { Format, Track }

const track = Track {
  number: 1,
  format: Format { encoding: :signed24, channels: 2, rate: 1000 },
  frames: 5000,
}

fn outcome(name: Str, track_of_it: Track, found: Survey, residue: Residue) -> Outcome {
  Outcome { name, found, plan: Plan(track_of_it, found, level.unity, 16, seed: 0), residue }
}

fn chosen(figure: Str) -> Gain {
  shown = Decibels.read(figure) else panic("it isn't a gain")
  Gain { factor: shown.factor(), decibels: shown, origin: :chosen }
}

test "each kind of track has its row" {
  half_a_step = Residue { samples: 100, sum_of_squares: 100 * 128 * 128, largest: 320 }
  fine = Survey {
    set_bits: 0x100,
    after_fades: Extremes { low: -(1 << 30), high: 1 << 20 },
    silent_runs: [Span { start: 0, end: 1500 }, Span { start: 2000, end: 2010 }],
  }

  coarse = Survey { set_bits: 0x10_0000, after_fades: Extremes { high: 1 << 29 } }
  outcomes = [
    outcome("fine", track, fine, half_a_step),
    outcome("faded", Track { ..track, fade_out: 50 }, coarse, half_a_step),
    outcome("coarse", track, coarse, Residue {}),
    outcome("hush", track, Survey { silent_runs: [track.whole()] }, Residue {}),
  ]

  expect text(chosen("0"), outcomes) == """
    Gain: 0 dB
    track   frames  bits         peak         gaps  result           RMS error  worst error
    fine      5000    24   -6.02 dBFS  2 (1.510 s)  dithered        -96.3 dBFS     1.25 LSB
    faded     5000    12  -12.04 dBFS         none  fades dithered  -96.3 dBFS     1.25 LSB
    coarse    5000    12  -12.04 dBFS         none  unchanged             none         none
    hush      5000     0       silent  1 (5.000 s)  unchanged             none         none

    """
}

test "a gain says why it's there" {
  expect gain_line(chosen("-6.0206"), has_overs: false)
    == "Gain: -6.020600 dB, to leave room for dither"
}

test "a peak is the louder of the two extremes, after the gain" {
  extremes = each(Extremes { low: -(1 << 30), high: 5 }, Extremes { low: -5, high: 1 << 30 })
  found = Survey { after_fades: extremes }
  plan = Plan(track, found, level.unity / 2, 16, seed: 0)
  expect Outcome { name: "loud", found, plan, residue: Residue {} }.peak() == "-12.04 dBFS"
}

test "a track with an over says so, and so does a gain beside it" {
  hot = Survey { before_fades: Extremes { high: 1 << 31 } }
  outcomes = [outcome("cool", track, Survey {}, Residue {}), outcome("hot", track, hot, Residue {})]
  expect outcomes.map(outcome => outcome.bits()) == ["0", "over"]
  expect text(chosen("0"), outcomes).starts_with("Gain: 0 dB\n")
  expect text(chosen("-6.0206"), outcomes)
    .starts_with("Gain: -6.020600 dB, to leave room for overs and dither\n")
}
