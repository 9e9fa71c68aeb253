// Says what was done to each track, and what error that left behind.
import unicode
import ./dither { Residue }
import ./gains { Gain }
import ./level
import ./pcm
import ./plans { Plan }
import ./survey { Survey }

pub data Outcome { name: Text, found: Survey, plan: Plan, residue: Residue }

const full_scale = 2_147_483_648.0

fn decibels(ratio: F64, places: Int) -> Text { (20.0 * ratio.log10()).to_fixed(places) }

fn gain_line(gain: Gain, has_overs: Bool) -> Text {
  if gain.origin is :asked { return "Gain: {gain.decibels} dB, as asked" }
  if gain.decibels.figure == 0 { return "Gain: 0 dB" }
  reason = if has_overs { "overs and dither" } else { "dither" }
  "Gain: {gain.decibels} dB, to leave room for {reason}"
}

fn Outcome.bits(self) -> Text {
  if @found.has_over() { "over" } else { "{@found.bits_used()}" }
}

// After the fades and the gain, and before the noise. The gain may leave far less than a word's
// step, so this isn't rounded as a sample is.
fn Outcome.peak(self) -> Text {
  loudest = max(-@found.after_fades.low, @found.after_fades.high)
  if loudest == 0 { return "silent" }
  "{decibels(F64(loudest) / full_scale * F64(@plan.gain) / F64(level.unity), 2)} dBFS"
}

fn Outcome.gaps(self) -> Text {
  if @plan.gaps.is_empty() { return "none" }
  seconds = F64(@plan.gaps.sum(gap => gap.size())) / F64(@plan.track.format.rate)
  "{@plan.gaps.size} ({seconds.to_fixed(3)} s)"
}

// The error is that of the dithered samples, since the others have none.
fn Outcome.dither_cells(self) -> List<Text> {
  if @residue.samples == 0 { return ["unchanged", "none", "none"] }

  parts_per_step = F64(dither.parts_per_step)
  rms_steps = (F64(@residue.sum_of_squares) / F64(@residue.samples)).sqrt() / parts_per_step
  [
    if @found.needs_dither_throughout(@plan.gain, @plan.depth) {
      "dithered"
    } else {
      "fades dithered"
    },
    "{decibels(rms_steps * F64(pcm.step(@plan.depth)) / full_scale, 1)} dBFS",
    "{(F64(@residue.largest) / parts_per_step).to_fixed(2)} LSB",
  ]
}

fn Outcome.row(self) -> List<Text> {
  facts: List<Text> = [@name, "{@plan.track.frames}", @bits(), @peak(), @gaps()]
  facts + @dither_cells()
}

const headings: List<Text> = [
  "track", "frames", "bits", "peak", "gaps", "result", "RMS error", "worst error",
]

pub fn text(gain: Gain, outcomes: [Outcome]) -> Text {
  var rows: List<List<Text>> = [headings]
  for outcome in outcomes { rows.push(outcome.row()) }
  columns =
    unicode.format_table(rows, [:left, :right, :right, :right, :right, :left, :right, :right])
  has_overs = outcomes.any(outcome => outcome.found.has_over())
  "{gain_line(gain, has_overs)}\n{columns}"
}
