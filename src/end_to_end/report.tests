// The errors and the peaks that the report gives. Its gain is in gain.tests.
import server/scenarios { CommandResult, read_file_bytes, run_command, write_file }
import /test/plain
import ../decibels { Decibels }
import ../main { fine_raw, padded_raw, stored, with_files }

type Shift = Int where 0 <= it <= 31

test "the report gives the error that's in the finished track" with scenarios {
  with_files([fine_raw, padded_raw], () => {
    outcome = run_command("--from 24 --bits 16 -o out fine.raw old/padded.raw")
    before = plain.decode(fine_raw.bytes, 24)
    after = plain.decode(read_file_bytes("out/fine.raw") else [], 16)
    var power = 0.0, worst = 0.0
    for i in 0..6 {
      steps = F64(after[i] - before[i]).abs() / 65_536.0
      power += steps * steps / 6.0
      worst = max(worst, steps)
    }

    rms = (20.0 * (power.sqrt() / 32_768.0).log10()).to_fixed(1)
    expect outcome.stdout.lines().map(line => line.words().list().join(" ")) == [
      "Gain: 0 dB",
      "track frames bits peak gaps result RMS error worst error",
      "fine.raw 3 24 -0.41 dBFS none dithered {rms} dBFS {worst.to_fixed(2)} LSB",
      "padded.raw 2 16 0.00 dBFS none unchanged none none",
    ]
  })
}

test "a very quiet peak is 60 dB lower at --gain -60, and only silence is silent" with scenarios {
  with_files([], () => {
    write_file("ones.raw", stored(24, List.filled(24, 1)))
    write_file("steps.raw", stored(24, List.filled_by(24, i => [1, 0, 2, 3][i % 4])))
    write_file("zeros.raw", stored(24, List.filled(882, 0)))
    write_file("both.raw", stored(24, [1, -1]))
    command = "--from 24 --bits 16 --gain -60"
    expect run_command("{command} --out web ones.raw steps.raw zeros.raw") == CommandResult {
      stdout: """
        Gain: -60.000000 dB, as asked
        track      frames  bits          peak         gaps  result      RMS error  worst error
        ones.raw       12    24  -198.47 dBFS         none  dithered   -95.7 dBFS     1.00 LSB
        steps.raw      12    24  -188.93 dBFS         none  dithered   -96.3 dBFS     1.00 LSB
        zeros.raw     441     0        silent  1 (0.010 s)  unchanged        none         none

        """,
    }

    expect run_command("{command} --out both both.raw").stdout.contains(" -198.47 dBFS ")
  })
}

test "a peak is the loudest sample's level plus the gain, however quiet" (
  loud: List<i32>,
  shift: Shift,
  gain: Decibels,
) with scenarios {
  samples = loud.map(sample => Int(sample) >> (shift + 1))
  loudest = samples.map(sample => sample.abs()).max() else 0
  with_files([], () => {
    write_file("take", stored(32, samples))
    report = run_command("--from 32 --channels 1 --bits 16 --gain {gain} -o out take").stdout
    shown = report.lines()[2].words().list()[3]
    expect (shown == "silent") == (loudest == 0)
    if loudest > 0 {
      wanted = 20.0 * F64(loudest).ldexp(-31).log10() + ("{gain}".to_float() else F64.nan())
      expect shown.to_float() is some(peak) and (peak - wanted).abs() < 0.00501
    }
  })
}
