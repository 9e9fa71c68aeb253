// Which noise a track gets, with and without --seed.
import random
import server/scenarios { CommandResult, read_file_bytes, run_command, write_file }
import /test/plain
import ../main { bare_raw, hot_wav, old_wav, quiet_wav, song_wav, stored, with_files }

// A tenth of a second of one channel, as levels, and the bits that they use.
data Take { levels: List<Int>, bits: Int }

fn made_up_tone(edit rng: random.Rng) -> Take {
  (peak, turn) = (F64(2.0).pow(22.0 * rng.float()), 0.01 + rng.float())
  levels = List.filled_by(4800, i => {
    256 * ((peak * (turn * F64(i)).sin()).round().to_int() else panic("it's under full scale"))
  })

  Take { levels, bits: 24 }
}

// Finishes a take with fewer bits, a gain or a fade. Returns the error that's added, in steps.
fn Take.finish(edit self, edit rng: random.Rng, out: Str) -> List<F64> {
  bits = max(@bits - rng.below(6), 9)
  is_faded = rng.chance(0.3)
  cut = if rng.chance(0.3) or (bits == @bits and not is_faded) { rng.between(1, 12) } else { 0 }
  fade = if is_faded { "--fade-in take 100ms" } else { "" }
  write_file("take", plain.encode(@levels, 24))
  expect run_command(
    "--from 24 --channels 1 --rate 48000 --bits {bits} --gain -{cut} {fade} -o {out} take"
  ).exit_code == 0

  levels = plain.decode(read_file_bytes("{out}/take") else [], bits.round_up(8))
  errors = List.filled_by(4800, i => {
    factor = F64(10.0).pow(F64(-cut) / 20.0) * if is_faded { F64(i) / 4800.0 } else { 1.0 }
    (F64(levels[i]) - factor * F64(@levels[i])) / F64(2.pow(32 - bits))
  })

  self = Take { levels, bits }
  errors
}

// Dither's error has a power of a quarter of a step squared, so this is 1 for an error and itself.
fn correlation(a: [F64], b: [F64]) -> F64 {
  var sum = 0.0
  for i in 0..a.size { sum += a[i] * b[i] }
  4.0 * sum / F64(a.size)
}

fn error_cells(row: Str) -> Text {
  cells = row.words().list()
  cells.last_items(if row.ends_with("none") { 2 } else { 4 }).join(" ")
}

test "a master, and the CD that's made from it, each get the seed of their own samples"
    with scenarios {
  with_files([quiet_wav], () => {
    master = run_command("--bits 20 --out master quiet.wav")
    expect master == CommandResult {
      stdout: """
        Gain: 0 dB
        track      frames  bits         peak  gaps  result      RMS error  worst error
        quiet.wav      24    24  -83.01 dBFS  none  dithered  -120.4 dBFS     1.06 LSB

        """,
    }

    expect run_command("--bits 16 --out cd master/quiet.wav") == CommandResult {
      stdout: """
        Gain: 0 dB
        track      frames  bits         peak  gaps  result     RMS error  worst error
        quiet.wav      24    20  -83.03 dBFS  none  dithered  -96.6 dBFS     1.25 LSB

        """,
    }

    expect run_command("--bits 20 --seed 1956864 --out typed quiet.wav") == master
    expect read_file_bytes("typed/quiet.wav") == read_file_bytes("master/quiet.wav")
  })
}

// Each limit is about seven times what chance gives.
test "each run adds a steady hiss of its own, on a finished track or another stem" (seed: u64)
    with scenarios {
  with_files([], () => {
    var rng = random.new(seed), earlier = List<(Int, List<F64>)>()
    for stem in 0..2 {
      var tone = made_up_tone(edit rng)
      for turn in 0..3 {
        sum = tone.levels.sum(level => level.abs())
        errors = tone.finish(edit rng, "out{stem}{turn}")

        // The owner's rule gives two takes the same noise if they have the same sum.
        if not earlier.any(other => other.0 == sum) {
          for part in errors.chunks(1200) { expect (correlation(part, part) - 1.0).abs() < 0.25 }
        }

        for (other_sum, other) in earlier {
          expect other_sum == sum or correlation(errors, other).abs() < 0.1
        }

        earlier.push((sum, errors))
      }
    }
  })
}

test "a stem and its inverted copy get the same seed, as README.md warns" with scenarios {
  with_files([], () => {
    write_file("stem.raw", stored(16, List.filled(200, 1000)))
    write_file("inverted.raw", stored(16, List.filled(200, -1000)))
    for name in ["stem", "inverted"] {
      expect run_command("--from 16 --bits 8 -o {name} {name}.raw").exit_code == 0
      expect run_command(
        "--from 16 --bits 8 --seed {200_000 << 16} -o typed_{name} {name}.raw"
      ).exit_code == 0
      expect read_file_bytes("{name}/{name}.raw") == read_file_bytes("typed_{name}/{name}.raw")
    }
  })
}

test "--seed 0 repeats the albums that were finished when it was the default" with scenarios {
  (words, errors) = each(
    ("--fade-out 1-song.wav 3ms 1-song.wav 2-old.wav", "-99.2 dBFS 0.73 LSB, none none"),
    ("hot.wav 2-old.wav", "-97.1 dBFS 0.63 LSB, -94.6 dBFS 0.70 LSB"),
    (
      "--gain -1.5dB --fade-out 1-song.wav 3ms 1-song.wav 2-old.wav",
      "-102.8 dBFS 0.50 LSB, -99.2 dBFS 0.62 LSB",
    ),
    ("--gain -0.0 1-song.wav 2-old.wav", "-99.5 dBFS 0.61 LSB, none none"),
    ("--bits 24 --gain -12.345678 hot.wav", "-145.3 dBFS 0.64 LSB"),
    ("--from 24 --gain=-60 bare.raw", "-97.8 dBFS 0.61 LSB"),
  )
  with_files([song_wav, old_wav, hot_wav, bare_raw], () => {
    rows = run_command("--bits 16 --seed 0 --out cd {words}").stdout.lines()
    expect rows[2..].map(row => error_cells(row)).join(", ") == errors
  })
}
