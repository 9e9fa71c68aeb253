// The album's gain: the one that the program chooses, and one that's asked for with --gain.
import server/scenarios { CommandResult, read_file_bytes, run_command, write_file }
import /test/albums
import /test/wavs { Chunk, Wrapping }
import ../main {
  bare_raw, files_of, float_wav, hot_samples, hot_wav, old_wav, padded_raw, refused, run_harmlessly,
  song_wav, stored, wav_format, with_files,
}

fn too_loud(name: Str, highest: Str) -> CommandResult {
  refused(2, "{name}: it could clip at that --gain, so ask for {highest} dB or lower")
}

test "an over turns the whole album down" with scenarios {
  with_files([old_wav], () => {
    wrapping = Wrapping { before_data: [Chunk { id: "fact", body: [4, 0, 0, 0] }] }
    write_file("hot.wav", float_wav(8000, hot_samples, wrapping))
    expect run_command("--bits 16 --out cd hot.wav 2-old.wav") == CommandResult {
      stdout: """
        Gain: -6.020998 dB, to leave room for overs and dither
        track      frames  bits         peak         gaps  result     RMS error  worst error
        hot.wav         4  over   -0.00 dBFS         none  dithered  -98.6 dBFS     0.50 LSB
        2-old.wav       6    16  -17.74 dBFS  1 (0.012 s)  dithered  -95.5 dBFS     0.69 LSB

        """,
    }
  })
}

test "a track that needs room for dither turns down one that would have fitted" with scenarios {
  with_files([], () => {
    loud = concat(["1!0", [0x7f; 3], "7# Aq#"])
    write_file("loud.wav", Wrapping {}.around(wav_format(24, 2, 1024), loud))
    write_file("old.wav", Wrapping {}.around(wav_format(8, 1, 8000), [0x60, 0x7f, 0x70]))
    expect run_command("--bits 8 --out game loud.wav old.wav") == CommandResult {
      stdout: """
        Gain: -0.068260 dB, to leave room for dither
        track     frames  bits         peak  gaps  result     RMS error  worst error
        loud.wav       2    24   -0.10 dBFS  none  dithered  -52.7 dBFS     0.50 LSB
        old.wav        3     8  -12.11 dBFS  none  dithered  -58.0 dBFS     0.25 LSB

        """,
    }
  })
}

test "the tiniest gain isn't reported as zero" with scenarios {
  with_files([], () => {
    write_file("loud.raw", stored(32, [(1 << 31) - 380, 0]))
    expect run_command("--from 32 --bits 24 --out cd loud.raw").stdout.lines()[0]
      == "Gain: -0.000001 dB, to leave room for dither"
  })
}

test "a hot mix's reported gain is accepted for a bonus track that's as loud" with scenarios {
  with_files([], () => {
    write_file("hot.wav", float_wav(8000, [0.5, 2.125, 0.75, 0.125]))
    expect run_command("--bits 16 --out cd hot.wav") == CommandResult {
      stdout: """
        Gain: -6.547577 dB, to leave room for overs and dither
        track    frames  bits        peak  gaps  result     RMS error  worst error
        hot.wav       4  over  -0.00 dBFS  none  dithered  -98.4 dBFS     0.50 LSB

        """,
    }

    expect run_command("--bits 16 --gain -6.547577 --out bonus hot.wav") == CommandResult {
      stdout: """
        Gain: -6.547577 dB, as asked
        track    frames  bits        peak  gaps  result     RMS error  worst error
        hot.wav       4  over  -0.00 dBFS  none  dithered  -98.3 dBFS     0.50 LSB

        """,
    }
  })
}

test "any album's reported gain is the highest that it accepts as its --gain" (seed: u64)
    with scenarios {
  made_up = albums.make_mixed(seed, max_passage_frames: 12)
  command = albums.arguments(made_up).join(" ")
  with_files(files_of(made_up), () => {
    report = run_command("{command} -o out").stdout
    shown = report.words().get(1) else ""
    expect run_command("{command} --gain {shown} -o again").exit_code == 0
    if shown != "0" {
      figure = shown.to_float() else panic("it was accepted")
      expect figure < 0.0
      expect run_command("{command} --gain {(figure + 1e-6).to_fixed(6)} -o louder").exit_code == 2
    }
  })
}

test "a gain that's asked for turns down even a track that fits" with scenarios {
  with_files([song_wav, old_wav], () => {
    expect run_command(
      "--bits 16 --gain -1.5dB --fade-out 1-song.wav 3ms --out web 1-song.wav 2-old.wav"
    )
      == CommandResult {
        stdout: """
          Gain: -1.500000 dB, as asked
          track       frames  bits         peak         gaps  result      RMS error  worst error
          1-song.wav      16    24  -10.00 dBFS  1 (0.011 s)  dithered   -96.3 dBFS     1.03 LSB
          2-old.wav        6    16  -13.22 dBFS  1 (0.012 s)  dithered  -103.2 dBFS     0.38 LSB

          """,
      }
  })
}

test "a gain of zero, however it's spelled, leaves a track that fits unchanged" with scenarios {
  with_files([song_wav, old_wav], () => {
    zero = each("-0.0", "0", "+0dB")
    expect run_command("--bits 16 --gain {zero} --out cd 1-song.wav 2-old.wav") == CommandResult {
      stdout: """
        Gain: 0 dB, as asked
        track       frames  bits         peak         gaps  result       RMS error  worst error
        1-song.wav      16    24   -8.50 dBFS  1 (0.011 s)  dithered   -100.1 dBFS     0.61 LSB
        2-old.wav        6    16  -11.72 dBFS  1 (0.012 s)  unchanged         none         none

        """,
    }

    expect read_file_bytes("cd/2-old.wav") == old_wav.bytes
  })
}

test "overs and raw tracks get the gain that's asked for" with scenarios {
  with_files([bare_raw], () => {
    write_file("mix.wav", hot_wav.bytes)
    expect run_command("--bits 24 --gain -12.345678 --out web mix.wav") == CommandResult {
      stdout: """
        Gain: -12.345678 dB, as asked
        track    frames  bits        peak  gaps  result      RMS error  worst error
        mix.wav       4  over  -6.33 dBFS  none  dithered  -147.2 dBFS     0.46 LSB

        """,
    }

    expect run_command("--from 24 --bits 16 --gain=-60 --out quiet bare.raw") == CommandResult {
      stdout: """
        Gain: -60.000000 dB, as asked
        track     frames  bits         peak  gaps  result     RMS error  worst error
        bare.raw       2    16  -71.72 dBFS  none  dithered  -96.3 dBFS     0.76 LSB

        """,
    }
  })
}

test "an over that's faded away needs no room" with scenarios {
  with_files([], () => {
    write_file("hot.wav", float_wav(1000, [0.5, 0.5, 16.0]))
    expect run_command("--bits 16 --gain 0 --fade-out hot.wav 1ms -o out hot.wav").exit_code == 0
  })
}

test "an over that's faded away is still reported, but isn't the peak" with scenarios {
  with_files([], () => {
    write_file("hot.wav", float_wav(8000, [0.5, 3.0]))
    outcome = run_command("--bits 16 --gain 0 --fade-out hot.wav 0.125ms --out cd hot.wav")
    expect outcome == CommandResult {
      stdout: """
        Gain: 0 dB, as asked
        track    frames  bits        peak  gaps  result     RMS error  worst error
        hot.wav       2  over  -6.02 dBFS  none  dithered  -90.3 dBFS     1.00 LSB

        """,
    }
  })
}

test "a gain that's out of range, too fine or not a plain decimal is refused" with scenarios {
  with_files([old_wav], () => {
    gain = each("0.5", "-60.000001", "-1.2345678", "-1e0", "-inf", "loud", "")
    outcome = run_command("--bits 16 --gain {gain} --out web 2-old.wav")
    expect outcome.exit_code == 2 and outcome.stdout == "" and outcome.stderr.contains("--gain")
    expect read_file_bytes("web/2-old.wav") is none
  })
}

test "a gain that could clip is refused, with one that the whole album has room for"
    with scenarios {
  with_files([old_wav], () => {
    write_file("warm.wav", float_wav(8000, [0.5, 1.25]))
    write_file("hot.wav", float_wav(8000, [0.5, 2.0]))
    command = "--bits 16 --out cd 2-old.wav warm.wav hot.wav --gain"
    expect run_command("{command} {each("0", "-1.938597")}") == too_loud("warm.wav", "-6.020998")
    expect run_command("{command} {each("-1.938598", "-6.020997")}")
      == too_loud("hot.wav", "-6.020998")
    expect read_file_bytes("cd/2-old.wav") is none
    expect run_command("{command} -6.020998").exit_code == 0
  })
}

test "a refused gain names the first track that could clip, and saves nothing" with scenarios {
  with_files([], () => {
    write_file("warm.wav", float_wav(8000, [0.5, 2.0]))
    write_file("hot.wav", float_wav(8000, [0.5, 3.0]))
    expect run_harmlessly("--bits 16 --gain -1 --out web warm.wav hot.wav")
      == too_loud("warm.wav", "-9.542823")
  })
}

test "full scale that fits has room for a gain of zero, but not for one just below" with scenarios {
  with_files([padded_raw], () => {
    command = "--from 24 --bits 16 -o out old/padded.raw --gain"
    expect run_command("{command} -0.000001") == too_loud("padded.raw", "-0.000133")
    expect run_command("{command} 0").exit_code == 0
    expect read_file_bytes("out/padded.raw") == stored(16, [32_767, -32_768, 1, 0])
  })
}

test "even the hottest mix at the lowest depth is told of a gain that will do" with scenarios {
  with_files([], () => {
    write_file("hot.wav", float_wav(1000, [16.0, -16.0]))
    expect run_command("--bits 2 --gain -36 -o out hot.wav") == too_loud("hot.wav", "-36.123600")
    expect run_command("--bits 2 --gain -36.1236 -o out hot.wav").exit_code == 0
  })
}
