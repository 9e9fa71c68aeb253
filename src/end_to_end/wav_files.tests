// WAVs that are accepted: their encodings, their tags and their sizes.
import server/scenarios { CommandResult, read_file_bytes, run_command, write_file }
import /test/albums
import /test/plain
import /test/wavs { Wrapping }
import ../main {
  FromBits, bare_raw, files_of, float_wav, old_wav, song_wav, song_wrapping, stored, wav_format,
  with_files,
}

test "WAVs are finished at their own rates, keep their tags, and then fit" with scenarios {
  with_files([song_wav, old_wav], () => {
    expect run_command("--bits 16 --fade-out 1-song.wav 3ms --out cd 1-song.wav 2-old.wav")
      == CommandResult {
        stdout: """
          Gain: 0 dB
          track       frames  bits         peak         gaps  result      RMS error  worst error
          1-song.wav      16    24   -8.50 dBFS  1 (0.011 s)  dithered   -97.1 dBFS     0.79 LSB
          2-old.wav        6    16  -11.72 dBFS  1 (0.012 s)  unchanged        none         none

          """,
      }

    song = read_file_bytes("cd/1-song.wav") else []
    expect song == song_wrapping.around(wav_format(16, 2, 1024), song[80..80 + 16 * 4])
    expect read_file_bytes("cd/2-old.wav") == old_wav.bytes

    expect run_command("--bits 16 --out again cd/1-song.wav cd/2-old.wav") == CommandResult {
      stdout: """
        Gain: 0 dB
        track       frames  bits         peak         gaps  result     RMS error  worst error
        1-song.wav      16    16   -8.50 dBFS  2 (0.012 s)  unchanged       none         none
        2-old.wav        6    16  -11.72 dBFS  1 (0.012 s)  unchanged       none         none

        """,
    }

    expect read_file_bytes("again/1-song.wav") == song
  })
}

test "floating point, unsigned bytes and raw samples fit side by side" with scenarios {
  with_files([bare_raw], () => {
    tiny = [F32(1.0).ldexp(-41), 0.0, F32(1.0).ldexp(-33)]
    write_file("float.wav", float_wav(256, [F32(0.5)] + tiny + [0.1875, F32(1.0).ldexp(-15)]))
    write_file("eight.wav", Wrapping {}.around(wav_format(8, 1, 8000), [0x60, 0x7f, 0x70]))
    expect run_command("--from 24 --bits 16 --out cd float.wav eight.wav bare.raw")
      == CommandResult {
        stdout: """
          Gain: 0 dB
          track      frames  bits         peak         gaps  result     RMS error  worst error
          float.wav       6    16   -6.02 dBFS  1 (0.012 s)  unchanged       none         none
          eight.wav       3     8  -12.04 dBFS         none  unchanged       none         none
          bare.raw        2    16  -11.72 dBFS         none  unchanged       none         none

          """,
      }

    expect read_file_bytes("cd/float.wav")
      == Wrapping {}.around(wav_format(16, 1, 256), stored(16, [16_384, 0, 0, 0, 6144, 1]))
    expect read_file_bytes("cd/eight.wav")
      == Wrapping {}.around(wav_format(16, 1, 8000), stored(16, [-8192, -256, -4096]))
  })
}

// This compares two runs, so it doesn't rely on the plain version's idea of a WAV's samples.
test "the same music gets the same samples and report, raw or in any WAV" (seed: u64)
    with scenarios {
  bare = plain.Album { ..albums.make(seed, max_passage_frames: 12), seed: each(some(seed), none) }
  is_float = each(false, true) and bare.tracks[0].format.bits <= 24
  wrapped = albums.as_wavs(bare, is_float)
  with_files(files_of(bare), () => {
    outcome = run_command("{albums.arguments(bare).join(" ")} -o bare")
    for file in files_of(wrapped) { write_file(file.path, file.bytes) }
    expect run_command("{albums.arguments(wrapped).join(" ")} -o wrapped") == outcome

    for index, track in wrapped.tracks {
      format = wrapped.finished_format(track)
      levels = plain.decode(read_file_bytes("bare/{albums.name(index)}") else [], format.bits)
      expect read_file_bytes("wrapped/{albums.name(index)}")
        == albums.wrapping(wrapped, index).finished().around(format, format.encode(levels))
    }
  })
}

test "a last pad byte that the RIFF size leaves out is forgiven" with scenarios {
  counted = Wrapping {}.around(wav_format(24, 1, 256), "1!07# Aq#")
  with_files([], () => {
    write_file("counted/mono.wav", counted)
    write_file("mono.wav", concat(["RIFF-", counted[5..]]))
    expect run_command("--bits 16 --out cd mono.wav") == CommandResult {
      stdout: """
        Gain: 0 dB
        track     frames  bits        peak  gaps  result      RMS error  worst error
        mono.wav       3    24  -8.50 dBFS  none  dithered  -103.4 dBFS     0.25 LSB

        """,
    }

    expect run_command("--bits 16 --out wanted counted/mono.wav").exit_code == 0
    expect read_file_bytes("cd/mono.wav") == read_file_bytes("wanted/mono.wav")
  })
}

test "--from says nothing about a WAV" (from: FromBits) with scenarios {
  with_files([old_wav], () => {
    expect run_command("--from {from} --bits 16 --out cd 2-old.wav").exit_code == 0
    expect read_file_bytes("cd/2-old.wav") == old_wav.bytes
  })
}
