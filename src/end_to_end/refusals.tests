// Tracks and options that stop the album. A refused fade or gain is with its own topic.
import server/scenarios { read_file_bytes, run_command, write_file }
import /test/containers { Container, Tag }
import /test/wavs { Wrapping }
import ../refusals { Problem }
import ../main {
  FromBits, fine_raw, float_wav, old_wav, padded_raw, refused, run_harmlessly, short_samples,
  song_wav, stored, wav_format, with_files,
}

test "numbers that are out of range are refused" with scenarios {
  with_files([fine_raw], () => {
    option = each(
      "--from 20",
      "--bits 1",
      "--bits 25",
      "--channels 0",
      "--rate 0",
      "--block 0",
      "--seed -1",
    )
    outcome = run_command("--from 24 --bits 16 -o out fine.raw {option}")
    expect outcome.exit_code == 2
    expect outcome.stderr.contains(option.cut(' ').0)
  })
}

test "a track that can't be used stops the whole album" with scenarios {
  with_files([fine_raw, padded_raw], () => {
    command = "--from 24 --bits 16 -o out fine.raw"
    expect run_command("{command} lost.raw") == refused(1, "lost.raw: no such file or folder")
    expect run_command("{command} old")
      == refused(2, "old: a track has to be an ordinary file, since it's read twice")
    expect run_command("{command} old/padded.raw --channels 3")
      == refused(2, "padded.raw: it ends partway through a frame, so check --from and --channels")
    write_file("take.wav", "RIFF....WAVE")
    expect run_command("{command} take.wav") == refused(
      2,
      "take.wav: its sizes disagree with each other or with its length, so export it again",
    )
    expect run_command("{command} ./fine.raw")
      == refused(2, "fine.raw: two tracks have this name, and one folder can't hold both")
    expect read_file_bytes("out/fine.raw") is none
  })
}

test "a WAV that can't be used stops the whole album" with scenarios {
  with_files([fine_raw, song_wav, old_wav], () => {
    write_file("short.wav", old_wav.bytes[..old_wav.bytes.size - 2])
    write_file("fast.wav", Wrapping {}.around(wav_format(8, 1, 1 << 31), []))
    (words, message) = each(
      (
        "short.wav",
        "short.wav: its sizes disagree with each other or with its length, so export it again",
      ),
      (
        "--rate 256 1-song.wav",
        "1-song.wav: its rate isn't the one that --rate gives, and nothing is resampled",
      ),
      (
        "--channels 2",
        "2-old.wav: its channels aren't those that --channels gives, and nothing is remixed",
      ),
      ("fast.wav", "fast.wav: once finished, it would be too large for a WAV"),
      ("--fade-in 2-old.wav 26ms", "2-old.wav: a fade is longer than the track"),
      ("fine.raw", "fine.raw: it isn't a WAV, so --from has to say how its raw samples are stored"),
    )
    expect run_command("--bits 16 --out cd 2-old.wav {words}") == refused(2, message)
    expect read_file_bytes("cd/2-old.wav") is none
  })
}

test "a sample that isn't a number, or is beyond 16.0, is refused even in a fade" with scenarios {
  with_files([old_wav], () => {
    sample = each(F32.from_bits(0x7f80_c200), 32.0, F32(-16.0).nextafter(-17.0), F32.infinity())
    write_file("wild.wav", float_wav(8000, each([0.5, sample, 0.5], [0.5, 0.5, sample])))
    fade = each("", "--fade-out wild.wav 375us")
    expect run_command("--bits 16 --out cd 2-old.wav wild.wav {fade}")
      == refused(2, "wild.wav: it has a sample that isn't a number, or is beyond ±16.0")
    expect read_file_bytes("cd/2-old.wav") is none
  })
}

test "a folder with a slash at its end is named when it's refused" with scenarios {
  with_files([fine_raw, padded_raw], () => {
    expect run_command("--from 24 --bits 16 -o out fine.raw old/")
      == refused(2, "old/: a track has to be an ordinary file, since it's read twice")
  })
}

test "whatever is given in place of a track, its refusal quotes it" with scenarios {
  with_files([fine_raw, padded_raw], () => {
    path = each("old", "./old", "./", "old/..", "lost", "old/lost") + each("", "/", "//", "/.")
    fade = "--fade-out {path} 0s"
    words = each("{path}", "{path} {fade}", "{path} {fade} {fade}", "{fade}")
    outcome = run_command("--from 24 --bits 16 -o out fine.raw {words}")
    expect outcome.exit_code != 0
    expect outcome.stderr.starts_with("fewerbits: {path}: ")
  })
}

test "a broadcast WAV and a tagged FLAC aren't taken for samples" with scenarios {
  with_files([], () => {
    broadcast_wav = concat(["BW64", [255, 255, 255, 255], "WAVEds64", [28, 0, 0, 0], [0; 28]])
    tagged_flac =
      concat(["ID3", [4, 0, 0, 0, 0, 0, 12], [0; 12], "fLaC", [0x80, 0, 0, 34], [0; 36]])
    write_file("take", each(broadcast_wav, tagged_flac))
    expect run_command("--from 24 --bits 16 -o out take")
      == refused(2, "take: it's another kind of audio file, so convert it to WAV first")
  })
}

test "an AIFF is refused, although --from could describe its bytes" with scenarios {
  with_files([], () => {
    write_file("take.aif", concat(["FORM", [0, 0, 0, 16], "AIFFCOMM", short_samples]))
    expect run_harmlessly("--from 16 --bits 8 --out cd take.aif")
      == refused(2, "take.aif: it's another kind of audio file, so convert it to WAV first")
  })
}

test "no audio file is taken for samples" (
  tag: Tag?,
  size: u32,
  extra: u8,
  sound: List<u8>,
  from: FromBits,
) with scenarios {
  container = each(Container.all)

  // A WAV is read, unless it's behind a tag. So this one says that it's longer than it is.
  is_read = container is :wav and tag is none
  declared = if is_read { size | 1 << 31 } else { size }
  problem: Problem = if is_read { :wrong_sizes } else { :other_format }
  file = concat([tag?.bytes() else [], container.header(declared, extra), sound])
  with_files([], () => {
    write_file("take", file)

    expect run_command("--from {from} --channels 1 --bits 8 -o out take")
      == refused(2, "take: {problem.message}")
  })
}

test "samples that only begin with an audio file's first letters are finished" with scenarios {
  header = each(Container.all).header(size: 1000, extra: 0)
  start = each(copy header[..4], copy "ID3".bytes)
  samples = start + List.filled(20, each(u8(0), 1, 255))
  with_files([], () => {
    write_file("take", samples)
    expect run_command("--from 8 --channels 1 --bits 8 -o out take").exit_code == 0
    expect read_file_bytes("out/take") == samples
  })
}
