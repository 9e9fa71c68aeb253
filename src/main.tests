// What the tests in end_to_end/ share: the real command on a simulated machine, and some tracks.
import sim
import server/scenarios {
  CommandResult, check_all_or_nothing, check_concurrent, read_file_bytes, run_command, write_file,
}
import /test/albums
import /test/containers { Container, Tag }
import /test/plain
import /test/wavs { Chunk, Wrapping }

// A file that's on the disk when a test starts.
pub data File { path: Text, bytes: List<u8> }

// Runs `scene` on a simulated machine that has the real command, and just these files.
pub fn with_files(files: [File], scene: fn()) {
  scenarios.run(main, autostart: false, () => {
    for file in files { write_file(file.path, file.bytes) }
    scene()
  })
}

pub fn refused(exit_code: Int, message: Str) -> CommandResult {
  CommandResult { exit_code, stderr: "fewerbits: {message}\n" }
}

// The tracks of a made-up album, under the names that its command line gives them.
pub fn files_of(made_up: plain.Album) -> List<File> {
  List.filled_by(made_up.tracks.size, index => File {
    path: albums.name(index),
    bytes: albums.file(made_up, index),
  })
}

// Returns samples as they're stored in `bits` bits.
pub fn stored(bits: Int, samples: [Int]) -> List<u8> {
  plain.encode(samples.map(sample => sample * 2.pow(32 - bits)), bits)
}

pub fn wav_format(bits: Int, channels: Int, rate: Int) -> plain.Format {
  plain.Format { bits, channels, rate, is_wav: true }
}

pub fn float_wav(rate: Int, samples: [F32], wrapping: Wrapping = Wrapping {}) -> List<u8> {
  format = plain.Format { ..wav_format(32, 1, rate), is_float: true }
  wrapping.around(format, samples.flat_map(sample => sample.bits().le_bytes().list()))
}

// A raw track that uses all of its 24 bits.
pub const fine_raw = File {
  path: "fine.raw",
  bytes: stored(24, [1000, -1000, 77, 3, -8_000_000, 8_000_000]),
}

// Full-scale 16-bit music, stored in 24 bits, in a folder of its own.
pub const padded_raw = File {
  path: "old/padded.raw",
  bytes: stored(24, [32_767 * 256, -32_768 * 256, 256, 0]),
}

// Quieter 16-bit music, stored in 24 bits.
pub const bare_raw = File {
  path: "bare.raw",
  bytes: stored(24, [0x20_3100, 0x21_3700, 0x10_4100, 0x11_2300]),
}

pub const song_wrapping = Wrapping {
  before_data: [
    Chunk { id: "LIST", body: concat(["INFOINAM", [4, 0, 0, 0], "Rain"]) },
    Chunk { id: "note", body: copy "odd".bytes },
  ],
  after_data: [Chunk { id: "iXML", body: copy "<BWFXML/>".pad_end(104).bytes }],
}

pub const song_samples = concat(["1!07# Aq#e<(", [0; 66], "k5$9G,Zb!3p%SS'1x "])

// A 24-bit WAV with a gap, and with tags on both sides of its samples.
pub const song_wav = File {
  path: "1-song.wav",
  bytes: song_wrapping.around(wav_format(24, 2, 1024), song_samples),
}

// A 16-bit WAV with a gap.
pub const old_wav = File {
  path: "2-old.wav",
  bytes: Wrapping {}.around(wav_format(16, 1, 256), stored(16, [8241, 8503, 0, 0, 0, 4161])),
}

pub const hot_samples: List<F32> = [0.5, 2.0, 0.75, 0.125]

// A mix that goes over full scale.
pub const hot_wav = File { path: "hot.wav", bytes: float_wav(8000, hot_samples) }

const quiet_samples = stored(24, List.filled_by(24, i => (7 + 37 * i) % 120 + 256 * (i % 3)))

// A 24-bit WAV that peaks at -83 dBFS.
pub const quiet_wav = File {
  path: "quiet.wav",
  bytes: Wrapping {}.around(wav_format(24, 1, 1024), quiet_samples),
}

test "nothing is ever written over" with scenarios {
  with_files([fine_raw, padded_raw], () => {
    target = each("old", ".", "fine.raw")
    expect run_command("--from 24 --bits 16 -o {target} fine.raw old/padded.raw")
      == refused(1, "{target}: it already exists")
    expect read_file_bytes("fine.raw") == fine_raw.bytes
    expect read_file_bytes("old/padded.raw") == padded_raw.bytes
  })
}

test "a track that can't be used stops the whole album" with scenarios {
  with_files([fine_raw, padded_raw], () => {
    command = "--from 24 --bits 16 -o out fine.raw"
    expect run_command("{command} lost.raw") == refused(1, "lost.raw: no such file or folder")
    expect run_command("{command} old")
      == refused(2, "old: a track has to be an ordinary file, since it's read twice")
    expect run_command("{command} old/padded.raw --channels 3")
      == refused(2, "padded.raw: it ends partway through a frame, so check --from and --channels")
    write_file("take.wav", "RIFF....WAVE")
    expect run_command("{command} take.wav") == refused(
      2,
      "take.wav: its sizes disagree with each other or with its length, so export it again",
    )
    expect run_command("{command} ./fine.raw")
      == refused(2, "fine.raw: two tracks have this name, and one folder can't hold both")
    expect read_file_bytes("out/fine.raw") is none
  })
}

test "a folder with a slash at its end is named when it's refused" with scenarios {
  with_files([fine_raw, padded_raw], () => {
    expect run_command("--from 24 --bits 16 -o out fine.raw old/")
      == refused(2, "old/: a track has to be an ordinary file, since it's read twice")
  })
}

test "whatever is given in place of a track, its refusal quotes it" with scenarios {
  with_files([fine_raw, padded_raw], () => {
    path = each("old", "./old", "./", "old/..", "lost", "old/lost") + each("", "/", "//", "/.")
    fade = "--fade-out {path} 0s"
    words = each("{path}", "{path} {fade}", "{path} {fade} {fade}", "{fade}")
    outcome = run_command("--from 24 --bits 16 -o out fine.raw {words}")
    expect outcome.exit_code != 0
    expect outcome.stderr.starts_with("fewerbits: {path}: ")
  })
}

test "a broadcast WAV and a tagged FLAC aren't taken for samples" with scenarios {
  with_files([], () => {
    broadcast_wav = concat(["BW64", [255, 255, 255, 255], "WAVEds64", [28, 0, 0, 0], [0; 28]])
    tagged_flac =
      concat(["ID3", [4, 0, 0, 0, 0, 0, 12], [0; 12], "fLaC", [0x80, 0, 0, 34], [0; 36]])
    write_file("take", each(broadcast_wav, tagged_flac))
    expect run_command("--from 24 --bits 16 -o out take")
      == refused(2, "take: it's another kind of audio file, so convert it to WAV first")
  })
}

test "no audio file is taken for samples" (
  tag: Tag?,
  size: u32,
  extra: u8,
  sound: List<u8>,
  from: StoredBits,
) with scenarios {
  container = each(Container.all)

  // A WAV is read, unless it's behind a tag. So this one says that it's longer than it is.
  is_read = container is :wav and tag is none
  declared = if is_read { size | 1 << 31 } else { size }
  problem: refusals.Problem = if is_read { :wrong_sizes } else { :has_header }
  file = concat([tag?.bytes() else [], container.header(declared, extra), sound])
  with_files([], () => {
    write_file("take", file)

    expect run_command("--from {from} --channels 1 --bits 8 -o out take")
      == refused(2, "take: {problem.message}")
  })
}

test "samples that only begin with an audio file's first letters are finished" with scenarios {
  header = each(Container.all).header(size: 1000, extra: 0)
  start = each(copy header[..4], copy "ID3".bytes)
  samples = start + List.filled(20, each(u8(0), 1, 255))
  with_files([], () => {
    write_file("take", samples)
    expect run_command("--from 8 --channels 1 --bits 8 -o out take").exit_code == 0
    expect read_file_bytes("out/take") == samples
  })
}

test "a folder that can't be made is named once" with scenarios {
  with_files([fine_raw], () => {
    expect run_command("--from 24 --bits 16 -o lost/out fine.raw")
      == refused(1, "couldn't save the album: lost/out: no such file or folder")
  })
}

test "a full disk is named, and nothing is saved" with scenarios {
  with_files([fine_raw], () => {
    scenarios.main_host().edit_disk(disk => { disk.free_bytes = 5 })
    expect run_command("--from 24 --bits 16 -o out fine.raw")
      == refused(1, "couldn't save the album: fine.raw: the disk is full")
    expect read_file_bytes("out/fine.raw") is none
  })
}

test "numbers that are out of range are refused" with scenarios {
  with_files([fine_raw], () => {
    option = each(
      "--from 20",
      "--bits 1",
      "--bits 25",
      "--channels 0",
      "--rate 0",
      "--block 0",
      "--seed -1",
    )
    outcome = run_command("--from 24 --bits 16 -o out fine.raw {option}")
    expect outcome.exit_code == 2
    expect outcome.stderr.contains(option.cut(' ').0)
  })
}

// A survey of the quiet track would leave the loud one no headroom.
test "a track that changes meanwhile is finished as one version, or not at all" with scenarios {
  quiet = stored(24, List.filled(8, 1001))
  changed = stored(24, List.filled(each(4, 8, 12), each(8_388_607, -2001)))
  with_files([], () => {
    write_file("quiet/take.raw", quiet)
    write_file("changed/take.raw", changed)
    command = "--from 24 --bits 16 --block 1"
    expect run_command("{command} -o before quiet/take.raw").exit_code == 0
    expect run_command("{command} -o after changed/take.raw").exit_code == 0

    operation = each(1..=120)
    (outcome, change) = sim.pause_at_file_operation(
      operation,
      1m,
      () => run_command("{command} -o out quiet/take.raw"),
      _ => write_file("quiet/take.raw", changed),
    )

    if operation == 120 { expect change is none }  // So no operation was left out.
    finished = read_file_bytes("out/take.raw")
    if outcome.exit_code == 0 {
      expect finished == read_file_bytes("before/take.raw")
        or finished == read_file_bytes("after/take.raw")
    } else {
      expect outcome == refused(1, "quiet/take.raw: it has changed since it was read")
      expect finished is none
    }
  })
}

test "something that takes the folder's name meanwhile isn't written over" with scenarios {
  with_files([fine_raw], () => {
    mine = each("out", "out/fine.raw")
    operation = each(1..=80)
    (outcome, was_first) = sim.pause_at_file_operation(
      operation,
      1m,
      () => run_command("--from 24 --bits 16 -o out fine.raw"),
      _ => {
        is_free = read_file_bytes("out/fine.raw") is none
        if is_free { write_file(mine, "mine") }
        is_free
      },
    )

    if operation == 80 { expect was_first is none }  // So no operation was left out.
    if was_first == true {
      expect outcome.exit_code == 1
      expect outcome.stderr.contains("already exists")
      expect read_file_bytes(mine) == "mine".bytes
    } else {
      expect outcome.exit_code == 0
      expect read_file_bytes("out/fine.raw")?.size == 6 * 2
    }
  })
}

test "whatever fails, an album of raw tracks is saved whole or not at all" with scenarios {
  with_files(
    [fine_raw, padded_raw],
    () => check_all_or_nothing("--from 24 --bits 16 -o out fine.raw old/padded.raw"),
  )
}

test "two runs for one folder never mix their tracks" with scenarios {
  command = "--from 24 -o out fine.raw old/padded.raw"
  with_files(
    [fine_raw, padded_raw],
    () => check_concurrent("{command} --bits 16", "{command} --bits 8", busy: ["busy"]),
  )
}

// The command, but with stripes so short that these tracks are shared out, and synced on the way.
fn main_with_short_stripes() -> u8 {
  options = cli.read<Options>("fewerbits") catch e { return cli.report(e) }
  _ = album.run(album.Job { ..job_of(options), stripe_bytes: 6 }) catch _ { return 1 }
  0
}

test "an album is saved whole or not at all while stripes are being written and synced"
    with scenarios {
  scenarios.run(main_with_short_stripes, autostart: false, () => {
    write_file("fine.raw", fine_raw.bytes)
    write_file("padded.raw", padded_raw.bytes)
    check_all_or_nothing("--from 24 --bits 16 --block 1 -o out fine.raw padded.raw")
  })
}

test "WAVs are finished at their own rates, keep their tags, and then fit" with scenarios {
  with_files([song_wav, old_wav], () => {
    expect run_command("--bits 16 --fade-out 1-song.wav 3ms --out cd 1-song.wav 2-old.wav")
      == CommandResult {
        stdout: """
          Gain: 0 dB
          track       frames  bits         peak         gaps  result      RMS error  worst error
          1-song.wav      16    24   -8.50 dBFS  1 (0.011 s)  dithered   -97.1 dBFS     0.79 LSB
          2-old.wav        6    16  -11.72 dBFS  1 (0.012 s)  unchanged        none         none

          """,
      }

    song = read_file_bytes("cd/1-song.wav") else []
    expect song == song_wrapping.around(wav_format(16, 2, 1024), song[80..80 + 16 * 4])
    expect read_file_bytes("cd/2-old.wav") == old_wav.bytes

    expect run_command("--bits 16 --out again cd/1-song.wav cd/2-old.wav") == CommandResult {
      stdout: """
        Gain: 0 dB
        track       frames  bits         peak         gaps  result     RMS error  worst error
        1-song.wav      16    16   -8.50 dBFS  2 (0.012 s)  unchanged       none         none
        2-old.wav        6    16  -11.72 dBFS  1 (0.012 s)  unchanged       none         none

        """,
    }

    expect read_file_bytes("again/1-song.wav") == song
  })
}

test "floating point, unsigned bytes and raw samples fit side by side" with scenarios {
  with_files([bare_raw], () => {
    tiny = [F32(1.0).ldexp(-41), 0.0, F32(1.0).ldexp(-33)]
    write_file("float.wav", float_wav(256, [F32(0.5)] + tiny + [0.1875, F32(1.0).ldexp(-15)]))
    write_file("eight.wav", Wrapping {}.around(wav_format(8, 1, 8000), [0x60, 0x7f, 0x70]))
    expect run_command("--from 24 --bits 16 --out cd float.wav eight.wav bare.raw")
      == CommandResult {
        stdout: """
          Gain: 0 dB
          track      frames  bits         peak         gaps  result     RMS error  worst error
          float.wav       6    16   -6.02 dBFS  1 (0.012 s)  unchanged       none         none
          eight.wav       3     8  -12.04 dBFS         none  unchanged       none         none
          bare.raw        2    16  -11.72 dBFS         none  unchanged       none         none

          """,
      }

    expect read_file_bytes("cd/float.wav")
      == Wrapping {}.around(wav_format(16, 1, 256), stored(16, [16_384, 0, 0, 0, 6144, 1]))
    expect read_file_bytes("cd/eight.wav")
      == Wrapping {}.around(wav_format(16, 1, 8000), stored(16, [-8192, -256, -4096]))
  })
}

test "a sample that isn't a number, or is beyond 16.0, is refused even in a fade" with scenarios {
  with_files([old_wav], () => {
    sample = each(F32.from_bits(0x7f80_c200), 32.0, F32(-16.0).nextafter(-17.0), F32.infinity())
    write_file("wild.wav", float_wav(8000, each([0.5, sample, 0.5], [0.5, 0.5, sample])))
    fade = each("", "--fade-out wild.wav 375us")
    expect run_command("--bits 16 --out cd 2-old.wav wild.wav {fade}")
      == refused(2, "wild.wav: it has a sample that isn't a number, or is beyond ±16.0")
    expect read_file_bytes("cd/2-old.wav") is none
  })
}

test "a WAV that can't be used stops the whole album" with scenarios {
  with_files([fine_raw, song_wav, old_wav], () => {
    write_file("short.wav", old_wav.bytes[..old_wav.bytes.size - 2])
    write_file("fast.wav", Wrapping {}.around(wav_format(8, 1, 1 << 31), []))
    (words, message) = each(
      (
        "short.wav",
        "short.wav: its sizes disagree with each other or with its length, so export it again",
      ),
      (
        "--rate 256 1-song.wav",
        "1-song.wav: its rate isn't the one that --rate gives, and nothing is resampled",
      ),
      (
        "--channels 2",
        "2-old.wav: its channels aren't those that --channels gives, and nothing is remixed",
      ),
      ("fast.wav", "fast.wav: once finished, it would be too large for a WAV"),
      ("--fade-in 2-old.wav 26ms", "2-old.wav: a fade is longer than the track"),
      ("fine.raw", "fine.raw: it isn't a WAV, so --from has to say how its raw samples are stored"),
    )
    expect run_command("--bits 16 --out cd 2-old.wav {words}") == refused(2, message)
    expect read_file_bytes("cd/2-old.wav") is none
  })
}

test "a last pad byte that the RIFF size leaves out is forgiven" with scenarios {
  counted = Wrapping {}.around(wav_format(24, 1, 256), "1!07# Aq#")
  with_files([], () => {
    write_file("counted/mono.wav", counted)
    write_file("mono.wav", concat(["RIFF-", counted[5..]]))
    expect run_command("--bits 16 --out cd mono.wav") == CommandResult {
      stdout: """
        Gain: 0 dB
        track     frames  bits        peak  gaps  result      RMS error  worst error
        mono.wav       3    24  -8.50 dBFS  none  dithered  -103.4 dBFS     0.25 LSB

        """,
    }

    expect run_command("--bits 16 --out wanted counted/mono.wav").exit_code == 0
    expect read_file_bytes("cd/mono.wav") == read_file_bytes("wanted/mono.wav")
  })
}

test "--from says nothing about a WAV" (from: StoredBits) with scenarios {
  with_files([old_wav], () => {
    expect run_command("--from {from} --bits 16 --out cd 2-old.wav").exit_code == 0
    expect read_file_bytes("cd/2-old.wav") == old_wav.bytes
  })
}

// This compares two runs, so it doesn't rely on the plain version's idea of a WAV's samples.
test "the same music gets the same samples and report, raw or in any WAV" (seed: u64)
    with scenarios {
  bare = plain.Album { ..albums.make(seed, max_passage_frames: 12), seed: each(some(seed), none) }
  is_float = each(false, true) and bare.tracks[0].format.bits <= 24
  wrapped = albums.as_wavs(bare, is_float)
  with_files(files_of(bare), () => {
    outcome = run_command("{albums.arguments(bare).join(" ")} -o bare")
    for file in files_of(wrapped) { write_file(file.path, file.bytes) }
    expect run_command("{albums.arguments(wrapped).join(" ")} -o wrapped") == outcome

    for index, track in wrapped.tracks {
      format = wrapped.finished_format(track)
      levels = plain.decode(read_file_bytes("bare/{albums.name(index)}") else [], format.bits)
      expect read_file_bytes("wrapped/{albums.name(index)}")
        == albums.wrapping(wrapped, index).finished().around(format, format.encode(levels))
    }
  })
}

test "a WAV that's retagged meanwhile is finished as one version, or not at all" with scenarios {
  tag = Chunk { id: "LIST", body: List.filled(each(2, 16, 300), u8(9)) }
  retagged = Wrapping { ..song_wrapping, before_data: [tag, song_wrapping.before_data[1]] }.around(
    wav_format(24, 2, 1024),
    song_samples,
  )
  with_files([song_wav], () => {
    write_file("retagged/1-song.wav", retagged)
    expect run_command("--bits 16 -o before 1-song.wav").exit_code == 0
    expect run_command("--bits 16 -o after retagged/1-song.wav").exit_code == 0

    operation = each(1..=140)
    (outcome, change) = sim.pause_at_file_operation(
      operation,
      1m,
      () => run_command("--bits 16 -o out 1-song.wav"),
      _ => write_file("1-song.wav", retagged),
    )

    if operation == 140 { expect change is none }  // So no operation was left out.
    finished = read_file_bytes("out/1-song.wav")
    if outcome.exit_code == 0 {
      expect finished == read_file_bytes("before/1-song.wav")
        or finished == read_file_bytes("after/1-song.wav")
    } else {
      expect outcome == refused(1, "1-song.wav: it has changed since it was read")
      expect finished is none
    }
  })
}

test "whatever fails, an album of WAVs is saved whole or not at all" with scenarios {
  with_files(
    [song_wav, old_wav],
    () => check_all_or_nothing("--bits 16 -o out 1-song.wav 2-old.wav"),
  )
}
