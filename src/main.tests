// What the tests in end_to_end/ share: the real command on a simulated machine, and some tracks.
import sim
import server/scenarios {
  CommandResult, check_all_or_nothing, check_concurrent, read_file_bytes, run_command, write_file,
}
import /test/albums
import /test/plain
import /test/wavs { Chunk, Wrapping }

// What --from accepts, for tests that draw it.
pub type FromBits = StoredBits

// A file that's on the disk when a test starts.
pub data File { path: Text, bytes: List<u8> }

// Runs `scene` on a simulated machine that has the real command, and just these files.
pub fn with_files(files: [File], scene: fn()) {
  scenarios.run(main, autostart: false, () => {
    for file in files { write_file(file.path, file.bytes) }
    scene()
  })
}

pub fn refused(exit_code: Int, message: Str) -> CommandResult {
  CommandResult { exit_code, stderr: "fewerbits: {message}\n" }
}

// The tracks of a made-up album, under the names that its command line gives them.
pub fn files_of(made_up: plain.Album) -> List<File> {
  List.filled_by(made_up.tracks.size, index => File {
    path: albums.name(index),
    bytes: albums.file(made_up, index),
  })
}

// Returns samples as they're stored in `bits` bits.
pub fn stored(bits: Int, samples: [Int]) -> List<u8> {
  plain.encode(samples.map(sample => sample * 2.pow(32 - bits)), bits)
}

pub fn wav_format(bits: Int, channels: Int, rate: Int) -> plain.Format {
  plain.Format { bits, channels, rate, is_wav: true }
}

pub fn float_wav(rate: Int, samples: [F32], wrapping: Wrapping = Wrapping {}) -> List<u8> {
  format = plain.Format { ..wav_format(32, 1, rate), is_float: true }
  wrapping.around(format, samples.flat_map(sample => sample.bits().le_bytes().list()))
}

// A raw track that uses all of its 24 bits.
pub const fine_raw = File {
  path: "fine.raw",
  bytes: stored(24, [1000, -1000, 77, 3, -8_000_000, 8_000_000]),
}

// Full-scale 16-bit music, stored in 24 bits, in a folder of its own.
pub const padded_raw = File {
  path: "old/padded.raw",
  bytes: stored(24, [32_767 * 256, -32_768 * 256, 256, 0]),
}

// Quieter 16-bit music, stored in 24 bits.
pub const bare_raw = File {
  path: "bare.raw",
  bytes: stored(24, [0x20_3100, 0x21_3700, 0x10_4100, 0x11_2300]),
}

pub const song_wrapping = Wrapping {
  before_data: [
    Chunk { id: "LIST", body: concat(["INFOINAM", [4, 0, 0, 0], "Rain"]) },
    Chunk { id: "note", body: copy "odd".bytes },
  ],
  after_data: [Chunk { id: "iXML", body: copy "<BWFXML/>".pad_end(104).bytes }],
}

pub const song_samples = concat(["1!07# Aq#e<(", [0; 66], "k5$9G,Zb!3p%SS'1x "])

// A 24-bit WAV with a gap, and with tags on both sides of its samples.
pub const song_wav = File {
  path: "1-song.wav",
  bytes: song_wrapping.around(wav_format(24, 2, 1024), song_samples),
}

// A 16-bit WAV with a gap.
pub const old_wav = File {
  path: "2-old.wav",
  bytes: Wrapping {}.around(wav_format(16, 1, 256), stored(16, [8241, 8503, 0, 0, 0, 4161])),
}

pub const hot_samples: List<F32> = [0.5, 2.0, 0.75, 0.125]

// A mix that goes over full scale.
pub const hot_wav = File { path: "hot.wav", bytes: float_wav(8000, hot_samples) }

const quiet_samples = stored(24, List.filled_by(24, i => (7 + 37 * i) % 120 + 256 * (i % 3)))

// A 24-bit WAV that peaks at -83 dBFS.
pub const quiet_wav = File {
  path: "quiet.wav",
  bytes: Wrapping {}.around(wav_format(24, 1, 1024), quiet_samples),
}

test "nothing is ever written over" with scenarios {
  with_files([fine_raw, padded_raw], () => {
    target = each("old", ".", "fine.raw")
    expect run_command("--from 24 --bits 16 -o {target} fine.raw old/padded.raw")
      == refused(1, "{target}: it already exists")
    expect read_file_bytes("fine.raw") == fine_raw.bytes
    expect read_file_bytes("old/padded.raw") == padded_raw.bytes
  })
}

test "a folder that can't be made is named once" with scenarios {
  with_files([fine_raw], () => {
    expect run_command("--from 24 --bits 16 -o lost/out fine.raw")
      == refused(1, "couldn't save the album: lost/out: no such file or folder")
  })
}

test "a full disk is named, and nothing is saved" with scenarios {
  with_files([fine_raw], () => {
    scenarios.main_host().edit_disk(disk => { disk.free_bytes = 5 })
    expect run_command("--from 24 --bits 16 -o out fine.raw")
      == refused(1, "couldn't save the album: fine.raw: the disk is full")
    expect read_file_bytes("out/fine.raw") is none
  })
}

// A survey of the quiet track would leave the loud one no headroom.
test "a track that changes meanwhile is finished as one version, or not at all" with scenarios {
  quiet = stored(24, List.filled(8, 1001))
  changed = stored(24, List.filled(each(4, 8, 12), each(8_388_607, -2001)))
  with_files([], () => {
    write_file("quiet/take.raw", quiet)
    write_file("changed/take.raw", changed)
    command = "--from 24 --bits 16 --block 1"
    expect run_command("{command} -o before quiet/take.raw").exit_code == 0
    expect run_command("{command} -o after changed/take.raw").exit_code == 0

    operation = each(1..=120)
    (outcome, change) = sim.pause_at_file_operation(
      operation,
      1m,
      () => run_command("{command} -o out quiet/take.raw"),
      _ => write_file("quiet/take.raw", changed),
    )

    if operation == 120 { expect change is none }  // So no operation was left out.
    finished = read_file_bytes("out/take.raw")
    if outcome.exit_code == 0 {
      expect finished == read_file_bytes("before/take.raw")
        or finished == read_file_bytes("after/take.raw")
    } else {
      expect outcome == refused(1, "quiet/take.raw: it has changed since it was read")
      expect finished is none
    }
  })
}

test "something that takes the folder's name meanwhile isn't written over" with scenarios {
  with_files([fine_raw], () => {
    mine = each("out", "out/fine.raw")
    operation = each(1..=80)
    (outcome, was_first) = sim.pause_at_file_operation(
      operation,
      1m,
      () => run_command("--from 24 --bits 16 -o out fine.raw"),
      _ => {
        is_free = read_file_bytes("out/fine.raw") is none
        if is_free { write_file(mine, "mine") }
        is_free
      },
    )

    if operation == 80 { expect was_first is none }  // So no operation was left out.
    if was_first == true {
      expect outcome.exit_code == 1
      expect outcome.stderr.contains("already exists")
      expect read_file_bytes(mine) == "mine".bytes
    } else {
      expect outcome.exit_code == 0
      expect read_file_bytes("out/fine.raw")?.size == 6 * 2
    }
  })
}

test "whatever fails, an album of raw tracks is saved whole or not at all" with scenarios {
  with_files(
    [fine_raw, padded_raw],
    () => check_all_or_nothing("--from 24 --bits 16 -o out fine.raw old/padded.raw"),
  )
}

test "two runs for one folder never mix their tracks" with scenarios {
  command = "--from 24 -o out fine.raw old/padded.raw"
  with_files(
    [fine_raw, padded_raw],
    () => check_concurrent("{command} --bits 16", "{command} --bits 8", busy: ["busy"]),
  )
}

// The command, but with stripes so short that these tracks are shared out, and synced on the way.
fn main_with_short_stripes() -> u8 {
  options = cli.read<Options>("fewerbits") catch e { return cli.report(e) }
  _ = album.run(album.Job { ..job_of(options), stripe_bytes: 6 }) catch _ { return 1 }
  0
}

test "an album is saved whole or not at all while stripes are being written and synced"
    with scenarios {
  scenarios.run(main_with_short_stripes, autostart: false, () => {
    write_file("fine.raw", fine_raw.bytes)
    write_file("padded.raw", padded_raw.bytes)
    check_all_or_nothing("--from 24 --bits 16 --block 1 -o out fine.raw padded.raw")
  })
}

test "a WAV that's retagged meanwhile is finished as one version, or not at all" with scenarios {
  tag = Chunk { id: "LIST", body: List.filled(each(2, 16, 300), u8(9)) }
  retagged = Wrapping { ..song_wrapping, before_data: [tag, song_wrapping.before_data[1]] }.around(
    wav_format(24, 2, 1024),
    song_samples,
  )
  with_files([song_wav], () => {
    write_file("retagged/1-song.wav", retagged)
    expect run_command("--bits 16 -o before 1-song.wav").exit_code == 0
    expect run_command("--bits 16 -o after retagged/1-song.wav").exit_code == 0

    operation = each(1..=140)
    (outcome, change) = sim.pause_at_file_operation(
      operation,
      1m,
      () => run_command("--bits 16 -o out 1-song.wav"),
      _ => write_file("1-song.wav", retagged),
    )

    if operation == 140 { expect change is none }  // So no operation was left out.
    finished = read_file_bytes("out/1-song.wav")
    if outcome.exit_code == 0 {
      expect finished == read_file_bytes("before/1-song.wav")
        or finished == read_file_bytes("after/1-song.wav")
    } else {
      expect outcome == refused(1, "1-song.wav: it has changed since it was read")
      expect finished is none
    }
  })
}

test "whatever fails, an album of WAVs is saved whole or not at all" with scenarios {
  with_files(
    [song_wav, old_wav],
    () => check_all_or_nothing("--bits 16 -o out 1-song.wav 2-old.wav"),
  )
}
