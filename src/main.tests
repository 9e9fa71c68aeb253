// What the tests in end_to_end/ share: the real command on a simulated machine, and some tracks.
import server/scenarios { CommandResult, run_command, write_file }
import /test/albums
import /test/plain
import /test/wavs { Chunk, Wrapping }

// What --from accepts, for tests that draw it.
pub type FromBits = StoredBits

// A file that's on the disk when a test starts.
pub data File { path: Text, bytes: List<u8> }

// Runs `scene` on a simulated machine that has the real command, and just these files.
pub fn with_files(files: [File], scene: fn()) {
  scenarios.run(main, autostart: false, () => {
    for file in files { write_file(file.path, file.bytes) }
    scene()
  })
}

// The command, but with stripes so short that small tracks are shared out, and synced on the way.
fn main_with_short_stripes() -> u8 {
  options = cli.read<Options>("fewerbits") catch e { return cli.report(e) }
  _ = album.run(jobs.Job { ..job_of(options), stripe_bytes: 6 }) catch _ { return 1 }
  0
}

pub fn with_short_stripes(files: [File], scene: fn()) {
  scenarios.run(main_with_short_stripes, autostart: false, () => {
    for file in files { write_file(file.path, file.bytes) }
    scene()
  })
}

pub fn refused(exit_code: Int, message: Str) -> CommandResult {
  CommandResult { exit_code, stderr: "fewerbits: {message}\n" }
}

fn all_files() -> Map<Text, List<u8>> { scenarios.main_host().edit_disk(disk => disk.files) }

// Runs a command that has to save nothing, and leave every file as it was.
pub fn run_harmlessly(command: Str) -> CommandResult {
  before = all_files()
  outcome = run_command(command)
  expect all_files() == before
  outcome
}

// The tracks of a made-up album, under the names that its command line gives them.
pub fn files_of(made_up: plain.Album) -> List<File> {
  List.filled_by(made_up.tracks.size, index => File {
    path: albums.name(index),
    bytes: albums.file(made_up, index),
  })
}

// Returns samples as they're stored in `bits` bits.
pub fn stored(bits: Int, samples: [Int]) -> List<u8> {
  plain.encode(samples.map(sample => sample * 2.pow(32 - bits)), bits)
}

pub fn wav_format(bits: Int, channels: Int, rate: Int) -> plain.Format {
  plain.Format { bits, channels, rate, is_wav: true }
}

pub fn float_wav(rate: Int, samples: [F32], wrapping: Wrapping = Wrapping {}) -> List<u8> {
  format = plain.Format { ..wav_format(32, 1, rate), is_float: true }
  wrapping.around(format, samples.flat_map(sample => sample.bits().le_bytes().list()))
}

// A raw track that uses all of its 24 bits.
pub const fine_raw = File {
  path: "fine.raw",
  bytes: stored(24, [1000, -1000, 77, 3, -8_000_000, 8_000_000]),
}

// Full-scale 16-bit music, stored in 24 bits, in a folder of its own.
pub const padded_raw = File {
  path: "old/padded.raw",
  bytes: stored(24, [32_767 * 256, -32_768 * 256, 256, 0]),
}

// Quieter 16-bit music, stored in 24 bits.
pub const bare_raw = File {
  path: "bare.raw",
  bytes: stored(24, [0x20_3100, 0x21_3700, 0x10_4100, 0x11_2300]),
}

pub const song_wrapping = Wrapping {
  before_data: [
    Chunk { id: "LIST", body: concat(["INFOINAM", [4, 0, 0, 0], "Rain"]) },
    Chunk { id: "note", body: copy "odd".bytes },
  ],
  after_data: [Chunk { id: "iXML", body: copy "<BWFXML/>".pad_end(104).bytes }],
}

pub const song_samples = concat(["1!07# Aq#e<(", [0; 66], "k5$9G,Zb!3p%SS'1x "])

// A 24-bit WAV with a gap, and with tags on both sides of its samples.
pub const song_wav = File {
  path: "1-song.wav",
  bytes: song_wrapping.around(wav_format(24, 2, 1024), song_samples),
}

// A 16-bit WAV with a gap.
pub const old_wav = File {
  path: "2-old.wav",
  bytes: Wrapping {}.around(wav_format(16, 1, 256), stored(16, [8241, 8503, 0, 0, 0, 4161])),
}

pub const hot_samples: List<F32> = [0.5, 2.0, 0.75, 0.125]

// A mix that goes over full scale.
pub const hot_wav = File { path: "hot.wav", bytes: float_wav(8000, hot_samples) }

const quiet_samples = stored(24, List.filled_by(24, i => (7 + 37 * i) % 120 + 256 * (i % 3)))

// A 24-bit WAV that peaks at -83 dBFS.
pub const quiet_wav = File {
  path: "quiet.wav",
  bytes: Wrapping {}.around(wav_format(24, 1, 1024), quiet_samples),
}

// 16-bit mono, with silences of 9 and 10 frames. At 1,000 frames a second, only the second is a
// gap.
pub const gapped_raw = File {
  path: "take.raw",
  bytes: concat(["1 7!", [0; 18], [0x41, 0x10, 0x23, 0x11], [0; 20], "k5$9"]),
}

pub const short_samples = stored(16, [8241, 8503, 4161, 4387, 13_675, 14_628])

// The third track of a disc. Every disc's has the same name and the same bytes.
pub fn disc_wav(folder: Str) -> File {
  File { path: "{folder}/03.wav", bytes: Wrapping {}.around(wav_format(16, 1, 256), short_samples) }
}
