// Recognizes the kinds of audio file that aren't read, so that they aren't taken for raw tracks.

// How much of a file's start it takes to tell one of these, or a WAV.
pub const signature_size = 12

// Whether a file starts as an audio file other than a WAV does. Read as samples, its header would
// become a click, and what follows could become noise at full scale. Each test takes in more than a
// format's first letters, so that music is very unlikely to pass it.
pub fn starts_one(start: [u8]) -> Bool {
  if start.size < signature_size { return false }

  // A tag may be in front of any of the others, or of an MP3. Its version comes first.
  if start.starts_with("ID3") { return start[3] is 2..=4 and start[4] == 0 }

  // An M4A starts with the length of its first block.
  if start[4..8].utf8() == "ftyp" and start.load_be32(0) < 1 << 16 { return true }

  match (start[..4].utf8(), start[8..12].utf8()) {
    (some("RIFX" | "RF64" | "BW64"), some("WAVE")) => true
    (some("FORM"), some("AIFF" | "AIFC")) | (some("caff"), some("desc")) => true

    // A Wave64 starts with a longer id.
    (some("riff"), _) => start[4..8] == [0x2e, 0x91, 0xcf, 0x11]

    // An AU gives the length of its header.
    (some(".snd"), _) => 24 <= start.load_be32(4) < 1 << 16

    // A FLAC's first block is 34 bytes long.
    (some("fLaC"), _) => start[5..8] == [0, 0, 34]

    // An Ogg's first page is of version 0, and is marked as the first.
    (some("OggS"), _) => start[4..6] == [0, 2]
    else => false
  }
}
