// The kinds of audio file that a musician may have in place of raw PCM. Each is laid out from its
// format's description, as far as the start of its first block.

pub type Container =
  | wav
  | big_endian_wav
  | rf64
  | bw64
  | wave64
  | aiff
  | aifc
  | caf
  | au
  | flac
  | ogg
  | m4a

const unknown_size: List<u8> = [255, 255, 255, 255]
const wave64_id: List<u8> = [0x2e, 0x91, 0xcf, 0x11, 0xa5, 0xd6, 0x28, 0xdb, 0x04, 0xc1, 0, 0]

// `size` is that of the file, and `extra` that of a first block whose length may vary.
pub fn Container.header(self, size: u32, extra: u8) -> List<u8> {
  first_block = (24 + 4 * u32(extra)).be_bytes()
  match self {
    :wav => concat(["RIFF", size.le_bytes(), "WAVEfmt "])
    :big_endian_wav => concat(["RIFX", size.be_bytes(), "WAVEfmt "])
    :rf64 => concat(["RF64", unknown_size, "WAVEds64"])
    :bw64 => concat(["BW64", unknown_size, "WAVEds64"])
    :wave64 => concat(["riff", wave64_id, u64(size).le_bytes(), "wave"])
    :aiff => concat(["FORM", size.be_bytes(), "AIFFCOMM"])
    :aifc => concat(["FORM", size.be_bytes(), "AIFCFVER"])
    :caf => concat(["caff", [0, 1, 0, 0], "desc", u64(32).be_bytes()])
    :au => concat([".snd", first_block, size.be_bytes()])
    :flac => concat(["fLaC", [extra & 0x80, 0, 0, 34], [0x10, 0, 0x10, 0]])
    :ogg => concat(["OggS", [0, 2], [0; 8], size.le_bytes()])
    :m4a => concat([first_block, "ftypM4A ", [0; 4]])
  }
}

// An ID3v2 tag, which taggers put in front of an MP3, and often in front of other files too.
pub data Tag { version: TagVersion, is_unsynchronized: Bool, padding: u8 }
pub type TagVersion = u8 where 2 <= it <= 4

pub fn Tag.bytes(self) -> List<u8> {
  flags: u8 = if @is_unsynchronized { 0x80 } else { 0 }
  size = [0, 0, @padding >> 7, @padding & 0x7f]
  concat(["ID3", [@version, 0, flags], size, List.filled(@padding, u8(0))])
}
