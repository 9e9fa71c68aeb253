// Lays out WAV files from the format's description, with none of the program's code.
import random
import ./plain { Format }

pub data Chunk { id: Text, body: List<u8> }

pub fn Chunk.bytes(self) -> List<u8> {
  concat([@id, u32(@body.size).le_bytes(), @body, List.filled(@body.size % 2, u8(0))])
}

pub fn joined(chunks: [Chunk]) -> List<u8> { chunks.flat_map(chunk => chunk.bytes()) }

// The chunks that a finished WAV still has.
pub fn kept(chunks: [Chunk]) -> List<Chunk> {
  chunks.filter(chunk => chunk.id[..] is not ("fact" | "PEAK" | "levl" | "MD5 "))
}

// Ids that are kept, ids that are dropped, and ids that only look like those or like a WAV's own.
pub const ids: List<Text> = [
  "LIST", "cue ", "bext", "iXML", "id3 ", "JUNK", "fact", "PEAK", "levl", "MD5 ", "FACT", "peak",
  "MD5_", "DATA", "fmt_", "RIFF",
]

pub fn riff(chunks: [Chunk]) -> List<u8> {
  body = joined(chunks)
  concat(["RIFF", u32(4 + body.size).le_bytes(), "WAVE", body])
}

// The format chunk is extensible if there are `speakers`, and `extra` is anything at its end.
pub fn format_chunk(format: Format, speakers: u32? = none, extra: [u8] = []) -> Chunk {
  tag: u16 = if format.is_float { 3 } else { 1 }
  frame_bytes = format.bits / 8 * format.channels
  var body = List<u8>()
  body.put_le16(if speakers is none { tag } else { 0xfffe })
  body.put_le16(u16(format.channels))
  body.put_le32(u32(format.rate))
  body.put_le32(u32(format.rate * frame_bytes))
  body.put_le16(u16(frame_bytes))
  body.put_le16(u16(format.bits))
  if speakers is some(mask) {
    body.put_le16(u16(22 + extra.size))
    body.put_le16(u16(format.bits))
    body.put_le32(mask)
    body.put_le32(tag)
    body.extend([0, 0, 0x10, 0, 0x80, 0, 0, 0xaa, 0, 0x38, 0x9b, 0x71])
  }

  Chunk { id: "fmt ", body: body + extra }
}

// All that a WAV has besides its format and its samples.
pub data Wrapping {
  speakers: u32? = none,
  extra_format: List<u8> = [],
  before_format: List<Chunk> = [],
  before_data: List<Chunk> = [],
  after_data: List<Chunk> = [],
}

fn some_chunks(edit rng: random.Rng) -> List<Chunk> {
  List.filled_by(rng.below(3), _ => {
    id = ids[rng.below(ids.size)]
    Chunk { id, body: List.filled_by(rng.below(12), _ => u8(rng.below(256))) }
  })
}

pub fn Wrapping.made_up(seed: u64) -> Wrapping {
  var rng = random.new(seed)
  Wrapping {
    speakers: if rng.chance(0.5) { u32(rng.below(1 << 18)) } else { none },
    extra_format: List.filled([0, 0, 2, 3, 30][rng.below(5)], u8(0)),
    before_format: some_chunks(edit rng),
    before_data: some_chunks(edit rng),
    after_data: some_chunks(edit rng),
  }
}

pub fn Wrapping.around(self, format: Format, samples: [u8]) -> List<u8> {
  own_format = format_chunk(format, @speakers, @extra_format)
  data = Chunk { id: "data", body: copy samples }
  riff(@before_format + [own_format] + @before_data + [data] + @after_data)
}

// What should be left of it in the finished file.
pub fn Wrapping.finished(self) -> Wrapping {
  Wrapping {
    ..self,
    before_format: kept(@before_format),
    before_data: kept(@before_data),
    after_data: kept(@after_data),
  }
}
