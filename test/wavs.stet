// Lays out WAV files from the format's description, with none of the program's code.

pub data Chunk { id: Text, body: List<u8> }

pub fn Chunk.bytes(self) -> List<u8> {
  concat([@id, u32(@body.size).le_bytes(), @body, List.filled(@body.size % 2, u8(0))])
}

pub fn joined(chunks: [Chunk]) -> List<u8> { chunks.flat_map(chunk => chunk.bytes()) }

// The chunks that a finished WAV still has.
pub fn kept(chunks: [Chunk]) -> List<Chunk> {
  chunks.filter(chunk => chunk.id[..] is not ("fact" | "PEAK" | "levl" | "MD5 "))
}

// Ids that are kept, ids that are dropped, and ids that only look like those or like a WAV's own.
pub const ids: List<Text> = [
  "LIST", "cue ", "bext", "iXML", "id3 ", "JUNK", "fact", "PEAK", "levl", "MD5 ", "FACT", "peak",
  "MD5_", "DATA", "fmt_", "RIFF",
]
