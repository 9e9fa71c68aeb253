// What a WAV's chunks are, and which of them a finished WAV has to keep. These terms are for claims
// alone. `contents` is a whole file, and `at` is where a chunk's header starts.
import ./model

pub spec fn has_id(contents: [u8], at: Int, id: Str) -> Bool { appears_at(contents, id.bytes, at) }

pub spec fn body_size(contents: [u8], at: Int) -> Int {
  claim 0 <= result < 1 << 32

  model.byte(contents, at + 4)
    + (model.byte(contents, at + 5) << 8)
    + (model.byte(contents, at + 6) << 16)
    + (model.byte(contents, at + 7) << 24)
}

pub spec fn is_whole(contents: [u8], at: Int) -> Bool {
  0 <= at and at + 8 + body_size(contents, at) <= contents.size
}

pub spec fn next(contents: [u8], at: Int) -> Int {
  at + 8 + body_size(contents, at) + body_size(contents, at) % 2
}

pub spec fn pad(size: Int) -> [u8] {
  if size % 2 == 1 { [0] } else { [] }
}

pub spec fn is_format_or_data(contents: [u8], at: Int) -> Bool {
  has_id(contents, at, "fmt ") or has_id(contents, at, "data")
}

pub spec fn is_about_old_samples(contents: [u8], at: Int) -> Bool {
  has_id(contents, at, "fact")
    or has_id(contents, at, "PEAK")
    or has_id(contents, at, "levl")
    or has_id(contents, at, "MD5 ")
}

// Where the next format or data chunk is, or else the file's end.
pub spec fn stretch_end(contents: [u8], at: Int) -> Int {
  decreases contents.size - at
  claim min(at, contents.size) <= result <= contents.size

  if not is_whole(contents, at) { return contents.size }
  if is_format_or_data(contents, at) { at } else { stretch_end(contents, next(contents, at)) }
}

// What a finished file has of this one chunk.
pub spec fn kept_chunk(contents: [u8], at: Int) -> [u8] {
  if not is_whole(contents, at) or is_about_old_samples(contents, at) { return [] }
  contents[at..at + 8 + body_size(contents, at)] + pad(body_size(contents, at))
}

// What it has of the chunks from `at` up to the next format or data chunk.
pub spec fn kept(contents: [u8], at: Int) -> [u8] {
  decreases contents.size - at

  if not is_whole(contents, at) or is_format_or_data(contents, at) { return [] }
  kept_chunk(contents, at) + kept(contents, next(contents, at))
}
