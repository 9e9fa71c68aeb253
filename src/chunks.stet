// A WAV's chunks, which are found and copied without being held in memory. There may be any number
// of them, of any size.
import io
import ./refusals { Problem }

// A chunk starts with its id, and the size of its body.
pub const header_size = 8

// `start` is where its body starts.
pub data Chunk { id: [u8; 4], start: Size, size: u32 }

pub fn Chunk.end(self) -> Size { @start + @size }

// Where the next chunk starts.
pub fn Chunk.next(self) -> Size { @end() + @size % 2 }

// What a body of this size takes up, with its header and its pad byte.
pub fn padded_size(size: Size) -> Size { header_size + size + size % 2 }

// These describe the old samples, so they'd be untrue of the new ones.
fn Chunk.is_dropped(self) -> Bool { @id.utf8() is some("fact" | "PEAK" | "levl" | "MD5 ") }

// Some chunks in a row, none of which is the format or the data. `kept_size` is what they'll take
// up in the finished file.
pub data Stretch { start: Size, end: Size, kept_size: Size }

const window_size = 64 << 10

// Reads a file a window at a time, up to `end`.
pub type Reader { file: read io.File, end: Size, start: Size = 0, window: List<u8> = [] }

pub fn Reader.new(file: io.File, end: Size) -> Reader { Reader { file, end } }

pub fn Reader.bytes_at(edit self, at: Size, size: Size) -> edit [u8] fails io.Error {
  require size <= window_size, at + size <= @end

  if at < @start or at + size > @start + @window.size {
    @window = @file.read_exact(at, min(window_size, @end - at)) else fail @file.error(:changed)
    @start = at
  }

  @window[at - @start..at - @start + size]
}

// Returns none if the chunk would run past the end. Its pad byte may, since that's often left off.
fn Reader.chunk_at(edit self, at: Size) -> Chunk? {
  if at + header_size > @end { return none }
  header = @bytes_at(at, header_size)
  id = [header[0], header[1], header[2], header[3]]
  chunk = Chunk { id, start: at + header_size, size: header.load_le32(4) }
  if chunk.end() <= @end { chunk } else { none }
}

// Returns the chunks from `start` up to the next format or data chunk, and that one if there is
// one.
pub fn Reader.stretch_from(edit self, start: Size) -> (Stretch, Chunk?) {
  var at = start, kept_size: Size = 0
  while at < @end {
    chunk = @chunk_at(at) else fail Problem.wrong_sizes
    if chunk.id.utf8() is some("fmt " | "data") {
      return (Stretch { start, end: at, kept_size }, chunk)
    }

    if not chunk.is_dropped() { kept_size += padded_size(chunk.size) }
    at = chunk.next()
  }

  (Stretch { start, end: @end, kept_size }, none)
}

// Adds the file's bytes from `start` up to `end` to `pending`, and writes that whenever it's long.
fn Reader.copy<E>(
  edit self,
  start: Size,
  end: Size,
  edit pending: List<u8>,
  write: fn([u8]) fails E,
) {
  var at = start
  while at < end {
    size = min(window_size, end - at)
    pending.extend(@bytes_at(at, size))
    at += size
    if pending.size >= window_size {
      write(pending)
      pending.clear()
    }
  }
}

// Writes the stretch as the finished file has it. No write is empty.
pub fn Stretch.write_kept<E>(self, file: io.File, write: fn([u8]) fails E) {
  var reader = Reader(file, @end), pending = List<u8>(), at = @start, kept_size: Size = 0
  while at < @end {
    chunk = reader.chunk_at(at) else fail file.error(:changed)
    if not chunk.is_dropped() {
      reader.copy(at, chunk.end(), edit pending, write)
      if chunk.size % 2 == 1 { pending.push(0) }
      kept_size += padded_size(chunk.size)
    }

    at = chunk.next()
  }

  // The finished file's sizes were worked out from the first reading.
  if kept_size != @kept_size { fail file.error(:changed) }
  if not pending.is_empty() { write(pending) }
}

// Writes a chunk with the start of its body replaced. No write is empty.
pub fn Chunk.write_with<E>(self, new_start: [u8], file: io.File, write: fn([u8]) fails E) {
  require new_start.size <= @size

  var reader = Reader(file, @end()), pending = concat([@id, @size.le_bytes(), new_start])
  reader.copy(@start + new_start.size, @end(), edit pending, write)
  if @size % 2 == 1 { pending.push(0) }
  if not pending.is_empty() { write(pending) }
}
