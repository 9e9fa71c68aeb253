// A WAV's chunks, which are found and copied without being held in memory. There may be any number
// of them, of any size.
import io
import ./chunk_model
import ./refusals { Problem }

// A chunk starts with its id, and the size of its body.
pub const header_size = 8

// `start` is where its body starts.
pub data Chunk { id: [u8; 4], start: Size, size: u32 }

pub spec fn Chunk.is_at(self, contents: [u8], at: Int) -> Bool {
  chunk_model.is_whole(contents, at)
    and appears_at(contents, @id, at)
    and @start == at + header_size
    and @size == chunk_model.body_size(contents, at)
}

pub fn Chunk.has_id(self, id: Str) -> Bool { @id[..] == id.bytes }

pub fn Chunk.end(self) -> Size { @start + @size }

// Where the next chunk starts.
pub fn Chunk.next(self) -> Size { @end() + @size % 2 }

// What a body of this size takes up, with its header and its pad byte.
pub fn padded_size(size: Size) -> Size { header_size + size + size % 2 }

// These describe the old samples, so they'd be untrue of the new ones.
fn Chunk.is_dropped(self) -> Bool {
  @has_id("fact") or @has_id("PEAK") or @has_id("levl") or @has_id("MD5 ")
}

// Some chunks in a row, none of which is the format or the data. `kept_size` is what they'll take
// up in the finished file.
pub data Stretch { start: Size, end: Size, kept_size: Size }

pub spec fn Stretch.is_at(self, contents: [u8], at: Int) -> Bool {
  @start == at
    and @end == chunk_model.stretch_end(contents, at)
    and @kept_size == chunk_model.kept(contents, at).size
}

const window_size = 64 << 10

// Reads a file a window at a time, up to `end`.
pub type Reader { file: read io.File, end: Size, start: Size = 0, window: List<u8> = [] }

// If the file is `contents`, the window has its bytes.
pub spec fn Reader.shows(self, contents: [u8]) -> Bool {
  @end <= contents.size and appears_at(contents, @window, @start)
}

pub spec fn Reader.follows(self, before: Reader) -> Bool {
  @end == before.end and @file.name == before.file.name and every contents: List<u8> {
    if io.holds(@file.name, contents) and before.shows(contents) { @shows(contents) }
  }
}

pub fn Reader.new(file: io.File, end: Size) -> Reader { Reader { file, end } }

fn Reader.move_to(edit self, at: Size, size: Size) {
  require size <= window_size, at + size <= @end
  claim if succeeds {
    @follows(old self) and @start <= at and at + size <= @start + @window.size
  }

  if at < @start or at + size > @start + @window.size {
    @window = @file.read_exact(at, min(window_size, @end - at)) else fail @file.error(:changed)
    @start = at
  }
}

pub inline fn Reader.bytes_at(edit self, at: Size, size: Size) -> edit [u8] fails io.Error {
  @move_to(at, size)
  @window[at - @start..at - @start + size]
}

// Returns none if the chunk would run past the end. Its pad byte may, since that's often left off.
fn Reader.chunk_at(edit self, at: Size) -> Chunk? {
  claim if succeeds { @follows(old self) }
  claim every contents: List<u8> {
    if succeeds
        and io.holds(@file.name, contents)
        and (old self).shows(contents)
        and result is some(chunk) {
      chunk.is_at(contents, at)
    }
  }

  if at + header_size > @end { return none }
  header = @bytes_at(at, header_size)
  id = [header[0], header[1], header[2], header[3]]
  chunk = Chunk { id, start: at + header_size, size: header.load_le32(4) }
  if chunk.end() <= @end { chunk } else { none }
}

// Returns the chunks from `start` up to the next format or data chunk, and that one if there is
// one. Only a pad byte may lie past `riff_end`.
pub fn Reader.stretch_from(edit self, start: Size, riff_end: Size) -> (Stretch, Chunk?) {
  claim if succeeds { @follows(old self) }
  claim every contents: List<u8> {
    if succeeds
        and io.holds(@file.name, contents)
        and (old self).shows(contents)
        and @end == contents.size {
      result.0.is_at(contents, start) and match result.1 {
        some(chunk) => chunk.is_at(contents, result.0.end)
        none => result.0.end == contents.size
      }
    }
  }

  var at = start, kept_size: Size = 0
  while at < @end {
    invariant @follows(old self)
    invariant every contents: List<u8> {
      if io.holds(@file.name, contents) and (old self).shows(contents) {
        chunk_model.stretch_end(contents, at) == chunk_model.stretch_end(contents, start)
          and kept_size + chunk_model.kept(contents, at).size
            == chunk_model.kept(contents, start).size
      }
    }

    chunk = @chunk_at(at) else fail Problem.wrong_sizes
    if chunk.end() > riff_end { fail Problem.wrong_sizes }
    if chunk.has_id("fmt ") or chunk.has_id("data") {
      return (Stretch { start, end: at, kept_size }, chunk)
    }

    if not chunk.is_dropped() { kept_size += padded_size(chunk.size) }
    at = chunk.next()
  }

  (Stretch { start, end: @end, kept_size }, none)
}

// Gathers bytes into long writes, none of which is empty.
pub type Output { pending: List<u8>, pub readonly added: ProofOnly<List<u8>> }

pub fn Output.new() -> Output {
  claim result.added == []

  Output { pending: [], added: proof_only([]) }
}

pub fn Output.add<E>(edit self, bytes: [u8], write: fn([u8]) fails E) {
  claim @added == old @added + bytes

  @added = proof_only(@added + bytes)
  @pending.extend(bytes)
  if @pending.size >= window_size { @flush(write) }
}

fn Output.flush<E>(edit self, write: fn([u8]) fails E) {
  claim @added == old @added

  if not @pending.is_empty() { write(@pending) }
  @pending.clear()
}

pub fn Output.close<E>(take self, write: fn([u8]) fails E) { @flush(write) }

// Adds the file's bytes from `start` up to the end of `chunk`, and its pad byte.
fn Reader.copy_rest<E>(
  edit self,
  chunk: Chunk,
  start: Size,
  edit out: Output,
  write: fn([u8]) fails E,
) {
  require start <= chunk.end() <= @end
  claim if succeeds { @follows(old self) }
  claim every contents: List<u8> {
    if succeeds and io.holds(@file.name, contents) and (old self).shows(contents) {
      out.added == (old out).added + contents[start..chunk.end()] + chunk_model.pad(chunk.size)
    }
  }

  var at = start
  while at < chunk.end() {
    invariant start <= at <= chunk.end(), @follows(old self)
    invariant every contents: List<u8> {
      if io.holds(@file.name, contents) and (old self).shows(contents) {
        out.added == (old out).added + contents[start..at]
      }
    }

    size = min(window_size, chunk.end() - at)
    out.add(@bytes_at(at, size), write)
    at += size
  }

  if chunk.size % 2 == 1 { out.add([0], write) }
}

// Adds the stretch as the finished file has it.
pub fn Stretch.copy_kept<E>(self, file: io.File, edit out: Output, write: fn([u8]) fails E) {
  claim every contents: List<u8> {
    if succeeds and io.holds(file.name, contents) and @is_at(contents, @start) {
      out.added == (old out).added + chunk_model.kept(contents, @start)
    }
  }

  var reader = Reader(file, @end), at = @start, kept_size: Size = 0
  while at < @end {
    invariant every contents: List<u8> {
      if io.holds(file.name, contents) and @is_at(contents, @start) {
        reader.shows(contents)
          and chunk_model.stretch_end(contents, at) == @end
          and out.added + chunk_model.kept(contents, at)
            == (old out).added + chunk_model.kept(contents, @start)
      }
    }

    chunk = reader.chunk_at(at) else fail file.error(:changed)
    if not chunk.is_dropped() {
      reader.copy_rest(chunk, at, edit out, write)
      kept_size += padded_size(chunk.size)
    }

    at = chunk.next()
  }

  // The finished file's sizes were worked out from the first reading.
  if kept_size != @kept_size { fail file.error(:changed) }
}

// Adds a chunk with the start of its body replaced.
pub fn Chunk.copy_with<E>(
  self,
  new_start: [u8],
  file: io.File,
  edit out: Output,
  write: fn([u8]) fails E,
) {
  require new_start.size <= @size
  claim every contents: List<u8> {
    if succeeds and io.holds(file.name, contents) and @end() <= contents.size {
      out.added
        == (old out).added
          + @id[..]
          + @size.le_bytes()
          + new_start
          + contents[@start + new_start.size..@end()]
          + chunk_model.pad(@size)
    }
  }

  out.add(@id, write)
  out.add(@size.le_bytes(), write)
  out.add(new_start, write)
  var reader = Reader(file, @end())
  reader.copy_rest(self, @start + new_start.size, edit out, write)
}
