// Finds a WAV's samples and their format, and writes what goes around the finished ones.
import io
import ./chunk_model
import ./chunks { Chunk, Output, Stretch }
import ./pcm { Depth, Encoding }
import ./refusals { Problem }
import ./tracks { Channels, Format, Rate }

// "RIFF", the size of the rest of the file, and "WAVE".
const riff_header_size = 12

// Where the fields of a format chunk are. Those from `extra_size_at` on are the extensible form's.
const tag_at = 0
const channels_at = 2
const rate_at = 4
const bytes_per_second_at = 8
const frame_bytes_at = 12
const bits_at = 14
const extra_size_at = 16
const valid_bits_at = 18
const real_tag_at = 24

const plain_size = 16
const extensible_size = 40

const integer_tag: u16 = 1
const float_tag: u16 = 3
const extensible_tag: u16 = 0xfffe

// The extensible form's real tag is the start of a long id, and this is the rest.
const rest_of_id: List<u8> = [0, 0, 0, 0, 0x10, 0, 0x80, 0, 0, 0xaa, 0, 0x38, 0x9b, 0x71]

// The parts of a file, in their order. `fields` is the start of the format chunk's body.
pub type Wav {
  pub readonly format: Format,
  before_format: Stretch,
  format_chunk: Chunk,
  fields: List<u8>,
  before_data: Stretch,
  pub readonly data: Chunk,
  after_data: Stretch,
}

// These are the file's parts: its one format chunk, its one data chunk, and all the others.
pub spec fn Wav.describes(self, contents: [u8]) -> Bool {
  @before_format.is_at(contents, riff_header_size)
    and @format_chunk.has_id("fmt ")
    and @format_chunk.is_at(contents, @before_format.end)
    and @before_data.is_at(contents, chunk_model.next(contents, @before_format.end))
    and @data.has_id("data")
    and @data.is_at(contents, @before_data.end)
    and @after_data.is_at(contents, chunk_model.next(contents, @before_data.end))
    and @after_data.end == contents.size
}

pub fn starts_one(start: [u8]) -> Bool {
  start.size >= riff_header_size and start.starts_with("RIFF") and start[8..].starts_with("WAVE")
}

fn is_extensible(fields: [u8]) -> Bool { fields.le16(tag_at) == extensible_tag }

// Says whether the samples are integers, floating point or something else.
fn real_tag(fields: [u8], chunk_size: Size) -> u16 {
  if fields.size < plain_size { fail Problem.wrong_sizes }
  if not is_extensible(fields) { return fields.load_le16(tag_at) }

  if fields.size < extensible_size
      or not (extensible_size <= valid_bits_at + Int(fields.load_le16(extra_size_at)) <= chunk_size)
      or fields.load_le16(valid_bits_at) > fields.load_le16(bits_at) {
    fail Problem.wrong_sizes
  }

  if fields[real_tag_at + 2..extensible_size] != rest_of_id { fail Problem.other_encoding }
  fields.load_le16(real_tag_at)
}

// Integers of, say, 20 bits are stored at the top of whole bytes.
fn encoding_of(tag: u16, bits: u16) -> Encoding? {
  if tag == float_tag and bits == 32 { return :float32 }
  if tag != integer_tag { return none }
  tracks.Container.wav.encoding(try pcm.Width.of(Int(bits).ceil_div(8)))
}

fn bytes_per_second(format: Format) -> Size { format.frame_bytes() * format.rate }

fn format_of(fields: [u8], chunk_size: Size) -> Format {
  tag = real_tag(fields, chunk_size)
  format = Format {
    encoding: encoding_of(tag, fields.load_le16(bits_at)) else fail Problem.other_encoding,
    channels: Channels.of(fields.load_le16(channels_at)) else fail Problem.channel_count,
    rate: Rate.of(fields.load_le32(rate_at)) else fail Problem.no_rate,
  }

  if fields.load_le16(frame_bytes_at) != format.frame_bytes()
      or fields.load_le32(bytes_per_second_at) != bytes_per_second(format) {
    fail Problem.wrong_sizes
  }

  format
}

// Reads all but the samples of a file that `starts_one`.
pub fn Wav.read(file: io.File, file_size: Size) -> Wav {
  claim every contents: List<u8> {
    if succeeds and io.holds(file.name, contents) and contents.size == file_size {
      result.describes(contents)
    }
  }

  claim if succeeds { result.data.size % result.format.frame_bytes() == 0 }

  var reader = chunks.Reader(file, file_size)

  // The last pad byte may be there or not, and the header may count it or not.
  riff_end = chunks.header_size + Int(reader.bytes_at(4, 4).load_le32(0))
  if riff_end.round_up(2) != file_size.round_up(2) { fail Problem.wrong_sizes }

  (before_format, some(format_chunk)) =
    reader.stretch_from(riff_header_size, riff_end) else fail Problem.wrong_chunks
  (before_data, some(data)) =
    reader.stretch_from(format_chunk.next(), riff_end) else fail Problem.wrong_chunks
  (after_data, none) = reader.stretch_from(data.next(), riff_end) else fail Problem.wrong_chunks
  if not (format_chunk.has_id("fmt ") and data.has_id("data")) { fail Problem.wrong_chunks }

  fields = copy reader.bytes_at(format_chunk.start, min(Int(format_chunk.size), extensible_size))
  format = format_of(fields, format_chunk.size)
  if data.size % format.frame_bytes() != 0 { fail Problem.partial_wav_frame }
  Wav { format, before_format, format_chunk, fields, before_data, data, after_data }
}

fn Wav.finished_format(self, depth: Depth) -> Format {
  Format { ..@format, encoding: tracks.Container.wav.encoding(pcm.width_for(depth)) }
}

// Where the finished samples start.
pub fn Wav.head_size(self) -> Size {
  riff_header_size
    + @before_format.kept_size
    + chunks.padded_size(@format_chunk.size)
    + @before_data.kept_size
    + chunks.header_size
}

fn Wav.finished_data_size(self, depth: Depth) -> Size {
  @data.size / @format.frame_bytes() * @finished_format(depth).frame_bytes()
}

// The finished file's size, without its first eight bytes.
fn Wav.finished_riff_size(self, depth: Depth) -> Size {
  @head_size() - chunks.header_size + @finished_data_size(depth).round_up(2) + @after_data.kept_size
}

// Whether a size in the finished header wouldn't fit in its 32 bits.
pub fn Wav.would_be_too_large(self, depth: Depth) -> Bool {
  max(@finished_riff_size(depth), bytes_per_second(@finished_format(depth))) > u32.max_value()
}

// The fields that don't describe a sample, such as the speakers, stay as they were.
fn with_format(take fields: List<u8>, format: Format) -> List<u8> {
  bits = u16(8 * format.encoding.width)
  fields.store_le32(bytes_per_second_at, u32(bytes_per_second(format)))
  fields.store_le16(frame_bytes_at, u16(format.frame_bytes()))
  fields.store_le16(bits_at, bits)
  if is_extensible(fields) {
    fields.store_le16(valid_bits_at, bits)
    fields.store_le16(real_tag_at, integer_tag)
  } else {
    fields.store_le16(tag_at, integer_tag)
  }

  fields
}

// Writes all that comes before the finished samples.
pub fn Wav.write_head<E>(self, file: io.File, depth: Depth, write: fn([u8]) fails E) {
  require not @would_be_too_large(depth)

  // The other chunks keep their bytes and their order, and the head ends where the samples start.
  claim before Output.close(out, _) {
    every contents: List<u8> {
      if io.holds(file.name, contents) and @describes(contents) {
        first = chunk_model.kept(contents, @before_format.start)
        second = chunk_model.kept(contents, @before_data.start)
        out.added.size == @head_size()
          and appears_at(out.added, first, riff_header_size)
          and appears_at(out.added, second, @head_size() - chunks.header_size - second.size)
      }
    }
  }

  claim if succeeds { Output.close returned _ }

  var out = Output()
  out.add(concat(["RIFF", u32(@finished_riff_size(depth)).le_bytes(), "WAVE"]), write)
  @before_format.copy_kept(file, edit out, write)
  @format_chunk.copy_with(with_format(@fields, @finished_format(depth)), file, edit out, write)
  @before_data.copy_kept(file, edit out, write)
  out.add(concat(["data", u32(@finished_data_size(depth)).le_bytes()]), write)
  out.close(write)
}

// Writes all that comes after them.
pub fn Wav.write_tail<E>(self, file: io.File, depth: Depth, write: fn([u8]) fails E) {
  claim before Output.close(out, _) {
    every contents: List<u8> {
      if io.holds(file.name, contents) and @describes(contents) {
        out.added
          == chunk_model.pad(@finished_data_size(depth))
            + chunk_model.kept(contents, @after_data.start)
      }
    }
  }

  claim if succeeds { Output.close returned _ }

  var out = Output()
  if @finished_data_size(depth) % 2 == 1 { out.add([0], write) }
  @after_data.copy_kept(file, edit out, write)
  out.close(write)
}
