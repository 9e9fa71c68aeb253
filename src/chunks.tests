import system { FakeDisk }
import /test/wavs

with Fs, Disk, FileInfo, FileControl = FakeDisk.new()

fn file_of(bytes: [u8]) -> io.File {
  Fs.files["take"] = copy bytes
  io.open("take")
}

fn first_stretch(bytes: [u8]) -> (Stretch, Chunk?) {
  file = file_of(bytes)
  var reader = Reader(file, bytes.size)
  reader.stretch_from(0, riff_end: bytes.size)
}

fn written(stretch: Stretch, bytes: [u8]) -> List<u8> {
  var all = List<u8>(), out = Output()
  stretch.copy_kept(file_of(bytes), edit out, piece => {
    expect 0 < piece.size <= 2 * window_size
    all.extend(piece)
  })

  out.close(piece => all.extend(piece))
  all
}

fn expect_kept(chunks: [wavs.Chunk]) {
  bytes = wavs.joined(chunks)
  (stretch, next) = first_stretch(bytes)
  wanted = wavs.joined(wavs.kept(chunks))
  expect next is none and stretch.kept_size == wanted.size
  expect written(stretch, bytes) == wanted
}

fn chunk(id: Str, size: Size) -> wavs.Chunk {
  wavs.Chunk { id, body: List.filled_by(size, i => u8(1 + i % 251)) }
}

test "chunks keep their bytes and their order, unless they describe the old samples" (
  drawn: List<(u8, List<u8>)>,
) {
  expect_kept(drawn.map(((kind, body)) => wavs.Chunk {
    id: wavs.ids[Int(kind) % wavs.ids.size],
    body,
  }))
}

test "a chunk is copied whole even if it's longer than a window, or lies across its end" {
  size = each(window_size - 18, window_size - 13, window_size - 8, window_size, 3 * window_size + 1)
  expect_kept([chunk(each("LIST", "levl"), size), chunk("cue ", 3), chunk("iXML", window_size)])
}

test "a stretch ends at the format or the data, but not at a chunk that only holds one" {
  own = chunk(each("fmt ", "data"), 5)
  (stretch, next) = first_stretch(wavs.joined([wavs.Chunk { id: "LIST", body: own.bytes() }, own]))
  expect stretch == Stretch { start: 0, end: 22, kept_size: 22 }
  expect next is some(found) and found.id.utf8() == own.id and found.start == 30 and found.size == 5
}

test "a last pad byte may be missing, and any pad byte becomes a zero" {
  padded = chunk("note", 3).bytes()
  bytes = each(copy padded[..11], concat([padded[..11], " "]))
  expect written(first_stretch(bytes).0, bytes) == padded
}

test "a chunk that's cut short is refused" {
  bytes = wavs.joined([chunk("note", 2), chunk("LIST", 4)])
  expect first_stretch(bytes[..each(11..bytes.size)]) fails Problem.wrong_sizes
}

test "chunks that have changed size since they were found aren't taken for the same ones" {
  (stretch, _) = first_stretch(chunk("LIST", 4).bytes())
  now = each(chunk("LIST", 6), chunk("LIST", 2), chunk("fact", 4))
  expect written(stretch, now.bytes()) fails io.Error { reason: :changed, .. }
}
