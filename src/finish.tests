import /test/albums
import /test/plain
import ./survey { Survey }
import ./tracks { Format }

fn track_of(album: plain.Album, index: Size) -> Track {
  plain.Track { format: stored, bytes, fade_in, fade_out } = album.tracks[index]
  container: tracks.Container = if stored.is_wav { :wav } else { :raw }
  encoding: pcm.Encoding = if stored.is_float {
    :float32
  } else {
    container.encoding(stored.bits / 8)
  }

  format = Format { encoding, channels: stored.channels, rate: stored.rate }
  frames = bytes.size / format.frame_bytes()
  Track { number: index + 1, container, format, frames, fade_in, fade_out }
}

fn blocks_of(track: plain.Track, block_frames: Int) -> List<[u8]> {
  track.bytes.chunks(block_frames * track.format.channels * track.format.bits / 8).list()
}

// Makes both passes in blocks of `block_frames`, and compares all that they give.
fn expect_plain_answers(album: plain.Album, block_frames: Int) {
  expected = album.finish()
  surveys = List.filled_by(album.tracks.size, index => {
    var found = Survey {}
    for i, block in blocks_of(album.tracks[index], block_frames) {
      found.append(Survey.of_block(track_of(album, index), block, i * block_frames))
    }

    found
  })

  gain = gains.highest_safe(surveys, album.target_bits)
  expect gain == expected.gain

  for index, wanted in expected.tracks {
    plan = Plan(track_of(album, index), surveys[index], gain, album.target_bits, album.seed)
    var bytes = List<u8>(), residue = Residue {}
    for i, block in blocks_of(album.tracks[index], block_frames) {
      var buffer = List.filled(3 * block.size, u8(0xaa))
      finished = finish_block(plan, block, i * block_frames, edit buffer)
      bytes.extend(buffer[..finished.size])
      residue = residue.merged(finished.residue)
    }

    expect bytes == wanted.bytes
    expect residue.samples == wanted.errors.size
    expect residue.sum_of_squares == wanted.errors.sum(error => error * error)
    expect residue.largest == (wanted.errors.max() else 0)
  }
}

type BlockFrames = Int where 1 <= it <= 100

test "any block size gives the plain version's samples" (seed: u64, block_frames: BlockFrames) {
  expect_plain_answers(albums.make(seed, max_passage_frames: 20), block_frames)
}

test "raw tracks of many tiles and pages get the plain version's samples" {
  expect_plain_answers(albums.make(u64(each(0..6)), max_passage_frames: 6000), each(1001, 1 << 20))
}

test "a WAV gets the plain version's samples in any block size, however hot it is" (
  seed: u64,
  block_frames: BlockFrames,
) {
  expect_plain_answers(albums.make_mixed(seed, max_passage_frames: 20), block_frames)
}

test "a WAV of many tiles gets the plain version's samples" {
  expect_plain_answers(albums.make_mixed(u64(each(0..6)), max_passage_frames: 2000), 1 << 20)
}

test "an over that the survey didn't see is refused, even where there's no dither" {
  format = Format { encoding: :float32, channels: 1, rate: 100 }
  plan = Plan(Track { number: 1, format, frames: 1 }, Survey {}, level.unity, 16, seed: 0)
  sample: F32 = each(1.0, -1.5, F32.nan())
  var bytes = [u8(0); 2]
  expect finish_block(plan, sample.bits().le_bytes(), 0, edit bytes) fails dither.NoHeadroom {}
}
