import /test/albums
import /test/plain
import ./survey { Survey }
import ./tracks { Format, Track }

fn track_of(album: plain.Album, index: Size) -> Track {
  format = Format {
    encoding: pcm.signed(album.source_bits / 8),
    channels: album.channels,
    rate: album.rate,
  }

  track = album.tracks[index]
  frames = track.bytes.size / format.frame_bytes()
  Track { number: index + 1, format, frames, fade_in: track.fade_in, fade_out: track.fade_out }
}

// Makes both passes in blocks of `block_frames`, and compares all that they give.
fn expect_plain_answers(album: plain.Album, block_frames: Int) {
  expected = album.finish()
  block_bytes = block_frames * album.channels * album.source_bits / 8
  surveys = List.filled_by(album.tracks.size, index => {
    var found = Survey {}
    for i, block in album.tracks[index].bytes.chunks(block_bytes).list() {
      found.append(Survey.of_block(track_of(album, index), block, i * block_frames))
    }

    found
  })

  gain = plans.album_gain(surveys, album.target_bits)
  expect gain == expected.gain

  for index, wanted in expected.tracks {
    plan = Plan(track_of(album, index), surveys[index], gain, album.target_bits)
    var bytes = List<u8>(), residue = Residue {}
    for i, block in album.tracks[index].bytes.chunks(block_bytes).list() {
      var buffer = List.filled(3 * block.size, u8(0xaa))
      finished = finish_block(plan, album.seed, block, i * block_frames, edit buffer)
      bytes.extend(buffer[..finished.size])
      residue = residue.merged(finished.residue)
    }

    expect bytes == wanted.bytes
    expect residue.samples == wanted.errors.size
    expect residue.sum_of_squares == wanted.errors.sum(error => error * error)
    expect residue.largest == (wanted.errors.max() else 0)
  }
}

type BlockFrames = Int where 1 <= it <= 100

test "any block size gives the plain version's samples" (seed: u64, block_frames: BlockFrames) {
  expect_plain_answers(albums.make(seed, max_passage_frames: 20), block_frames)
}

test "so do tracks of many tiles and pages" {
  expect_plain_answers(albums.make(u64(each(0..6)), max_passage_frames: 6000), each(1001, 1 << 20))
}
