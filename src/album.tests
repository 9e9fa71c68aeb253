// The command's stripes are too long for its own tests to fill, so these run jobs with short ones.
import system { FakeDisk }
import unix { FakeProcess }
import /test/albums
import /test/plain
import ./jobs { BlockFrames }

with Fs, Disk, FileInfo, FileControl = FakeDisk.new(), Process = FakeProcess.new()

// Puts an album's tracks on the disk, and returns the job that finishes them.
fn job_for(album: plain.Album, block_frames: BlockFrames, stripe_bytes: Size) -> Job {
  inputs = List.filled_by(album.tracks.size, index => {
    track = album.tracks[index]
    name = albums.name(index)
    Fs.files[name] = albums.file(album, index)
    Input {
      path: "./{name}",
      name,
      fade_in: Fade { time: 1us * (track.fade_in * 1_000_000 / track.format.rate) },
      fade_out: Fade { time: 1us * (track.fade_out * 1_000_000 / track.format.rate) },
    }
  })

  format = album.tracks[0].format
  raw = album.tracks.first_where(track => not track.format.is_wav)
  is_all_raw = album.tracks.all(track => not track.format.is_wav)
  Job {
    inputs,
    out: "out",
    raw_encoding: raw.map(track => pcm.signed(track.format.bits / 8)),
    channels: if is_all_raw { format.channels } else { none },
    rate: if is_all_raw { format.rate } else { none },
    depth: album.target_bits,
    gain: none,
    seed: album.seed,
    block_frames,
    stripe_bytes,
  }
}

fn expect_plain_tracks(album: plain.Album, folder: Str) {
  for index, wanted in albums.finished_files(album) {
    expect Fs.files.get("{folder}/{albums.name(index)}") == wanted
  }
}

fn raw_or_mixed(seed: u64) -> plain.Album {
  album = if each(true, false) {
    albums.make(seed, max_passage_frames: 20)
  } else {
    albums.make_mixed(seed, max_passage_frames: 20)
  }

  if each(true, false) { album } else { albums.without_seed(album) }
}

type SmallBlock = Int where 1 <= it <= 10

test "stripes change neither the tracks nor the report" (seed: u64, block: SmallBlock, stripe: u8) {
  album = raw_or_mixed(seed)
  text = run(job_for(album, block, stripe))
  expect_plain_tracks(album, "out")
  expect run(Job { ..job_for(album, 1000, 1 << 20), out: "whole" }) == text
}

test "a track that takes several writes, the last of them short or not, is whole" {
  frames = 2 * write_bytes / 128 + each(0, 5)
  bytes = List.filled_by(frames * 128, i => u8(i % 251))
  format = plain.Format { bits: 16, channels: 64, rate: 100 }
  track = plain.Track { format, bytes, fade_in: 0, fade_out: 0 }
  album = plain.Album { tracks: [track], target_bits: 16, seed: 0 }
  _ = run(job_for(album, block_frames: 256, stripes.usual_stripe_bytes))
  expect Fs.files.get("out/1.raw") == bytes
}

test "a folder whose draft can't be found is filled in order" (seed: u64, block: SmallBlock) {
  album = raw_or_mixed(seed)
  name = "x".repeat(250)
  text = run(Job { ..job_for(album, block, 50), out: "./{name}" })
  expect_plain_tracks(album, name)
  expect run(job_for(album, block, 50)) == text
}

test "a sync that fails on the way stops the save, though the last ones would work" {
  format = plain.Format { bits: 24, channels: 2, rate: 100 }
  tone = plain.Track { format, bytes: List.filled(300, u8(1)), fade_in: 0, fade_out: 0 }
  album = plain.Album { tracks: [tone, tone], target_bits: 16, seed: 0 }
  job = job_for(album, block_frames: 5, stripe_bytes: 60)
  Disk.failing_syncs = 1
  expect run(job) fails drafts.Unsaved { .. }
  expect Fs.files.keys().sorted() == ["1.raw", "2.raw"]
}
