// Compares the built program with the plain version. The other tests run vector code one lane at a
// time, so it's this that tries the processor's own instructions, on all of its cores.
import error
import exec
import io
import system
import /src/stripes { usual_stripe_bytes }
import ./albums
import ./plain { Album }

fn compare(name: Str, album: Album) {
  expected = albums.finished_files(album)
  for index in 0..album.tracks.size {
    io.save("./{albums.name(index)}", albums.file(album, index), durable: false)
  }

  program = Env.get("PROGRAM") else fail error.other("PROGRAM isn't set")
  for block in [7, 1000, 32_768] {
    words = albums.arguments(album) + ["--block={block}", "--out=out"]
    _ = exec.output(exec.any_program(program, words), timeout: 1m)
    for index, wanted in expected {
      if io.read("out/{albums.name(index)}") != wanted {
        fail error.other("track {index + 1} of {name} differs, in blocks of {block}")
      }
    }

    io.remove_tree("out", durable: false)
  }
}

fn main() {
  for seed in 0..200 {
    max_passage_frames = if seed % 10 == 0 { 10_000 } else { 300 }
    compare("album {seed}", albums.make(u64(seed), max_passage_frames))
    compare("mixed album {seed}", albums.make_mixed(u64(seed), max_passage_frames))
  }

  for seed in 0..100 {
    album = albums.make_mixed(u64(seed), max_passage_frames: 300)
    compare("album {seed} with no seed", albums.without_seed(album))
  }

  // The command's own tests try the gains that are refused.
  for seed in 0..200 {
    album = albums.with_gain(albums.make_mixed(u64(seed), max_passage_frames: 300))
    if album.too_loud_track() is none { compare("album {seed} with a gain", album) }
  }

  for channels in 1..=255 {
    compare("{channels} channels", albums.make(u64(channels), max_passage_frames: 100, channels))
    compare(
      "WAVs of {channels} channels",
      albums.make_mixed(u64(channels), max_passage_frames: 30, channels),
    )
  }

  seams = albums.with_seams(usual_stripe_bytes)
  compare("the album with seams", seams)
  quieter = Album { ..seams, asked_cut: 1_500_000 }
  compare("the album with seams and a gain", quieter)
  compare("the album with seams and no seed", albums.without_seed(quieter))
  compare("the WAV with seams", albums.as_wavs(seams, is_float: false))

  // Its silence is left as holes, but not in unsigned bytes, where it isn't zeros.
  silent = albums.with_silent_stripe(usual_stripe_bytes)
  compare("the album with a silent stripe", silent)
  floats = albums.as_wavs(silent, is_float: true)
  compare("the WAV with a silent stripe", floats)
  compare("the one-byte WAV with a silent stripe", Album { ..floats, target_bits: 8 })
}
