// Compares the built program with the plain version. The other tests run vector code one lane at a
// time, so it's this that tries the processor's own instructions, on all of its cores.
import error
import exec
import io
import system
import ./albums

fn compare(seed: u64, max_passage_frames: Int) {
  album = albums.make(seed, max_passage_frames)
  expected = album.finish()
  for index, track in album.tracks {
    io.save("./{albums.name(index)}", track.bytes, durable: false)
  }

  program = Env.get("PROGRAM") else fail error.other("PROGRAM isn't set")
  for block in [7, 1000, 32_768] {
    words = albums.arguments(album) + ["--block={block}", "--out=out"]
    _ = exec.output(exec.any_program(program, words), timeout: 1m)
    for index, track in expected.tracks {
      if io.read("out/{albums.name(index)}") != track.bytes {
        fail error.other("track {index + 1} of album {seed} differs, in blocks of {block}")
      }
    }

    io.remove_tree("out", durable: false)
  }
}

fn main() {
  for seed in 0..200 {
    compare(u64(seed), max_passage_frames: if seed % 10 == 0 { 10_000 } else { 300 })
  }
}
