const count = 8 * page_size

// The start of a stream's noise, in steps.
fn noise_of(stream: Stream, depth: Depth) -> List<F64> {
  List.filled_by(count, position => {
    hash = stream.key(position / page_size).hash(u32(position % page_size))
    F64(triangular(hash, depth)) / F64(pcm.step(depth))
  })
}

fn correlation(a: [F64], b: [F64]) -> F64 {
  var sum = 0.0
  for i in 0..a.size { sum += a[i] * b[i] }

  // Triangular noise has a power of a sixth of a step squared.
  6.0 * sum / F64(a.size)
}

// Chance alone gives a correlation of about 0.003.
const chance = 0.015

test "the noise is triangular" {
  noise = noise_of(Stream { seed: 0, track_number: 1 }, each(2, 16, 24))
  for (limit, share) in [(-0.5, 0.125), (0.0, 0.5), (0.5, 0.875)] {
    expect (F64(noise.count(n => n < limit)) / F64(count) - share).abs() < 0.006
  }

  expect (correlation(noise, noise) - 1.0).abs() < chance
}

test "the noise doesn't echo itself, in the next sample, channel or page" {
  noise = noise_of(Stream { seed: 7, track_number: 1 }, 16)
  for lag in [1, 2, 3, 4, 8, 256, page_size] {
    expect correlation(noise[lag..], noise[..count - lag]).abs() < chance
  }
}

test "each seed and each track has noise of its own" {
  noise = noise_of(Stream { seed: 1, track_number: 2 }, 16)
  for (seed, track_number) in [(u64(1), 1), (2, 2), (2, 1), (0, 3)] {
    expect correlation(noise, noise_of(Stream { seed, track_number }, 16)).abs() < chance
  }
}

test "the mixer is SplitMix64" { expect mix(0) == 0xe220_a839_7b1d_cdaf }
