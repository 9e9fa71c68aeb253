// Chooses the album's one gain, or checks the one that was asked for.
part proofs/gains

import ./decibels { Decibels }
import ./jobs { Job }
import ./level { Extremes, Factor }
import ./model
import ./pcm { Depth }
import ./refusals { TooLoud }
import ./survey { Survey }
import ./tracks { Track }

// Whether the musician asked for the gain, or the program chose it.
pub type Origin = asked | chosen

// Every track is multiplied by `factor`, and the report shows `decibels`.
pub data Gain { factor: Factor, decibels: Decibels, origin: Origin }

// Whatever would be dithered at this gain has headroom.
pub fn has_headroom(found: Survey, gain: Factor, depth: Depth) -> Bool {
  if found.needs_dither_throughout(gain, depth) {
    found.after_fades.has_headroom(gain, depth)
  } else {
    found.inside_fades.has_headroom(gain, depth)
  }
}

// A gain that's asked for is never lowered, so it's refused if it leaves a track no headroom.
pub fn asked_or_highest_safe(job: Job, surveys: [Survey]) -> Gain {
  // It's refused for no other reason.
  claim succeeds
    or (job.gain is some(wanted)
      and any found in surveys { not has_headroom(found, wanted.factor(), job.depth) })

  claim if succeeds {
    match job.gain {
      some(wanted) => result == Gain { factor: wanted.factor(), decibels: wanted, origin: :asked }
      none => result.origin is :chosen and result.decibels == decibels.highest_within(result.factor)
    }
  }

  claim if succeeds {
    every found in surveys {
      has_headroom(found, result.factor, job.depth)
        and has_headroom(found, result.decibels.factor(), job.depth)
    }
  }

  claim if succeeds and job.gain is none and result.factor < level.unity {
    every lower in 0..result.factor {
      every found in surveys { has_headroom(found, i32(lower), job.depth) }
    }
  }

  claim if succeeds and job.gain is none {
    every higher in result.factor + 1..level.unity + 1 {
      any found in surveys { not has_headroom(found, i32(higher), job.depth) }
    }
  }

  if job.gain is some(asked) {
    factor = asked.factor()
    if surveys.find_where(found => not has_headroom(found, factor, job.depth)) is some(index) {
      highest = decibels.highest_within(highest_safe_if_all_dithered(surveys, job.depth))
      fail TooLoud { name: job.inputs[index].name, highest }
    }

    // Near -60 dB several figures share a factor, so this one isn't worked out from it.
    return Gain { factor, decibels: asked, origin: :asked }
  }

  factor = highest_safe(surveys, job.depth)
  Gain { factor, decibels: decibels.highest_within(factor), origin: :chosen }
}

// The highest gain at which nothing could clip. At unity, a track that's passed through needs no
// headroom. But any lower gain means that every track is dithered, so then all of them count.
pub fn highest_safe(surveys: [Survey], depth: Depth) -> Factor {
  claim every found in surveys { has_headroom(found, result, depth) }

  // If the album is turned down, any lower gain would do too.
  claim result == level.unity or every lower in 0..result {
    every found in surveys { has_headroom(found, i32(lower), depth) }
  }

  // No higher gain would do.
  claim every higher in result + 1..level.unity + 1 {
    any found in surveys { not has_headroom(found, i32(higher), depth) }
  }

  // Without overs, full scale comes down by a step and a half at most, which at 16 bits is
  // 0.0004 dB.
  claim level.unity - result <= 3 * (level.unity >> depth)
    or any found in surveys { found.after_fades.has_over() }

  if surveys.all(found => has_headroom(found, level.unity, depth)) { return level.unity }

  highest_safe_if_all_dithered(surveys, depth)
}

// The highest gain at which every track could be dithered throughout. Unlike `highest_safe`, it has
// no unsafe gain below it, so it's the one that a refusal advises.
fn highest_safe_if_all_dithered(surveys: [Survey], depth: Depth) -> Factor {
  // Any lower gain would do too.
  claim every lower in 0..result + 1 {
    every found in surveys { has_headroom(found, i32(lower), depth) }
  }

  var album = Extremes {}
  for index, found in surveys {
    invariant every earlier in surveys[..index] { album.covers(earlier.after_fades) }
    invariant album.low == 0 or any earlier in surveys { earlier.after_fades.low == album.low }
    invariant album.high == 0 or any earlier in surveys { earlier.after_fades.high == album.high }

    album = album.merged(found.after_fades)
  }

  gain = album.safe_gain(depth)

  // The album's extremes cover every track's, and a lower gain leaves them more room.
  prove every lower in 0..gain + 1 { album.has_headroom(i32(lower), depth) }

  // The next gain up has no headroom, so no higher one has.
  prove every higher in gain + 1..level.unity { not album.has_headroom(i32(higher), depth) }

  gain
}
