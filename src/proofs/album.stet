// The terms in which `run` says what it saves and reports. In each, `source.holds(stored)` means
// that `stored` are the samples in that track's file.
part of album

// The tracks are the job's, in its order.
spec fn are_the_jobs_tracks(sources: [Source], job: Job) -> Bool {
  sources.size == job.inputs.size
    and every index, source in sources { source.is_asked_for(job, index) }
}

// No sample is beyond 16 times full scale. In the model, one that isn't a number is beyond it.
spec fn have_no_wild_sample(sources: [Source]) -> Bool {
  every stored: List<u8> {
    every source in sources {
      if source.holds(stored) {
        every word in model.words(stored, source.track.format.encoding) { word.abs() <= 16 << 31 }
      }
    }
  }
}

// Each track is finished by the plan that's right for its file, at a gain where it can't clip.
spec fn are_right_and_cannot_clip(track_plans: [Plan], sources: [Source], job: Job) -> Bool {
  track_plans.size == sources.size and every stored: List<u8> {
    every index, source in sources {
      plan = track_plans[index]
      if source.holds(stored) {
        plan.is_right_for(stored)
          and not model.could_clip(source.track, stored, plan.gain, job.depth)
      }
    }
  }
}

// Each track's seed is the one that was typed, or else that of its own samples.
spec fn have_their_own_seeds(track_plans: [Plan], sources: [Source], job: Job) -> Bool {
  track_plans.size == sources.size and every stored: List<u8> {
    every index, source in sources {
      if source.holds(stored) {
        track_plans[index].seed == model.seed_for(source.track, stored, job.seed)
      }
    }
  }
}

spec fn could_clip_above(gain: Factor, sources: [Source], job: Job) -> Bool {
  every higher in gain + 1..model.unity + 1 {
    any source in sources {
      every stored: List<u8> {
        if source.holds(stored) { model.could_clip(source.track, stored, higher, job.depth) }
      }
    }
  }
}

// The album has one gain. It's the one that was asked for, or else at any higher one some track
// could clip.
spec fn have_one_gain(track_plans: [Plan], sources: [Source], job: Job) -> Bool {
  every plan in track_plans {
    plan.gain == track_plans[0].gain and match job.gain {
      some(asked) => plan.gain == asked.factor()
      none => could_clip_above(plan.gain, sources, job)
    }
  }
}

// The report's gain is one that would be accepted, if it were asked for.
spec fn would_be_accepted(shown: Decibels, outcomes: [Outcome], job: Job) -> Bool {
  every outcome in outcomes { gains.has_headroom(outcome.found, shown.factor(), job.depth) }
}

// The report is given a figure for the gain that was used, and each track's own survey, plan and
// error.
spec fn are_what_was_saved(gain: Gain, outcomes: [Outcome], job: Job) -> Bool {
  (gain.origin is :asked) == (job.gain is not none)
    and any add_tracks(_, _, sources, track_plans) returned left {
      outcomes.size == sources.size and every index, outcome in outcomes {
        source = sources[index]
        outcome.name == source.input.name
          and outcome.plan == track_plans[index]
          and gain.decibels == (job.gain else decibels.highest_within(outcome.plan.gain))
          and outcome.residue == left[index]
          and every stored: List<u8> {
            if source.holds(stored) { outcome.found.describes(source.track, stored, 0) }
          }
      }
    }
}

// True surveys have headroom at just the gains where the model says that nothing could clip.
proof fn surveys_decide_headroom(job: Job, sources: [Source], surveys: [Survey]) {
  require surveys.size == sources.size
  claim every stored: List<u8> {
    every index, source in sources {
      every other in 0..model.unity + 1 {
        if surveys[index].describes(source.track, stored, 0) {
          gains.has_headroom(surveys[index], i32(other), job.depth)
            == not model.could_clip(source.track, stored, other, job.depth)
        }
      }
    }
  } by {
    gains.headroom_is_true(surveys[index], source.track, stored, i32(other), job.depth)
  }
}
