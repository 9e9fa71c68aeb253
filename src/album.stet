// Reads an album's files twice, to survey and then to finish them, and saves the finished folder.
part sources, inspection, first_pass, second_pass, head_and_tail, saving

import cores
import file_trees
import io
import system
import tasks
import ./decibels
import ./dither { Residue }
import ./drafts { Draft, Unsynced, Writer }
import ./finish
import ./gains { Gain }
import ./jobs { Fade, FadeTime, Input, Job }
import ./level { Factor }
import ./model
import ./pcm { Depth }
import ./plans { Plan }
import ./refusals { Problem, Refusal }
import ./report { Outcome }
import ./spans { Span }
import ./stripes { Stripe }
import ./survey { Survey }
import ./tracks { Format, Track }
import ./wav { Wav }
import ./other_formats

// Makes the folder `job.out`, which appears complete or not at all, and never replaces anything.
// Returns the report.
pub fn run(job: Job) -> Text {
  // Nothing is written but the new folder, and the tracks in its draft.
  claim never uses files except [
    files.read,
    file_trees.save_tree_with,
    file_trees.TreeWriter.add_file,
    drafts.find,
    Draft.write_from,
    Writer.add,
    Writer.close,
    Draft.sync_backlog,
  ]

  claim never uses Writer.add except [Source.fill_in, Source.fill_in_tail]
  claim never uses Source.fill_in except [fill_all]

  // The tracks are the job's, in its order.
  claim before add_tracks(_, its_job, sources, _) {
    identical(its_job, job)
      and sources.size == job.inputs.size
      and every index, source in sources { source.is_asked_for(job, index) }
  }

  claim if succeeds { add_tracks returned _ }

  // No sample is beyond 16 times full scale. In the model, one that isn't a number is beyond it.
  claim before add_tracks(_, _, sources, _) {
    every stored: List<u8> {
      every source in sources {
        if source.holds(stored) {
          every word in model.words(stored, source.track.format.encoding) { word.abs() <= 16 << 31 }
        }
      }
    }
  }

  // Each track is finished by the plan that's right for its file, at a gain where it can't clip.
  claim before add_tracks(_, _, sources, track_plans) {
    track_plans.size == sources.size and every stored: List<u8> {
      every index, source in sources {
        plan = track_plans[index]
        if source.holds(stored) {
          plan.is_right_for(stored)
            and not model.could_clip(source.track, stored, plan.gain, job.depth)
        }
      }
    }
  }

  // Each track's seed is the one that was typed, or else that of its own samples.
  claim before add_tracks(_, _, sources, track_plans) {
    track_plans.size == sources.size and every stored: List<u8> {
      every index, source in sources {
        if source.holds(stored) {
          track_plans[index].seed == model.seed_for(source.track, stored, job.seed)
        }
      }
    }
  }

  // The album has one gain. It's the one that was asked for, or else at any higher one some track
  // could clip.
  claim before add_tracks(_, _, sources, track_plans) {
    every plan in track_plans {
      plan.gain == track_plans[0].gain and match job.gain {
        some(asked) => plan.gain == asked.factor()
        none => every higher in plan.gain + 1..model.unity + 1 {
          any source in sources {
            every stored: List<u8> {
              if source.holds(stored) { model.could_clip(source.track, stored, higher, job.depth) }
            }
          }
        }
      }
    }
  }

  // The report's gain is one that would be accepted, if it were asked for.
  claim before report.text(gain, outcomes) {
    every outcome in outcomes {
      gains.has_headroom(outcome.found, gain.decibels.factor(), job.depth)
    }
  }

  // The report is given a figure for the gain that was used, and each track's own survey, plan and
  // error.
  claim before report.text(gain, outcomes) {
    (gain.origin is :asked) == (job.gain is not none)
      and any add_tracks(_, _, sources, track_plans) returned left {
        outcomes.size == sources.size and every index, outcome in outcomes {
          source = sources[index]
          outcome.name == source.input.name
            and outcome.plan == track_plans[index]
            and gain.decibels == (job.gain else decibels.highest_within(outcome.plan.gain))
            and outcome.residue == left[index]
            and every stored: List<u8> {
              if source.holds(stored) { outcome.found.describes(source.track, stored, 0) }
            }
        }
      }
  }

  sources = List.filled_by(job.inputs.size, index => {
    inspect(job, index) catch Problem(problem) {
      fail Refusal { name: job.inputs[index].name, problem }
    }
  })

  if io.stat_no_follow(job.out) is not none { fail io.error(job.out, :exists) }

  surveys = survey_all(job, sources)
  if surveys.find_where(found => found.has_wild_sample()) is some(index) {
    fail Refusal { name: sources[index].input.name, problem: :wild_sample }
  }

  gain = gains.asked_or_highest_safe(job, surveys)
  track_plans = List.filled_by(
    sources.size,
    i => Plan(sources[i].track, surveys[i], gain.factor, job.depth, job.seed),
  )

  prove every stored: List<u8> {
    every index, source in sources {
      every other in 0..model.unity + 1 {
        if source.holds(stored) {
          gains.has_headroom(surveys[index], i32(other), job.depth)
            == not model.could_clip(source.track, stored, other, job.depth)
        }
      }
    }
  } by {
    gains.headroom_is_true(surveys[index], source.track, stored, i32(other), job.depth)
  }

  prove every higher in gain.factor + 1..model.unity + 1 {
    job.gain is not none or any source in sources {
      every stored: List<u8> {
        if source.holds(stored) { model.could_clip(source.track, stored, higher, job.depth) }
      }
    }
  }

  residues = save_all(job, sources, track_plans)
  outcomes = List.filled_by(sources.size, i => Outcome {
    name: sources[i].input.name,
    found: surveys[i],
    plan: track_plans[i],
    residue: residues[i],
  })

  report.text(gain, outcomes)
}
