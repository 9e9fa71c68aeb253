// Reads an album's files twice, to survey and then to finish them, and saves the finished folder.
// This file has the steps, and the parts carry them out.
part sources, inspection, first_pass, second_pass, head_and_tail, saving, proofs/album

import cores
import file_trees
import io
import system
import tasks
import ./decibels { Decibels }
import ./dither { Residue }
import ./drafts { Draft, Unsynced, Writer }
import ./finish
import ./gains { Gain }
import ./jobs { Fade, FadeTime, Input, Job }
import ./level { Factor }
import ./model
import ./other_formats
import ./pcm { Depth }
import ./plans { Plan }
import ./refusals { Problem, Refusal }
import ./report { Outcome }
import ./spans { Span }
import ./stripes { Stripe }
import ./survey { Survey }
import ./tracks { Format, Track }
import ./wav { Wav }

// Makes the folder `job.out`, which appears complete or not at all, and never replaces anything.
// Returns the report.
pub fn run(job: Job) -> Text {
  // Nothing is written but the new folder, and the tracks in its draft.
  claim never uses files except [
    files.read,
    file_trees.save_tree_with,
    file_trees.TreeWriter.add_file,
    drafts.find,
    Draft.write_from,
    Writer.add,
    Writer.close,
    Draft.sync_backlog,
  ]

  claim never uses Writer.add except [Source.fill_in, Source.fill_in_tail]
  claim never uses Source.fill_in except [fill_all]

  // The job's own tracks are saved, each by the right plan, at the album's one gain.
  // proofs/album.stet has these terms in full.
  claim if succeeds { add_tracks returned _ }
  claim before add_tracks(_, its_job, sources, _) {
    identical(its_job, job) and are_the_jobs_tracks(sources, job)
  }

  claim before add_tracks(_, _, sources, _) { have_no_wild_sample(sources) }
  claim before add_tracks(_, _, sources, planned) {
    are_right_and_cannot_clip(planned, sources, job)
  }

  claim before add_tracks(_, _, sources, planned) { have_their_own_seeds(planned, sources, job) }
  claim before add_tracks(_, _, sources, planned) { have_one_gain(planned, sources, job) }

  // The report is given the truth about them.
  claim before report.text(gain, outcomes) { would_be_accepted(gain.decibels, outcomes, job) }
  claim before report.text(gain, outcomes) { are_what_was_saved(gain, outcomes, job) }

  sources = inspect_all(job)
  if io.stat_no_follow(job.out) is not none { fail io.error(job.out, :exists) }

  surveys = survey_all(job, sources)
  refuse_wild_samples(sources, surveys)
  gain = gains.asked_or_highest_safe(job, surveys)

  proof surveys_decide_headroom(job, sources, surveys)
  prove job.gain is not none or could_clip_above(gain.factor, sources, job)

  track_plans = plan_all(job, sources, surveys, gain.factor)
  residues = save_all(job, sources, track_plans)
  report.text(gain, outcomes_of(sources, surveys, track_plans, residues))
}

fn refuse_wild_samples(sources: [Source], surveys: [Survey]) {
  if surveys.find_where(found => found.has_wild_sample()) is some(index) {
    fail Refusal { name: sources[index].input.name, problem: :wild_sample }
  }
}

fn plan_all(job: Job, sources: [Source], surveys: [Survey], gain: Factor) -> List<Plan> {
  List.filled_by(sources.size, i => Plan(sources[i].track, surveys[i], gain, job.depth, job.seed))
}

fn outcomes_of(
  sources: [Source],
  surveys: [Survey],
  track_plans: [Plan],
  residues: [Residue],
) -> List<Outcome> {
  List.filled_by(sources.size, i => Outcome {
    name: sources[i].input.name,
    found: surveys[i],
    plan: track_plans[i],
    residue: residues[i],
  })
}
