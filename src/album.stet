// Reads an album's files twice, to survey and then to finish them, and saves the finished folder.
part first_pass, second_pass, head_and_tail

import cores
import file_trees
import io
import system
import tasks
import ./decibels
import ./dither { Residue }
import ./drafts { Draft, Unsynced, Writer }
import ./finish
import ./jobs { Fade, FadeTime, Input, Job }
import ./level { Factor }
import ./model
import ./pcm { Depth }
import ./plans { Plan }
import ./refusals { Problem, Refusal, TooLoud }
import ./report { Outcome }
import ./spans { Span }
import ./stripes { Stripe }
import ./survey { Survey }
import ./tracks { Format, Track }
import ./wav { Wav }
import ./other_formats

// A track's file, as it was before the first pass.
data Source { input: Input, stat: io.Stat, wav: Wav?, track: Track }

// Where a frame is in the track's file.
fn Source.offset_of(self, frame: Size) -> Size {
  (@wav?.data.start else 0) + frame * @track.format.frame_bytes()
}

// Where it will be in the finished one.
fn Source.finished_offset_of(self, plan: Plan, frame: Size) -> Size {
  (@wav?.head_size() else 0) + frame * plan.finished_frame_bytes()
}

spec fn is_nearest_to(frames: Int, time: FadeTime, format: Format) -> Bool {
  (1_000_000 * frames - time.micros() * format.rate).abs() <= 500_000
}

// It's the job's input at `index`, with all of its file's frames and the fades that it was given.
spec fn Source.is_asked_for(self, job: Job, index: Int) -> Bool {
  0 <= index < job.inputs.size
    and identical(@input, job.inputs[index])
    and @track.number == index + 1
    and (@track.container is :wav) == (@wav is not none)
    and @track.format == (@wav?.format else job.raw_format())
    and (job.rate is none or job.rate == @track.format.rate)
    and (job.channels is none or job.channels == @track.format.channels)
    and @track.frames * @track.format.frame_bytes()
      == if @wav is some(found) { Int(found.data.size) } else { @stat.size }
    and is_nearest_to(@track.fade_in, @input.fade_in.time, @track.format)
    and is_nearest_to(@track.fade_out, @input.fade_out.time, @track.format)
}

fn fade_frames(time: FadeTime, track: Track) -> Size {
  claim if succeeds { is_nearest_to(result, time, track.format) }

  if time.micros().mul_div(track.format.rate, 1_000_000, :half_even) is some(frames)
      and frames <= track.frames {
    return frames
  }

  fail if track.container is :wav { Problem.long_wav_fade } else { Problem.long_fade }
}

// Another disc's track may have the same name, and a path can be spelled in many ways.
fn check_fade_is_for(fade: Fade, track: io.Stat) {
  path = fade.track_path else return
  if io.stat(path)?.is_same_file(track) != true {
    fail Refusal { name: path.display(), problem: :unknown_track }
  }
}

fn wav_track(job: Job, found: Wav, number: Size) -> Track {
  format = found.format
  if job.rate is some(rate) and rate != format.rate { fail Problem.other_rate }
  if job.channels is some(channels) and channels != format.channels { fail Problem.other_channels }
  if found.would_be_too_large(job.depth) { fail Problem.too_large }
  Track { number, container: :wav, format, frames: Int(found.data.size) / format.frame_bytes() }
}

fn raw_track(job: Job, file_size: Size, number: Size) -> Track {
  format = job.raw_format() else fail Problem.no_from
  if file_size % format.frame_bytes() != 0 { fail Problem.partial_frame }
  Track { number, format, frames: file_size / format.frame_bytes() }
}

// Returns none for a raw track.
fn wav_in(file: io.File, stat: io.Stat) -> Wav? {
  claim every contents: List<u8> {
    if succeeds
        and io.holds(file.name, contents)
        and contents.size == stat.size
        and result is some(found) {
      found.describes(contents)
    }
  }

  start = try file.read_exact(0, other_formats.signature_size)
  if other_formats.starts_one(start) { fail Problem.other_format }
  if not wav.starts_one(start) { return none }

  Wav.read(file, stat.size) catch Problem(problem) {
    // There may be nothing wrong with a WAV that was saved again while it was being read.
    if file.stat() != stat { fail file.error(:changed) }
    fail problem
  }
}

fn inspect(job: Job, index: Size) -> Source {
  claim if succeeds { result.is_asked_for(job, index) }
  claim if succeeds {
    any wav_in(file, stat) returned found {
      file.name == result.input.path.display()
        and stat == result.stat
        and identical(found, result.wav)
    }
  }

  input = job.inputs[index]
  if job.inputs[..index].any(earlier => earlier.name == input.name) { fail Problem.same_name }

  // A pipe couldn't be read twice, and opening one might wait forever.
  stat = io.stat(input.path) else fail io.error(input.path, :missing)
  if stat.kind is not :file {
    fail Refusal { name: input.path.display(), problem: :not_a_file }
  }

  found = wav_in(io.open(input.path), stat)
  unfaded = match found {
    some(parts) => wav_track(job, parts, index + 1)
    none => raw_track(job, stat.size, index + 1)
  }

  check_fade_is_for(input.fade_in, stat)
  check_fade_is_for(input.fade_out, stat)
  fade_in = fade_frames(input.fade_in.time, unfaded)
  fade_out = fade_frames(input.fade_out.time, unfaded)
  Source { input, stat, wav: found, track: Track { ..unfaded, fade_in, fade_out } }
}

fn stripes_of(job: Job, sources: [Source]) -> List<Stripe> {
  claim stripes.cover(result, sources.map(source => source.track.frames))

  stripes.cut(
    sources.map(source => source.track.frames),
    sources.map(source => job.stripe_frames(source.track.format)),
  )
}

// Unlike `File.read_at`, this blocks. So it needs no helper thread for bytes that aren't cached,
// and it waits for as long as a slow disk takes.
fn read_into(edit block: [u8], file: io.File, at: Size) {
  claim if succeeds {
    any system.Disk.read_at(_, offset, _) returned :ok(size) { offset == at and size == block.size }
  }

  match system.Disk.read_at(file.handle, at, edit block) {
    :ok(size) => if size < block.size { fail file.error(:changed) }
    :failed(reason) => fail file.error(reason)
  }
}

// `stored` is as long as the track, and every read of its samples so far has agreed with it. That
// says nothing of a read that strays outside them, so no claim could be proved of what one gave.
spec fn Source.holds(self, stored: [u8]) -> Bool {
  start = @wav?.data.start else 0
  @track.has_size_of(stored) and every read_into(block, file, at) returned _ {
    file.name != @input.path.display()
      or not (start <= at <= start + stored.size - block.size)
      or appears_at(stored, block, at - start)
  }
}

// Room for the longest block of `span`.
fn Source.block_buffer(self, job: Job, span: Span) -> List<u8> {
  List.filled(min(job.block_frames, span.size()) * @track.format.frame_bytes(), u8(0))
}

// If the file has changed, the survey may no longer be true of it.
fn Source.check_unchanged(self, file: io.File) {
  claim if succeeds {
    any io.File.stat(_) returned now { now == @stat }
  }

  if file.stat() != @stat { fail file.error(:changed) }
}

spec fn was_checked_last() -> Bool {
  after read_into(_, _, _) returned _ { Source.check_unchanged returned _ }
}

// A gain that's asked for is never lowered, so it's refused if it leaves a track no headroom.
fn gain_for(job: Job, sources: [Source], surveys: [Survey]) -> Factor {
  // It's refused for no other reason.
  claim succeeds
    or (job.gain is some(wanted)
      and any found in surveys { not plans.has_headroom(found, wanted.factor(), job.depth) })

  claim if succeeds {
    every found in surveys { plans.has_headroom(found, result, job.depth) }
  }

  claim if succeeds and job.gain is none and result < level.unity {
    every lower in 0..result {
      every found in surveys { plans.has_headroom(found, i32(lower), job.depth) }
    }
  }

  claim if succeeds and job.gain is none {
    every higher in result + 1..level.unity + 1 {
      any found in surveys { not plans.has_headroom(found, i32(higher), job.depth) }
    }
  }

  asked = job.gain else return plans.album_gain(surveys, job.depth)
  gain = asked.factor()
  if surveys.find_where(found => not plans.has_headroom(found, gain, job.depth)) is some(index) {
    highest = decibels.highest_within(plans.gain_for_dither(surveys, job.depth))
    fail TooLoud { name: sources[index].input.name, highest }
  }

  gain
}

// Makes the folder `job.out`, which appears complete or not at all, and never replaces anything.
// Returns the report.
pub fn run(job: Job) -> Text {
  // Nothing is written but the new folder, and the tracks in its draft.
  claim never uses files except [
    files.read,
    file_trees.save_tree_with,
    file_trees.TreeWriter.add_file,
    drafts.find,
    Draft.write_from,
    Writer.add,
    Writer.close,
    Draft.sync_backlog,
  ]

  claim never uses Writer.add except [Source.fill_in, Source.fill_in_tail]
  claim never uses Source.fill_in except [fill_all]

  // The tracks are the job's, in its order.
  claim before add_tracks(_, its_job, sources, _) {
    identical(its_job, job)
      and sources.size == job.inputs.size
      and every index, source in sources { source.is_asked_for(job, index) }
  }

  claim if succeeds { add_tracks returned _ }

  // No sample is beyond 16 times full scale. In the model, one that isn't a number is beyond it.
  claim before add_tracks(_, _, sources, _) {
    every stored: List<u8> {
      every source in sources {
        if source.holds(stored) {
          every word in model.words(stored, source.track.format.encoding) { word.abs() <= 16 << 31 }
        }
      }
    }
  }

  // Each track is finished by the plan that's right for its file, at a gain where it can't clip.
  claim before add_tracks(_, _, sources, track_plans) {
    track_plans.size == sources.size and every stored: List<u8> {
      every index, source in sources {
        plan = track_plans[index]
        if source.holds(stored) {
          plan.is_right_for(stored)
            and not model.could_clip(source.track, stored, plan.gain, job.depth)
        }
      }
    }
  }

  // Each track's seed is the one that was typed, or else that of its own samples.
  claim before add_tracks(_, _, sources, track_plans) {
    track_plans.size == sources.size and every stored: List<u8> {
      every index, source in sources {
        if source.holds(stored) {
          track_plans[index].seed == model.seed_for(source.track, stored, job.seed)
        }
      }
    }
  }

  // The album has one gain. It's the one that was asked for, or else at any higher one some track
  // could clip.
  claim before add_tracks(_, _, sources, track_plans) {
    every plan in track_plans {
      plan.gain == track_plans[0].gain and match job.gain {
        some(asked) => plan.gain == asked.factor()
        none => every higher in plan.gain + 1..model.unity + 1 {
          any source in sources {
            every stored: List<u8> {
              if source.holds(stored) { model.could_clip(source.track, stored, higher, job.depth) }
            }
          }
        }
      }
    }
  }

  // The report's gain is one that `gain_for` would accept, if it were asked for.
  claim before report.text(shown, _, outcomes) {
    every outcome in outcomes { plans.has_headroom(outcome.found, shown.factor(), job.depth) }
  }

  // The report is given a figure for the gain that was used, and each track's own survey, plan and
  // error.
  claim before report.text(shown, is_asked, outcomes) {
    is_asked == (job.gain is not none)
      and any add_tracks(_, _, sources, track_plans) returned left {
        outcomes.size == sources.size and every index, outcome in outcomes {
          source = sources[index]
          outcome.name == source.input.name
            and outcome.plan == track_plans[index]
            and shown == (job.gain else decibels.highest_within(outcome.plan.gain))
            and outcome.residue == left[index]
            and every stored: List<u8> {
              if source.holds(stored) { outcome.found.describes(source.track, stored, 0) }
            }
        }
      }
  }

  sources = List.filled_by(job.inputs.size, index => {
    inspect(job, index) catch Problem(problem) {
      fail Refusal { name: job.inputs[index].name, problem }
    }
  })

  if io.stat_no_follow(job.out) is not none { fail io.error(job.out, :exists) }

  surveys = survey_all(job, sources)
  if surveys.find_where(found => found.has_wild_sample()) is some(index) {
    fail Refusal { name: sources[index].input.name, problem: :wild_sample }
  }

  gain = gain_for(job, sources, surveys)
  track_plans =
    List.filled_by(sources.size, i => Plan(sources[i].track, surveys[i], gain, job.depth, job.seed))

  prove every stored: List<u8> {
    every index, source in sources {
      every other in 0..model.unity + 1 {
        if source.holds(stored) {
          plans.has_headroom(surveys[index], i32(other), job.depth)
            == not model.could_clip(source.track, stored, other, job.depth)
        }
      }
    }
  } by {
    plans.headroom_is_true(surveys[index], source.track, stored, i32(other), job.depth)
  }

  prove every higher in gain + 1..model.unity + 1 {
    job.gain is not none or any source in sources {
      every stored: List<u8> {
        if source.holds(stored) { model.could_clip(source.track, stored, higher, job.depth) }
      }
    }
  }

  options = system.TreeOptions {
    max_total_bytes: Size.largest(),
    mode: 0o666,
    allow_control_chars: true,
  }

  var residues = List<Residue>()
  file_trees.save_tree_with(job.out, options, (edit folder) => {
    residues = add_tracks(edit folder, job, sources, track_plans)
  })

  outcomes = List.filled_by(sources.size, i => Outcome {
    name: sources[i].input.name,
    found: surveys[i],
    plan: track_plans[i],
    residue: residues[i],
  })

  // Near -60 dB several figures share a factor, so one that was asked for isn't worked out from it.
  shown = job.gain else decibels.highest_within(gain)
  report.text(shown, is_asked: job.gain is not none, outcomes)
}
