// Reads an album's files twice, to survey and then to finish them, and saves the finished folder.
import cores
import file_trees
import io
import system
import tasks
import ./dither { Residue }
import ./drafts { Draft, Unsynced, Writer }
import ./finish
import ./model
import ./pcm { Depth }
import ./plans { Plan }
import ./report { Outcome }
import ./stripes { Stripe }
import ./survey { Survey }
import ./tracks { Format, Span, Track }

pub type BlockFrames = Int where it >= 1, "has to be at least 1"
pub type FadeTime = Duration where it >= 0s

// `name` is the last part of `path`, and the finished track is saved under it.
pub data Input { path: Path, name: Text, fade_in: FadeTime, fade_out: FadeTime }

pub data Job {
  inputs: List<Input>,
  out: Path,
  format: Format,
  depth: Depth,
  seed: u64,
  block_frames: BlockFrames,
  stripe_bytes: Size = stripes.usual_stripe_bytes,
}

// Something about a track that the musician has to put right.
pub data Refusal { name: Text, problem: Problem }

pub table Problem | message: Str {
  not_a_file      | "a track has to be an ordinary file, since it's read twice"
  has_header      | "it has a header, so convert it to raw PCM first"
  partial_frame   | "it ends partway through a frame, so check --from and --channels"
  long_fade       | "a fade is longer than the track, so check --rate too"
  unknown_track   | "it has a fade, but isn't one of the tracks"
  repeated_fade   | "it has two fades at the same end"
  same_name       | "two tracks have this name, and one folder can't hold both"
}

// A track's file, as it was before the first pass.
data Source { input: Input, stat: io.Stat, track: Track }

// The system takes long writes faster than short ones.
const write_bytes = 128 << 10

spec fn is_nearest_to(frames: Int, time: FadeTime, format: Format) -> Bool {
  (1_000_000 * frames - time.micros() * format.rate).abs() <= 500_000
}

// It's the job's input at `index`, with all of its file's frames and the fades that it was given.
spec fn Source.is_asked_for(self, job: Job, index: Int) -> Bool {
  0 <= index < job.inputs.size
    and identical(@input, job.inputs[index])
    and @track.number == index + 1
    and @track.format == job.format
    and @track.frames * job.format.frame_bytes() == @stat.size
    and is_nearest_to(@track.fade_in, @input.fade_in, job.format)
    and is_nearest_to(@track.fade_out, @input.fade_out, job.format)
}

fn fade_frames(input: Input, time: FadeTime, format: Format, track_frames: Size) -> Size {
  claim if succeeds { is_nearest_to(result, time, format) }

  if time.micros().mul_div(format.rate, 1_000_000, :half_even) is some(frames)
      and frames <= track_frames {
    return frames
  }

  fail Refusal { name: input.name, problem: :long_fade }
}

fn inspect(job: Job, index: Size) -> Source {
  claim if succeeds { result.is_asked_for(job, index) }

  input = job.inputs[index]
  if job.inputs[..index].any(earlier => earlier.name == input.name) {
    fail Refusal { name: input.name, problem: :same_name }
  }

  // A pipe couldn't be read twice, and opening one might wait forever.
  stat = io.stat(input.path) else fail io.error(input.path, :missing)
  if stat.kind is not :file { fail Refusal { name: input.name, problem: :not_a_file } }
  if io.open(input.path).read_exact(0, pcm.signature_size) is some(start)
      and pcm.has_header(start) {
    fail Refusal { name: input.name, problem: :has_header }
  }

  if stat.size % job.format.frame_bytes() != 0 {
    fail Refusal { name: input.name, problem: :partial_frame }
  }

  frames = stat.size / job.format.frame_bytes()
  fade_in = fade_frames(input, input.fade_in, job.format, frames)
  fade_out = fade_frames(input, input.fade_out, job.format, frames)
  Source {
    input,
    stat,
    track: Track { number: index + 1, format: job.format, frames, fade_in, fade_out },
  }
}

fn stripes_of(job: Job, sources: [Source]) -> List<Stripe> {
  claim stripes.cover(result, sources.map(source => source.track.frames))

  blocks = max(job.stripe_bytes / job.format.frame_bytes() / job.block_frames, 1)
  stripes.cut(sources.map(source => source.track.frames), blocks * job.block_frames)
}

// Unlike `File.read_at`, this blocks. So it needs no helper thread for bytes that aren't cached,
// and it waits for as long as a slow disk takes.
fn read_into(edit block: [u8], file: io.File, at: Size) {
  claim if succeeds {
    any system.Disk.read_at(_, offset, _) returned :ok(size) { offset == at and size == block.size }
  }

  match system.Disk.read_at(file.handle, at, edit block) {
    :ok(size) => if size < block.size { fail file.error(:changed) }
    :failed(reason) => fail file.error(reason)
  }
}

// `raw` is as long as the track, and every read of its file so far has agreed with it.
spec fn Source.holds(self, raw: [u8]) -> Bool {
  @track.has_size_of(raw) and every read_into(block, file, at) returned _ {
    file.name != @input.path.display() or appears_at(raw, block, at)
  }
}

// Room for the longest block of `span`.
fn Source.block_buffer(self, job: Job, span: Span) -> List<u8> {
  List.filled(min(job.block_frames, span.size()) * @track.format.frame_bytes(), u8(0))
}

// If the file has changed, the survey may no longer be true of it.
fn Source.check_unchanged(self, file: io.File) {
  claim if succeeds {
    any io.File.stat(_) returned now { now == @stat }
  }

  if file.stat() != @stat { fail file.error(:changed) }
}

spec fn was_checked_last() -> Bool {
  after read_into(_, _, _) returned _ { Source.check_unchanged returned _ }
}

fn Source.survey(self, job: Job, span: Span) -> Survey {
  claim if succeeds { was_checked_last() }
  claim every raw: List<u8> {
    if succeeds and @holds(raw) and span.end <= @track.frames {
      result.describes(@track, model.cut(@track, raw, span.start, span.end), span.start)
    }
  }

  file = io.open(@input.path)
  var raw_buffer = @block_buffer(job, span)
  var found = Survey {}, start = span.start
  prove every raw: List<u8> {
    found.describes(@track, model.cut(@track, raw, span.start, span.start), span.start)
  }

  while start < span.end {
    invariant every raw: List<u8> {
      if @holds(raw) and span.end <= @track.frames {
        found.describes(@track, model.cut(@track, raw, span.start, start), span.start)
      }
    }

    end = start + min(job.block_frames, span.end - start)
    edit block = raw_buffer[..(end - start) * @track.format.frame_bytes()]
    read_into(edit block, file, start * @track.format.frame_bytes())
    next = Survey.of_block(@track, block, start)
    spec before = found
    found.append(next)
    prove every raw: List<u8> {
      if @holds(raw) and span.end <= @track.frames {
        found.describes(@track, model.cut(@track, raw, span.start, end), span.start)
      }
    } by {
      prove appears_at(raw, block, start * @track.format.frame_bytes())
      survey.joined_describes_both(found, before, next, @track, raw, span.start, start, end)
    }

    start = end
  }

  @check_unchanged(file)
  found
}

fn survey_all(job: Job, sources: [Source]) -> List<Survey> {
  claim if succeeds { result.size == sources.size }
  claim every raw: List<u8> {
    if succeeds {
      every index, source in sources {
        if source.holds(raw) { result[index].describes(source.track, raw, 0) }
      }
    }
  }

  work = stripes_of(job, sources)
  proof stripes.follow_each_other(work, sources.map(source => source.track.frames))
  found = cores.map(work, stripe => sources[stripe.index].survey(job, stripe.span))
  prove every raw: List<u8> {
    every stripe_number, stripe in work {
      source = sources[stripe.index]
      if source.holds(raw) {
        found[stripe_number].describes(
          source.track,
          model.cut(source.track, raw, stripe.span.start, stripe.span.end),
          stripe.span.start,
        )
      }
    }
  }

  var surveys = List.filled(sources.size, Survey {})
  prove every raw: List<u8> {
    every index, source in sources {
      surveys[index].describes(source.track, model.cut(source.track, raw, 0, 0), 0)
    }
  } by {
    survey.nothing_is_described(source.track, raw, 0)
  }

  for i, stripe in work {
    invariant surveys.size == sources.size
    invariant every raw: List<u8> {
      every index, source in sources {
        if source.holds(raw) {
          surveys[index].describes(
            source.track,
            model.cut(source.track, raw, 0, stripes.frames_done(work[..i], index)),
            0,
          )
        }
      }
    }

    spec before = surveys[stripe.index]
    spec track = sources[stripe.index].track
    surveys[stripe.index].append(found[i])
    prove every raw: List<u8> {
      if sources[stripe.index].holds(raw) {
        surveys[stripe.index].describes(track, model.cut(track, raw, 0, stripe.span.end), 0)
      }
    } by {
      survey.joined_describes_both(
        surveys[stripe.index],
        before,
        found[i],
        track,
        raw,
        0,
        stripe.span.start,
        stripe.span.end,
      )
    }

    prove every index in 0..sources.size {
      stripes.frames_done(work[..i + 1], index)
        == if index == stripe.index {
          stripe.span.end
        } else {
          stripes.frames_done(work[..i], index)
        }
    }
  }

  prove every raw: List<u8> {
    every source in sources {
      if source.track.has_size_of(raw) {
        model.cut(source.track, raw, 0, source.track.frames) == raw
      }
    }
  }

  surveys
}

fn Job.finished_frame_bytes(self) -> Size { pcm.width_for(@depth) * @format.channels }

// The plan is for this source, in this job.
fn Source.is_planned(self, job: Job, plan: Plan) -> Bool {
  plan.track == @track and @track.format == job.format and plan.depth == job.depth
}

// Fills `bytes` with the finished frames of `piece`, a block at a time.
fn Source.finish_piece(
  self,
  file: io.File,
  job: Job,
  plan: Plan,
  piece: Span,
  edit raw_buffer: [u8],
  edit bytes: [u8],
) -> Residue {
  proved require @is_planned(job, plan), file.name == @input.path.display()
  proved require bytes.size == piece.size() * job.finished_frame_bytes()
  claim every raw: List<u8> {
    if succeeds and @holds(raw) and plan.is_right_for(raw) {
      finish.are_finished(plan, job.seed, raw, bytes, piece.start)
        and result.measures(finish.errors_in(plan, job.seed, raw, piece.start, piece.end))
    }
  }

  var residue = Residue {}, start = piece.start
  prove every raw: List<u8> {
    finish.is_done(plan, job.seed, raw, bytes[..0], residue, piece.start, start)
  } by {
    finish.nothing_is_done(plan, job.seed, raw, start)
  }

  while start < piece.end {
    spec used = (start - piece.start) * job.finished_frame_bytes()

    invariant piece.start <= start <= piece.end, 0 <= used <= bytes.size
    invariant every raw: List<u8> {
      if @holds(raw) and plan.is_right_for(raw) {
        finish.is_done(plan, job.seed, raw, bytes[..used], residue, piece.start, start)
      }
    }

    end = start + min(job.block_frames, piece.end - start)
    edit block = raw_buffer[..(end - start) * @track.format.frame_bytes()]
    read_into(edit block, file, start * @track.format.frame_bytes())
    from = (start - piece.start) * job.finished_frame_bytes()
    spec (earlier, before) = (bytes[..from], residue)

    // The gain left room for all that the survey saw, so these must be other samples.
    finished = finish.finish_block(
      plan,
      job.seed,
      block,
      start,
      edit bytes[from..],
    ) catch dither.NoHeadroom(_) {
      fail io.error(@input.path, :changed)
    }

    residue = residue.merged(finished.residue)
    prove block.size / @track.format.frame_bytes() == end - start
    prove finished.size == (end - start) * job.finished_frame_bytes()
    spec added = bytes[from..][..finished.size]
    prove every raw: List<u8> {
      if @holds(raw) and plan.is_right_for(raw) {
        finish.is_done(plan, job.seed, raw, earlier + added, residue, piece.start, end)
      }
    } by {
      prove finish.is_block_of(plan, raw, block, start)
      finish.bytes_join(plan, job.seed, raw, earlier, added, piece.start, start)
      finish.residues_join(
        plan, job.seed, raw, residue, before, finished.residue, piece.start, start, end,
      )
    }

    start = end
  }

  residue
}

// Finishes the frames of `span`, and passes their bytes to `write` in order, with the first frame
// of each piece.
fn Source.finish<E>(
  self,
  job: Job,
  plan: Plan,
  span: Span,
  write: fn(Size, [u8]) fails E,
) -> Residue {
  require @is_planned(job, plan)
  claim every raw: List<u8> {
    if succeeds and @holds(raw) and plan.is_right_for(raw) {
      result.measures(finish.errors_in(plan, job.seed, raw, span.start, span.end))
    }
  }

  frame_bytes = job.finished_frame_bytes()
  frames_per_write = max(write_bytes / frame_bytes / job.block_frames, 1) * job.block_frames
  var buffer = List.filled(min(frames_per_write, span.size()) * frame_bytes, u8(0))
  var raw_buffer = @block_buffer(job, span)
  file = io.open(@input.path)
  var residue = Residue {}, start = span.start
  prove every raw: List<u8> {
    residue.measures(finish.errors_in(plan, job.seed, raw, start, start))
  }

  while start < span.end {
    invariant span.start <= start <= span.end
    invariant every raw: List<u8> {
      if @holds(raw) and plan.is_right_for(raw) {
        residue.measures(finish.errors_in(plan, job.seed, raw, span.start, start))
      }
    }

    end = start + min(frames_per_write, span.end - start)
    edit bytes = buffer[..(end - start) * frame_bytes]
    left = @finish_piece(file, job, plan, Span { start, end }, edit raw_buffer, edit bytes)
    spec before = residue
    residue = residue.merged(left)
    prove every raw: List<u8> {
      if @holds(raw) and plan.is_right_for(raw) {
        residue.measures(finish.errors_in(plan, job.seed, raw, span.start, end))
      }
    } by {
      finish.residues_join(plan, job.seed, raw, residue, before, left, span.start, start, end)
    }

    prove start * frame_bytes / frame_bytes == start
    write(start, bytes)
    start = end
  }

  @check_unchanged(file)
  residue
}

fn Source.fill_in(self, draft: Draft, job: Job, plan: Plan, stripe: Span) -> Residue {
  proved require @is_planned(job, plan)

  // All that's written is the model's, in its own place in the track's own file.
  claim before Writer.add(writer, at, bytes) {
    first_frame = at / job.finished_frame_bytes()
    writer.file.name == @input.name
      and at % job.finished_frame_bytes() == 0
      and every raw: List<u8> {
        if @holds(raw) and plan.is_right_for(raw) {
          finish.are_finished(plan, job.seed, raw, bytes, first_frame)
        }
      }
  }

  // The writes go from the stripe's start to its end.
  claim before Draft.write_from(_, _, start) { start == stripe.start * job.finished_frame_bytes() }
  claim before Writer.add(writer, at, _) { writer.end == at }
  claim before Writer.close(writer) { writer.end == stripe.end * job.finished_frame_bytes() }
  claim if succeeds { Writer.close returned _ }

  claim if succeeds { was_checked_last() }

  claim every raw: List<u8> {
    if succeeds and @holds(raw) and plan.is_right_for(raw) {
      result.measures(finish.errors_in(plan, job.seed, raw, stripe.start, stripe.end))
    }
  }

  var writer = draft.write_from(@input.name, stripe.start * job.finished_frame_bytes())
  residue = @finish(job, plan, stripe, (first_frame, bytes) => {
    writer.add(first_frame * job.finished_frame_bytes(), bytes)

    // The tasks that sync share a core with this work, and cancel it if they fail.
    if not tasks.yield_now() { fail io.error(@input.path, :canceled) }
  })

  writer.close()

  // Short tracks are quicker to sync all together, at the end.
  if stripe != @track.whole() { Unsynced.add(@input.name) }
  residue
}

spec fn are_planned(job: Job, sources: [Source], track_plans: [Plan]) -> Bool {
  track_plans.size == sources.size
    and every i in 0..sources.size { sources[i].is_planned(job, track_plans[i]) }
}

// Each residue is the error in all the dithered samples of its track.
spec fn are_measured(
  residues: [Residue],
  job: Job,
  sources: [Source],
  track_plans: [Plan],
) -> Bool {
  residues.size == sources.size and track_plans.size == sources.size and every raw: List<u8> {
    every index, source in sources {
      plan = track_plans[index]
      if source.holds(raw) and plan.is_right_for(raw) {
        residues[index].measures(finish.errors_in(plan, job.seed, raw, 0, source.track.frames))
      }
    }
  }
}

// Fills in the draft's files on all cores, and returns each track's error.
fn fill_all(job: Job, sources: [Source], track_plans: [Plan], draft: Draft) -> List<Residue> {
  proved require are_planned(job, sources, track_plans)

  // Every frame of every track is filled in, by that track's plan.
  claim if succeeds {
    every index, source in sources {
      every frame in 0..source.track.frames {
        any Source.fill_in(filled, _, its_job, plan, span) returned _ {
          identical(its_job, job)
            and identical(filled, source)
            and plan == track_plans[index]
            and span.start <= frame < span.end
        }
      }
    }
  }

  claim if succeeds { are_measured(result, job, sources, track_plans) }

  work = stripes.in_turns(stripes_of(job, sources))
  proof stripes.follow_each_other(work, sources.map(source => source.track.frames))
  left = cores.map(work, Stripe { index, span } => {
    sources[index].fill_in(draft, job, track_plans[index], span)
  })

  prove every stripe in work {
    any Source.fill_in(filled, _, its_job, plan, span) returned _ {
      identical(its_job, job)
        and identical(filled, sources[stripe.index])
        and plan == track_plans[stripe.index]
        and span == stripe.span
    }
  }

  prove every raw: List<u8> {
    every number, stripe in work {
      plan = track_plans[stripe.index]
      if sources[stripe.index].holds(raw) and plan.is_right_for(raw) {
        left[number].measures(
          finish.errors_in(plan, job.seed, raw, stripe.span.start, stripe.span.end)
        )
      }
    }
  }

  var residues = List.filled(sources.size, Residue {})
  prove every raw: List<u8> {
    every plan in track_plans {
      Residue {}.measures(finish.errors_in(plan, job.seed, raw, 0, 0))
    }
  } by {
    finish.nothing_is_done(plan, job.seed, raw, 0)
  }

  for i, stripe in work {
    invariant residues.size == sources.size
    invariant every raw: List<u8> {
      every index, source in sources {
        if source.holds(raw) and track_plans[index].is_right_for(raw) {
          residues[index].measures(
            finish.errors_in(
              track_plans[index],
              job.seed,
              raw,
              0,
              stripes.frames_done(work[..i], index),
            )
          )
        }
      }
    }

    spec (before, plan) = (residues[stripe.index], track_plans[stripe.index])
    residues[stripe.index] = residues[stripe.index].merged(left[i])
    prove every raw: List<u8> {
      if sources[stripe.index].holds(raw) and plan.is_right_for(raw) {
        residues[stripe.index].measures(finish.errors_in(plan, job.seed, raw, 0, stripe.span.end))
      }
    } by {
      finish.residues_join(
        plan,
        job.seed,
        raw,
        residues[stripe.index],
        before,
        left[i],
        0,
        stripe.span.start,
        stripe.span.end,
      )
    }

    prove every index in 0..sources.size {
      stripes.frames_done(work[..i + 1], index)
        == if index == stripe.index {
          stripe.span.end
        } else {
          stripes.frames_done(work[..i], index)
        }
    }
  }

  residues
}

spec fn were_filled(residues: [Residue], job: Job, sources: [Source], track_plans: [Plan]) -> Bool {
  any fill_all(its_job, its_sources, its_plans, _) returned left {
    identical(its_job, job)
      and identical(its_sources, sources)
      and its_plans == track_plans
      and left == residues
  }
}

// Fills in the draft while other tasks sync what has been written.
fn finish_all(job: Job, sources: [Source], track_plans: [Plan], draft: Draft) -> List<Residue> {
  proved require are_planned(job, sources, track_plans)
  claim if succeeds { were_filled(result, job, sources, track_plans) }

  (residues, _) = with Unsynced = drafts.Backlog() {
    tasks.all(
      () => {
        all = fill_all(job, sources, track_plans, draft)
        Unsynced.close()
        all
      },
      () => draft.sync_backlog(),
    )
  }

  residues
}

// Adds the finished tracks to the folder that's being saved, and returns each one's error.
fn add_tracks(
  edit folder: file_trees.TreeWriter,
  job: Job,
  sources: [Source],
  track_plans: [Plan],
) -> List<Residue> {
  proved require are_planned(job, sources, track_plans)
  claim if succeeds {
    drafts.find returned none or were_filled(result, job, sources, track_plans)
  }

  if drafts.find(job.out) is some(draft) {
    for source in sources {
      folder.add_file(source.input.name, fill: _ => {})
    }

    return finish_all(job, sources, track_plans, draft)
  }

  var residues = List<Residue>()
  for index, source in sources {
    folder.add_file(source.input.name, fill: write => {
      residues.push(
        source.finish(job, track_plans[index], source.track.whole(), (_, bytes) => write(bytes))
      )
    })
  }

  residues
}

// Makes the folder `job.out`, which appears complete or not at all, and never replaces anything.
// Returns the report.
pub fn run(job: Job) -> Text {
  // Nothing is written but the new folder, and the tracks in its draft.
  claim never uses files except [
    files.read,
    file_trees.save_tree_with,
    file_trees.TreeWriter.add_file,
    drafts.find,
    Draft.write_from,
    Writer.add,
    Writer.close,
    Draft.sync_backlog,
  ]

  // The tracks are the job's, in its order.
  claim before add_tracks(_, its_job, sources, _) {
    identical(its_job, job)
      and sources.size == job.inputs.size
      and every index, source in sources { source.is_asked_for(job, index) }
  }

  claim if succeeds { add_tracks returned _ }

  // Each track is finished by the plan that's right for its file, at a gain where it can't clip.
  claim before add_tracks(_, _, sources, track_plans) {
    track_plans.size == sources.size and every raw: List<u8> {
      every index, source in sources {
        plan = track_plans[index]
        if source.holds(raw) {
          plan.is_right_for(raw) and not model.could_clip(source.track, raw, plan.gain, job.depth)
        }
      }
    }
  }

  // The album has one gain, and at any higher one some track could clip.
  claim before add_tracks(_, _, sources, track_plans) {
    every plan in track_plans {
      plan.gain == track_plans[0].gain and every higher in plan.gain + 1..model.unity + 1 {
        any source in sources {
          every raw: List<u8> {
            if source.holds(raw) { model.could_clip(source.track, raw, higher, job.depth) }
          }
        }
      }
    }
  }

  sources = List.filled_by(job.inputs.size, index => inspect(job, index))
  if io.stat_no_follow(job.out) is not none { fail io.error(job.out, :exists) }

  surveys = survey_all(job, sources)
  gain = plans.album_gain(surveys, job.depth)
  track_plans =
    List.filled_by(sources.size, i => Plan(sources[i].track, surveys[i], gain, job.depth))

  prove every raw: List<u8> {
    every index, source in sources {
      every other in 0..model.unity + 1 {
        if source.holds(raw) {
          plans.has_headroom(surveys[index], i32(other), job.depth)
            == not model.could_clip(source.track, raw, other, job.depth)
        }
      }
    }
  } by {
    plans.headroom_is_true(surveys[index], source.track, raw, i32(other), job.depth)
  }

  options = system.TreeOptions {
    max_total_bytes: Size.largest(),
    mode: 0o666,
    allow_control_chars: true,
  }

  var residues = List<Residue>()
  file_trees.save_tree_with(job.out, options, (edit folder) => {
    residues = add_tracks(edit folder, job, sources, track_plans)
  })

  outcomes = List.filled_by(sources.size, i => Outcome {
    name: sources[i].input.name,
    found: surveys[i],
    plan: track_plans[i],
    residue: residues[i],
  })

  report.text(gain, outcomes)
}
