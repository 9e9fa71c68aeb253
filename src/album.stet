// Reads an album's files twice, to survey and then to finish them, and saves the finished folder.
import cores
import file_trees
import io
import system
import tasks
import ./dither { Residue }
import ./drafts { Draft, Unsynced }
import ./finish
import ./pcm { Depth }
import ./plans { Plan }
import ./report { Outcome }
import ./stripes { Stripe }
import ./survey { Survey }
import ./tracks { Format, Span, Track }

pub type BlockFrames = Int where it >= 1, "has to be at least 1"
pub type FadeTime = Duration where it >= 0s

// `name` is the last part of `path`, and the finished track is saved under it.
pub data Input { path: Path, name: Text, fade_in: FadeTime, fade_out: FadeTime }

pub data Job {
  inputs: List<Input>,
  out: Path,
  format: Format,
  depth: Depth,
  seed: u64,
  block_frames: BlockFrames,
  stripe_bytes: Size = stripes.usual_stripe_bytes,
}

// Something about a track that the musician has to put right.
pub data Refusal { name: Text, problem: Problem }

pub table Problem | message: Str {
  not_a_file      | "a track has to be an ordinary file, since it's read twice"
  has_header      | "it has a header, so convert it to raw PCM first"
  partial_frame   | "it ends partway through a frame, so check --from and --channels"
  long_fade       | "a fade is longer than the track, so check --rate too"
  unknown_track   | "it has a fade, but isn't one of the tracks"
  repeated_fade   | "it has two fades at the same end"
  same_name       | "two tracks have this name, and one folder can't hold both"
}

// A track's file, as it was before the first pass.
data Source { input: Input, stat: io.Stat, track: Track }

// The system takes long writes faster than short ones.
const write_bytes = 128 << 10

fn fade_frames(input: Input, time: FadeTime, format: Format, track_frames: Size) -> Size {
  if time.micros().mul_div(format.rate, 1_000_000, :half_even) is some(frames)
      and frames <= track_frames {
    return frames
  }

  fail Refusal { name: input.name, problem: :long_fade }
}

fn inspect(job: Job, index: Size) -> Source {
  input = job.inputs[index]
  if job.inputs[..index].any(earlier => earlier.name == input.name) {
    fail Refusal { name: input.name, problem: :same_name }
  }

  // A pipe couldn't be read twice, and opening one might wait forever.
  stat = io.stat(input.path) else fail io.error(input.path, :missing)
  if stat.kind is not :file { fail Refusal { name: input.name, problem: :not_a_file } }
  if io.open(input.path).read_exact(0, pcm.signature_size) is some(start)
      and pcm.has_header(start) {
    fail Refusal { name: input.name, problem: :has_header }
  }

  if stat.size % job.format.frame_bytes() != 0 {
    fail Refusal { name: input.name, problem: :partial_frame }
  }

  frames = stat.size / job.format.frame_bytes()
  fade_in = fade_frames(input, input.fade_in, job.format, frames)
  fade_out = fade_frames(input, input.fade_out, job.format, frames)
  Source {
    input,
    stat,
    track: Track { number: index + 1, format: job.format, frames, fade_in, fade_out },
  }
}

fn stripes_of(job: Job, sources: [Source]) -> List<Stripe> {
  claim stripes.cover(result, sources.map(source => source.track.frames))

  blocks = max(job.stripe_bytes / job.format.frame_bytes() / job.block_frames, 1)
  stripes.cut(sources.map(source => source.track.frames), blocks * job.block_frames)
}

// Unlike `File.read_at`, this blocks. So it needs no helper thread for bytes that aren't cached,
// and it waits for as long as a slow disk takes.
fn read_into(edit block: [u8], file: io.File, at: Size) {
  match system.Disk.read_at(file.handle, at, edit block) {
    :ok(size) => if size < block.size { fail file.error(:changed) }
    :failed(reason) => fail file.error(reason)
  }
}

// Passes each block of `span` to `handle`, with its first frame. It fails if the file has changed,
// since then the survey may no longer be true of it.
fn Source.read<E>(self, span: Span, block_frames: BlockFrames, handle: fn([u8], Size) fails E) {
  file = io.open(@input.path)
  frame_bytes = @track.format.frame_bytes()
  var buffer = List.filled(min(block_frames, span.size()) * frame_bytes, u8(0))
  var start = span.start
  while start < span.end {
    frames = min(block_frames, span.end - start)
    edit block = buffer[..frames * frame_bytes]
    read_into(edit block, file, start * frame_bytes)
    handle(block, start)
    start += frames
  }

  if file.stat() != @stat { fail file.error(:changed) }
}

fn Source.survey(self, job: Job, span: Span) -> Survey {
  var found = Survey {}
  @read(span, job.block_frames, (block, first_frame) => {
    found.append(Survey.of_block(@track, block, first_frame))
  })

  found
}

fn survey_all(job: Job, sources: [Source]) -> List<Survey> {
  work = stripes_of(job, sources)
  found = cores.map(work, stripe => sources[stripe.index].survey(job, stripe.span))
  var surveys = List.filled(sources.size, Survey {})
  for i, stripe in work { surveys[stripe.index].append(found[i]) }
  surveys
}

fn Job.finished_frame_bytes(self) -> Size { pcm.width_for(@depth) * @format.channels }

// Finishes the frames of `span`, and passes their bytes to `write` in order.
fn Source.finish<E>(self, job: Job, plan: Plan, span: Span, write: fn([u8]) fails E) -> Residue {
  frame_bytes = job.finished_frame_bytes()
  blocks = max(write_bytes / frame_bytes / job.block_frames, 1)
  var buffer = List.filled(min(blocks * job.block_frames, span.size()) * frame_bytes, u8(0))
  var residue = Residue {}, used: Size = 0
  @read(span, job.block_frames, (block, first_frame) => {
    // The gain left room for all that the survey saw, so these must be other samples.
    finished = finish.finish_block(
      plan,
      job.seed,
      block,
      first_frame,
      edit buffer[used..],
    ) catch dither.NoHeadroom(_) {
      fail io.error(@input.path, :changed)
    }

    residue = residue.merged(finished.residue)
    used += finished.size
    if used == buffer.size {
      write(buffer)
      used = 0
    }
  })

  if used > 0 { write(buffer[..used]) }
  residue
}

fn Source.fill_in(self, draft: Draft, job: Job, plan: Plan, stripe: Span) -> Residue {
  residue = draft.write_from(@input.name, stripe.start * job.finished_frame_bytes(), write => {
    @finish(job, plan, stripe, bytes => {
      write(bytes)

      // The tasks that sync share a core with this work, and cancel it if they fail.
      if not tasks.yield_now() { fail io.error(@input.path, :canceled) }
    })
  })

  // Short tracks are quicker to sync all together, at the end.
  if stripe != @track.whole() { Unsynced.add(@input.name) }
  residue
}

// Fills in the draft's files on all cores, and returns each track's error.
fn finish_all(job: Job, sources: [Source], track_plans: [Plan], draft: Draft) -> List<Residue> {
  work = stripes.in_turns(stripes_of(job, sources))
  (left, _) = with Unsynced = drafts.Backlog() {
    tasks.all(
      () => {
        all = cores.map(work, Stripe { index, span } => {
          sources[index].fill_in(draft, job, track_plans[index], span)
        })

        Unsynced.close()
        all
      },
      () => draft.sync_backlog(),
    )
  }

  var residues = List.filled(sources.size, Residue {})
  for i, stripe in work {
    residues[stripe.index] = residues[stripe.index].merged(left[i])
  }

  residues
}

// Adds the finished tracks to the folder that's being saved, and returns each one's error.
fn add_tracks(
  edit folder: file_trees.TreeWriter,
  job: Job,
  sources: [Source],
  track_plans: [Plan],
) -> List<Residue> {
  if drafts.find(job.out) is some(draft) {
    for source in sources {
      folder.add_file(source.input.name, fill: _ => {})
    }

    return finish_all(job, sources, track_plans, draft)
  }

  var residues = List<Residue>()
  for index, source in sources {
    folder.add_file(source.input.name, fill: write => {
      residues.push(source.finish(job, track_plans[index], source.track.whole(), write))
    })
  }

  residues
}

// Makes the folder `job.out`, which appears complete or not at all, and never replaces anything.
// Returns the report.
pub fn run(job: Job) -> Text {
  sources = List.filled_by(job.inputs.size, index => inspect(job, index))
  if io.stat_no_follow(job.out) is not none { fail io.error(job.out, :exists) }

  surveys = survey_all(job, sources)
  gain = plans.album_gain(surveys, job.depth)
  track_plans =
    List.filled_by(sources.size, i => Plan(sources[i].track, surveys[i], gain, job.depth))

  options = system.TreeOptions {
    max_total_bytes: Size.largest(),
    mode: 0o666,
    allow_control_chars: true,
  }

  var residues = List<Residue>()
  file_trees.save_tree_with(job.out, options, (edit folder) => {
    residues = add_tracks(edit folder, job, sources, track_plans)
  })

  outcomes = List.filled_by(sources.size, i => Outcome {
    name: sources[i].input.name,
    found: surveys[i],
    plan: track_plans[i],
    residue: residues[i],
  })

  report.text(gain, outcomes)
}
