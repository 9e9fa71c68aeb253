// Finds out what each of the job's files holds before its samples are read, or refuses it.
part of album

spec fn is_nearest_to(frames: Int, time: FadeTime, format: Format) -> Bool {
  (1_000_000 * frames - time.micros() * format.rate).abs() <= 500_000
}

// It's the job's input at `index`, with all of its file's frames and the fades that it was given.
spec fn Source.is_asked_for(self, job: Job, index: Int) -> Bool {
  0 <= index < job.inputs.size
    and identical(@input, job.inputs[index])
    and @track.number == index + 1
    and (@track.container is :wav) == (@wav is not none)
    and @track.format == (@wav?.format else job.raw_format())
    and (job.rate is none or job.rate == @track.format.rate)
    and (job.channels is none or job.channels == @track.format.channels)
    and @track.frames * @track.format.frame_bytes()
      == if @wav is some(found) { Int(found.data.size) } else { @stat.size }
    and is_nearest_to(@track.fade_in, @input.fade_in.time, @track.format)
    and is_nearest_to(@track.fade_out, @input.fade_out.time, @track.format)
}

fn fade_frames(time: FadeTime, track: Track) -> Size {
  claim if succeeds { is_nearest_to(result, time, track.format) }

  if time.micros().mul_div(track.format.rate, 1_000_000, :half_even) is some(frames)
      and frames <= track.frames {
    return frames
  }

  fail if track.container is :wav { Problem.long_wav_fade } else { Problem.long_fade }
}

// Another disc's track may have the same name, and a path can be spelled in many ways.
fn check_fade_is_for(fade: Fade, track: io.Stat) {
  path = fade.track_path else return
  if io.stat(path)?.is_same_file(track) != true {
    fail Refusal { name: path.display(), problem: :unknown_track }
  }
}

fn wav_track(job: Job, found: Wav, number: Size) -> Track {
  format = found.format
  if job.rate is some(rate) and rate != format.rate { fail Problem.other_rate }
  if job.channels is some(channels) and channels != format.channels { fail Problem.other_channels }
  if found.would_be_too_large(job.depth) { fail Problem.too_large }
  Track { number, container: :wav, format, frames: Int(found.data.size) / format.frame_bytes() }
}

fn raw_track(job: Job, file_size: Size, number: Size) -> Track {
  format = job.raw_format() else fail Problem.no_from
  if file_size % format.frame_bytes() != 0 { fail Problem.partial_frame }
  Track { number, format, frames: file_size / format.frame_bytes() }
}

// Returns none for a raw track.
fn wav_in(file: io.File, stat: io.Stat) -> Wav? {
  claim every contents: List<u8> {
    if succeeds
        and io.holds(file.name, contents)
        and contents.size == stat.size
        and result is some(found) {
      found.describes(contents)
    }
  }

  start = try file.read_exact(0, other_formats.signature_size)
  if other_formats.starts_one(start) { fail Problem.other_format }
  if not wav.starts_one(start) { return none }

  Wav.read(file, stat.size) catch Problem(problem) {
    // There may be nothing wrong with a WAV that was saved again while it was being read.
    if file.stat() != stat { fail file.error(:changed) }
    fail problem
  }
}

fn inspect(job: Job, index: Size) -> Source {
  claim if succeeds { result.is_asked_for(job, index) }
  claim if succeeds {
    any wav_in(file, stat) returned found {
      file.name == result.input.path.display()
        and stat == result.stat
        and identical(found, result.wav)
    }
  }

  input = job.inputs[index]
  if job.inputs[..index].any(earlier => earlier.name == input.name) { fail Problem.same_name }

  // A pipe couldn't be read twice, and opening one might wait forever.
  stat = io.stat(input.path) else fail io.error(input.path, :missing)
  if stat.kind is not :file {
    fail Refusal { name: input.path.display(), problem: :not_a_file }
  }

  found = wav_in(io.open(input.path), stat)
  unfaded = match found {
    some(parts) => wav_track(job, parts, index + 1)
    none => raw_track(job, stat.size, index + 1)
  }

  check_fade_is_for(input.fade_in, stat)
  check_fade_is_for(input.fade_out, stat)
  fade_in = fade_frames(input.fade_in.time, unfaded)
  fade_out = fade_frames(input.fade_out.time, unfaded)
  Source { input, stat, wav: found, track: Track { ..unfaded, fade_in, fade_out } }
}

fn inspect_all(job: Job) -> List<Source> {
  List.filled_by(job.inputs.size, index => {
    inspect(job, index) catch Problem(problem) {
      fail Refusal { name: job.inputs[index].name, problem }
    }
  })
}
