// A track's file, and how both passes read its samples, a block at a time.
part of album

// A track's file, as it was before the first pass.
data Source { input: Input, stat: io.Stat, wav: Wav?, track: Track }

// Where a frame is in the track's file.
fn Source.offset_of(self, frame: Size) -> Size {
  (@wav?.data.start else 0) + frame * @track.format.frame_bytes()
}

// Where it will be in the finished one.
fn Source.finished_offset_of(self, plan: Plan, frame: Size) -> Size {
  (@wav?.head_size() else 0) + frame * plan.finished_frame_bytes()
}

fn stripes_of(job: Job, sources: [Source]) -> List<Stripe> {
  claim stripes.cover(result, sources.map(source => source.track.frames))

  stripes.cut(
    sources.map(source => source.track.frames),
    sources.map(source => job.stripe_frames(source.track.format)),
  )
}

// Unlike `File.read_at`, this blocks. So it needs no helper thread for bytes that aren't cached,
// and it waits for as long as a slow disk takes.
fn read_into(edit block: [u8], file: io.File, at: Size) {
  claim if succeeds {
    any system.Disk.read_at(_, offset, _) returned :ok(size) { offset == at and size == block.size }
  }

  match system.Disk.read_at(file.handle, at, edit block) {
    :ok(size) => if size < block.size { fail file.error(:changed) }
    :failed(reason) => fail file.error(reason)
  }
}

// `stored` is as long as the track, and every read of its samples so far has agreed with it. That
// says nothing of a read that strays outside them, so no claim could be proved of what one gave.
spec fn Source.holds(self, stored: [u8]) -> Bool {
  start = @wav?.data.start else 0
  @track.has_size_of(stored) and every read_into(block, file, at) returned _ {
    file.name != @input.path.display()
      or not (start <= at <= start + stored.size - block.size)
      or appears_at(stored, block, at - start)
  }
}

// Room for the longest block of `span`.
fn Source.block_buffer(self, job: Job, span: Span) -> List<u8> {
  List.filled(min(job.block_frames, span.size()) * @track.format.frame_bytes(), u8(0))
}

// If the file has changed, the survey may no longer be true of it.
fn Source.check_unchanged(self, file: io.File) {
  claim if succeeds {
    any io.File.stat(_) returned now { now == @stat }
  }

  if file.stat() != @stat { fail file.error(:changed) }
}

spec fn was_checked_last() -> Bool {
  after read_into(_, _, _) returned _ { Source.check_unchanged returned _ }
}
