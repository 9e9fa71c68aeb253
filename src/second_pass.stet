// Finishes the album's files, a stripe at a time on each core, and fills in their samples.
part of album

// The system takes long writes faster than short ones.
const write_bytes = 128 << 10

// The plan is for this source, in this job.
fn Source.is_planned(self, job: Job, plan: Plan) -> Bool {
  plan.track == @track and plan.depth == job.depth
}

// Fills `bytes` with the finished frames of `piece`, a block at a time.
fn Source.finish_piece(
  self,
  file: io.File,
  job: Job,
  plan: Plan,
  piece: Span,
  edit read_buffer: [u8],
  edit bytes: [u8],
) -> Residue {
  proved require @is_planned(job, plan), file.name == @input.path.display()
  proved require bytes.size == piece.size() * plan.finished_frame_bytes()
  proved require piece.end <= @track.frames
  claim every stored: List<u8> {
    if succeeds and @holds(stored) and plan.is_right_for(stored) {
      finish.are_finished(plan, stored, bytes, piece.start)
        and result.measures(finish.errors_in(plan, stored, piece.start, piece.end))
    }
  }

  var residue = Residue {}, start = piece.start
  while start < piece.end {
    spec used = (start - piece.start) * plan.finished_frame_bytes()

    invariant every stored: List<u8> {
      if @holds(stored) and plan.is_right_for(stored) {
        finish.is_done(plan, stored, bytes[..used], residue, piece.start, start)
      }
    }

    end = start + min(job.block_frames, piece.end - start)
    edit block = read_buffer[..(end - start) * @track.format.frame_bytes()]
    read_into(edit block, file, @offset_of(start))
    from = (start - piece.start) * plan.finished_frame_bytes()
    spec (earlier, before) = (bytes[..from], residue)

    // The gain left room for all that the survey saw, so these must be other samples.
    finished = finish.finish_block(
      plan,
      block,
      start,
      edit bytes[from..],
    ) catch dither.NoHeadroom(_) {
      fail io.error(@input.path, :changed)
    }

    residue = residue.merged(finished.residue)
    prove block.size / @track.format.frame_bytes() == end - start
    prove finished.size == (end - start) * plan.finished_frame_bytes()
    spec added = bytes[from..][..finished.size]
    prove every stored: List<u8> {
      if @holds(stored) and plan.is_right_for(stored) {
        finish.is_done(plan, stored, earlier + added, residue, piece.start, end)
      }
    } by {
      prove finish.is_block_of(plan, stored, block, start)
      finish.bytes_join(plan, stored, earlier, added, piece.start, start)
      finish.residues_join(plan, stored, residue, before, finished.residue, piece.start, start, end)
    }

    start = end
  }

  residue
}

// Finishes the frames of `span`, and passes their bytes to `write` in order, with the first frame
// of each piece.
fn Source.finish<E>(
  self,
  job: Job,
  plan: Plan,
  span: Span,
  write: fn(Size, [u8]) fails E,
) -> Residue {
  require @is_planned(job, plan), span.end <= @track.frames
  claim every stored: List<u8> {
    if succeeds and @holds(stored) and plan.is_right_for(stored) {
      result.measures(finish.errors_in(plan, stored, span.start, span.end))
    }
  }

  frame_bytes = plan.finished_frame_bytes()
  frames_per_write = max(write_bytes / frame_bytes / job.block_frames, 1) * job.block_frames
  var buffer = List.filled(min(frames_per_write, span.size()) * frame_bytes, u8(0))
  var read_buffer = @block_buffer(job, span)
  file = io.open(@input.path)
  var residue = Residue {}, start = span.start
  prove every stored: List<u8> {
    residue.measures(finish.errors_in(plan, stored, start, start))
  }

  while start < span.end {
    invariant span.start <= start <= span.end
    invariant every stored: List<u8> {
      if @holds(stored) and plan.is_right_for(stored) {
        residue.measures(finish.errors_in(plan, stored, span.start, start))
      }
    }

    end = start + min(frames_per_write, span.end - start)
    edit bytes = buffer[..(end - start) * frame_bytes]
    left = @finish_piece(file, job, plan, Span { start, end }, edit read_buffer, edit bytes)
    spec before = residue
    residue = residue.merged(left)
    prove every stored: List<u8> {
      if @holds(stored) and plan.is_right_for(stored) {
        residue.measures(finish.errors_in(plan, stored, span.start, end))
      }
    } by {
      finish.residues_join(plan, stored, residue, before, left, span.start, start, end)
    }

    write(start, bytes)
    start = end
  }

  @check_unchanged(file)
  residue
}

fn Source.fill_in(self, draft: Draft, job: Job, plan: Plan, stripe: Span) -> Residue {
  proved require @is_planned(job, plan)

  // All that's written is the model's, in its own place in the track's own file.
  claim before Writer.add(writer, at, bytes) {
    past_head = at - @finished_offset_of(plan, 0)
    first_frame = past_head / plan.finished_frame_bytes()
    writer.file.name == @input.name
      and past_head % plan.finished_frame_bytes() == 0
      and every stored: List<u8> {
        if @holds(stored) and plan.is_right_for(stored) {
          finish.are_finished(plan, stored, bytes, first_frame)
        }
      }
  }

  // The writes go from the stripe's start to its end.
  claim before Draft.write_from(_, _, start) { start == @finished_offset_of(plan, stripe.start) }
  claim before Writer.add(writer, at, _) { writer.end == at }
  claim before Writer.close(writer) { writer.end == @finished_offset_of(plan, stripe.end) }
  claim if succeeds { Writer.close returned _ }

  claim if succeeds { was_checked_last() }

  claim every stored: List<u8> {
    if succeeds and @holds(stored) and plan.is_right_for(stored) {
      result.measures(finish.errors_in(plan, stored, stripe.start, stripe.end))
    }
  }

  var writer = draft.write_from(@input.name, @finished_offset_of(plan, stripe.start))
  residue = @finish(job, plan, stripe, (first_frame, bytes) => {
    writer.add(@finished_offset_of(plan, first_frame), bytes)

    // The tasks that sync share a core with this work, and cancel it if they fail.
    if not tasks.yield_now() { fail io.error(@input.path, :canceled) }
  })

  writer.close()

  // Short tracks are quicker to sync all together, at the end.
  if stripe != @track.whole() { Unsynced.add(@input.name) }
  residue
}

spec fn are_planned(job: Job, sources: [Source], track_plans: [Plan]) -> Bool {
  track_plans.size == sources.size
    and every i in 0..sources.size { sources[i].is_planned(job, track_plans[i]) }
}

// Each residue is the error in all the dithered samples of its track.
spec fn are_measured(residues: [Residue], sources: [Source], track_plans: [Plan]) -> Bool {
  residues.size == sources.size and track_plans.size == sources.size and every stored: List<u8> {
    every index, source in sources {
      plan = track_plans[index]
      if source.holds(stored) and plan.is_right_for(stored) {
        residues[index].measures(finish.errors_in(plan, stored, 0, source.track.frames))
      }
    }
  }
}

// Fills in the draft's files on all cores, and returns each track's error.
fn fill_all(job: Job, sources: [Source], track_plans: [Plan], draft: Draft) -> List<Residue> {
  proved require are_planned(job, sources, track_plans)

  // Nothing is filled in by another track's plan, or past a track's end.
  claim before Source.fill_in(filled, _, its_job, plan, span) {
    identical(its_job, job) and any index, source in sources {
      identical(filled, source) and plan == track_plans[index] and span.end <= source.track.frames
    }
  }

  // Every frame of every track is filled in, by that track's plan.
  claim if succeeds {
    every index, source in sources {
      every frame in 0..source.track.frames {
        any Source.fill_in(filled, _, its_job, plan, span) returned _ {
          identical(its_job, job)
            and identical(filled, source)
            and plan == track_plans[index]
            and span.start <= frame < span.end
        }
      }
    }
  }

  claim if succeeds { are_measured(result, sources, track_plans) }

  work = stripes.in_turns(stripes_of(job, sources))
  proof stripes.follow_each_other(work, sources.map(source => source.track.frames))
  left = cores.map(work, Stripe { index, span } => {
    sources[index].fill_in(draft, job, track_plans[index], span)
  })

  prove every stripe in work {
    any Source.fill_in(filled, _, its_job, plan, span) returned _ {
      identical(its_job, job)
        and identical(filled, sources[stripe.index])
        and plan == track_plans[stripe.index]
        and span == stripe.span
    }
  }

  prove every stored: List<u8> {
    every number, stripe in work {
      plan = track_plans[stripe.index]
      if sources[stripe.index].holds(stored) and plan.is_right_for(stored) {
        left[number].measures(finish.errors_in(plan, stored, stripe.span.start, stripe.span.end))
      }
    }
  }

  var residues = List.filled(sources.size, Residue {})
  prove every stored: List<u8> {
    every plan in track_plans { Residue {}.measures(finish.errors_in(plan, stored, 0, 0)) }
  } by {
    finish.nothing_is_done(plan, stored, 0)
  }

  for i, stripe in work {
    invariant residues.size == sources.size
    invariant every stored: List<u8> {
      every index, source in sources {
        if source.holds(stored) and track_plans[index].is_right_for(stored) {
          residues[index].measures(
            finish.errors_in(track_plans[index], stored, 0, stripes.frames_done(work[..i], index))
          )
        }
      }
    }

    spec (before, plan) = (residues[stripe.index], track_plans[stripe.index])
    residues[stripe.index] = residues[stripe.index].merged(left[i])
    prove every stored: List<u8> {
      if sources[stripe.index].holds(stored) and plan.is_right_for(stored) {
        residues[stripe.index].measures(finish.errors_in(plan, stored, 0, stripe.span.end))
      }
    } by {
      finish.residues_join(
        plan,
        stored,
        residues[stripe.index],
        before,
        left[i],
        0,
        stripe.span.start,
        stripe.span.end,
      )
    }

    prove every index in 0..sources.size {
      stripes.frames_done(work[..i + 1], index)
        == if index == stripe.index {
          stripe.span.end
        } else {
          stripes.frames_done(work[..i], index)
        }
    }
  }

  residues
}

spec fn were_filled(residues: [Residue], job: Job, sources: [Source], track_plans: [Plan]) -> Bool {
  any fill_all(its_job, its_sources, its_plans, _) returned left {
    identical(its_job, job)
      and identical(its_sources, sources)
      and its_plans == track_plans
      and left == residues
  }
}

// Fills in the draft while other tasks sync what has been written.
fn finish_all(job: Job, sources: [Source], track_plans: [Plan], draft: Draft) -> List<Residue> {
  proved require are_planned(job, sources, track_plans)
  claim if succeeds { were_filled(result, job, sources, track_plans) }

  (residues, _) = with Unsynced = drafts.Backlog() {
    tasks.all(
      () => {
        all = fill_all(job, sources, track_plans, draft)
        Unsynced.close()
        all
      },
      () => draft.sync_backlog(),
    )
  }

  residues
}
