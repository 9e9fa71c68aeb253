// Surveys the album's files, a stripe at a time on each core.
part of album

fn Source.survey(self, job: Job, span: Span) -> Survey {
  claim if succeeds { was_checked_last() }
  claim every stored: List<u8> {
    if succeeds and @holds(stored) and span.end <= @track.frames {
      result.describes(@track, model.cut(@track, stored, span.start, span.end), span.start)
    }
  }

  file = io.open(@input.path)
  var read_buffer = @block_buffer(job, span)
  var found = Survey {}, start = span.start

  while start < span.end {
    invariant every stored: List<u8> {
      if @holds(stored) and span.end <= @track.frames {
        found.describes(@track, model.cut(@track, stored, span.start, start), span.start)
      }
    }

    end = start + min(job.block_frames, span.end - start)
    edit block = read_buffer[..(end - start) * @track.format.frame_bytes()]
    read_into(edit block, file, @offset_of(start))
    next = Survey.of_block(@track, block, start)
    spec before = found
    found.append(next)
    prove every stored: List<u8> {
      if @holds(stored) and span.end <= @track.frames {
        found.describes(@track, model.cut(@track, stored, span.start, end), span.start)
      }
    } by {
      prove appears_at(stored, block, start * @track.format.frame_bytes())
      survey.joined_describes_both(found, before, next, @track, stored, span.start, start, end)
    }

    start = end
  }

  @check_unchanged(file)
  found
}

fn survey_all(job: Job, sources: [Source]) -> List<Survey> {
  claim if succeeds { result.size == sources.size }
  claim every stored: List<u8> {
    if succeeds {
      every index, source in sources {
        if source.holds(stored) { result[index].describes(source.track, stored, 0) }
      }
    }
  }

  work = stripes_of(job, sources)
  proof stripes.follow_each_other(work, sources.map(source => source.track.frames))
  found = cores.map(work, stripe => sources[stripe.index].survey(job, stripe.span))
  prove every stored: List<u8> {
    every stripe_number, stripe in work {
      source = sources[stripe.index]
      if source.holds(stored) {
        found[stripe_number].describes(
          source.track,
          model.cut(source.track, stored, stripe.span.start, stripe.span.end),
          stripe.span.start,
        )
      }
    }
  }

  var surveys = List.filled(sources.size, Survey {})
  prove every stored: List<u8> {
    every index, source in sources {
      surveys[index].describes(source.track, model.cut(source.track, stored, 0, 0), 0)
    }
  } by {
    survey.nothing_is_described(source.track, stored, 0)
  }

  for i, stripe in work {
    invariant surveys.size == sources.size
    invariant every stored: List<u8> {
      every index, source in sources {
        if source.holds(stored) {
          surveys[index].describes(
            source.track,
            model.cut(source.track, stored, 0, stripes.frames_done(work[..i], index)),
            0,
          )
        }
      }
    }

    spec before = surveys[stripe.index]
    spec track = sources[stripe.index].track
    surveys[stripe.index].append(found[i])
    prove every stored: List<u8> {
      if sources[stripe.index].holds(stored) {
        surveys[stripe.index].describes(track, model.cut(track, stored, 0, stripe.span.end), 0)
      }
    } by {
      survey.joined_describes_both(
        surveys[stripe.index],
        before,
        found[i],
        track,
        stored,
        0,
        stripe.span.start,
        stripe.span.end,
      )
    }

    prove every index in 0..sources.size {
      stripes.frames_done(work[..i + 1], index)
        == if index == stripe.index {
          stripe.span.end
        } else {
          stripes.frames_done(work[..i], index)
        }
    }
  }

  prove every stored: List<u8> {
    every source in sources {
      if source.track.has_size_of(stored) {
        model.cut(source.track, stored, 0, source.track.frames) == stored
      }
    }
  }

  surveys
}
