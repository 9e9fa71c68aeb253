// Writes what goes before and after a WAV's finished samples. A raw track has neither.
part of album

fn Source.write_head<E>(self, depth: Depth, write: fn([u8]) fails E) {
  parts = @wav else return
  file = io.open(@input.path)
  parts.write_head(file, depth, write)
  @check_unchanged(file)
}

fn Source.write_tail<E>(self, depth: Depth, write: fn([u8]) fails E) {
  parts = @wav else return
  file = io.open(@input.path)
  parts.write_tail(file, depth, write)
  @check_unchanged(file)
}

fn Source.fill_in_tail(self, draft: Draft, plan: Plan) {
  // It never writes over a sample.
  claim before Writer.add(writer, at, _) {
    writer.file.name == @input.name and at >= @finished_offset_of(plan, @track.frames)
  }

  if @wav is none { return }
  var writer = draft.write_from(@input.name, @finished_offset_of(plan, @track.frames))
  @write_tail(plan.depth, bytes => writer.add(writer.end, bytes))
  writer.close()
}
