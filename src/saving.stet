// Makes the new folder, and puts the finished tracks in it.
part of album

// The folder appears complete or not at all. Returns each track's error.
fn save_all(job: Job, sources: [Source], track_plans: [Plan]) -> List<Residue> {
  proved require are_planned(job, sources, track_plans)

  options = system.TreeOptions {
    max_total_bytes: Size.largest(),
    mode: 0o666,
    allow_control_chars: true,
  }

  var residues = List<Residue>()
  file_trees.save_tree_with(job.out, options, (edit folder) => {
    residues = add_tracks(edit folder, job, sources, track_plans)
  })

  residues
}

// Adds the finished tracks to the folder that's being saved, and returns each one's error.
//
// The folder's own writer takes one file at a time, in order, which would leave all but one core
// idle. So the usual way is to find its draft, and write to that directly. The draft can't be found
// if the folder's name is very long or someone's leftover is in the way, and only then are the
// tracks added in order. README.md says which proofs stop short of that.
fn add_tracks(
  edit folder: file_trees.TreeWriter,
  job: Job,
  sources: [Source],
  track_plans: [Plan],
) -> List<Residue> {
  proved require are_planned(job, sources, track_plans)
  claim if succeeds {
    drafts.find returned none or were_filled(result, job, sources, track_plans)
  }

  match drafts.find(job.out) {
    some(draft) => add_on_all_cores(edit folder, job, sources, track_plans, draft)
    none => add_in_order(edit folder, job, sources, track_plans)
  }
}

fn add_on_all_cores(
  edit folder: file_trees.TreeWriter,
  job: Job,
  sources: [Source],
  track_plans: [Plan],
  draft: Draft,
) -> List<Residue> {
  proved require are_planned(job, sources, track_plans)
  claim if succeeds { were_filled(result, job, sources, track_plans) }

  for source in sources {
    folder.add_file(source.input.name, fill: write => source.write_head(job.depth, write))
  }

  residues = finish_all(job, sources, track_plans, draft)
  for index, source in sources { source.fill_in_tail(draft, track_plans[index]) }
  residues
}

fn add_in_order(
  edit folder: file_trees.TreeWriter,
  job: Job,
  sources: [Source],
  track_plans: [Plan],
) -> List<Residue> {
  var residues = List<Residue>()
  for index, source in sources {
    folder.add_file(source.input.name, fill: write => {
      source.write_head(job.depth, write)
      residues.push(
        source.finish(job, track_plans[index], source.track.whole(), (_, bytes) => write(bytes))
      )
      source.write_tail(job.depth, write)
    })
  }

  residues
}
