// The output folder while it's being saved, opened so that all cores can write to it.
//
// file_trees makes, locks, syncs and renames the folder, but its writer takes one file at a time,
// in order. So the tracks are added through it with no samples, and are then filled in from here.
import io
import system { Disk, OpenFile, OpenMode }
import tasks
import unix { FileInfo }
import ./silence

pub type Draft { folder: OpenFile }

// A finished track couldn't be written.
pub data Unsaved { cause: io.Error }

fn open_below(folder: OpenFile, name: [u8], mode: OpenMode) -> OpenFile {
  match take Disk.open(folder.entry(name), mode, :private) {
    :ok(file) => file
    :failed(reason) => fail reason
  }
}

// Call this inside the save of `out`, before anything has been added. The draft is then the only
// folder in .partial-tree-of-NAME, and is empty. It's somewhere else if NAME is very long, or if
// there's a leftover that file_trees won't remove, and then this returns none.
pub fn find(out: Path) -> Draft? {
  name = try out.name()
  :ok(parent) = take FileInfo.open_parent(out, :manage) else return none
  stage = open_below(parent, concat([".partial-tree-of-", name.bytes]), :manage) catch _ {
    return none
  }

  :ok(entries) = FileInfo.read_folder(stage) else return none
  [only] = entries.filter(entry => entry.kind is not :file) else return none
  folder = open_below(stage, only.name, :manage) catch _ { return none }
  :ok([]) = FileInfo.read_folder(folder) else return none
  Draft { folder }
}

// This never creates a file, so it can only open one that the save has added since `find`.
fn Draft.open(self, name: Str) -> io.File {
  handle = open_below(@folder, system.raw_name_bytes(name), :write) catch reason {
    fail Unsaved { cause: io.Error { path: name, reason } }
  }

  io.File.of(handle, name)
}

// This many zeros are left as a hole in the file, as file_trees would leave them.
const min_hole_bytes = 64 << 10

// Writes one stretch of a draft's file. No byte may be written twice.
pub type Writer {
  pub readonly file: io.File,
  pub readonly end: Size,  // Where the next bytes go.
  ends_in_hole: Bool = false,
}

pub fn Draft.write_from(self, name: Str, start: Size) -> Writer {
  claim if succeeds { result.file.name == name and result.end == start }

  Writer { file: @open(name), end: start }
}

pub fn Writer.add(edit self, start: Size, bytes: [u8]) {
  // Nothing is skipped, or written twice.
  require start == @end, bytes.size > 0

  // The bytes go to their own place, unless they're all zeros.
  claim before io.File.write_at(file, at, data) {
    file.name == (old @file).name and at == start and data == bytes
  }

  claim if succeeds {
    if @ends_in_hole {
      every byte in bytes { byte == 0 }
    } else {
      io.File.write_at returned _
    }
  }

  claim if succeeds {
    @end == old @end + bytes.size and @file.name == (old @file).name
  }

  @ends_in_hole = bytes.size >= min_hole_bytes and silence.are_zero_bytes(bytes)
  if not @ends_in_hole {
    @file.write_at(start, bytes) catch cause { fail Unsaved { cause } }
  }

  @end += bytes.size
}

pub fn Writer.close(take self) {
  // A hole alone wouldn't make the file any longer, so its last zero is written.
  claim before io.File.write_at(_, at, data) { @ends_in_hole and at == @end - 1 and data == [0] }
  claim if succeeds and @ends_in_hole { io.File.write_at returned _ }

  if @ends_in_hole {
    @file.write_at(@end - 1, [0]) catch cause { fail Unsaved { cause } }
  }

  file = take @file
  file.close() catch cause { fail Unsaved { cause } }
}

// The names of the files that have been written to since their last sync began, oldest first.
pub locked port Unsynced = Backlog

pub port type Backlog { changed: tasks.Notify, names: List<Text> = [], is_closed: Bool = false }

pub fn Backlog.new() -> Backlog { Backlog { changed: tasks.Notify.new() } }

pub fn Backlog.add(edit self, name: Str) {
  @names.push_unique(name)
  @changed.wake_all()
}

// Says that there will be no more names.
pub fn Backlog.close(edit self) {
  @is_closed = true
  @changed.wake_all()
}

type Chore = sync(Text) | stop

internal fn Backlog.changes(self) -> tasks.Notify { @changed }

internal fn Backlog.next(edit self) -> Chore? {
  if not @names.is_empty() { return :sync(@names.remove(0)) }
  if @is_closed { :stop } else { none }
}

// With only one, the disk would stand idle between a sync's end and the next one's start.
const syncs_at_once = 4

// Syncs the files in `Unsynced` until it's closed, so that the disk works while the cores do. The
// save still syncs every file at its end, but a failure here has to stop it, since the system
// reports each lost write only once.
pub fn Draft.sync_backlog(self) {
  tasks.each_index(syncs_at_once, _ => {
    while Unsynced.changes().wait_for_item(() => Unsynced.next()) is :ok(:sync(name)) {
      file = @open(name)

      // A file can't be closed while its sync is still running.
      tasks.uncanceled(forever, () => file.sync()) catch cause { fail Unsaved { cause } }
    }
  })
}
