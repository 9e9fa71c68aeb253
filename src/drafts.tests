import file_trees
import system { FakeDisk }
import unix { FakeProcess }

with Fs, Disk, FileInfo, FileControl = FakeDisk.new(), Process = FakeProcess.new()

const options = system.TreeOptions { max_total_bytes: Size.largest() }

fn Draft.write(self, name: Str, start: Size, pieces: [List<u8>]) {
  var writer = @write_from(name, start)
  for piece in pieces { writer.add(writer.end, piece) }
  writer.close()
}

test "what's written to the draft, in any order, is saved with the folder" {
  file_trees.save_tree_with("out", options, (edit tree) => {
    draft = find("out") else panic("the draft has moved, which makes every save slow")
    tree.add_file("a", fill: _ => {})
    draft.write("a", 3, [copy "def".bytes])
    draft.write("a", 0, [copy "a".bytes, copy "bc".bytes])
    expect draft.write("b", 0, []) fails Unsaved { .. }
  })

  expect Fs.files.entry_list().map(file => (file.key, file.value)) == [("out/a", "abcdef".bytes)]
}

test "long silences take no room, and still count toward the file's length" {
  zeros = List.filled(min_hole_bytes, u8(0))
  pieces: List<List<u8>> = each([zeros, [1]], [[1], zeros], [zeros, zeros], [zeros + [1], zeros])
  file_trees.save_tree_with("out", options, (edit tree) => {
    draft = find("out") else panic("the draft has moved")
    tree.add_file("a", fill: _ => {})
    draft.write("a", 0, pieces)
  })

  expect Fs.files.get("out/a") == pieces[0] + pieces[1]
  expect Disk.write_at.calls.all(call => call.args.data != zeros)
}

test "a folder that someone left is never taken for the draft" {
  Fs.files[each(".partial-tree-of-out/old/a", ".partial-tree-of-out/a")] = "mine"
  file_trees.save_tree_with("out", options, (edit tree) => {
    expect find("out") is none
    tree.add_file("a", fill: _ => {})
  })
}
