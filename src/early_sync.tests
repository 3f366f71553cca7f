import file_trees
import system { FakeDisk }
import unix

with Fs, Disk, FileInfo, FileControl = FakeDisk.new(), Process = unix.FakeProcess.new()

// Saves a folder slowly enough for its file to be synced early.
fn save_slowly(folder: system.Setting, midway: fn()) {
  options = system.TreeOptions { max_total_bytes: 100 }
  file_trees.save_tree_with("{folder}", options, (edit tree) => during(folder, () => {
    tree.add_file("table", add => add("results"))
    midway()
    _ = tasks.sleep(10 * pause)
    tree.add_file("list", add => add("conflicts"))
  }))
}

test "the unfinished files are found wherever the folder goes" {
  io.make_folders("flocks")
  folder: system.Setting = each("out", "./out/", "flocks/out", "/here/flocks/../out")
  save_slowly(folder, () => {
    expect unfinished_files(folder).map(file => file.read_all()) == ["results".bytes]
  })

  expect io.read_text("{folder}/table") == "results"
}

test "a write that only an early sync finds to be lost fails the save" {
  expect save_slowly("out", () => { Disk.failing_syncs = 1 }) fails error.Error { .. }
  expect not io.exists("out")
}
