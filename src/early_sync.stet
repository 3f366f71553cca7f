// Sending a folder's files to the disk while they're still being written.
//
// file_trees only syncs a folder once it's complete, which takes about as long again as writing it.
// This leaves that sync little to do. It doesn't replace it, so if the unfinished files can't be
// found, the save is only slower.
import error
import io
import system
import tasks

const pause = 4ms

// Calls `fill`, which writes the unfinished form of `folder`.
pub fn during<E>(folder: system.Setting, fill: fn() fails E | error.Error) {
  var failure: io.Error? = none
  tasks.cancel_when_with(edit failure, fill, (edit first_failure) => {
    while tasks.sleep(pause) is :woke {
      if first_failure is none {
        first_failure = tasks.uncanceled(forever, () => sync_files(folder))
      }
    }
  })

  // The system only tells one sync that a write was lost, so the last one may not hear of it.
  if failure is some(lost) { fail lost.error() }
}

fn sync_files(folder: system.Setting) -> io.Error? {
  for file in unfinished_files(folder) catch _ { [] } {
    file.sync() catch e { return e }
  }

  none
}

fn unfinished_files(folder: system.Setting) -> List<io.File> {
  path: Path = "{folder}"
  name = path.name() else return []
  parent = folder.parent_folder()
  staging: Path = "{parent}/.partial-tree-of-{system.decode_file_name(name.bytes)}"
  var files = List<io.File>()
  for entry in io.walk(staging, _ => true) {
    if entry.stat.kind is :file and entry.stat.size > 0 { files.push(io.open(entry.path)) }
  }

  files
}
