// Reading tables from the disk, and saving a folder of output.
import cli
import error
import file_trees { TreeWriter }
import io
import system
import ./bed
import ./bed_file
import ./dataset { Dataset }
import ./early_sync
import ./flock { Inputs }
import ./relay

pub data Failure { kind: Kind, message: Text }

pub table Kind  | exit_code: u8 {
  invalid_table | 1
  unreadable    | 2
  unwritable    | 3
}

fn beside(table: cli.File) -> (Path, Path) {
  if not table.text().ends_with(".bed") {
    fail Failure { kind: :unreadable, message: "{table.text()}: expected a table's .bed file" }
  }

  bim = table.setting().with_extension("bim") else panic("the path ends in a name")
  fam = table.setting().with_extension("fam") else panic("the path ends in a name")
  ("{bim}", "{fam}")
}

// A table whose results are still on the disk.
pub data Opened { table: Dataset, bim: List<u8>, fam: List<u8> }

pub fn open(table: cli.File) -> Opened {
  (bim_path, fam_path) = beside(table)
  {
    contents = bed_file.Contents.of(table.path())
    (bim, fam) = (io.read(bim_path), io.read(fam_path))
    Opened { table: dataset.parse(contents, bim, fam), bim, fam }
  } catch e {
    fail match e {
      io.Error(error) => unreadable(error)
      dataset.Invalid(invalid) => invalid_table(table, invalid)
    }
  }
}

pub fn unreadable(error: io.Error) -> Failure {
  Failure { kind: :unreadable, message: "{error.unquoted()}" }
}

pub fn open_all(tables: [cli.File]) -> Inputs {
  var inputs = Inputs()
  for table in tables {
    opened = open(table)
    inputs.add(table_name(table), take opened.table) catch e { fail invalid_table(table, e) }
  }

  inputs
}

fn invalid_table(table: cli.File, invalid: dataset.Invalid) -> Failure {
  Failure {
    kind: :invalid_table,
    message: "{table_name(table)}.{invalid.extension}: {invalid.message}",
  }
}

fn table_name(table: cli.File) -> Str { table.text().trim_suffix(".bed") }

// Makes a new folder, which appears whole or not at all. It never replaces anything.
pub fn save_folder<E>(folder: cli.File, fill: fn(edit TreeWriter) fails E | error.Error) {
  options = system.TreeOptions { max_total_bytes: Size.largest(), mode: 0o666 }
  file_trees.save_tree_with(folder.path(), options, (edit tree) => {
    early_sync.during(folder.setting(), () => fill(edit tree))
  }) catch error.Error(e) {
    fail Failure { kind: :unwritable, message: "can't create {folder.text()}: {e.text()}" }
  }
}

pub fn add_relayed_bed(edit folder: TreeWriter, layout: bed.Layout) {
  folder.add_file("table.bed", add => {
    add(layout.header())
    relay.write_pieces(add)
  })
}
