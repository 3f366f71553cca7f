// Reading tables from the disk, and saving a folder of output.
import cli
import error
import file_trees { TreeWriter }
import io
import parallel
import system
import ./bed
import ./bed_file { Contents }
import ./dataset { Dataset, Invalid, Names, Parsed }
import ./early_sync
import ./flock { Inputs, Rules }
import ./records { Name }
import ./relay

pub data Failure { kind: Kind, message: Text }

pub table Kind  | exit_code: u8 {
  invalid_input | 1
  unreadable    | 2
  unwritable    | 3
}

fn beside(table: cli.File) -> (Path, Path) {
  if not table.text().ends_with(".bed") {
    fail Failure { kind: :unreadable, message: "{table.text()}: expected a table's .bed file" }
  }

  bim = table.setting().with_extension("bim") else panic("the path ends in a name")
  fam = table.setting().with_extension("fam") else panic("the path ends in a name")
  ("{bim}", "{fam}")
}

// Reads a table's .bim and .fam, and leaves its results on the disk.
pub fn open(table: cli.File) -> (Contents, Names) {
  (bim, fam) = beside(table)
  (Contents.of(table.path()), Names { bim: io.read(bim), fam: io.read(fam) }) catch e {
    fail unreadable(e)
  }
}

pub fn check(table: cli.File, take parsed: Parsed, take contents: Contents) -> Dataset {
  Dataset.checked(parsed, contents) catch Invalid(invalid) { fail invalid_table(table, invalid) }
}

// Passes `use` the tables, or else fails for the first that can't be read or merged. They borrow
// the text of their .bim and .fam files, so they can't be returned.
pub fn with_inputs<E>(tables: [cli.File], rules: Rules, use: fn(take Inputs) fails E | io.Error) {
  // The tables are all opened before any is checked, so that they can be parsed at the same time.
  var opened = open_until_failure(tables), inputs = Inputs(rules)
  for index, parsed in take parallel.map(opened.names, each => each.parse()) {
    table = tables[index]
    checked = check(table, parsed, opened.beds.pop_front() else panic("each table has its results"))
    inputs.add(table_name(table), checked) catch Invalid(invalid) {
      fail invalid_table(table, invalid)
    }
  }

  // This has waited until now because a table before the one that didn't open may be invalid.
  if opened.failure is some(failure) { fail failure }
  use(inputs)
}

// The tables before the first that couldn't be opened, and why it couldn't.
data Opened { beds: Deque<Contents> = Deque(), names: List<Names> = [], failure: Failure? = none }

fn open_until_failure(tables: [cli.File]) -> Opened {
  var opened = Opened {}
  for table in tables {
    (contents, names) = open(table) catch failure { return Opened { ..opened, failure } }
    opened.beds.push_back(contents)
    opened.names.push(names)
  }

  opened
}

// Returns the names in all the files, in order, or none if there are no files.
pub fn read_candidates(files: [cli.File]) -> List<Name>? {
  if files.is_empty() { return none }
  files.flat_map(read_names)
}

fn read_names(file: cli.File) -> List<Name> {
  bytes = io.read(file.path()) catch e { fail unreadable(e) }
  records.parse_names(bytes) catch bad {
    fail Failure {
      kind: :invalid_input,
      message: "{file.text()}: line {bad.number}: {bad.problem.message}",
    }
  }
}

// A .bed may be read at any point in a command, so its errors are left for `main.run` to pass here.
pub fn unreadable(error: io.Error) -> Failure {
  Failure { kind: :unreadable, message: "{error.unquoted()}" }
}

fn invalid_table(table: cli.File, invalid: Invalid) -> Failure {
  Failure {
    kind: :invalid_input,
    message: "{table_name(table)}.{invalid.extension}: {invalid.message}",
  }
}

fn table_name(table: cli.File) -> Str { table.text().trim_suffix(".bed") }

// Makes a new folder, which appears whole or not at all. It never replaces anything.
pub fn save_folder<E>(folder: cli.File, fill: fn(edit TreeWriter) fails E | error.Error) {
  options = system.TreeOptions { max_total_bytes: Size.largest(), mode: 0o666 }
  file_trees.save_tree_with(folder.path(), options, (edit tree) => {
    early_sync.during(folder.setting(), () => fill(edit tree))
  }) catch error.Error(e) {
    fail Failure { kind: :unwritable, message: "can't create {folder.text()}: {e.text()}" }
  }
}

pub fn add_relayed_bed(edit folder: TreeWriter, layout: bed.Layout) {
  folder.add_file("table.bed", add => {
    add(layout.header())
    relay.write_pieces(add)
  })
}
