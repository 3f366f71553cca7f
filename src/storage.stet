// Reading tables from the disk.
import cli
import io
import ./dataset { Dataset, Files }

pub data Failure { kind: Kind, message: Text }

pub table Kind  | exit_code: u8 {
  invalid_table | 1
  unreadable    | 2
  unwritable    | 3
}

// Reads a .bed file, and the .bim and .fam beside it.
pub fn read_files(bed: cli.File) -> Files {
  if not bed.text().ends_with(".bed") {
    fail Failure { kind: :unreadable, message: "{bed.text()}: expected a table's .bed file" }
  }

  bim = bed.setting().with_extension("bim") else panic("the path ends in a name")
  fam = bed.setting().with_extension("fam") else panic("the path ends in a name")
  (Files { bed: io.read(bed.path()), bim: io.read("{bim}"), fam: io.read("{fam}") }) catch e {
    fail Failure { kind: :unreadable, message: "{e.unquoted()}" }
  }
}

pub fn parse(bed: cli.File, files: Files) -> Dataset {
  dataset.parse(files) catch e {
    fail Failure { kind: :invalid_table, message: "{table_name(bed)}.{e.extension}: {e.message}" }
  }
}

pub fn load(bed: cli.File) -> Dataset { parse(bed, read_files(bed)) }

pub fn table_name(bed: cli.File) -> Str { bed.text().trim_suffix(".bed") }
