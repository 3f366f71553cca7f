import cli
import io
import system
import ./storage { Failure }

// Transposes and merges genotype tables. A TABLE is a PLINK .bed file, with its .bim and .fam
// beside it.
type Command =
  // turn a table by animal into one by marker, or back
  | transpose(table: cli.File, TransposeOptions)
  | show(table: cli.File)  // print a table as text

data TransposeOptions {
  out: cli.File,  // the folder to create
}

Command is cli.Cli
TransposeOptions is cli.Cli { out as "--out FOLDER" }

fn transpose(table: cli.File, options: TransposeOptions) {
  files = storage.read_files(table)
  results = storage.parse(table, files).results.transposed()
  storage.save_folder(options.out, (edit folder) => {
    storage.add_table(edit folder, results, files.bim, files.fam)
  })
}

fn show(table: cli.File) {
  loaded = storage.load(table)
  io.with_stdout(add => loaded.show(add)) catch e {
    fail Failure { kind: :unwritable, message: "the output is incomplete: {e.text()}" }
  }
}

fn run(command: Command) {
  match command {
    :transpose(table, options) => transpose(table, options)
    :show(table) => show(table)
  }
}

fn main() -> u8 {
  command = cli.read<Command>("flockmerge") catch e { return cli.report(e) }
  run(command) catch failure {
    return io.report(failure.kind.exit_code, "flockmerge: {system.unquoted_line(failure.message)}")
  }

  0
}
