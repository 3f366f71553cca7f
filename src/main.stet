import cli
import io
import system
import ./storage { Failure }

// Transposes and merges genotype tables. A TABLE is a PLINK .bed file, with its .bim and .fam
// beside it.
type Command =
  | show(table: cli.File)  // print a table as text

Command is cli.Cli

fn show(table: cli.File) {
  loaded = storage.load(table)
  io.with_stdout(add => loaded.show(add)) catch e {
    fail Failure { kind: :unwritable, message: "the output is incomplete: {e.text()}" }
  }
}

fn run(command: Command) {
  match command {
    :show(table) => show(table)
  }
}

fn main() -> u8 {
  command = cli.read<Command>("flockmerge") catch e { return cli.report(e) }
  run(command) catch failure {
    return io.report(failure.kind.exit_code, "flockmerge: {system.unquoted_line(failure.message)}")
  }

  0
}
