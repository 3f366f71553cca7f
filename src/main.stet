import cli
import cores
import file_trees
import io
import system
import ./bed
import ./bed_file { BedFile }
import ./flock
import ./records { Name }
import ./relay
import ./quality { Percent }
import ./transposing
import ./reports
import ./storage { Failure }

// The only way that files are changed is by saving a whole folder, which mustn't replace anything.
claim never uses files except [
  files.read,
  file_trees.save_tree_with,
  file_trees.TreeWriter.add_file,
  io.File.sync,
]

claim before file_trees.save_tree_with(_, options, _) {
  options.durable and not options.replace_target and not options.allow_empty_target
}

// Transposes and merges genotype tables. A TABLE is a PLINK .bed file, with its .bim and .fam
// beside it.
type Command =
  | merge(tables: Tables, MergeOptions)  // merge tables into one, and check it
  // turn a table by animal into one by marker, or back
  | transpose(table: cli.File, TransposeOptions)
  | show(table: cli.File)  // print a table as text

type Tables = List<cli.File> where it.size > 0

data MergeOptions {
  out: cli.File,  // the folder to create
  by_animal: Bool,  // arrange the merged table by animal, and not by marker
  max_missing: Percent = 10,  // drop a marker if more of the animals tested have no result
  max_conflicts: Percent = 10,  // or if more of those with several results have a conflict
  max_parent_conflicts: Percent = 1,  // report a lamb that conflicts with a parent more often
  same_strand: Bool,  // all tables read the same DNA strand, so A/T against T/A is reversed
  flip_strands: Bool,  // keep markers that a table read from the other strand, as T/C against A/G
  ignore_flock: Bool,  // match animals and parents by their tags alone
  check_unplaced: Bool,  // check parents at every marker not known to be on X, Y or MT
  candidates: List<cli.File>,  // look for lambs' parents among the rams and ewes in this file
} where not (same_strand and flip_strands), "--same-strand and --flip-strands can't both be given"

data TransposeOptions {
  out: cli.File,  // the folder to create
}

Command is cli.Cli

MergeOptions is cli.Cli {
  out as "--out FOLDER",
  max_missing as "--max-missing PERCENT",
  max_conflicts as "--max-conflicts PERCENT",
  max_parent_conflicts as "--max-parent-conflicts PERCENT",
  candidates as "--candidates FILE"
}

TransposeOptions is cli.Cli { out as "--out FOLDER" }

fn MergeOptions.rules(self) -> flock.Rules {
  flock.Rules {
    strands: if @same_strand { :same } else if @flip_strands { :either } else { :unstated },
    ignore_flock: @ignore_flock,
    check_unplaced: @check_unplaced,
    markers: quality.MarkerLimits { max_missing: @max_missing, max_conflicts: @max_conflicts },
    max_parent_conflicts: @max_parent_conflicts,
  }
}

fn merge(plan: flock.Plan, mated: [Name]?, options: MergeOptions) {
  searches = mated.map(names => plan.prepare_searches(names))
  job = plan.job()
  if not options.by_animal {
    relay.run(
      job.strip_count(),
      () => save_merged(options.out, :by_marker, () => plan.outcome(searches)),
      () => job.make_pieces(),
    )
    return
  }

  // An animal's row needs every strip, so the merged table is held in memory and then transposed.
  bytes = relay.gather(job.strip_count(), bed.Layout.by_marker.header(), () => job.make_pieces())
  merged = plan.outcome(searches) catch relay.Stopped(_) { panic("the cores have all finished") }
  shape = bed.Shape {
    layout: :by_marker,
    rows: merged.kept.size,
    columns: plan.roster.animals.size,
  }

  transposing.relay_rows(
    BedFile.of(shape, bytes),
    write: () => save_merged(options.out, :by_animal, () => merged),
  )
}

// Saves the rows that are being relayed, and then what `outcome` says about them.
fn save_merged(
  out: cli.File,
  layout: bed.Layout,
  outcome: fn() -> flock.Flock fails relay.Stopped,
) {
  var summary = "", warnings = List<Text>()
  storage.save_folder(out, (edit folder) => {
    storage.add_relayed_bed(edit folder, layout)
    merged = outcome()
    folder.add_file("table.bim", add => reports.write_bim(merged, add))
    folder.add_file("table.fam", add => reports.write_fam(merged, add))
    for report in reports.to_save(merged) {
      folder.add_file("{report.name}.csv", add => reports.write(report, merged, add))
    }

    summary = reports.summary(merged)
    warnings = reports.warnings(merged)
  })

  print(add => add(summary))
  for warning in warnings {
    io.print_error("flockmerge: {system.unquoted_line(warning)}")
  }
}

fn transpose(table: cli.File, options: TransposeOptions) {
  (contents, names) = storage.open(table)
  results = storage.check(table, names.parse(), contents).results
  transposing.relay_rows(results, write: () => storage.save_folder(options.out, (edit folder) => {
    folder.add_file("table.bim", add => add(names.bim))
    folder.add_file("table.fam", add => add(names.fam))
    storage.add_relayed_bed(edit folder, results.shape.transposed().layout)
  }))
}

fn show(table: cli.File) {
  (contents, names) = storage.open(table)
  var loaded = storage.check(table, names.parse(), contents)
  loaded.results = loaded.results.in_memory()
  print(add => loaded.show(add))
}

fn print(fill: fn(fn([u8]) fails io.Error) fails io.Error) {
  io.with_stdout(fill) catch e {
    fail Failure { kind: :unwritable, message: "the output is incomplete: {e.text()}" }
  }
}

fn run(command: Command) {
  match command {
    :merge(tables, options) => {
      mated = storage.read_candidates(options.candidates)
      storage.with_inputs(tables, options.rules(), (take inputs) => {
        merge(flock.Plan(inputs), mated, options)
      })
    }
    :transpose(table, options) => transpose(table, options)
    :show(table) => show(table)
  } catch io.Error(e) {
    fail storage.unreadable(e)
  }
}

fn main() -> u8 {
  cores.use_huge_pages()
  command = cli.read<Command>("flockmerge", reject_repeats: true) catch e { return cli.report(e) }
  run(command) catch failure {
    return io.report(failure.kind.exit_code, "flockmerge: {system.unquoted_line(failure.message)}")
  }

  0
}
