// Comparing the real command with the plain version of a merge.
import csv
import random
import server/scenarios { CommandResult, read_file, read_file_bytes, run_command, write_file }
import ../bed
import ../main { refusal, report, unplaced_advice, write_table }
import ../plain_merge { Lab, Options }

// Compares everything that a merge saves or prints with the plain version's, and returns that.
pub fn check_merge(labs: [Lab], options: Options, seed: u64 = 0) -> plain_merge.Output {
  var command = "merge --out all --max-missing {options.max_missing}"
  command.add(" --max-conflicts {options.max_conflicts}")
  command.add(" --max-parent-conflicts {options.max_parent_conflicts}")
  if options.same_strand { command.add(" --same-strand") }
  if options.flip_strands { command.add(" --flip-strands") }
  if options.ignore_flock { command.add(" --ignore-flock") }
  if options.check_unplaced { command.add(" --check-unplaced") }
  if options.by_animal { command.add(" --by-animal") }
  if options.candidates is some(names) { command.add(write_candidates(names, seed)) }

  for index, lab in labs {
    bim = lab.markers.map(each => {
      "{each.chromosome} {each.name} 0 {each.position} {each.counted} {each.other}\n"
    })

    fam = lab.animals.map(each => "{each.flock} {each.tag} {each.fields.join(" ")}\n")
    write_table(lab.name, bim.join(""), fam.join(""), lab.results.bed(bed.Layout.all[index % 2]))
    command.add(" {lab.name}.bed")
  }

  run = run_command(command)
  if labs.filter_map(lab => plain_merge.refusal(lab, options)).first() is some(message) {
    expect run == refusal(1, message)
    expect read_file("all/table.fam") is none
    return plain_merge.Output {}
  }

  expected = plain_merge.merged(labs, options)
  for file, lines in expected.lines {
    if file.ends_with(".csv") {
      expect report("all/{file}") == lines.map(quoted_if_needed)
    } else {
      expect read_file("all/{file}") == lines.map(line => "{line}\n").join("")
    }
  }

  expect read_file_bytes("all/table.bed") == expected.bed
  stderr = expected.untried + if expected.suggests_unplaced { unplaced_advice } else { "" }
  expect run == CommandResult { stdout: expected.summary, stderr }
  expected
}

// Divides the names among one or more files, and returns the options that name those.
fn write_candidates(names: [(Text, Text)], seed: u64) -> Text {
  var rng = random.new(seed), files: List<List<Text>> = [[]], options = ""
  for (flock, tag) in names {
    while rng.below(4) == 0 { files.push([]) }
    files[files.size - 1].push("{flock} {tag}")
  }

  for i, lines in files {
    (start, end) = (["", "\u{feff}"][rng.below(2)], ["", "\n"][rng.below(2)])
    write_file("mated{i}.txt", "{start}{lines.join("\n")}{end}")
    options.add(" --candidates mated{i}.txt")
  }

  options
}

fn quoted_if_needed(row: Text) -> Text {
  var writer = csv.Writer.for_people(',', line_ending: :lf)
  writer.write_row(row.split(',').map(cell => "{cell}"))
  writer.take_text().trim_end()
}
