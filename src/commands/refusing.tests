// Tables that can be read, but that merge refuses, since they'd mix up results or make some up.
import sim
import server/scenarios { CommandResult, read_file, run_command, write_file }
import ../bed
import ../helpers { plain_bed, plain_bim, plain_fam, random_grid }
import ../main { agreeing_rows, refusal, with_tool, write_table }
import ../packed
import ../plain_merge { Options }
import ./against_plain { check_merge }
import ./generated { FewLines, random_labs }

test "markers and animals without names aren't merged" with scenarios {
  with_tool(() => {
    write_table("a", "1 . 0 1 A G", "hill ram 0 0 1 -9", plain_bed(:by_marker, ["2"]))
    write_table("b", "1 m 0 1 A G", "hill {each("0", ".")} 0 0 1 -9", plain_bed(:by_marker, ["2"]))
    expect run_command("merge a.bed --out all")
      == refusal(1, "a.bim: marker 1 has no name to merge by")
    expect run_command("merge b.bed --out all")
      == refusal(1, "b.fam: animal 1 has no tag to merge by")
  })
}

test "animals or markers that are all called NA don't fill each other's gaps" with scenarios {
  with_tool(() => {
    name = each("NA", "-9", "0")
    write_table(
      "a",
      "1 m 0 1 A G",
      "hill {name} 0 0 1 -9\n".repeat(2),
      plain_bed(:by_marker, ["2-"]),
    )
    write_table(
      "b",
      "1 {name} 0 1 A G\n1 {name} 0 900 A G",
      "hill ram 0 0 1 -9",
      plain_bed(:by_animal, ["2-"]),
    )
    expect run_command("merge a.bed --out all")
      == refusal(1, "a.fam: animal 1 has no tag to merge by")
    expect run_command("merge b.bed --out all")
      == refusal(1, "b.bim: marker 1 has no name to merge by")
  })
}

test "--ignore-flock doesn't give one sheep's results to another in its table" with scenarios {
  with_tool(() => {
    fam = "hill 12 0 0 1 -9\ndale 12 0 0 1 -9\n"
    write_table("a", plain_bim(2), fam, plain_bed(:by_marker, ["-2", "11"]))
    expect run_command("merge a.bed --ignore-flock --out all")
      == refusal(1, "a.fam: --ignore-flock can't tell tag 12 in hill from tag 12 in dale")

    // This would fail if the refusal had left a folder.
    expect run_command("merge a.bed --out all").exit_code == 0
    expect read_file("all/table.fam") == fam
  })
}

test "a merge never has fewer animals than a table tells apart, or else it's refused" (
  sizes: [FewLines; 2],
  ignore_flock: Bool,
) with scenarios {
  with_tool(() => {
    var clashing = List<Text>(), most = 0
    for table, name in ["p", "q"] {
      lines = List<(Text, Text)>.filled_by(sizes[table], _ => {
        (sim.one_of(["hill", "dale", "Hill"]), sim.one_of(["12", "012", "13", "14"]))
      })

      fam = lines.map(((flock, tag)) => "{flock} {tag} 0 0 1 -9\n").join("")
      write_table(name, plain_bim(1), fam, plain_bed(:by_marker, ["1".repeat(lines.size)]))
      sheep = Set.of(lines).size
      most = max(most, sheep)
      if Set.of(lines.map(line => line.1)).size < sheep { clashing.push(name) }
    }

    run = run_command(
      "merge p.bed q.bed --out all{if ignore_flock { " --ignore-flock" } else { "" }}"
    )
    if ignore_flock and clashing.first() is some(name) {
      expect (run.exit_code, run.stdout) == (1, "")
      expect run.stderr.starts_with("flockmerge: {name}.fam: --ignore-flock ")
    } else {
      expect run.exit_code == 0
      expect (read_file("all/table.fam") else "").lines().size >= most
    }
  })
}

// Fern and Bram were tested, and Angus's line was added afterwards.
fn write_untested_ram(markers: Size) {
  write_table(
    "a",
    plain_bim(markers),
    "hill Fern 0 0 2 -9\nhill Bram 0 0 1 -9\nhill Angus 0 0 1 -9\n",
    plain_bed(:by_marker, agreeing_rows(markers)),
  )
}

test "an untested ram doesn't get results from a row's unused bits" with scenarios {
  with_tool(() => {
    write_untested_ram(100)
    expect run_command("show a.bed").exit_code == 0
    expect run_command("transpose a.bed --out turned") == CommandResult {}

    table = each("a", "turned/table")
    expect run_command("merge {table}.bed --out all") == refusal(
      1,
      "{table}.fam: its last animal, hill Angus, has two copies at every marker, so the .fam may have too many lines",
    )

    // With fewer markers, a real animal could have those results.
    write_untested_ram(99)
    expect run_command("merge a.bed --out all").stdout.starts_with("Animals: 3\nMarkers kept: 99\n")
  })
}

test "a table of 100 markers or more merges, but not with surplus lines anywhere in its .fam" (
  more_markers: FewLines,
  animals: FewLines,
  layout: bed.Layout,
  seed: u64,
) with scenarios {
  with_tool(() => {
    markers = 100 + more_markers
    results = random_grid(markers, animals, seed).bed(layout)
    write_table("a", plain_bim(markers), plain_fam(animals), results)
    expect run_command("merge a.bed --out whole").exit_code == 0

    var fam = plain_fam(animals).lines().map(line => "{line}")
    for surplus in 1..=3 {
      fam.insert(Sim.below(fam.size + 1), "hill untested{surplus} 0 0 1 -9")
      write_file("a.fam", fam.join("\n"))
      run = run_command("merge north.bed a.bed --out all")
      expect (run.exit_code, run.stdout) == (1, "")
      expect read_file("all/table.fam") is none
    }
  })
}

test "only the last animal is suspected, and only with two copies as its own table codes them"
    with scenarios {
  with_tool(() => {
    var labs = random_labs(100, 4, 1)
    (table, animal, last_result) = (each(0, 1), each(2, 3), each(packed.Genotype.all))
    is_refused = animal == 3 and last_result is :two
    for marker in 0..99 { labs[table].results.set(marker, animal, :two) }
    labs[table].results.set(99, animal, last_result)
    expect check_merge(labs, Options {}).lines.is_empty() == is_refused
  })
}
