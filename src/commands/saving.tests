// An output replaces nothing, is whole or absent, and can be read again.
import random
import server/scenarios {
  CommandResult, check_all_or_nothing, check_concurrent, read_file, read_file_bytes, remove_file,
  run_command, write_file,
}
import ../helpers { plain_bed, plain_bim }
import ../main {
  north_bim, north_fam, nothing_else, refusal, report, with_tool, write_south, write_table,
}
import ../plain_merge { Options }
import ./against_plain { check_merge }
import ./generated { FewLines, Limit, pick, random_labs }

test "an output never replaces anything" with scenarios {
  with_tool(() => {
    write_file("kept/table.bed", "precious")
    out = each("kept", "north.bim")
    expect run_command("{each("transpose", "merge", "merge --by-animal")} north.bed --out {out}")
      == refusal(3, "can't create {out}: it already exists")
    expect read_file("kept/table.bed") == "precious"
    expect read_file("north.bim") == north_bim
  })
}

test "a merge leaves a transposed table alone, if it's given the same output" with scenarios {
  with_tool(() => {
    fam = "hill Angus 0 0 1 -9\nhill Daisy 0 0 2 -9\nhill Fern Angus Daisy 2 -9\n"
    write_table("a", plain_bim(5), fam, plain_bed(:by_marker, ["0-0", "11-", "201", "-21", "212"]))
    expect run_command("transpose a.bed --out once") == CommandResult {}
    expect run_command("merge a.bed --out once")
      == refusal(3, "can't create once: it already exists")
    expect run_command("show once/table.bed").stdout.lines() == [
      "animal\tm1:A\tm2:A\tm3:A\tm4:A\tm5:A",
      "hill:Angus\t0\t1\t2\t-\t2",
      "hill:Daisy\t-\t1\t0\t2\t1",
      "hill:Fern\t0\t-\t1\t1\t2",
    ]
  })
}

test "an output doesn't even replace an empty folder" with scenarios {
  with_tool(() => {
    write_file("empty/file", "")
    remove_file("empty/file")
    expect run_command("{each("transpose", "merge")} north.bed --out empty")
      == refusal(3, "can't create empty: it already exists")
  })
}

test "whatever fails, a transposed table is whole or absent" with scenarios {
  with_tool(() => check_all_or_nothing("transpose north.bed --out new", reads: [
    "show new/table.bed",
  ]))
}

test "whatever fails, a merge's folder is whole or absent" with scenarios {
  with_tool(() => {
    write_south()
    check_all_or_nothing("merge north.bed south.bed --out all{each("", " --by-animal")}", reads: [
      "show all/table.bed",
    ])
  })
}

test "whatever fails, a search's folder is whole or absent" with scenarios {
  with_tool(() => {
    write_file("mated.txt", "hill ram\n")
    check_all_or_nothing("merge north.bed --candidates mated.txt --out all", reads: [
      "show all/table.bed",
    ])
  })
}

test "two runs with the same output act as if one ran after the other" with scenarios {
  with_tool(() => {
    write_table("south", north_bim, north_fam, plain_bed(:by_marker, ["00", "11", "22"]))
    check_concurrent("transpose north.bed --out new", "transpose south.bed --out new", reads: [
      "show new/table.bed",
    ])
  })
}

test "transposing twice restores every file" with scenarios {
  with_tool(() => {
    expect run_command("transpose north.bed --out once") == CommandResult {}
    expect read_file_bytes("once/table.bed") == plain_bed(:by_marker, ["21", "01", "-2"])

    expect run_command("transpose once/table.bed --out twice") == CommandResult {}
    extension = each("bed", "bim", "fam")
    expect read_file_bytes("twice/table.{extension}") == read_file_bytes("north.{extension}")
  })
}

test "one table's word for the sex and another's for the phenotype don't make a heading"
    with scenarios {
  with_tool(() => {
    bim = plain_bim(2)
    write_table("a", bim, "hill Angus 0 0 ram -9\nhill Daisy 0 0 ewe -9", plain_bed(:by_marker, [
      "21", "01",
    ]))
    write_table("b", bim, "hill Angus 0 0 0 polled", plain_bed(:by_marker, ["2", "0"]))
    expect run_command("merge a.bed b.bed --out all").stdout
      == "Animals: 2\nMarkers kept: 2\nMarkers dropped: 0\nMarkers reversed: 0\n{nothing_else}"
    expect run_command("show all/table.bed")
      == CommandResult { stdout: "marker\thill:Angus\thill:Daisy\nm1:A\t2\t1\nm2:A\t0\t1\n" }
    expect read_file("all/table.fam") == "hill Angus 0 0 0 polled\nhill Daisy 0 0 ewe -9\n"
    expect report("all/disputed.csv") == []
  })
}

test "a merged table keeps a first field that's just a byte order mark" with scenarios {
  with_tool(() => {
    write_table("a", "\n\u{feff} m 0 1 A G", "\n\u{feff} Angus 0 0 1 -9", plain_bed(:by_marker, [
      "2",
    ]))
    expect run_command("merge a.bed --out all").exit_code == 0
    expect run_command("show all/table.bed") == run_command("show a.bed")
  })
}

test "show and transpose accept whatever a merge saves" (
  markers: FewLines,
  animals: FewLines,
  limit: Limit,
  is_by_animal: Bool,
  seed: u64,
) with scenarios {
  var rng = random.new(seed), labs = random_labs(markers, animals, seed)
  for edit lab in labs {
    for edit animal in lab.animals {
      // A table can have a word for the sex or for the phenotype, but not for both.
      field = 2 + rng.below(2)
      animal.fields[field] = pick(edit rng, "ram ram ram ram é M 1.5")
      animal.fields[5 - field] = pick(edit rng, "NA NA . . -9 -9 F 12")
    }
  }

  with_tool(() => {
    _ = check_merge(labs, Options { max_missing: limit, by_animal: is_by_animal })
    shown = run_command("show all/table.bed")
    expect (shown.exit_code, shown.stderr) == (0, "")
    expect run_command("transpose all/table.bed --out turned") == CommandResult {}
  })
}
