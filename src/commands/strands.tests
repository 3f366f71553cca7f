// Lines that may be from the other DNA strand, with --same-strand, --flip-strands or neither.
import random
import server/scenarios { CommandResult, read_file_bytes, run_command, write_file }
import ../helpers { plain_bed, plain_bim, plain_fam, random_grid }
import ../main { nothing_else, report, with_tool, write_family, write_table }
import ../plain_merge { Lab, Options }
import ./against_plain { check_merge }
import ./generated { Limit, MarkerCount, pick, random_labs }

test "A/T against T/A is only reversed with --same-strand" with scenarios {
  with_tool(() => {
    write_table("a", "1 m 0 1 A T", "hill ram 0 0 1 -9", plain_bed(:by_marker, ["2"]))
    write_table("b", "1 m 0 1 T A", "hill ewe 0 0 2 -9", plain_bed(:by_marker, ["2"]))
    expect run_command("merge a.bed b.bed --out unsure").exit_code == 0
    expect read_file_bytes("unsure/table.bed") == plain_bed(:by_marker, [])
    expect report("unsure/dropped.csv")
      == ["m,reversed or on the other strand,A/T at 1:1 in a | T/A at 1:1 in b"]

    expect run_command("merge a.bed b.bed --out sure --same-strand").exit_code == 0
    expect read_file_bytes("sure/table.bed") == plain_bed(:by_marker, ["20"])
  })
}

test "1/4 against 4/1 is only reversed with --same-strand, among lines that say 0/0"
    with scenarios {
  with_tool(() => {
    write_table(
      "a",
      "1 m1 0 1 0 0\n1 m2 0 2 0 0\n1 m3 0 3 0 0\n1 m4 0 4 0 0\n1 m5 0 5 1 4\n1 m6 0 6 2 3\n1 m7 0 7 1 2",
      "hill Bram 0 0 1 -9",
      plain_bed(:by_marker, ["-", "2", "-", "-", "2", "2", "2"]),
    )
    write_table(
      "b",
      "1 m1 0 1 A G\n1 m2 0 2 A G\n1 m3 0 3 G 0\n1 m5 0 5 4 1\n1 m6 0 6 3 2\n1 m7 0 7 2 1",
      "hill Angus 0 0 1 -9\nhill Fern 0 0 2 -9",
      plain_bed(:by_marker, ["01", "11", "22", "21", "21", "21"]),
    )
    expect run_command("merge a.bed b.bed --max-missing 50 --out unsure").stdout
      .contains("Markers kept: 3\nMarkers dropped: 4\nMarkers reversed: 1\n")
    expect run_command("show unsure/table.bed").stdout
      == "marker\thill:Bram\thill:Angus\thill:Fern\nm1:A\t-\t0\t1\nm3:G\t-\t2\t2\nm7:1\t2\t0\t1\n"

    expect run_command("merge a.bed b.bed --max-missing 50 --same-strand --out sure").exit_code == 0
    expect report("sure/reversed.csv") == ["m5,b,4,1", "m6,b,3,2", "m7,b,2,1"]
  })
}

// The second table has m1 and m2 on the other strand, m2 and m4 reversed, and other variants at m5.
fn write_both_strands() {
  write_table(
    "a",
    plain_bim(5, variants: ["A G", "A G", "A C", "A C", "A G"]),
    "hill Angus 0 0 1 -9\nhill Daisy 0 0 2 -9\n",
    plain_bed(:by_marker, ["20", "12", "01", "12", "20"]),
  )
  write_table(
    "b",
    plain_bim(5, variants: ["T C", "C T", "A C", "C A", "T G"]),
    "hill Daisy 0 0 2 -9\nhill Fern 0 0 2 -9\n",
    plain_bed(:by_marker, ["02", "02", "12", "00", "01"]),
  )
}

test "markers from the other strand are only kept with --flip-strands" with scenarios {
  with_tool(() => {
    write_both_strands()
    expect run_command("merge a.bed b.bed --flip-strands --out all") == CommandResult {
      stdout: "Animals: 3\nMarkers kept: 4\nMarkers dropped: 1\nMarkers reversed: 2\n"
        + "Markers flipped: 2\n{nothing_else}",
    }

    expect run_command("show all/table.bed").stdout.lines() == [
      "marker\thill:Angus\thill:Daisy\thill:Fern",
      "m1:A\t2\t0\t2",
      "m2:A\t1\t2\t0",
      "m3:A\t0\t1\t2",
      "m4:A\t1\t2\t2",
    ]
    expect report("all/reversed.csv") == ["m2,b,G,A", "m4,b,C,A"]
    expect report("all/dropped.csv") == ["m5,different variants,A/G at 1:5 in a | T/G at 1:5 in b"]

    expect run_command("merge a.bed b.bed --out plain").stdout
      == "Animals: 3\nMarkers kept: 2\nMarkers dropped: 3\nMarkers reversed: 1\n{nothing_else}"
  })
}

test "--flip-strands with --same-strand is refused, with no summary or folder" with scenarios {
  with_tool(() => {
    write_both_strands()
    options = each("--flip-strands --same-strand", "--same-strand --flip-strands")
    run = run_command("merge a.bed {each("b", "absent")}.bed {options} --out all")
    expect (run.exit_code, run.stdout) == (2, "")
    expect run.stderr.contains("--same-strand and --flip-strands can't both be given")

    // This would fail if the refusal had left a folder.
    expect run_command("merge a.bed --out all").exit_code == 0
  })
}

test "only a marker with two single bases is flipped, and it counts once" with scenarios {
  with_tool(() => {
    write_table(
      "a",
      plain_bim(7, variants: ["0 C", "A G", "A C", "1 2", "AC G", "0 G", "A G"]),
      "hill Angus 0 0 1 -9",
      plain_bed(:by_animal, ["0210100"]),
    )
    write_table(
      "b",
      plain_bim(6, variants: ["A G", "c 0", "g t", "4 3", "GT C", "0 C"]) + "2 m7 0 7 T C",
      "hill Daisy 0 0 2 -9",
      plain_bed(:by_animal, ["1221102"]),
    )
    write_table(
      "c",
      plain_bim(3, variants: ["C T", "0 T", "T G"]),
      "hill Fern 0 0 2 -9",
      plain_bed(:by_animal, ["002"]),
    )
    expect run_command("merge a.bed b.bed c.bed --flip-strands --out all").stdout
      == "Animals: 3\nMarkers kept: 3\nMarkers dropped: 4\nMarkers reversed: 3\n"
        + "Markers flipped: 3\n{nothing_else}"
    expect run_command("show all/table.bed").stdout
      == "marker\thill:Angus\thill:Daisy\thill:Fern\nm1:A\t0\t1\t2\nm2:A\t2\t0\t2\nm3:A\t1\t0\t2\n"
  })
}

test "flipped markers are pooled, judged and used for parents as any others are" with scenarios {
  with_tool(() => {
    write_family("a", [("hill Angus 0 0 1", "002211"), ("hill Bruce 0 0 1", "220011")])
    var rows = List<Text>.filled_by(60, i => ["021", "202", "202", "021", "111", "110"][i % 6])
    rows[0] = "121"
    write_table(
      "b",
      plain_bim(60, variants: ["T C", "C T"]),
      "hill Angus 0 0 1 -9\nhill Fern Angus 0 2 -9\nhill Gorse Angus 0 1 -9\n",
      plain_bed(:by_marker, rows),
    )
    write_file("mated.txt", "hill Angus\nhill Bruce\n")
    expect run_command("merge a.bed b.bed --flip-strands --candidates mated.txt --out all").stdout
      == """
        Animals: 4
        Markers kept: 59
        Markers dropped: 1
        Markers reversed: 30
        Markers flipped: 59
        Conflicting results: 1
        Disputed records: 0
        Parents consistent: 1
        Parents that couldn't be checked: 0
        Parents mismatched: 1
          hill Fern conflicts with sire Angus at 39 of 59 markers
        Searches unresolved: 0
        Parents found: 1
          hill Fern fits sire hill Bruce

        """
    expect report("all/conflicts.csv") == ["hill,Angus,m1,A,0 in a | 1 in b"]
  })
}

test "--flip-strands keeps A/T neither against A/T nor against T/A" with scenarios {
  with_tool(() => {
    (fam, bed) = ("hill Angus 0 0 1 -9", plain_bed(:by_animal, ["2222"]))
    write_table("a", plain_bim(4, variants: ["A T", "C G", "A T", "C G"]), fam, bed)
    write_table("b", plain_bim(4, variants: ["A T", "0 G", "T A", "G 0"]), fam, bed)
    expect run_command("merge a.bed b.bed --flip-strands --out all").stdout
      == "Animals: 1\nMarkers kept: 0\nMarkers dropped: 4\nMarkers reversed: 0\n"
        + "Markers flipped: 0\n{nothing_else}"
    expect read_file_bytes("all/table.bed") == plain_bed(:by_marker, [])
    expect report("all/dropped.csv") == [
      "m1,reversed or on the other strand,A/T at 1:1 in a | A/T at 1:1 in b",
      "m2,reversed or on the other strand,C/G at 1:2 in a | 0/G at 1:2 in b",
      "m3,reversed or on the other strand,A/T at 1:3 in a | T/A at 1:3 in b",
      "m4,reversed or on the other strand,C/G at 1:4 in a | G/0 at 1:4 in b",
    ]
  })
}

test "--flip-strands drops a marker with two lines that don't show their strand" with scenarios {
  with_tool(() => {
    write_table(
      "a",
      plain_bim(9, variants: ["A G", "A T", "G C", "A T", "1 4", "AC GT", "A T", "C G", "1 2"]),
      "hill Angus 0 0 1 -9",
      plain_bed(:by_animal, ["221021201"]),
    )
    write_table(
      "b",
      plain_bim(7, variants: ["T C", "A T", "g c", "0 T", "1 4", "AC GT", "0 0"]) + "1 m9 0 9 1 2",
      "hill Daisy 0 0 2 -9",
      plain_bed(:by_animal, ["101221-2"]),
    )
    expect run_command("merge a.bed b.bed --flip-strands --max-missing 50 --out all").stdout
      == "Animals: 2\nMarkers kept: 4\nMarkers dropped: 5\nMarkers reversed: 0\n"
        + "Markers flipped: 1\n{nothing_else}"
    expect run_command("show all/table.bed").stdout
      == "marker\thill:Angus\thill:Daisy\nm1:A\t2\t1\nm7:A\t2\t-\nm8:C\t0\t-\nm9:1\t1\t2\n"
    expect report("all/dropped.csv").all(row => row.contains(",reversed or on the other strand,"))
  })
}

test "a table from the other strand merges just as it would have from the same one" (
  markers: MarkerCount,
  seed: u64,
) with scenarios {
  with_tool(() => {
    var rng = random.new(seed), first = List<Text>(), same = List<Text>(), other = List<Text>()
    for _ in 0..markers {
      // Two bases, and then their pairs.
      bases = pick(edit rng, "AGTC GACT ACTG CAGT TCAG CTGA TGAC GTCA").char_list()
      first.push("{bases[0]} {bases[1]}")
      form = pick(edit rng, "x/y y/x 0/y x/0 0/x y/0").replace("/", " ")
      same.push(form.replace("x", "{bases[0]}").replace("y", "{bases[1]}"))
      other.push(form.replace("x", "{bases[2]}").replace("y", "{bases[3]}"))
    }

    results = random_grid(markers, 3, rng.next()).bed(:by_marker)
    write_table(
      "a",
      plain_bim(markers, variants: first),
      plain_fam(2),
      random_grid(markers, 2, seed).bed(:by_animal),
    )
    write_table("b", plain_bim(markers, variants: same), plain_fam(3), results)
    expect run_command("merge a.bed b.bed --max-missing 50 --out same").exit_code == 0

    write_file("b.bim", plain_bim(markers, variants: other))
    expect run_command("merge a.bed b.bed --max-missing 50 --flip-strands --out other").exit_code
      == 0
    for file in ["table.bed", "table.bim", "conflicts.csv", "dropped.csv", "reversed.csv"] {
      expect read_file_bytes("other/{file}") == read_file_bytes("same/{file}")
    }
  })
}

test "one ram's true results never conflict with --flip-strands, whatever strands were read" (
  markers: MarkerCount,
  seed: u64,
) with scenarios {
  with_tool(() => {
    var rng = random.new(seed), bims = List<Text>.filled(2, ""), rows = List<Text>.filled(2, "")
    for marker in 0..markers {
      // The variant that he has two copies of and the other, and then both on the other strand.
      kind = pick(edit rng, "A/G/T/C c/a/G/T A/T/T/A g/c/C/G 1/4/4/1 3/2/2/3 1/2/4/3 AC/GT/GT/AC")
      names = kind.split('/').list()
      for _ in 0..=rng.below(3) {
        (table, strand, counted) = (rng.below(2), 2 * rng.below(2), rng.below(2))
        bims[table].add("1 m{marker} 0 1 {names[strand + counted]} {names[strand + 1 - counted]}\n")
        rows[table].add(["2", "0"][counted])
      }
    }

    for i, name in ["a", "b"] {
      write_table(name, bims[i], "hill Angus 0 0 1 -9", plain_bed(:by_animal, [rows[i]]))
    }

    expect run_command("merge a.bed b.bed --flip-strands --out all").exit_code == 0
    expect report("all/conflicts.csv") == []
  })
}

// About a third of the lines are read from the other strand.
fn on_both_strands(take labs: List<Lab>, seed: u64) -> List<Lab> {
  var rng = random.new(seed), mixed = labs
  for edit lab in mixed {
    for edit marker in lab.markers {
      if rng.below(3) == 0 { marker = plain_merge.paired(marker) }
    }
  }

  mixed
}

type FewAnimals = Int where 0 <= it <= 8

test "a merge of both strands agrees with the plain version, and counts what flipping keeps" (
  markers: MarkerCount,
  animals: FewAnimals,
  limit: Limit,
  is_by_animal: Bool,
  seed: u64,
) with scenarios {
  labs = on_both_strands(random_labs(markers, animals, seed), seed)
  options = Options { max_missing: 100 - limit, by_animal: is_by_animal }
  var without = plain_merge.Output {}
  with_tool(() => { without = check_merge(labs, options) })
  with_tool(() => {
    flipped = check_merge(labs, Options { ..options, flip_strands: true })
    (before, after) = (without.lines["table.bim"], flipped.lines["table.bim"])
    expect flipped.summary.contains(
      "Markers flipped: {after.count(line => not before.has(line))}\n"
    )

    // It only costs markers that don't show their strand.
    for lost in before.filter(line => not after.has(line)) {
      expect lost.upper_ascii().words().list()[4..].sorted().join("/") is "A/T" | "C/G" | "1/4"
        | "2/3"
    }
  })
}
