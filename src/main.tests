// These tests run the real main on a simulated machine.
import server/scenarios {
  CommandResult, check_all_or_nothing, check_concurrent, read_file, read_file_bytes, remove_file,
  run_command, start_command, write_file,
}
import ./helpers { plain_bed }

const by_animal: u8 = 0
const by_marker: u8 = 1

fn write_table(name: Str, bim: Str, fam: Str, bed: [u8]) {
  write_file("{name}.bim", bim)
  write_file("{name}.fam", fam)
  write_file("{name}.bed", bed)
}

const north_bim = "1 m1 0 100 A G\n1 m2 0 200 C T\n2 m3 0 50 A C\n"
const north_fam = "hill ram 0 0 1 -9\nhill ewe 0 0 2 -9\n"

// Runs a test's commands on a machine that starts with the table north.
fn with_tool(scene: fn()) {
  scenarios.run(main, autostart: false, () => {
    write_table("north", north_bim, north_fam, plain_bed(by_animal, ["20-", "112"]))
    scene()
  })
}

fn refusal(exit_code: Int, message: Str) -> CommandResult {
  CommandResult { exit_code, stderr: "flockmerge: {message}\n" }
}

test "show prints a table as it's arranged" with scenarios {
  with_tool(() => {
    expect run_command("show north.bed") == CommandResult {
      stdout: "animal\tm1:A\tm2:C\tm3:A\nhill:ram\t2\t0\t-\nhill:ewe\t1\t1\t2\n",
    }

    write_file("north.bed", plain_bed(by_marker, ["21", "01", "-2"]))
    expect run_command("show north.bed") == CommandResult {
      stdout: "marker\thill:ram\thill:ewe\nm1:A\t2\t1\nm2:C\t0\t1\nm3:A\t-\t2\n",
    }
  })
}

test "a table that's damaged or can't be read is refused" with scenarios {
  with_tool(() => {
    write_file("north.fam", "hill ram 0 0 1 -9\n")
    expect run_command("show north.bed")
      == refusal(1, "north.bed: it has 5 bytes, but its .bim and .fam call for 4")

    write_file("north.fam", "hill ram\n")
    expect run_command("show north.bed") == refusal(1, "north.fam: line 1: expected six fields")

    remove_file("north.bim")
    expect run_command("show north.bed") == refusal(2, "north.bim: no such file or folder")
    expect run_command("show north") == refusal(2, "north: expected a table's .bed file")
  })
}

test "a reader that goes away ends the tool with 141" with scenarios {
  with_tool(() => {
    process = start_command("show north.bed")
    process.close_output()
    expect process.wait_for_exit(1m) == 141
  })
}

test "transposing twice restores every file" with scenarios {
  with_tool(() => {
    expect run_command("transpose north.bed --out once") == CommandResult {}
    expect read_file_bytes("once/table.bed") == plain_bed(by_marker, ["21", "01", "-2"])

    expect run_command("transpose once/table.bed --out twice") == CommandResult {}
    extension = each("bed", "bim", "fam")
    expect read_file_bytes("twice/table.{extension}") == read_file_bytes("north.{extension}")
  })
}

test "an output never replaces anything" with scenarios {
  with_tool(() => {
    write_file("kept/table.bed", "precious")
    out = each("kept", "north.bim")
    expect run_command("transpose north.bed --out {out}")
      == refusal(3, "can't create {out}: it already exists")
    expect read_file("kept/table.bed") == "precious"
    expect read_file("north.bim") == north_bim
  })
}

test "whatever fails, a transposed table is whole or absent" with scenarios {
  with_tool(() => check_all_or_nothing("transpose north.bed --out new", reads: [
    "show new/table.bed",
  ]))
}

test "two runs with the same output act as if one ran after the other" with scenarios {
  with_tool(() => {
    write_table("south", north_bim, north_fam, plain_bed(by_marker, ["00", "11", "22"]))
    check_concurrent("transpose north.bed --out new", "transpose south.bed --out new", reads: [
      "show new/table.bed",
    ])
  })
}

test "of several bad tables, the first is the one that's named" with scenarios {
  with_tool(() => {
    write_table("extra", north_bim, north_fam, plain_bed(by_animal, ["20-", "1120"]))
    write_table("short", "1 m1\n", "hill\n", [])
    expect run_command("merge north.bed extra.bed short.bed absent.bed --out all")
      == refusal(1, "extra.bed: animal 2 has more results than the .bim and .fam call for")
    expect run_command("merge short.bed extra.bed --out all")
      == refusal(1, "short.bim: line 1: expected six fields")
    expect run_command("merge absent.bed short.bed --out all")
      == refusal(2, "absent.bed: no such file or folder")
  })
}

// Returns a report's rows, without its header.
fn report(path: Str) -> List<Text> {
  text = read_file(path) else panic("the report was saved")
  text.lines()[1..].map(line => "{line}")
}

// It has north's ewe and a lamb, with m2 reversed and other variants at m3.
fn write_south() {
  write_table(
    "south",
    "1 m2 0 200 T C\n2 m3 0 50 A G\n1 m1 0 100 A G\n",
    "hill lamb ram ewe 1 -9\nhill ewe 0 0 1 -9\n",
    plain_bed(by_marker, ["21", "00", "12"]),
  )
}

test "a merge recodes, pools and lists" with scenarios {
  with_tool(() => {
    write_south()
    expect run_command("merge north.bed south.bed --out all --by-animal --max-missing 50").stdout
      == """
        Animals: 3
        Markers kept: 2
        Markers dropped: 1
        Markers reversed: 1
        Conflicting results: 1
        Disputed records: 1
        Parents consistent: 0
        Parents that couldn't be checked: 2
        Parents mismatched: 0

        """
    expect read_file_bytes("all/table.bed") == plain_bed(by_animal, ["20", "-1", "10"])
    expect read_file("all/table.bim") == "1\tm1\t0\t100\tA\tG\n1\tm2\t0\t200\tC\tT\n"
    expect read_file("all/table.fam")
      == "hill ram 0 0 1 -9\nhill ewe 0 0 0 -9\nhill lamb ram ewe 1 -9\n"
    expect report("all/conflicts.csv") == ["hill,ewe,m1,A,1 in north | 2 in south"]
    expect report("all/disputed.csv") == ["hill,ewe,sex,2 | 1"]
    expect report("all/dropped.csv")
      == ["m3,different variants,A/C at 2:50 in north | A/G at 2:50 in south"]
    expect report("all/reversed.csv") == ["m2,south,T,C"]
  })
}

test "A/T against T/A is only reversed with --same-strand" with scenarios {
  with_tool(() => {
    write_table("a", "1 m 0 1 A T", "hill ram 0 0 1 -9", plain_bed(by_marker, ["2"]))
    write_table("b", "1 m 0 1 T A", "hill ewe 0 0 2 -9", plain_bed(by_marker, ["2"]))
    expect run_command("merge a.bed b.bed --out unsure").exit_code == 0
    expect read_file_bytes("unsure/table.bed") == plain_bed(by_marker, [])
    expect report("unsure/dropped.csv")
      == ["m,reversed or on the other strand,A/T at 1:1 in a | T/A at 1:1 in b"]

    expect run_command("merge a.bed b.bed --out sure --same-strand").exit_code == 0
    expect read_file_bytes("sure/table.bed") == plain_bed(by_marker, ["20"])
  })
}

test "markers and animals without names aren't merged" with scenarios {
  with_tool(() => {
    write_table("a", "1 . 0 1 A G", "hill ram 0 0 1 -9", plain_bed(by_marker, ["2"]))
    write_table("b", "1 m 0 1 A G", "hill 0 0 0 1 -9", plain_bed(by_marker, ["2"]))
    expect run_command("merge a.bed --out all")
      == refusal(1, "a.bim: marker 1 has no name to merge by")
    expect run_command("merge b.bed --out all")
      == refusal(1, "b.fam: animal 1 has no tag to merge by")
  })
}

test "whatever fails, a merge's folder is whole or absent" with scenarios {
  with_tool(() => {
    write_south()
    check_all_or_nothing("merge north.bed south.bed --out all", reads: ["show all/table.bed"])
  })
}

fn flock_of(count: Int) -> Text { List.filled_by(count, i => "hill a{i} 0 0 0 -9\n").join("") }

test "unreliable markers are dropped, but not for being on only one laboratory's chip"
    with scenarios {
  with_tool(() => {
    ones = "1".repeat(20)
    write_table(
      "a",
      "1 gappy 0 1 A G\n1 disputed 0 2 A G\n1 only_here 0 3 A G\n",
      flock_of(20),
      plain_bed(by_marker, ["---" + ones[3..], "000" + ones[3..], "--" + ones[2..]]),
    )
    write_table("b", "1 disputed 0 2 A G\n", flock_of(40), plain_bed(by_marker, [ones + ones]))

    expect run_command("merge a.bed b.bed --out all").exit_code == 0
    expect report("all/dropped.csv") == [
      "gappy,too many missing,3 of 20 tested",
      "disputed,too many conflicts,3 of 20 with several results",
    ]
    expect report("all/conflicts.csv").size == 3
    expect read_file("all/table.bim") == "1\tonly_here\t0\t3\tA\tG\n"
    expect read_file_bytes("all/table.bed")
      == plain_bed(by_marker, ["--" + ones[2..] + "-".repeat(20)])

    expect run_command(
      "merge a.bed b.bed --out lax --max-missing 15 --max-conflicts 15.00"
    ).exit_code == 0
    expect report("lax/dropped.csv") == []
    expect run_command("merge a.bed --out bad --max-missing 100.01").exit_code == 2
  })
}

test "a lamb is checked against parents that another laboratory tested" with scenarios {
  with_tool(() => {
    // Only the first 60 markers count. The rest are on X, Y and MT, or get dropped.
    places = List<Text>.filled(60, "1") + ["X", "28", "MT", "1"]
    bim = List.filled_by(64, i => "{places[i]} m{i} 0 {i} A G\n").join("")
    write_table(
      "old",
      bim.replace("A G", "G A"),
      "hill ram 0 0 1 -9\nhill ewe 0 0 2 -9\n",
      plain_bed(by_animal, ["0".repeat(60) + "2222", "22" + "1".repeat(58) + "222-"]),
    )
    write_table("young", bim, "vale lamb ram ewe 1 -9\n", plain_bed(by_animal, ["2".repeat(64)]))

    run = run_command("merge old.bed young.bed --out all --ignore-flock")
    expect run.exit_code == 0
    expect run.stdout.ends_with(
      "mismatched: 1\n  vale lamb conflicts with dam ewe at 2 of 60 markers\n"
    )
    expect report("all/parents.csv")
      == ["vale,lamb,dam,ewe,60,2,mismatch", "vale,lamb,sire,ram,60,0,consistent"]

    lax = run_command(
      "merge old.bed young.bed --out lax --ignore-flock --max-parent-conflicts 3.34"
    )
    expect lax.stdout.ends_with("mismatched: 0\n")

    expect run_command("merge old.bed young.bed --out apart").exit_code == 0
    expect report("apart/parents.csv")[0] == "vale,lamb,sire,ram,0,0,parent not in the tables"
  })
}
