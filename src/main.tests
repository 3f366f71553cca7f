// These tests run the real main on a simulated machine.
import random
import server/scenarios {
  CommandResult, check_all_or_nothing, check_concurrent, read_file, read_file_bytes, remove_file,
  run_command, start_command, write_file,
}
import sim
import ./commands/against_plain { check_merge }
import ./commands/generated {
  FewLines, Limit, MarkerCount, pick, random_animal, random_labs, with_one_flock_per_tag,
}
import ./helpers { plain_bed, plain_bim, plain_fam, random_grid }
import ./plain_merge { Lab, Options }

pub fn write_table(name: Str, bim: Str, fam: Str, bed: [u8]) {
  write_file("{name}.bim", bim)
  write_file("{name}.fam", fam)
  write_file("{name}.bed", bed)
}

pub const north_bim = "1 m1 0 100 A G\n1 m2 0 200 C T\n2 m3 0 50 A C\n"
pub const north_fam = "hill ram 0 0 1 -9\nhill ewe 0 0 2 -9\n"

// Runs a test's commands on a machine that starts with the table north.
pub fn with_tool(scene: fn()) {
  scenarios.run(main, autostart: false, () => {
    write_table("north", north_bim, north_fam, plain_bed(:by_animal, ["20-", "112"]))
    scene()
  })
}

pub fn refusal(exit_code: Int, message: Str) -> CommandResult {
  CommandResult { exit_code, stderr: "flockmerge: {message}\n" }
}

// Returns a report's rows, without its header.
pub fn report(path: Str) -> List<Text> {
  text = read_file(path) else panic("the report was saved")
  text.lines()[1..].map(line => "{line}")
}

// It has north's ewe and a lamb, with m2 reversed and other variants at m3.
pub fn write_south() {
  write_table(
    "south",
    "1 m2 0 200 T C\n2 m3 0 50 A G\n1 m1 0 100 A G\n",
    "hill lamb ram ewe 1 -9\nhill ewe 0 0 1 -9\n",
    plain_bed(:by_marker, ["21", "00", "12"]),
  )
}

test "A/T against T/A is only reversed with --same-strand" with scenarios {
  with_tool(() => {
    write_table("a", "1 m 0 1 A T", "hill ram 0 0 1 -9", plain_bed(:by_marker, ["2"]))
    write_table("b", "1 m 0 1 T A", "hill ewe 0 0 2 -9", plain_bed(:by_marker, ["2"]))
    expect run_command("merge a.bed b.bed --out unsure").exit_code == 0
    expect read_file_bytes("unsure/table.bed") == plain_bed(:by_marker, [])
    expect report("unsure/dropped.csv")
      == ["m,reversed or on the other strand,A/T at 1:1 in a | T/A at 1:1 in b"]

    expect run_command("merge a.bed b.bed --out sure --same-strand").exit_code == 0
    expect read_file_bytes("sure/table.bed") == plain_bed(:by_marker, ["20"])
  })
}

test "a lamb is checked against parents that another laboratory tested" with scenarios {
  with_tool(() => {
    // Only the first 60 markers count. The rest are on X, Y and MT, or get dropped.
    places = List<Text>.filled(60, "1") + ["X", "28", "MT", "1"]
    write_table(
      "old",
      plain_bim(64, places, ["G A"]),
      "hill ram 0 0 1 -9\nhill ewe 0 0 2 -9\n",
      plain_bed(:by_animal, ["0".repeat(60) + "2222", "22" + "1".repeat(58) + "222-"]),
    )
    write_table("young", plain_bim(64, places), "vale lamb ram ewe 1 -9\n", plain_bed(:by_animal, [
      "2".repeat(64),
    ]))

    run = run_command("merge old.bed young.bed --out all --ignore-flock")
    expect run.exit_code == 0
    expect run.stdout.ends_with(
      "mismatched: 1\n  vale lamb conflicts with dam ewe at 2 of 60 markers\n"
    )
    expect report("all/parents.csv")
      == ["vale,lamb,dam,ewe,60,2,mismatch", "vale,lamb,sire,ram,60,0,consistent"]

    lax = run_command(
      "merge old.bed young.bed --out lax --ignore-flock --max-parent-conflicts 3.34"
    )
    expect lax.stdout.ends_with("mismatched: 0\n")

    expect run_command("merge old.bed young.bed --out apart").exit_code == 0
    expect report("apart/parents.csv")[0] == "vale,lamb,sire,ram,0,0,parent not in the tables"
  })
}

pub const unplaced_advice = "flockmerge: a parent has too few markers; if no unplaced marker is on X, Y or MT, --check-unplaced uses those too\n"

// About a third of the lines are read from the other strand.
fn on_both_strands(take labs: List<Lab>, seed: u64) -> List<Lab> {
  var rng = random.new(seed), mixed = labs
  for edit lab in mixed {
    for edit marker in lab.markers {
      if rng.below(3) == 0 { marker = plain_merge.paired(marker) }
    }
  }

  mixed
}

type FewAnimals = Int where 0 <= it <= 8

test "a merge of both strands agrees with the plain version, and counts what flipping keeps" (
  markers: MarkerCount,
  animals: FewAnimals,
  limit: Limit,
  is_by_animal: Bool,
  seed: u64,
) with scenarios {
  labs = on_both_strands(random_labs(markers, animals, seed), seed)
  options = Options { max_missing: 100 - limit, by_animal: is_by_animal }
  var without = plain_merge.Output {}
  with_tool(() => { without = check_merge(labs, options) })
  with_tool(() => {
    flipped = check_merge(labs, Options { ..options, flip_strands: true })
    (before, after) = (without.lines["table.bim"], flipped.lines["table.bim"])
    expect flipped.summary.contains(
      "Markers flipped: {after.count(line => not before.has(line))}\n"
    )

    // It only costs markers that don't show their strand.
    for lost in before.filter(line => not after.has(line)) {
      expect lost.upper_ascii().words().list()[4..].sorted().join("/") is "A/T" | "C/G" | "1/4"
        | "2/3"
    }
  })
}

// Two animals' results at some markers, which never conflict.
pub fn agreeing_rows(count: Size) -> List<Text> {
  List<Text>.filled_by(count, i => ["01", "11", "21"][i % 3])
}

const sire_and_son = "hill Angus 0 0 1 -9\nhill Bram Angus 0 1 -9\n"

// They agree at 50 markers on 1 to 26 and XY, and differ at five that are or might be on X.
fn write_sire_and_son() {
  places = List.filled_by(49, i => "{1 + i % 26}") + ["XY", "OAR_X", "NC_056080.1", "0", "31", "X"]
  rows = agreeing_rows(50) + List<Text>.filled(5, "20")
  write_table("a", plain_bim(55, places), sire_and_son, plain_bed(:by_marker, rows))
}

test "a true sire isn't reported for markers that might be on X" with scenarios {
  with_tool(() => {
    write_sire_and_son()
    run = run_command("merge a.bed --out all")
    expect report("all/parents.csv") == ["hill,Bram,sire,Angus,50,0,consistent"]
    expect (run.exit_code, run.stderr) == (0, "")
    expect run.stdout.contains("Markers kept: 55\n") and run.stdout.ends_with("mismatched: 0\n")
  })
}

test "--check-unplaced checks everywhere but X, Y and MT" with scenarios {
  with_tool(() => {
    write_sire_and_son()
    run = run_command("merge a.bed --check-unplaced --out all")
    expect (run.exit_code, run.stderr) == (0, "")
    expect run.stdout.ends_with("  hill Bram conflicts with sire Angus at 4 of 54 markers\n")
  })
}

test "--check-unplaced is suggested just when it would bring in a kept marker" with scenarios {
  with_tool(() => {
    (chromosome, results, option, is_suggested) = each(
      ("0", "20", "", true),
      ("OAR_X", "20", " --by-animal", true),
      ("0", "11", " --check-unplaced", false),
      ("X", "20", "", false),
      ("0", "2-", "", false),
    )
    write_table("a", plain_bim(2, [chromosome, "1"]), sire_and_son, plain_bed(:by_marker, [
      results,
      "11",
    ]))
    run = run_command("merge a.bed --out all{option}")
    expect report("all/parents.csv")[0].ends_with("too few markers")
    expect run.exit_code == 0
    expect run.stderr == if is_suggested { unplaced_advice } else { "" }
  })
}

test "1/4 against 4/1 is only reversed with --same-strand, among lines that say 0/0"
    with scenarios {
  with_tool(() => {
    write_table(
      "a",
      "1 m1 0 1 0 0\n1 m2 0 2 0 0\n1 m3 0 3 0 0\n1 m4 0 4 0 0\n1 m5 0 5 1 4\n1 m6 0 6 2 3\n1 m7 0 7 1 2",
      "hill Bram 0 0 1 -9",
      plain_bed(:by_marker, ["-", "2", "-", "-", "2", "2", "2"]),
    )
    write_table(
      "b",
      "1 m1 0 1 A G\n1 m2 0 2 A G\n1 m3 0 3 G 0\n1 m5 0 5 4 1\n1 m6 0 6 3 2\n1 m7 0 7 2 1",
      "hill Angus 0 0 1 -9\nhill Fern 0 0 2 -9",
      plain_bed(:by_marker, ["01", "11", "22", "21", "21", "21"]),
    )
    expect run_command("merge a.bed b.bed --max-missing 50 --out unsure").stdout
      .contains("Markers kept: 3\nMarkers dropped: 4\nMarkers reversed: 1\n")
    expect run_command("show unsure/table.bed").stdout
      == "marker\thill:Bram\thill:Angus\thill:Fern\nm1:A\t-\t0\t1\nm3:G\t-\t2\t2\nm7:1\t2\t0\t1\n"

    expect run_command("merge a.bed b.bed --max-missing 50 --same-strand --out sure").exit_code == 0
    expect report("sure/reversed.csv") == ["m5,b,4,1", "m6,b,3,2", "m7,b,2,1"]
  })
}

test "a bad file of candidates is refused, with no summary or folder" with scenarios {
  with_tool(() => {
    command = "merge north.bed --candidates mated.txt --out all{each("", " --ignore-flock")}"
    expect run_command(command) == refusal(2, "mated.txt: no such file or folder")

    write_file("mated.txt", "hill Angus\nBruce\n")
    expect run_command(command) == refusal(1, "mated.txt: line 2: expected a flock and a tag")

    write_file("mated.txt", concat(["hill Sk", [0xe5], "l\n"]))
    expect run_command(command) == refusal(1, "mated.txt: line 1: it isn't UTF-8 text")

    // This would fail if a refusal had left a folder.
    expect run_command("merge north.bed --out all").exit_code == 0
  })
}

test "a candidate that can't be tried is named once, and can't control the terminal"
    with scenarios {
  with_tool(() => {
    write_south()
    write_file("mated.txt", "hill ewe\nhill ram\nhill \u{1b}[31mGhost\n".repeat(2))
    run = run_command("merge north.bed south.bed --candidates mated.txt --out all")
    expect run.exit_code == 0
    expect run.stderr.lines() == [
      "flockmerge: candidate hill ewe isn't tried: its merged sex isn't 1 or 2",
      `flockmerge: candidate hill \x1b[31mGhost isn't tried: it's in no table`,
    ]
  })
}

// Each animal has its flock, tag, parents and sex, and results that are repeated to fill 60
// markers.
pub fn write_family(
  name: Str,
  animals: [(Str, Str)],
  chromosome: Str = "1",
  variants: Str = "A G",
) {
  write_table(
    name,
    plain_bim(60, [chromosome], [variants]),
    animals.map(each => "{each.0} -9\n").join(""),
    plain_bed(:by_animal, animals.map(each => each.1.repeat(60 / each.1.size))),
  )
}

// Checks the rows of found.csv and the end of the summary, and returns what's on standard error.
fn check_search(arguments: Str, mated: Str, rows: [Text], ending: Str) -> Text {
  write_file("mated.txt", mated)
  plain = run_command("merge {arguments} --out plain")
  run = run_command("merge {arguments} --candidates mated.txt --out all")
  expect (run.exit_code, run.stdout) == (0, plain.stdout + ending)
  expect read_file("all/found.csv")
    == "flock,lamb,role,parent_flock,parent,compared,conflicts,verdict\n"
      + rows.map(row => "{row}\n").join("")
  expect read_file("plain/found.csv") is none
  run.stderr
}

test "the right sire is found in another flock, and a tie goes by the table's order"
    with scenarios {
  with_tool(() => {
    write_family("a", [
      ("hill Angus 0 0 1", "002211"),
      ("hill Daisy 0 0 2", "021120"),
      ("hill Fern Angus Daisy 2", "120121"),
    ])
    write_family("b", [("dale Bruce 0 0 1", "002211")], variants: "G A")
    expect check_search(
      "a.bed b.bed{each("", " --by-animal")}",
      each("hill Angus\n\ndale\tBruce 0 0 1 -9\ndale Bruce\n", "dale Bruce\nhill Angus"),
      ["hill,Daisy,sire,hill,Angus,60,10,none fits", "hill,Fern,sire,dale,Bruce,60,0,found"],
      "Searches unresolved: 1\nParents found: 1\n  hill Fern fits sire dale Bruce\n",
    ) == ""
  })
}

test "a recorded dam tells apart two rams that both pass" with scenarios {
  with_tool(() => {
    write_family("a", [
      ("hill Angus 0 0 1", "001122"),
      ("hill Bruce 0 0 1", "201122"),
      ("hill Daisy 0 0 2", "021110"),
    ])
    write_family("b", [("hill Fern 0 Daisy 2", "111121"), ("hill Gorse 0 0 1", "101212")])
    expect check_search(
      "a.bed b.bed",
      "hill Bruce\nhill Angus\n",
      [
        "hill,Daisy,sire,hill,Angus,60,20,none fits",
        "hill,Fern,sire,hill,Bruce,60,0,found",
        "hill,Gorse,sire,hill,Angus,60,0,several fit",
        "hill,Gorse,sire,hill,Bruce,60,0,several fit",
      ],
      "Searches unresolved: 2\nParents found: 1\n  hill Fern fits sire hill Bruce\n",
    ) == ""
  })
}

test "of two rams and two ewes that all pass, the one pair that agrees is found" with scenarios {
  with_tool(() => {
    write_family("a", [("hill Angus 0 0 1", "001111"), ("hill Bruce 0 0 1", "201111")])
    write_family("b", [
      ("hill Clover 0 0 2", "001111"),
      ("hill Daisy 0 0 2", "021111"),
      ("hill Fern 0 0 2", "110212"),
    ])
    expect check_search(
      "a.bed b.bed",
      "hill Daisy\nhill Clover\nhill Bruce\nhill Angus\n",
      ["hill,Fern,sire,hill,Bruce,60,0,found", "hill,Fern,dam,hill,Daisy,60,0,found"],
      "Searches unresolved: 0\nParents found: 2\n"
        + "  hill Fern fits sire hill Bruce\n  hill Fern fits dam hill Daisy\n",
    ) == ""
  })
}

test "a ram isn't tried as the sire of his recorded dam, even a disputed or mismatched one"
    with scenarios {
  with_tool(() => {
    write_family("a", [
      ("hill Clover 0 0 2", each("012012", "220220")),
      ("hill Bram 0 Clover 1", "112001"),
      ("hill Fern 0 0 2", "202110"),
    ])
    write_family("b", [("hill Bram 0 Daisy 1", "112001")])
    expect check_search(
      each("a.bed", "a.bed b.bed"),
      "hill Bram\nhill Ghost\n",
      ["hill,Fern,sire,hill,Bram,60,0,found"],
      "Searches unresolved: 0\nParents found: 1\n  hill Fern fits sire hill Bram\n",
    ) == "flockmerge: candidate hill Ghost isn't tried: it's in no table\n"
  })
}

test "a search follows --ignore-flock and --check-unplaced, and needs 50 markers" with scenarios {
  with_tool(() => {
    results = "011201".repeat(10)
    (fern, gorse) = (results[..50].pad_end(60, '-'), results[..49].pad_end(60, '-'))
    write_family("a", [("hill Angus 0 0 1", "002211"), ("hill Bruce 0 0 1", "002211")], "0")
    write_family(
      "b",
      [("lab Bruce 0 0 2", "002211"), ("lab Fern 0 0 2", fern), ("lab Gorse 0 0 1", gorse)],
      "0",
    )
    expect check_search(
      "a.bed b.bed --ignore-flock --check-unplaced --max-missing 100",
      "farm Angus\nfarm Bruce\n",
      ["lab,Fern,sire,hill,Angus,50,0,found", "lab,Gorse,sire,,,,,too few markers"],
      "Searches unresolved: 1\nParents found: 1\n  lab Fern fits sire hill Angus\n",
    ) == "flockmerge: candidate farm Bruce isn't tried: its merged sex isn't 1 or 2\n"
  })
}

test "a search with too few markers suggests --check-unplaced as a parent does, and just once"
    with scenarios {
  with_tool(() => {
    (chromosome, option, verdict, stderr) = each(
      ("0", "", "too few markers", unplaced_advice),
      ("0", " --check-unplaced", "found", ""),
      ("X", "", "too few markers", ""),
    )
    (fern, gorse) = ("hill Fern 0 0 2", "hill Gorse {each("0", "Angus")} 0 1")
    write_family("a", [("hill Angus 0 0 1", "01"), (fern, "11"), (gorse, "11")], chromosome)
    write_file("mated.txt", "hill Angus\n")
    run = run_command("merge a.bed --candidates mated.txt --out all{option}")
    expect report("all/found.csv")[0].ends_with(verdict)
    expect (run.exit_code, run.stderr) == (0, stderr)
  })
}

test "a sire and dam together may conflict at twice the limit, and no more" with scenarios {
  with_tool(() => {
    (angus, daisy) = ("0000" + "02".repeat(28), "0000" + "20".repeat(28))
    fern = "1110".pad_end(60, '1')
    write_family("a", [("hill Angus 0 0 1", angus), ("hill Daisy 0 0 2", daisy)])
    write_family("b", [("hill Fern 0 Daisy 2", fern), ("hill Gorse 0 Daisy 1", "1")])
    expect check_search(
      "a.bed b.bed --max-parent-conflicts 2.5",
      "hill Angus\nhill Daisy\n",
      [
        "hill,Fern,sire,hill,Angus,60,0,found",
        "hill,Gorse,sire,hill,Angus,60,0,not with the other parent",
      ],
      "Searches unresolved: 1\nParents found: 1\n  hill Fern fits sire hill Angus\n",
    ) == ""
  })
}

test "an empty file of candidates gives an empty list" with scenarios {
  with_tool(() => {
    expect check_search("north.bed", "", [], "Searches unresolved: 0\nParents found: 0\n") == ""
  })
}

test "found.csv's names can't be run by a spreadsheet" with scenarios {
  with_tool(() => {
    write_family("a", [("=hill @ram 0 0 1", "1"), ("a,b +lamb 0 0 2", "1"), ("=c d 0 0 2", "-")])
    expect check_search(
      "a.bed --max-missing 100",
      "=hill @ram",
      [
        `"a,b","'+lamb","sire","'=hill","'@ram","60","0","found"`,
        `"'=c","d","sire","","","","","too few markers"`,
      ],
      "Searches unresolved: 1\nParents found: 1\n  a,b +lamb fits sire =hill @ram\n",
    ) == ""
  })
}

// Tables that keep most of their markers, and in which some animals have few results. Random
// results conflict with one parent 22% of the time and with two 44%, so a limit near 22 gives every
// verdict.
fn check_random_search(
  markers: Size,
  animals: Size,
  options: Options,
  seed: u64,
) -> plain_merge.Output {
  var rng = random.new(seed)
  var labs = random_labs(markers, animals, seed).map(with_one_flock_per_tag)
  for edit lab in labs {
    for row, edit marker in lab.markers {
      if row % 8 != 0 {
        marker = plain_merge.Marker {
          ..marker,
          chromosome: "1",
          name: "s{row}",
          counted: "A",
          other: "G",
        }
      }
    }

    for column, edit animal in lab.animals {
      if rng.below(8) != 0 { animal.fields[2] = "{1 + animal.tag[1] % 2}" }
      if rng.below(5) != 0 { continue }
      for row in rng.below(markers + 1)..markers { lab.results.set(row, column, :missing) }
    }
  }

  candidates = List.filled_by(animals, _ => {
    animal = random_animal(edit rng, animals + 1)
    (animal.flock, animal.tag)
  })

  check_merge(labs, Options { ..options, max_missing: 60, max_conflicts: 100, candidates }, seed)
}

type SearchedMarkers = Int where 60 <= it <= 300
type SearchedAnimals = Int where 0 <= it <= 14

test "a search agrees with the plain version, and changes no other output" (
  markers: SearchedMarkers,
  animals: SearchedAnimals,
  limit: Limit,
  flags: [Bool; 4],
  seed: u64,
) with scenarios {
  options = Options {
    max_parent_conflicts: if flags[0] { limit } else { 18 + limit % 8 },
    ignore_flock: flags[1],
    by_animal: flags[2],
    check_unplaced: flags[3],
  }

  with_tool(() => { _ = check_random_search(markers, animals, options, seed) })
}

test "a search with several strips and every verdict agrees with the plain version" with scenarios {
  with_tool(() => {
    rows = check_random_search(300, 30, Options { max_parent_conflicts: 19 }, 12).lines["found.csv"]
    expect Set.of(rows.map(row => row.split(',').list()[7])).size == 5
  })
}

test "a search on overlapping chips of different sizes agrees with the plain version" (seed: u64)
    with scenarios {
  var rng = random.new(seed), labs = List<Lab>()
  for name in ["p", "q", "r"] {
    var markers = List<plain_merge.Marker>(), animals = List<plain_merge.Animal>()
    rarity = [1, 2, 8][rng.below(3)]
    for position in 0..600 {
      if rng.below(rarity) != 0 { continue }
      markers.push(plain_merge.Marker {
        chromosome: "1",
        name: "m{position}",
        position,
        counted: "A",
        other: "G",
      })
    }

    for i in 0..8 {
      fields: List<Text> = ["0", if i == 7 { "a1" } else { "0" }, "{1 + i % 2}", "-9"]
      if rng.below(2) == 0 {
        animals.push(plain_merge.Animal { flock: "hill", tag: "a{i}", fields })
      }
    }

    results = random_grid(markers.size, animals.size, rng.next())
    labs.push(Lab { name, markers, animals, results })
  }

  candidates = List<(Text, Text)>.filled_by(4, i => ("hill", "a{i}"))
  options = Options { max_missing: 80, max_parent_conflicts: 23, candidates }
  with_tool(() => { _ = check_merge(labs, options, seed) })
}

// The second table has m1 and m2 on the other strand, m2 and m4 reversed, and other variants at m5.
fn write_both_strands() {
  write_table(
    "a",
    plain_bim(5, variants: ["A G", "A G", "A C", "A C", "A G"]),
    "hill Angus 0 0 1 -9\nhill Daisy 0 0 2 -9\n",
    plain_bed(:by_marker, ["20", "12", "01", "12", "20"]),
  )
  write_table(
    "b",
    plain_bim(5, variants: ["T C", "C T", "A C", "C A", "T G"]),
    "hill Daisy 0 0 2 -9\nhill Fern 0 0 2 -9\n",
    plain_bed(:by_marker, ["02", "02", "12", "00", "01"]),
  )
}

// The end of a summary that has no conflicts, disputes or recorded parents.
pub const nothing_else = """
  Conflicting results: 0
  Disputed records: 0
  Parents consistent: 0
  Parents that couldn't be checked: 0
  Parents mismatched: 0

  """

test "markers from the other strand are only kept with --flip-strands" with scenarios {
  with_tool(() => {
    write_both_strands()
    expect run_command("merge a.bed b.bed --flip-strands --out all") == CommandResult {
      stdout: "Animals: 3\nMarkers kept: 4\nMarkers dropped: 1\nMarkers reversed: 2\n"
        + "Markers flipped: 2\n{nothing_else}",
    }

    expect run_command("show all/table.bed").stdout.lines() == [
      "marker\thill:Angus\thill:Daisy\thill:Fern",
      "m1:A\t2\t0\t2",
      "m2:A\t1\t2\t0",
      "m3:A\t0\t1\t2",
      "m4:A\t1\t2\t2",
    ]
    expect report("all/reversed.csv") == ["m2,b,G,A", "m4,b,C,A"]
    expect report("all/dropped.csv") == ["m5,different variants,A/G at 1:5 in a | T/G at 1:5 in b"]

    expect run_command("merge a.bed b.bed --out plain").stdout
      == "Animals: 3\nMarkers kept: 2\nMarkers dropped: 3\nMarkers reversed: 1\n{nothing_else}"
  })
}

test "only a marker with two single bases is flipped, and it counts once" with scenarios {
  with_tool(() => {
    write_table(
      "a",
      plain_bim(7, variants: ["0 C", "A G", "A C", "1 2", "AC G", "0 G", "A G"]),
      "hill Angus 0 0 1 -9",
      plain_bed(:by_animal, ["0210100"]),
    )
    write_table(
      "b",
      plain_bim(6, variants: ["A G", "c 0", "g t", "4 3", "GT C", "0 C"]) + "2 m7 0 7 T C",
      "hill Daisy 0 0 2 -9",
      plain_bed(:by_animal, ["1221102"]),
    )
    write_table(
      "c",
      plain_bim(3, variants: ["C T", "0 T", "T G"]),
      "hill Fern 0 0 2 -9",
      plain_bed(:by_animal, ["002"]),
    )
    expect run_command("merge a.bed b.bed c.bed --flip-strands --out all").stdout
      == "Animals: 3\nMarkers kept: 3\nMarkers dropped: 4\nMarkers reversed: 3\n"
        + "Markers flipped: 3\n{nothing_else}"
    expect run_command("show all/table.bed").stdout
      == "marker\thill:Angus\thill:Daisy\thill:Fern\nm1:A\t0\t1\t2\nm2:A\t2\t0\t2\nm3:A\t1\t0\t2\n"
  })
}

test "--flip-strands keeps A/T neither against A/T nor against T/A" with scenarios {
  with_tool(() => {
    (fam, bed) = ("hill Angus 0 0 1 -9", plain_bed(:by_animal, ["2222"]))
    write_table("a", plain_bim(4, variants: ["A T", "C G", "A T", "C G"]), fam, bed)
    write_table("b", plain_bim(4, variants: ["A T", "0 G", "T A", "G 0"]), fam, bed)
    expect run_command("merge a.bed b.bed --flip-strands --out all").stdout
      == "Animals: 1\nMarkers kept: 0\nMarkers dropped: 4\nMarkers reversed: 0\n"
        + "Markers flipped: 0\n{nothing_else}"
    expect read_file_bytes("all/table.bed") == plain_bed(:by_marker, [])
    expect report("all/dropped.csv") == [
      "m1,reversed or on the other strand,A/T at 1:1 in a | A/T at 1:1 in b",
      "m2,reversed or on the other strand,C/G at 1:2 in a | 0/G at 1:2 in b",
      "m3,reversed or on the other strand,A/T at 1:3 in a | T/A at 1:3 in b",
      "m4,reversed or on the other strand,C/G at 1:4 in a | G/0 at 1:4 in b",
    ]
  })
}

test "flipped markers are pooled, judged and used for parents as any others are" with scenarios {
  with_tool(() => {
    write_family("a", [("hill Angus 0 0 1", "002211"), ("hill Bruce 0 0 1", "220011")])
    var rows = List<Text>.filled_by(60, i => ["021", "202", "202", "021", "111", "110"][i % 6])
    rows[0] = "121"
    write_table(
      "b",
      plain_bim(60, variants: ["T C", "C T"]),
      "hill Angus 0 0 1 -9\nhill Fern Angus 0 2 -9\nhill Gorse Angus 0 1 -9\n",
      plain_bed(:by_marker, rows),
    )
    write_file("mated.txt", "hill Angus\nhill Bruce\n")
    expect run_command("merge a.bed b.bed --flip-strands --candidates mated.txt --out all").stdout
      == """
        Animals: 4
        Markers kept: 59
        Markers dropped: 1
        Markers reversed: 30
        Markers flipped: 59
        Conflicting results: 1
        Disputed records: 0
        Parents consistent: 1
        Parents that couldn't be checked: 0
        Parents mismatched: 1
          hill Fern conflicts with sire Angus at 39 of 59 markers
        Searches unresolved: 0
        Parents found: 1
          hill Fern fits sire hill Bruce

        """
    expect report("all/conflicts.csv") == ["hill,Angus,m1,A,0 in a | 1 in b"]
  })
}

test "--flip-strands with --same-strand is refused, with no summary or folder" with scenarios {
  with_tool(() => {
    write_both_strands()
    options = each("--flip-strands --same-strand", "--same-strand --flip-strands")
    run = run_command("merge a.bed {each("b", "absent")}.bed {options} --out all")
    expect (run.exit_code, run.stdout) == (2, "")
    expect run.stderr.contains("--same-strand and --flip-strands can't both be given")

    // This would fail if the refusal had left a folder.
    expect run_command("merge a.bed --out all").exit_code == 0
  })
}

test "a table from the other strand merges just as it would have from the same one" (
  markers: MarkerCount,
  seed: u64,
) with scenarios {
  with_tool(() => {
    var rng = random.new(seed), first = List<Text>(), same = List<Text>(), other = List<Text>()
    for _ in 0..markers {
      // Two bases, and then their pairs.
      bases = pick(edit rng, "AGTC GACT ACTG CAGT TCAG CTGA TGAC GTCA").char_list()
      first.push("{bases[0]} {bases[1]}")
      form = pick(edit rng, "x/y y/x 0/y x/0 0/x y/0").replace("/", " ")
      same.push(form.replace("x", "{bases[0]}").replace("y", "{bases[1]}"))
      other.push(form.replace("x", "{bases[2]}").replace("y", "{bases[3]}"))
    }

    results = random_grid(markers, 3, rng.next()).bed(:by_marker)
    write_table(
      "a",
      plain_bim(markers, variants: first),
      plain_fam(2),
      random_grid(markers, 2, seed).bed(:by_animal),
    )
    write_table("b", plain_bim(markers, variants: same), plain_fam(3), results)
    expect run_command("merge a.bed b.bed --max-missing 50 --out same").exit_code == 0

    write_file("b.bim", plain_bim(markers, variants: other))
    expect run_command("merge a.bed b.bed --max-missing 50 --flip-strands --out other").exit_code
      == 0
    for file in ["table.bed", "table.bim", "conflicts.csv", "dropped.csv", "reversed.csv"] {
      expect read_file_bytes("other/{file}") == read_file_bytes("same/{file}")
    }
  })
}

test "one ram's true results never conflict with --flip-strands, whatever strands were read" (
  markers: MarkerCount,
  seed: u64,
) with scenarios {
  with_tool(() => {
    var rng = random.new(seed), bims = List<Text>.filled(2, ""), rows = List<Text>.filled(2, "")
    for marker in 0..markers {
      // The variant that he has two copies of and the other, and then both on the other strand.
      kind = pick(edit rng, "A/G/T/C c/a/G/T A/T/T/A g/c/C/G 1/4/4/1 3/2/2/3 1/2/4/3 AC/GT/GT/AC")
      names = kind.split('/').list()
      for _ in 0..=rng.below(3) {
        (table, strand, counted) = (rng.below(2), 2 * rng.below(2), rng.below(2))
        bims[table].add("1 m{marker} 0 1 {names[strand + counted]} {names[strand + 1 - counted]}\n")
        rows[table].add(["2", "0"][counted])
      }
    }

    for i, name in ["a", "b"] {
      write_table(name, bims[i], "hill Angus 0 0 1 -9", plain_bed(:by_animal, [rows[i]]))
    }

    expect run_command("merge a.bed b.bed --flip-strands --out all").exit_code == 0
    expect report("all/conflicts.csv") == []
  })
}

test "--flip-strands drops a marker with two lines that don't show their strand" with scenarios {
  with_tool(() => {
    write_table(
      "a",
      plain_bim(9, variants: ["A G", "A T", "G C", "A T", "1 4", "AC GT", "A T", "C G", "1 2"]),
      "hill Angus 0 0 1 -9",
      plain_bed(:by_animal, ["221021201"]),
    )
    write_table(
      "b",
      plain_bim(7, variants: ["T C", "A T", "g c", "0 T", "1 4", "AC GT", "0 0"]) + "1 m9 0 9 1 2",
      "hill Daisy 0 0 2 -9",
      plain_bed(:by_animal, ["101221-2"]),
    )
    expect run_command("merge a.bed b.bed --flip-strands --max-missing 50 --out all").stdout
      == "Animals: 2\nMarkers kept: 4\nMarkers dropped: 5\nMarkers reversed: 0\n"
        + "Markers flipped: 1\n{nothing_else}"
    expect run_command("show all/table.bed").stdout
      == "marker\thill:Angus\thill:Daisy\nm1:A\t2\t1\nm7:A\t2\t-\nm8:C\t0\t-\nm9:1\t1\t2\n"
    expect report("all/dropped.csv").all(row => row.contains(",reversed or on the other strand,"))
  })
}

// Angus and Bruce are identical twins, and one of them is Fern's sire. Clover is her dam.
fn write_twins() {
  write_family("a", [
    ("hill Angus 0 0 1", "021"),
    ("hill Bruce 0 0 1", "021"),
    ("hill Fern 0 0 2", "012"),
  ])
  write_family("b", [("hill Clover 0 0 2", "102")])
}

// The files list both twins, Clover, and Ghost, who is in no table.
fn check_twins(options: Str) {
  expect run_command("merge a.bed b.bed {options} --out all") == CommandResult {
    stdout: "Animals: 4\nMarkers kept: 60\nMarkers dropped: 0\nMarkers reversed: 0\n{nothing_else}"
      + "Searches unresolved: 1\nParents found: 1\n  hill Fern fits dam hill Clover\n",
    stderr: "flockmerge: candidate hill Ghost isn't tried: it's in no table\n",
  }

  expect report("all/found.csv") == [
    "hill,Fern,sire,hill,Angus,60,0,several fit",
    "hill,Fern,sire,hill,Bruce,60,0,several fit",
    "hill,Fern,dam,hill,Clover,60,0,found",
  ]
}

test "twin rams in separate files of candidates are both tried" with scenarios {
  with_tool(() => {
    write_twins()
    write_file("own.txt", "hill Ghost\nhill Angus")
    write_file("hired.txt", "hill Bruce\n")
    write_file("ewes.txt", "hill Clover\nhill Bruce\n")
    check_twins("--candidates own.txt --candidates hired.txt --candidates ewes.txt")
  })
}

test "of several bad files of candidates, the first is named, before any table" with scenarios {
  with_tool(() => {
    write_file("good.txt", "hill ram\n")
    write_file("bad.txt", "hill ewe\nBruce\n")
    (files, expected) = each(
      ("absent good", refusal(2, "absent.txt: no such file or folder")),
      ("good absent bad", refusal(2, "absent.txt: no such file or folder")),
      ("good bad absent", refusal(1, "bad.txt: line 2: expected a flock and a tag")),
    )
    options = files.words().map(name => "--candidates {name}.txt").join(" ")
    expect run_command("merge {each("north", "absent")}.bed {options} --out all") == expected
  })
}

test "twin rams are both tried if their lines end in CR alone" with scenarios {
  with_tool(() => {
    write_twins()
    write_file(
      "mated.txt",
      "hill Angus\rhill Bruce 0 0 1 -9\r\rhill Clover\r\nhill Angus\rhill Ghost\r",
    )
    check_twins("--candidates mated.txt")
  })
}
