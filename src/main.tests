// These tests run the real main on a simulated machine.
import random
import server/scenarios {
  CommandResult, check_all_or_nothing, check_concurrent, read_file, read_file_bytes, remove_file,
  run_command, start_command, write_file,
}
import sim
import ./commands/against_plain { check_merge }
import ./commands/generated {
  FewLines, Limit, MarkerCount, pick, random_animal, random_labs, with_one_flock_per_tag,
}
import ./helpers { plain_bed, plain_bim, plain_fam, random_grid }
import ./plain_merge { Lab, Options }

pub fn write_table(name: Str, bim: Str, fam: Str, bed: [u8]) {
  write_file("{name}.bim", bim)
  write_file("{name}.fam", fam)
  write_file("{name}.bed", bed)
}

pub const north_bim = "1 m1 0 100 A G\n1 m2 0 200 C T\n2 m3 0 50 A C\n"
pub const north_fam = "hill ram 0 0 1 -9\nhill ewe 0 0 2 -9\n"

// Runs a test's commands on a machine that starts with the table north.
pub fn with_tool(scene: fn()) {
  scenarios.run(main, autostart: false, () => {
    write_table("north", north_bim, north_fam, plain_bed(:by_animal, ["20-", "112"]))
    scene()
  })
}

pub fn refusal(exit_code: Int, message: Str) -> CommandResult {
  CommandResult { exit_code, stderr: "flockmerge: {message}\n" }
}

// Returns a report's rows, without its header.
pub fn report(path: Str) -> List<Text> {
  text = read_file(path) else panic("the report was saved")
  text.lines()[1..].map(line => "{line}")
}

// It has north's ewe and a lamb, with m2 reversed and other variants at m3.
pub fn write_south() {
  write_table(
    "south",
    "1 m2 0 200 T C\n2 m3 0 50 A G\n1 m1 0 100 A G\n",
    "hill lamb ram ewe 1 -9\nhill ewe 0 0 1 -9\n",
    plain_bed(:by_marker, ["21", "00", "12"]),
  )
}

test "a lamb is checked against parents that another laboratory tested" with scenarios {
  with_tool(() => {
    // Only the first 60 markers count. The rest are on X, Y and MT, or get dropped.
    places = List<Text>.filled(60, "1") + ["X", "28", "MT", "1"]
    write_table(
      "old",
      plain_bim(64, places, ["G A"]),
      "hill ram 0 0 1 -9\nhill ewe 0 0 2 -9\n",
      plain_bed(:by_animal, ["0".repeat(60) + "2222", "22" + "1".repeat(58) + "222-"]),
    )
    write_table("young", plain_bim(64, places), "vale lamb ram ewe 1 -9\n", plain_bed(:by_animal, [
      "2".repeat(64),
    ]))

    run = run_command("merge old.bed young.bed --out all --ignore-flock")
    expect run.exit_code == 0
    expect run.stdout.ends_with(
      "mismatched: 1\n  vale lamb conflicts with dam ewe at 2 of 60 markers\n"
    )
    expect report("all/parents.csv")
      == ["vale,lamb,dam,ewe,60,2,mismatch", "vale,lamb,sire,ram,60,0,consistent"]

    lax = run_command(
      "merge old.bed young.bed --out lax --ignore-flock --max-parent-conflicts 3.34"
    )
    expect lax.stdout.ends_with("mismatched: 0\n")

    expect run_command("merge old.bed young.bed --out apart").exit_code == 0
    expect report("apart/parents.csv")[0] == "vale,lamb,sire,ram,0,0,parent not in the tables"
  })
}

pub const unplaced_advice = "flockmerge: a parent has too few markers; if no unplaced marker is on X, Y or MT, --check-unplaced uses those too\n"

// Two animals' results at some markers, which never conflict.
pub fn agreeing_rows(count: Size) -> List<Text> {
  List<Text>.filled_by(count, i => ["01", "11", "21"][i % 3])
}

const sire_and_son = "hill Angus 0 0 1 -9\nhill Bram Angus 0 1 -9\n"

// They agree at 50 markers on 1 to 26 and XY, and differ at five that are or might be on X.
fn write_sire_and_son() {
  places = List.filled_by(49, i => "{1 + i % 26}") + ["XY", "OAR_X", "NC_056080.1", "0", "31", "X"]
  rows = agreeing_rows(50) + List<Text>.filled(5, "20")
  write_table("a", plain_bim(55, places), sire_and_son, plain_bed(:by_marker, rows))
}

test "a true sire isn't reported for markers that might be on X" with scenarios {
  with_tool(() => {
    write_sire_and_son()
    run = run_command("merge a.bed --out all")
    expect report("all/parents.csv") == ["hill,Bram,sire,Angus,50,0,consistent"]
    expect (run.exit_code, run.stderr) == (0, "")
    expect run.stdout.contains("Markers kept: 55\n") and run.stdout.ends_with("mismatched: 0\n")
  })
}

test "--check-unplaced checks everywhere but X, Y and MT" with scenarios {
  with_tool(() => {
    write_sire_and_son()
    run = run_command("merge a.bed --check-unplaced --out all")
    expect (run.exit_code, run.stderr) == (0, "")
    expect run.stdout.ends_with("  hill Bram conflicts with sire Angus at 4 of 54 markers\n")
  })
}

test "--check-unplaced is suggested just when it would bring in a kept marker" with scenarios {
  with_tool(() => {
    (chromosome, results, option, is_suggested) = each(
      ("0", "20", "", true),
      ("OAR_X", "20", " --by-animal", true),
      ("0", "11", " --check-unplaced", false),
      ("X", "20", "", false),
      ("0", "2-", "", false),
    )
    write_table("a", plain_bim(2, [chromosome, "1"]), sire_and_son, plain_bed(:by_marker, [
      results,
      "11",
    ]))
    run = run_command("merge a.bed --out all{option}")
    expect report("all/parents.csv")[0].ends_with("too few markers")
    expect run.exit_code == 0
    expect run.stderr == if is_suggested { unplaced_advice } else { "" }
  })
}

test "a bad file of candidates is refused, with no summary or folder" with scenarios {
  with_tool(() => {
    command = "merge north.bed --candidates mated.txt --out all{each("", " --ignore-flock")}"
    expect run_command(command) == refusal(2, "mated.txt: no such file or folder")

    write_file("mated.txt", "hill Angus\nBruce\n")
    expect run_command(command) == refusal(1, "mated.txt: line 2: expected a flock and a tag")

    write_file("mated.txt", concat(["hill Sk", [0xe5], "l\n"]))
    expect run_command(command) == refusal(1, "mated.txt: line 1: it isn't UTF-8 text")

    // This would fail if a refusal had left a folder.
    expect run_command("merge north.bed --out all").exit_code == 0
  })
}

test "a candidate that can't be tried is named once, and can't control the terminal"
    with scenarios {
  with_tool(() => {
    write_south()
    write_file("mated.txt", "hill ewe\nhill ram\nhill \u{1b}[31mGhost\n".repeat(2))
    run = run_command("merge north.bed south.bed --candidates mated.txt --out all")
    expect run.exit_code == 0
    expect run.stderr.lines() == [
      "flockmerge: candidate hill ewe isn't tried: its merged sex isn't 1 or 2",
      `flockmerge: candidate hill \x1b[31mGhost isn't tried: it's in no table`,
    ]
  })
}

// Each animal has its flock, tag, parents and sex, and results that are repeated to fill 60
// markers.
pub fn write_family(
  name: Str,
  animals: [(Str, Str)],
  chromosome: Str = "1",
  variants: Str = "A G",
) {
  write_table(
    name,
    plain_bim(60, [chromosome], [variants]),
    animals.map(each => "{each.0} -9\n").join(""),
    plain_bed(:by_animal, animals.map(each => each.1.repeat(60 / each.1.size))),
  )
}

// Checks the rows of found.csv and the end of the summary, and returns what's on standard error.
fn check_search(arguments: Str, mated: Str, rows: [Text], ending: Str) -> Text {
  write_file("mated.txt", mated)
  plain = run_command("merge {arguments} --out plain")
  run = run_command("merge {arguments} --candidates mated.txt --out all")
  expect (run.exit_code, run.stdout) == (0, plain.stdout + ending)
  expect read_file("all/found.csv")
    == "flock,lamb,role,parent_flock,parent,compared,conflicts,verdict\n"
      + rows.map(row => "{row}\n").join("")
  expect read_file("plain/found.csv") is none
  run.stderr
}

test "the right sire is found in another flock, and a tie goes by the table's order"
    with scenarios {
  with_tool(() => {
    write_family("a", [
      ("hill Angus 0 0 1", "002211"),
      ("hill Daisy 0 0 2", "021120"),
      ("hill Fern Angus Daisy 2", "120121"),
    ])
    write_family("b", [("dale Bruce 0 0 1", "002211")], variants: "G A")
    expect check_search(
      "a.bed b.bed{each("", " --by-animal")}",
      each("hill Angus\n\ndale\tBruce 0 0 1 -9\ndale Bruce\n", "dale Bruce\nhill Angus"),
      ["hill,Daisy,sire,hill,Angus,60,10,none fits", "hill,Fern,sire,dale,Bruce,60,0,found"],
      "Searches unresolved: 1\nParents found: 1\n  hill Fern fits sire dale Bruce\n",
    ) == ""
  })
}

test "a recorded dam tells apart two rams that both pass" with scenarios {
  with_tool(() => {
    write_family("a", [
      ("hill Angus 0 0 1", "001122"),
      ("hill Bruce 0 0 1", "201122"),
      ("hill Daisy 0 0 2", "021110"),
    ])
    write_family("b", [("hill Fern 0 Daisy 2", "111121"), ("hill Gorse 0 0 1", "101212")])
    expect check_search(
      "a.bed b.bed",
      "hill Bruce\nhill Angus\n",
      [
        "hill,Daisy,sire,hill,Angus,60,20,none fits",
        "hill,Fern,sire,hill,Bruce,60,0,found",
        "hill,Gorse,sire,hill,Angus,60,0,several fit",
        "hill,Gorse,sire,hill,Bruce,60,0,several fit",
      ],
      "Searches unresolved: 2\nParents found: 1\n  hill Fern fits sire hill Bruce\n",
    ) == ""
  })
}

test "of two rams and two ewes that all pass, the one pair that agrees is found" with scenarios {
  with_tool(() => {
    write_family("a", [("hill Angus 0 0 1", "001111"), ("hill Bruce 0 0 1", "201111")])
    write_family("b", [
      ("hill Clover 0 0 2", "001111"),
      ("hill Daisy 0 0 2", "021111"),
      ("hill Fern 0 0 2", "110212"),
    ])
    expect check_search(
      "a.bed b.bed",
      "hill Daisy\nhill Clover\nhill Bruce\nhill Angus\n",
      ["hill,Fern,sire,hill,Bruce,60,0,found", "hill,Fern,dam,hill,Daisy,60,0,found"],
      "Searches unresolved: 0\nParents found: 2\n"
        + "  hill Fern fits sire hill Bruce\n  hill Fern fits dam hill Daisy\n",
    ) == ""
  })
}

test "a ram isn't tried as the sire of his recorded dam, even a disputed or mismatched one"
    with scenarios {
  with_tool(() => {
    write_family("a", [
      ("hill Clover 0 0 2", each("012012", "220220")),
      ("hill Bram 0 Clover 1", "112001"),
      ("hill Fern 0 0 2", "202110"),
    ])
    write_family("b", [("hill Bram 0 Daisy 1", "112001")])
    expect check_search(
      each("a.bed", "a.bed b.bed"),
      "hill Bram\nhill Ghost\n",
      ["hill,Fern,sire,hill,Bram,60,0,found"],
      "Searches unresolved: 0\nParents found: 1\n  hill Fern fits sire hill Bram\n",
    ) == "flockmerge: candidate hill Ghost isn't tried: it's in no table\n"
  })
}

test "a search follows --ignore-flock and --check-unplaced, and needs 50 markers" with scenarios {
  with_tool(() => {
    results = "011201".repeat(10)
    (fern, gorse) = (results[..50].pad_end(60, '-'), results[..49].pad_end(60, '-'))
    write_family("a", [("hill Angus 0 0 1", "002211"), ("hill Bruce 0 0 1", "002211")], "0")
    write_family(
      "b",
      [("lab Bruce 0 0 2", "002211"), ("lab Fern 0 0 2", fern), ("lab Gorse 0 0 1", gorse)],
      "0",
    )
    expect check_search(
      "a.bed b.bed --ignore-flock --check-unplaced --max-missing 100",
      "farm Angus\nfarm Bruce\n",
      ["lab,Fern,sire,hill,Angus,50,0,found", "lab,Gorse,sire,,,,,too few markers"],
      "Searches unresolved: 1\nParents found: 1\n  lab Fern fits sire hill Angus\n",
    ) == "flockmerge: candidate farm Bruce isn't tried: its merged sex isn't 1 or 2\n"
  })
}

test "a search with too few markers suggests --check-unplaced as a parent does, and just once"
    with scenarios {
  with_tool(() => {
    (chromosome, option, verdict, stderr) = each(
      ("0", "", "too few markers", unplaced_advice),
      ("0", " --check-unplaced", "found", ""),
      ("X", "", "too few markers", ""),
    )
    (fern, gorse) = ("hill Fern 0 0 2", "hill Gorse {each("0", "Angus")} 0 1")
    write_family("a", [("hill Angus 0 0 1", "01"), (fern, "11"), (gorse, "11")], chromosome)
    write_file("mated.txt", "hill Angus\n")
    run = run_command("merge a.bed --candidates mated.txt --out all{option}")
    expect report("all/found.csv")[0].ends_with(verdict)
    expect (run.exit_code, run.stderr) == (0, stderr)
  })
}

test "a sire and dam together may conflict at twice the limit, and no more" with scenarios {
  with_tool(() => {
    (angus, daisy) = ("0000" + "02".repeat(28), "0000" + "20".repeat(28))
    fern = "1110".pad_end(60, '1')
    write_family("a", [("hill Angus 0 0 1", angus), ("hill Daisy 0 0 2", daisy)])
    write_family("b", [("hill Fern 0 Daisy 2", fern), ("hill Gorse 0 Daisy 1", "1")])
    expect check_search(
      "a.bed b.bed --max-parent-conflicts 2.5",
      "hill Angus\nhill Daisy\n",
      [
        "hill,Fern,sire,hill,Angus,60,0,found",
        "hill,Gorse,sire,hill,Angus,60,0,not with the other parent",
      ],
      "Searches unresolved: 1\nParents found: 1\n  hill Fern fits sire hill Angus\n",
    ) == ""
  })
}

test "an empty file of candidates gives an empty list" with scenarios {
  with_tool(() => {
    expect check_search("north.bed", "", [], "Searches unresolved: 0\nParents found: 0\n") == ""
  })
}

test "found.csv's names can't be run by a spreadsheet" with scenarios {
  with_tool(() => {
    write_family("a", [("=hill @ram 0 0 1", "1"), ("a,b +lamb 0 0 2", "1"), ("=c d 0 0 2", "-")])
    expect check_search(
      "a.bed --max-missing 100",
      "=hill @ram",
      [
        `"a,b","'+lamb","sire","'=hill","'@ram","60","0","found"`,
        `"'=c","d","sire","","","","","too few markers"`,
      ],
      "Searches unresolved: 1\nParents found: 1\n  a,b +lamb fits sire =hill @ram\n",
    ) == ""
  })
}

// Tables that keep most of their markers, and in which some animals have few results. Random
// results conflict with one parent 22% of the time and with two 44%, so a limit near 22 gives every
// verdict.
fn check_random_search(
  markers: Size,
  animals: Size,
  options: Options,
  seed: u64,
) -> plain_merge.Output {
  var rng = random.new(seed)
  var labs = random_labs(markers, animals, seed).map(with_one_flock_per_tag)
  for edit lab in labs {
    for row, edit marker in lab.markers {
      if row % 8 != 0 {
        marker = plain_merge.Marker {
          ..marker,
          chromosome: "1",
          name: "s{row}",
          counted: "A",
          other: "G",
        }
      }
    }

    for column, edit animal in lab.animals {
      if rng.below(8) != 0 { animal.fields[2] = "{1 + animal.tag[1] % 2}" }
      if rng.below(5) != 0 { continue }
      for row in rng.below(markers + 1)..markers { lab.results.set(row, column, :missing) }
    }
  }

  candidates = List.filled_by(animals, _ => {
    animal = random_animal(edit rng, animals + 1)
    (animal.flock, animal.tag)
  })

  check_merge(labs, Options { ..options, max_missing: 60, max_conflicts: 100, candidates }, seed)
}

type SearchedMarkers = Int where 60 <= it <= 300
type SearchedAnimals = Int where 0 <= it <= 14

test "a search agrees with the plain version, and changes no other output" (
  markers: SearchedMarkers,
  animals: SearchedAnimals,
  limit: Limit,
  flags: [Bool; 4],
  seed: u64,
) with scenarios {
  options = Options {
    max_parent_conflicts: if flags[0] { limit } else { 18 + limit % 8 },
    ignore_flock: flags[1],
    by_animal: flags[2],
    check_unplaced: flags[3],
  }

  with_tool(() => { _ = check_random_search(markers, animals, options, seed) })
}

test "a search with several strips and every verdict agrees with the plain version" with scenarios {
  with_tool(() => {
    rows = check_random_search(300, 30, Options { max_parent_conflicts: 19 }, 12).lines["found.csv"]
    expect Set.of(rows.map(row => row.split(',').list()[7])).size == 5
  })
}

test "a search on overlapping chips of different sizes agrees with the plain version" (seed: u64)
    with scenarios {
  var rng = random.new(seed), labs = List<Lab>()
  for name in ["p", "q", "r"] {
    var markers = List<plain_merge.Marker>(), animals = List<plain_merge.Animal>()
    rarity = [1, 2, 8][rng.below(3)]
    for position in 0..600 {
      if rng.below(rarity) != 0 { continue }
      markers.push(plain_merge.Marker {
        chromosome: "1",
        name: "m{position}",
        position,
        counted: "A",
        other: "G",
      })
    }

    for i in 0..8 {
      fields: List<Text> = ["0", if i == 7 { "a1" } else { "0" }, "{1 + i % 2}", "-9"]
      if rng.below(2) == 0 {
        animals.push(plain_merge.Animal { flock: "hill", tag: "a{i}", fields })
      }
    }

    results = random_grid(markers.size, animals.size, rng.next())
    labs.push(Lab { name, markers, animals, results })
  }

  candidates = List<(Text, Text)>.filled_by(4, i => ("hill", "a{i}"))
  options = Options { max_missing: 80, max_parent_conflicts: 23, candidates }
  with_tool(() => { _ = check_merge(labs, options, seed) })
}

// The end of a summary that has no conflicts, disputes or recorded parents.
pub const nothing_else = """
  Conflicting results: 0
  Disputed records: 0
  Parents consistent: 0
  Parents that couldn't be checked: 0
  Parents mismatched: 0

  """

// Angus and Bruce are identical twins, and one of them is Fern's sire. Clover is her dam.
fn write_twins() {
  write_family("a", [
    ("hill Angus 0 0 1", "021"),
    ("hill Bruce 0 0 1", "021"),
    ("hill Fern 0 0 2", "012"),
  ])
  write_family("b", [("hill Clover 0 0 2", "102")])
}

// The files list both twins, Clover, and Ghost, who is in no table.
fn check_twins(options: Str) {
  expect run_command("merge a.bed b.bed {options} --out all") == CommandResult {
    stdout: "Animals: 4\nMarkers kept: 60\nMarkers dropped: 0\nMarkers reversed: 0\n{nothing_else}"
      + "Searches unresolved: 1\nParents found: 1\n  hill Fern fits dam hill Clover\n",
    stderr: "flockmerge: candidate hill Ghost isn't tried: it's in no table\n",
  }

  expect report("all/found.csv") == [
    "hill,Fern,sire,hill,Angus,60,0,several fit",
    "hill,Fern,sire,hill,Bruce,60,0,several fit",
    "hill,Fern,dam,hill,Clover,60,0,found",
  ]
}

test "twin rams in separate files of candidates are both tried" with scenarios {
  with_tool(() => {
    write_twins()
    write_file("own.txt", "hill Ghost\nhill Angus")
    write_file("hired.txt", "hill Bruce\n")
    write_file("ewes.txt", "hill Clover\nhill Bruce\n")
    check_twins("--candidates own.txt --candidates hired.txt --candidates ewes.txt")
  })
}

test "of several bad files of candidates, the first is named, before any table" with scenarios {
  with_tool(() => {
    write_file("good.txt", "hill ram\n")
    write_file("bad.txt", "hill ewe\nBruce\n")
    (files, expected) = each(
      ("absent good", refusal(2, "absent.txt: no such file or folder")),
      ("good absent bad", refusal(2, "absent.txt: no such file or folder")),
      ("good bad absent", refusal(1, "bad.txt: line 2: expected a flock and a tag")),
    )
    options = files.words().map(name => "--candidates {name}.txt").join(" ")
    expect run_command("merge {each("north", "absent")}.bed {options} --out all") == expected
  })
}

test "twin rams are both tried if their lines end in CR alone" with scenarios {
  with_tool(() => {
    write_twins()
    write_file(
      "mated.txt",
      "hill Angus\rhill Bruce 0 0 1 -9\r\rhill Clover\r\nhill Angus\rhill Ghost\r",
    )
    check_twins("--candidates mated.txt")
  })
}
