// Searching for parents among the candidates.
import random
import server/scenarios { read_file, run_command, write_file }
import ../helpers { plain_bed, random_grid }
import ../main { report, unplaced_advice, with_tool, write_family, write_table }
import ../plain_merge { Lab, Options }
import ./against_plain { check_merge }
import ./generated { Limit, random_animal, random_labs, with_one_flock_per_tag }

// Checks the rows of found.csv and the end of the summary, and returns what's on standard error.
fn check_search(arguments: Str, mated: Str, rows: [Text], ending: Str) -> Text {
  write_file("mated.txt", mated)
  plain = run_command("merge {arguments} --out plain")
  run = run_command("merge {arguments} --candidates mated.txt --out all")
  expect (run.exit_code, run.stdout) == (0, plain.stdout + ending)
  expect read_file("all/found.csv")
    == "flock,lamb,role,parent_flock,parent,compared,conflicts,verdict\n"
      + rows.map(row => "{row}\n").join("")
  expect read_file("plain/found.csv") is none
  run.stderr
}

test "the right sire is found in another flock, and a tie goes by the table's order"
    with scenarios {
  with_tool(() => {
    write_family("a", [
      ("hill Angus 0 0 1", "002211"),
      ("hill Daisy 0 0 2", "021120"),
      ("hill Fern Angus Daisy 2", "120121"),
    ])
    write_family("b", [("dale Bruce 0 0 1", "002211")], variants: "G A")
    expect check_search(
      "a.bed b.bed{each("", " --by-animal")}",
      each("hill Angus\n\ndale\tBruce 0 0 1 -9\ndale Bruce\n", "dale Bruce\nhill Angus"),
      ["hill,Daisy,sire,hill,Angus,60,10,none fits", "hill,Fern,sire,dale,Bruce,60,0,found"],
      "Searches unresolved: 1\nParents found: 1\n  hill Fern fits sire dale Bruce\n",
    ) == ""
  })
}

test "a recorded dam tells apart two rams that both pass" with scenarios {
  with_tool(() => {
    write_family("a", [
      ("hill Angus 0 0 1", "001122"),
      ("hill Bruce 0 0 1", "201122"),
      ("hill Daisy 0 0 2", "021110"),
    ])
    write_family("b", [("hill Fern 0 Daisy 2", "111121"), ("hill Gorse 0 0 1", "101212")])
    expect check_search(
      "a.bed b.bed",
      "hill Bruce\nhill Angus\n",
      [
        "hill,Daisy,sire,hill,Angus,60,20,none fits",
        "hill,Fern,sire,hill,Bruce,60,0,found",
        "hill,Gorse,sire,hill,Angus,60,0,several fit",
        "hill,Gorse,sire,hill,Bruce,60,0,several fit",
      ],
      "Searches unresolved: 2\nParents found: 1\n  hill Fern fits sire hill Bruce\n",
    ) == ""
  })
}

test "a second chip tells two rams apart, without its markers on X" with scenarios {
  with_tool(() => {
    write_family("a", [
      ("hill Angus 0 0 1", "021"),
      ("hill Bruce 0 0 1", "021"),
      ("hill Gorse 0 0 1", "012"),
    ])
    write_table(
      "b",
      "1 x1 0 5 A G\n1 x2 0 15 A G\n1 x3 0 25 A G\nX x4 0 35 A G\nX x5 0 45 A G\nX x6 0 55 A G\n",
      "hill Angus 0 0 1 -9\nhill Bruce 0 0 1 -9\nhill Gorse 0 0 1 -9\n",
      plain_bed(:by_marker, ["012", "022", "012", "202", "202", "202"]),
    )
    expect check_search(
      "a.bed b.bed",
      "hill Angus\nhill Bruce\n",
      ["hill,Gorse,sire,hill,Bruce,63,0,found"],
      "Searches unresolved: 0\nParents found: 1\n  hill Gorse fits sire hill Bruce\n",
    ) == ""
  })
}

test "of two rams and two ewes that all pass, the one pair that agrees is found" with scenarios {
  with_tool(() => {
    write_family("a", [("hill Angus 0 0 1", "001111"), ("hill Bruce 0 0 1", "201111")])
    write_family("b", [
      ("hill Clover 0 0 2", "001111"),
      ("hill Daisy 0 0 2", "021111"),
      ("hill Fern 0 0 2", "110212"),
    ])
    expect check_search(
      "a.bed b.bed",
      "hill Daisy\nhill Clover\nhill Bruce\nhill Angus\n",
      ["hill,Fern,sire,hill,Bruce,60,0,found", "hill,Fern,dam,hill,Daisy,60,0,found"],
      "Searches unresolved: 0\nParents found: 2\n"
        + "  hill Fern fits sire hill Bruce\n  hill Fern fits dam hill Daisy\n",
    ) == ""
  })
}

test "a ram isn't tried as the sire of his recorded dam, even a disputed or mismatched one"
    with scenarios {
  with_tool(() => {
    write_family("a", [
      ("hill Clover 0 0 2", each("012012", "220220")),
      ("hill Bram 0 Clover 1", "112001"),
      ("hill Fern 0 0 2", "202110"),
    ])
    write_family("b", [("hill Bram 0 Daisy 1", "112001")])
    expect check_search(
      each("a.bed", "a.bed b.bed"),
      "hill Bram\nhill Ghost\n",
      ["hill,Fern,sire,hill,Bram,60,0,found"],
      "Searches unresolved: 0\nParents found: 1\n  hill Fern fits sire hill Bram\n",
    ) == "flockmerge: candidate hill Ghost isn't tried: it's in no table\n"
  })
}

test "a sire and dam together may conflict at twice the limit, and no more" with scenarios {
  with_tool(() => {
    (angus, daisy) = ("0000" + "02".repeat(28), "0000" + "20".repeat(28))
    fern = "1110".pad_end(60, '1')
    write_family("a", [("hill Angus 0 0 1", angus), ("hill Daisy 0 0 2", daisy)])
    write_family("b", [("hill Fern 0 Daisy 2", fern), ("hill Gorse 0 Daisy 1", "1")])
    expect check_search(
      "a.bed b.bed --max-parent-conflicts 2.5",
      "hill Angus\nhill Daisy\n",
      [
        "hill,Fern,sire,hill,Angus,60,0,found",
        "hill,Gorse,sire,hill,Angus,60,0,not with the other parent",
      ],
      "Searches unresolved: 1\nParents found: 1\n  hill Fern fits sire hill Angus\n",
    ) == ""
  })
}

test "a search follows --ignore-flock and --check-unplaced, and needs 50 markers" with scenarios {
  with_tool(() => {
    results = "011201".repeat(10)
    (fern, gorse) = (results[..50].pad_end(60, '-'), results[..49].pad_end(60, '-'))
    write_family("a", [("hill Angus 0 0 1", "002211"), ("hill Bruce 0 0 1", "002211")], "0")
    write_family(
      "b",
      [("lab Bruce 0 0 2", "002211"), ("lab Fern 0 0 2", fern), ("lab Gorse 0 0 1", gorse)],
      "0",
    )
    expect check_search(
      "a.bed b.bed --ignore-flock --check-unplaced --max-missing 100",
      "farm Angus\nfarm Bruce\n",
      ["lab,Fern,sire,hill,Angus,50,0,found", "lab,Gorse,sire,,,,,too few markers"],
      "Searches unresolved: 1\nParents found: 1\n  lab Fern fits sire hill Angus\n",
    ) == "flockmerge: candidate farm Bruce isn't tried: its merged sex isn't 1 or 2\n"
  })
}

test "a search with too few markers suggests --check-unplaced as a parent does, and just once"
    with scenarios {
  with_tool(() => {
    (chromosome, option, verdict, stderr) = each(
      ("0", "", "too few markers", unplaced_advice),
      ("0", " --check-unplaced", "found", ""),
      ("X", "", "too few markers", ""),
    )
    (fern, gorse) = ("hill Fern 0 0 2", "hill Gorse {each("0", "Angus")} 0 1")
    write_family("a", [("hill Angus 0 0 1", "01"), (fern, "11"), (gorse, "11")], chromosome)
    write_file("mated.txt", "hill Angus\n")
    run = run_command("merge a.bed --candidates mated.txt --out all{option}")
    expect report("all/found.csv")[0].ends_with(verdict)
    expect (run.exit_code, run.stderr) == (0, stderr)
  })
}

test "an empty file of candidates gives an empty list" with scenarios {
  with_tool(() => {
    expect check_search("north.bed", "", [], "Searches unresolved: 0\nParents found: 0\n") == ""
  })
}

test "found.csv's names can't be run by a spreadsheet" with scenarios {
  with_tool(() => {
    write_family("a", [("=hill @ram 0 0 1", "1"), ("a,b +lamb 0 0 2", "1"), ("=c d 0 0 2", "-")])
    expect check_search(
      "a.bed --max-missing 100",
      "=hill @ram",
      [
        `"a,b","'+lamb","sire","'=hill","'@ram","60","0","found"`,
        `"'=c","d","sire","","","","","too few markers"`,
      ],
      "Searches unresolved: 1\nParents found: 1\n  a,b +lamb fits sire =hill @ram\n",
    ) == ""
  })
}

// Tables that keep most of their markers, and in which some animals have few results. Random
// results conflict with one parent 22% of the time and with two 44%, so a limit near 22 gives every
// verdict.
fn check_random_search(
  markers: Size,
  animals: Size,
  options: Options,
  seed: u64,
) -> plain_merge.Output {
  var rng = random.new(seed)
  var labs = random_labs(markers, animals, seed).map(with_one_flock_per_tag)
  for edit lab in labs {
    for row, edit marker in lab.markers {
      if row % 8 != 0 {
        marker = plain_merge.Marker {
          ..marker,
          chromosome: "1",
          name: "s{row}",
          counted: "A",
          other: "G",
        }
      }
    }

    for column, edit animal in lab.animals {
      if rng.below(8) != 0 { animal.fields[2] = "{1 + animal.tag[1] % 2}" }
      if rng.below(5) != 0 { continue }
      for row in rng.below(markers + 1)..markers { lab.results.set(row, column, :missing) }
    }
  }

  candidates = List.filled_by(animals, _ => {
    animal = random_animal(edit rng, animals + 1)
    (animal.flock, animal.tag)
  })

  check_merge(labs, Options { ..options, max_missing: 60, max_conflicts: 100, candidates }, seed)
}

type SearchedMarkers = Int where 60 <= it <= 300
type SearchedAnimals = Int where 0 <= it <= 14

test "a search agrees with the plain version, and changes no other output" (
  markers: SearchedMarkers,
  animals: SearchedAnimals,
  limit: Limit,
  flags: [Bool; 4],
  seed: u64,
) with scenarios {
  options = Options {
    max_parent_conflicts: if flags[0] { limit } else { 18 + limit % 8 },
    ignore_flock: flags[1],
    by_animal: flags[2],
    check_unplaced: flags[3],
  }

  with_tool(() => { _ = check_random_search(markers, animals, options, seed) })
}

test "a search with several strips and every verdict agrees with the plain version" with scenarios {
  with_tool(() => {
    rows = check_random_search(300, 30, Options { max_parent_conflicts: 19 }, 12).lines["found.csv"]
    expect Set.of(rows.map(row => row.split(',').list()[7])).size == 5
  })
}

test "a search on overlapping chips of different sizes agrees with the plain version" (seed: u64)
    with scenarios {
  var rng = random.new(seed), labs = List<Lab>()
  for name in ["p", "q", "r"] {
    var markers = List<plain_merge.Marker>(), animals = List<plain_merge.Animal>()
    rarity = [1, 2, 8][rng.below(3)]
    for position in 0..600 {
      if rng.below(rarity) != 0 { continue }
      markers.push(plain_merge.Marker {
        chromosome: "1",
        name: "m{position}",
        position,
        counted: "A",
        other: "G",
      })
    }

    for i in 0..8 {
      fields: List<Text> = ["0", if i == 7 { "a1" } else { "0" }, "{1 + i % 2}", "-9"]
      if rng.below(2) == 0 {
        animals.push(plain_merge.Animal { flock: "hill", tag: "a{i}", fields })
      }
    }

    results = random_grid(markers.size, animals.size, rng.next())
    labs.push(Lab { name, markers, animals, results })
  }

  candidates = List<(Text, Text)>.filled_by(4, i => ("hill", "a{i}"))
  options = Options { max_missing: 80, max_parent_conflicts: 23, candidates }
  with_tool(() => { _ = check_merge(labs, options, seed) })
}
