import ./helpers { Grid, random_grid, replaced }
import ./squares { side, zeros }
import ./records

type MarkerCount = Int where 0 <= it <= 2500

fn plain_evidence(results: Grid, rows: [Size], lamb: Size, parent: Size) -> Evidence {
  var evidence = Evidence {}
  for row in rows {
    lamb_copies = results.at(row, lamb).copies else continue
    parent_copies = results.at(row, parent).copies else continue
    evidence.compared += 1
    if (lamb_copies - parent_copies).abs() == 2 { evidence.conflicts += 1 }
  }

  evidence
}

fn check_against_plain(markers: Size, seed: u64) {
  results = random_grid(markers, 3, seed)
  rows: List<Size> = List.filled_by(markers, row => Size(row)).filter(row => row % 7 != 3)
  trios = [Trio { lamb: 2, parents: [0, 1] }]
  var counts = [Counts {}]
  for first in 0..markers by side {
    var strip = [zeros; 3], inherited = zeros
    for lane in 0..min(side, markers - first) {
      if (first + lane) % 7 != 3 { squares.add(edit inherited, lane) }
      for animal in 0..3 {
        edit word = strip[animal][lane / lanes]
        word = replaced(word, lane % lanes, results.at(first + lane, animal))
      }
    }

    compare_trios(strip, inherited, trios, edit counts)
  }

  for parent in 0..2 {
    totals = counts[0].totals[2 * parent..]
    expect Evidence { compared: totals[0], conflicts: totals[1] }
      == plain_evidence(results, rows, 2, parent)
  }
}

test "comparing agrees with the plain version" (markers: MarkerCount, seed: u64) {
  check_against_plain(markers, seed)
}

test "comparing over many strips agrees with the plain version" { check_against_plain(12_000, 1) }

fn Checks.list(self) -> List<Check> {
  var checks = List<Check>()
  for verdict in Verdict.all {
    for index in 0..@count(verdict) { checks.push(@at(verdict, index)) }
  }

  checks
}

test "every recorded parent gets a verdict" {
  roster = Roster.of(
    [
      records.parse_animals("hill ram 0 0 1 -9\nhill lamb ram lamb 1 -9"),
      records.parse_animals("hill lamb stranger 0 1 -9"),
    ],
    ignore_flock: false,
  )
  expect Pedigree.of(roster)
      .judged([Counts {}], 1)
      .list()
      .map(check => (check.role, check.parent, check.verdict))
    == [(:dam, "lamb", :own_parent), (:sire, "ram", :too_few), (:sire, "stranger", :untested)]
}

test "no lamb is skipped or repeated between batches" {
  fam = List.filled_by(batch_size + 2, i => "hill a{i} a0 0 1 -9\n").join("")
  pedigree = Pedigree.of(Roster.of([records.parse_animals(fam)], ignore_flock: false))
  expect pedigree.trios.map(trio => Int(trio.lamb)) == List.filled_by(batch_size + 1, i => i + 1)
}

test "a lamb with three recorded parents has the evidence about each" {
  fam = "hill ram 0 0 1 -9\nhill tup 0 0 1 -9\nhill ewe 0 0 2 -9\nhill lamb ram ewe 1 -9\nhill lamb tup 0 1 -9"
  pedigree = Pedigree.of(Roster.of([records.parse_animals(fam)], ignore_flock: false))
  expect pedigree.trios == [Trio { lamb: 3, parents: [0, 1] }, Trio { lamb: 3, parents: [2, 2] }]
  counts = [Counts { totals: [60, 0, 70, 9] }, Counts { totals: [80, 0, 80, 0] }]
  expect pedigree.judged(counts, 1)
      .list()
      .map(check => (check.parent, check.evidence.compared, check.verdict))
    == [("tup", 70, :mismatch), ("ram", 60, :consistent), ("ewe", 80, :consistent)]
}

test "an animal that's recorded in both roles keeps both slots, if the lamb has a third parent" {
  fam = "hill ram 0 0 1 -9\nhill ewe 0 0 2 -9\nhill lamb ram ram 1 -9\nhill lamb 0 ewe 1 -9"
  pedigree = Pedigree.of(Roster.of([records.parse_animals(fam)], ignore_flock: false))
  expect pedigree.trios == [Trio { lamb: 2, parents: [0, 0] }, Trio { lamb: 2, parents: [1, 1] }]
}

expect judge(Evidence { compared: 200, conflicts: 2 }, 1) == :consistent
expect judge(Evidence { compared: 199, conflicts: 2 }, 1) == :mismatch
expect judge(Evidence { compared: 50 }, 0) == :consistent
expect judge(Evidence { compared: 49 }, 1) == :too_few
expect judge(Evidence { compared: 10, conflicts: 5 }, 1) == :mismatch
