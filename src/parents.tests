import ./helpers { random_grid }
import ./records

type MarkerCount = Int where 0 <= it <= 2500

fn plain_evidence(results: Grid, rows: [Size], lamb: Size, parent: Size) -> Evidence {
  var evidence = Evidence {}
  for row in rows {
    lamb_copies = results.at(row, lamb).copies else continue
    parent_copies = results.at(row, parent).copies else continue
    evidence.compared += 1
    if (lamb_copies - parent_copies).abs() == 2 { evidence.conflicts += 1 }
  }

  evidence
}

fn check_against_plain(markers: Size, seed: u64) {
  results = random_grid(markers, 3, seed)
  rows: List<Size> = List.filled_by(markers, row => Size(row)).filter(row => row % 7 != 3)
  pairs = [Pair { lamb: 2, parent: 0, check: 0 }, Pair { lamb: 2, parent: 1, check: 1 }]
  expect compare_pairs(results, rows, pairs)
    == pairs.map(pair => plain_evidence(results, rows, pair.lamb, pair.parent))
}

test "comparing agrees with the plain version" (markers: MarkerCount, seed: u64) {
  check_against_plain(markers, seed)
}

test "with more strips than parts" { check_against_plain(12_000, 1) }

test "every recorded parent gets a verdict" {
  roster = Roster.of(
    [
      records.parse_animals("hill ram 0 0 1 -9\nhill lamb ram lamb 1 -9"),
      records.parse_animals("hill lamb stranger 0 1 -9"),
    ],
    ignore_flock: false,
  )
  expect check_all(Grid(0, 2), [], roster, 1)
      .map(check => (check.role, check.parent, check.verdict))
    == [(:dam, "lamb", :own_parent), (:sire, "ram", :too_few), (:sire, "stranger", :untested)]
}

expect judge(Evidence { compared: 200, conflicts: 2 }, 1) == :consistent
expect judge(Evidence { compared: 199, conflicts: 2 }, 1) == :mismatch
expect judge(Evidence { compared: 50 }, 0) == :consistent
expect judge(Evidence { compared: 49 }, 1) == :too_few
expect judge(Evidence { compared: 10, conflicts: 5 }, 1) == :mismatch
