import ./helpers { packed_row }

// The animals are numbered from 0.
fn samples(rows: [Text]) -> List<Sample> {
  List.filled_by(rows.size, animal => Sample { animal, results: packed_row(rows[animal]) })
}

fn tried(lamb: [u64], candidates: [Sample]) -> List<Trial> {
  candidates.map(candidate => Trial {
    candidate,
    evidence: inheritance.compare(lamb, candidate.results),
  })
}

// The verdict on the rams, and those that it names. `dams` are consistent recorded ones.
fn sire_of(
  symbols: Str,
  rams: [Text],
  ewes: [Text] = [],
  dams: [Text] = [],
  limit: Percent = 1,
) -> (Verdict, List<Int>) {
  (lamb, own, others) = (packed_row(symbols), samples(rams), samples(ewes))
  other = Side { confirmed: samples(dams), trials: tried(lamb, others) }
  outcome = decide(lamb, tried(lamb, own), other, limit)
  (outcome.verdict, outcome.named.map(each => Int(each.animal)))
}

// Some results of 2, and then of 0, at the first `compared` of 200 markers.
fn twos(count: Size, compared: Size = 200) -> Text {
  "2".repeat(count).pad_end(compared, '0').pad_end(200, '-')
}

const ones = "1".repeat(200)

test "with no mates, those that would be consistent fit" {
  expect sire_of(twos(0), [twos(3), twos(2), twos(0, 49)]) == (:found, [1])
  expect sire_of(twos(0), [twos(2), twos(2, 199), twos(0, 50)]) == (:several_fit, [0, 2])
  expect sire_of(twos(0), [twos(0, 49), twos(49, 49), twos(0, 0)]) == (:too_few, [])
}

test "the nearest has the lowest share at 50 markers or more, and is the earliest on a tie" {
  expect sire_of(twos(0), [twos(0, 49), twos(4, 50), twos(10), twos(5, 100)]) == (:none_fits, [2])
  expect sire_of(twos(0), [twos(5, 100), twos(10)]) == (:none_fits, [0])
}

test "a candidate and its mate are allowed twice the limit" {
  expect sire_of(ones, [twos(195), twos(196)], dams: [twos(0)]) == (:found, [1])
  expect sire_of(ones, [twos(195)], dams: [twos(0)], limit: 1.24) == (:not_with_other, [0])
  expect sire_of(ones, [twos(195)], dams: [twos(0)], limit: 1.25) == (:found, [0])
  expect sire_of(ones, [twos(0)], dams: [twos(0)], limit: each(50, 100)) == (:found, [0])
}

test "one mate is enough, and ewes are only mates if they pass and no dam is consistent" {
  rams = [twos(0), twos(200)]
  expect sire_of(ones, rams, ewes: [twos(0), twos(200)]) == (:several_fit, [0, 1])
  expect sire_of(ones, rams, ewes: [twos(0), twos(49, 49)]) == (:found, [1])
  expect sire_of(ones, rams, ewes: [twos(0, 49)]) == (:several_fit, [0, 1])
  expect sire_of(ones, rams, ewes: [twos(0)], dams: [twos(200)]) == (:found, [0])
}

test "a candidate agrees with a mate that has no markers in common with it" {
  expect sire_of(ones, [twos(0, 100)], dams: ["-".repeat(100) + "0".repeat(100)]) == (:found, [0])
}
