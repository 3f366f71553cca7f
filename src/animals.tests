import ./records

fn roster_of(fams: [Text], ignore_flock: Bool = false) -> Roster {
  Roster.of(fams.map(fam => records.parse_animals(fam)), ignore_flock)
}

const north = "hill 12 0 0 1 -9\nhill 13 0 0 2 -9"
const south = "vale 12 0 0 1 -9\nhill 13 0 0 2 -9\nvale 12 0 0 1 -9"

test "an animal is known by its flock and its tag" {
  roster = roster_of([north, south])
  expect roster.positions == [[0, 1], [2, 1, 2]]
  expect roster.find("vale", "12") == 2
  expect roster.find("vale", "13") is none
}

test "where flocks are ignored, an animal is known by its tag alone" {
  roster = roster_of([north, south], ignore_flock: true)
  expect roster.positions == [[0, 1], [0, 1, 0]]
  expect roster.find("vale", "13") == 1
}

test "tags that only look alike are different animals" {
  tags = ["12", "012", "UK012345600012", "UK012345600013", "uk012345600012"]
  expect roster_of(tags.map(tag => "hill {tag} 0 0 1 -9"), each(false, true)).animals.size
    == tags.size
}

test "tables fill each other's gaps, and what they dispute is unknown" {
  lamb = roster_of(["hill lamb ram 0 1 NA", "hill lamb tup ewe 1 0"]).animals[0]
  expect lamb.recorded(:sire) == ["ram", "tup"]
  expect lamb.record() == records.parse_animals("hill lamb 0 ewe 1 0")[0]
}

// Comparing each value with all the others would run out of time.
test "a tag that a whole export shares has each of its values gathered once" {
  count = 150_000
  fams = [List.filled_by(count + 1, i => "hill unknown 0 0 1 {i % count}\n").join("")]
  values = roster_of(fams).animals[0].recorded(:phenotype)
  expect values.size == count
  expect (values[0], values[count - 1]) == ("0", "149999")
}
