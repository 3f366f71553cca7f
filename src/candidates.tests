const fam = """
  hill Angus 0 0 1 -9
  dale Bruce 0 0 0 -9
  hill Daisy 0 0 2 -9
  hill Pat 0 0 M -9
  hill Sam 0 0 1 -9
  hill Sam 0 0 2 -9
  dale Bruce 0 0 1 -9
  """

test "candidates are tried by their merged sex, once each, in the merged table's order" {
  roster = Roster.of([records.parse_animals(fam)], ignore_flock: false)
  file = "hill Sam\ndale Bruce\nhill Bruce\nhill Daisy\nhill Pat\nhill Angus\n".repeat(2)
  candidates = Candidates.of(records.parse_names(file), roster)
  expect Role.all.map(role => candidates.in_role(role, roster)) == [[0, 1], [2]]
  expect candidates.listed.size == 5
  expect candidates.untried.map(each => (each.name.tag, each.reason))
    == [("Sam", :no_sex), ("Bruce", :untested), ("Pat", :no_sex)]
}

test "where flocks are ignored, a tag under another flock is a repeat" {
  roster = Roster.of([records.parse_animals(fam)], ignore_flock: true)
  file = "a Bruce\nb Bruce\na Ghost\nb Ghost\na Pat\nb Pat"
  candidates = Candidates.of(records.parse_names(file), roster)
  expect candidates.in_role(:sire, roster) == [1]
  expect candidates.untried.map(each => "{each.name.flock} {each.name.tag}") == ["a Ghost", "a Pat"]
}
