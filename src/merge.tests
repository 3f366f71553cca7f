import random
import ./bed { Layout }
import ./bed_file { BedFile }
import ./helpers { Grid, random_grid }
import ./markers
import ./records

type Count = Int where 0 <= it <= 150

data LabFiles { bim: Text, fam: Text, results: Grid, layout: Layout }

data Lab {
  markers: List<records.Marker>,
  animals: List<records.Animal>,
  results: Grid,
  layout: Layout,
}

// Names are drawn from a small range, so they repeat within a table as well as between tables.
fn random_lab(marker_count: Size, animal_count: Size, seed: u64) -> LabFiles {
  var rng = random.new(seed), bim = "", fam = ""
  for _ in 0..marker_count {
    number = rng.below(2 * marker_count)
    bim.add("1 m{number} 0 {number} {if rng.below(2) == 0 { "A G" } else { "G A" }}\n")
  }

  for _ in 0..animal_count { fam.add("hill a{rng.below(2 * animal_count)} 0 0 0 -9\n") }
  results = random_grid(marker_count, animal_count, seed)
  LabFiles { bim, fam, results, layout: Layout.all[rng.below(2)] }
}

fn LabFiles.parsed(self) -> Lab {
  Lab {
    markers: records.parse_markers(@bim),
    animals: records.parse_animals(@fam),
    results: @results,
    layout: @layout,
  }
}

// The plain version: the copies of A that the tables give for each marker and animal.
fn copies_of_a(labs: [Lab]) -> Map<(Text, Text), List<Int>> {
  var given = Map<(Text, Text), List<Int>>()
  for lab in labs {
    for row, marker in lab.markers {
      for column, animal in lab.animals {
        copies = lab.results.at(row, column).copies else continue
        given.get_or_insert((marker.name, animal.tag), [])
          .push(if marker.counted == "A" { copies } else { 2 - copies })
      }
    }
  }

  given
}

fn plain_tally(labs: [Lab], name: Str, given: Map<(Text, Text), List<Int>>) -> Tally {
  var tags = Set<Text>()
  for lab in labs {
    if lab.markers.any(marker => marker.name == name) {
      tags.extend(lab.animals.map(animal => animal.tag))
    }
  }

  results = tags.filter_map(tag => given.get((name, tag)).map(all => copy all))
  conflicts = results.count(all => all.min() != all.max())
  Tally {
    tested: tags.size,
    missing: tags.size - results.size + conflicts,
    repeated: results.count(all => all.size > 1),
    conflicts,
  }
}

fn check_merge(files: [LabFiles], max_missing: quality.Percent = 100) {
  labs = files.map(each => each.parsed())
  lineup =
    markers.line_up(labs.map(lab => lab.markers), labs.map(_ => Set<Size>()), strands: :unstated)
  expect lineup.mismatched.is_empty()
  roster = Roster.of(labs.map(lab => lab.animals), ignore_flock: false)
  beds = labs.map(lab => {
    BedFile.checked(:in_memory(lab.results.bed(lab.layout)), lab.animals.size, lab.markers.size)
  })

  tables = by_marker.load(beds, lineup.places(labs.map(lab => lab.markers)))
  limits = MarkerLimits { max_missing, max_conflicts: 100 }
  job = Job { tables, markers: lineup.merged, roster, limits, trios: [] }
  rows = relay.gather(job.strip_count(), Layout.by_marker.header(), () => job.make_pieces())
  merged = job.findings()

  given = copies_of_a(labs)
  var expected = Grid(lineup.merged.size, roster.animals.size)
  var conflicts = List<(Int, Int, List<Int>)>()
  for column, animal in roster.animals {
    for row, each in lineup.merged {
      all = given.get((each.marker.name, animal.tag)) else continue
      if all.any(copies => copies != all[0]) {
        conflicts.push(
          (
            column,
            row,
            all.map(copies => if each.marker.counted == "A" { copies } else { 2 - copies }),
          )
        )
      } else {
        copies = if each.marker.counted == "A" { all[0] } else { 2 - all[0] }
        expected.set(row, column, [packed.Genotype.zero, :one, :two][copies])
      }
    }
  }

  var listed = List<(Int, Int, List<Int>)>()
  for found in merged.conflicts {
    var at = found.given_at
    for lane in 0..lanes {
      if not packed.has(found.markers, lane) { continue }
      lines = roster.animals[found.animal].lines[..]
      count = lineup.merged[found.first_marker + lane].sources.sum(
        source => lines.count(line => line.table == source.table)
      )
      copies = merged.given[at..at + count].filter_map(result => result.copies)
      listed.push((found.animal, found.first_marker + lane, copies))
      at += count
    }
  }

  tallies = lineup.merged.map(each => plain_tally(labs, each.marker.name, given))
  var reliable = Grid(0, expected.columns)
  for row, tally in tallies {
    if quality.marker_flaw(tally, limits) is not none { continue }
    reliable.rows += 1
    reliable.cells.extend(expected.cells.chunk(row, expected.columns))
  }

  expect rows == reliable.bed(:by_marker)
  expect listed == conflicts
  expect merged.tallies == tallies
}

test "merging agrees with the plain version" (shapes: [(Count, Count); 3], seed: u64) {
  check_merge(List.filled_by(3, i => random_lab(shapes[i].0, shapes[i].1, seed +% u64(i))))
}

test "merging several strips of markers and squares of animals agrees with the plain version" {
  check_merge([random_lab(300, 20, 1), random_lab(20, 400, 2), random_lab(140, 140, 3)])
}

test "dropping markers keeps the others in order" (
  markers: Count,
  limit: quality.Percent,
  seed: u64,
) {
  check_merge([random_lab(3 * markers, 12, seed)], limit)
}

test "merging more strips than there are cores gives the same table, whatever order they run in" {
  labs = [random_lab(1500, 2, 1), random_lab(300, 2, 2)]
  simulate(() => check_merge(labs, 50))
}

// This is short enough to be run in many more orders.
test "two strips' rows and findings stay in order, whichever is done first" {
  bim = List.filled_by(side + 1, i => "1 m{i} 0 {i} A G\n").join("")
  (described, animals) = ([records.parse_markers(bim)], [records.parse_animals("hill a 0 0 0 -9")])
  lineup = markers.line_up(described, [Set()], strands: :unstated)
  roster = Roster.of(animals, ignore_flock: false)
  bytes = helpers.plain_bed(:by_marker, List<Text>.filled(side, "1") + ["-"])
  tables =
    by_marker.load([BedFile.checked(:in_memory(bytes), 1, side + 1)], lineup.places(described))
  limits = MarkerLimits { max_missing: 10, max_conflicts: 10 }
  job = Job { tables, markers: lineup.merged, roster, limits, trios: [] }
  simulate(() => {
    rows = relay.gather(job.strip_count(), Layout.by_marker.header(), () => job.make_pieces())
    expect rows == bytes[..bytes.size - 1]
    expect job.findings().flaws.find_where(flaw => flaw is not none) == side
  })
}

test "every strip's evidence about parents is counted once, whichever core found it" {
  count = side + 1
  bim = List.filled_by(count, i => "1 m{i} 0 {i} A G\n").join("")
  described = [records.parse_markers(bim)]
  animals = [records.parse_animals("hill ram 0 0 1 -9\nhill ewe 0 0 2 -9\nhill lamb ram ewe 1 -9")]
  lineup = markers.line_up(described, [Set()], strands: :unstated)
  roster = Roster.of(animals, ignore_flock: false)
  bytes = helpers.plain_bed(:by_marker, List<Text>.filled(count, "012"))
  tables = by_marker.load([BedFile.checked(:in_memory(bytes), 3, count)], lineup.places(described))
  limits = MarkerLimits { max_missing: 10, max_conflicts: 10 }
  trios = [Trio { lamb: 2, parents: [0, 1] }]
  job = Job { tables, markers: lineup.merged, roster, limits, trios }
  simulate(() => {
    _ = relay.gather(job.strip_count(), [], () => job.make_pieces())
    expect job.findings().counts == [Counts { totals: [257, 257, 257, 0] }]
  })
}

// The rows that a search would get for the last and the first of a table's three animals.
fn sampled_rows(
  chromosomes: [Text],
  results: [Text],
  max_missing: quality.Percent,
) -> List<List<u64>> {
  bim = List.filled_by(results.size, i => "{chromosomes[i]} m{i} 0 {i} A G\n").join("")
  described = [records.parse_markers(bim)]
  animals = [records.parse_animals("hill ram 0 0 1 -9\nhill ewe 0 0 2 -9\nhill lamb 0 0 1 -9")]
  lineup = markers.line_up(described, [Set()], strands: :unstated)
  roster = Roster.of(animals, ignore_flock: false)
  file = BedFile.checked(:in_memory(helpers.plain_bed(:by_marker, results)), 3, results.size)
  tables = by_marker.load([file], lineup.places(described))
  limits = MarkerLimits { max_missing, max_conflicts: 10 }
  job = Job { tables, markers: lineup.merged, roster, limits, trios: [] }
  _ = relay.gather(job.strip_count(), [], () => job.make_pieces())
  samples = job.sample([2, 0], job.findings())
  [sampling.row(samples, 0), sampling.row(samples, 1)]
}

test "sampled results stay in order, without markers that are dropped or on X" {
  chromosomes = List<Text>.filled(side + 1, "1") + ["X"]
  results = List<Text>.filled(side - 1, "012") + ["1-1", "201", "111"]
  expected = [("2", "1"), ("0", "2")].map(
    ((first, last)) => helpers.packed_row(first.repeat(side - 1) + last)
  )
  simulate(() => { expect sampled_rows(chromosomes, results, 10) == expected })
}

test "a small chip's row is short, even if one table has it and a dense chip of several bands" {
  count = (band_strips + 1) * side
  ram = List<Text>.filled_by(count, i => "{i % 3}")
  results = List.filled_by(count, i => "{ram[i]}{if i % 32 == 7 { "12" } else { "--" }}")
  numbers = List.filled_by(count, i => i).sorted_by(i => i % 32 != 7)
  expect sampled_rows(List<Text>.filled(count, "1"), results, 100) == [
    helpers.packed_row("2".repeat(count / 32).pad_end(side, '-')),
    helpers.packed_row(numbers.map(i => ram[i]).join("")),
  ]
}

test "merging more animals than one slab holds agrees with the plain version" {
  check_merge([LabFiles { ..random_lab(3, 1300, 1), layout: :by_animal }, random_lab(3, 1024, 2)])
}

test "merging rows that are long enough to stay in their files agrees with the plain version" {
  labs = [random_lab(3, 4093, 1), random_lab(3, 4100, 2)]
  check_merge(labs.map(lab => LabFiles { ..lab, layout: :by_marker }))
}

test "a table with no markers or no animals can be merged" {
  check_merge([random_lab(each(0, 3), each(0, 3), 1)])
}
