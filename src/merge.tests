import random
import ./bed { Layout }
import ./bed_file { BedFile }
import ./helpers { Grid, plain_bed, plain_bim, plain_fam, random_grid }
import ./lineups
import ./packed
import ./quality { Percent }
import ./records

type Count = Int where 0 <= it <= 150

// `results` has a row for each marker.
data Lab { bim: Text, fam: Text, results: Grid, layout: Layout = :by_marker }

// Passes `use` the job of merging the tables.
pub fn with_job<E>(labs: [Lab], max_missing: Percent, use: fn(Job) fails E) {
  described = labs.map(lab => records.parse_markers(lab.bim))
  lineup = lineups.line_up(described, labs.map(_ => Set<Size>()), strands: :unstated)
  expect lineup.mismatched.is_empty()

  animals = labs.map(lab => records.parse_animals(lab.fam))
  roster = Roster.of(animals, ignore_flock: false)
  beds = labs.map(lab => {
    BedFile.checked(:in_memory(lab.results.bed(lab.layout)), lab.results.columns, lab.results.rows)
  })

  use(Job {
    tables: by_marker.load(beds, lineup.places(described)),
    markers: lineup.merged,
    roster,
    limits: MarkerLimits { max_missing, max_conflicts: 100 },
    trios: parents.Pedigree.of(roster).trios,
  })
}

fn Job.merged_bed(self) -> List<u8> {
  relay.gather(@strip_count(), Layout.by_marker.header(), () => @make_pieces())
}

// Names are drawn from a small range, so they repeat within a table as well as between tables.
fn random_lab(marker_count: Size, animal_count: Size, seed: u64) -> Lab {
  var rng = random.new(seed), bim = "", fam = ""
  for _ in 0..marker_count {
    number = rng.below(2 * marker_count)
    bim.add("1 m{number} 0 {number} {if rng.below(2) == 0 { "A G" } else { "G A" }}\n")
  }

  for _ in 0..animal_count { fam.add("hill a{rng.below(2 * animal_count)} 0 0 0 -9\n") }
  results = random_grid(marker_count, animal_count, seed)
  Lab { bim, fam, results, layout: Layout.all[rng.below(2)] }
}

// The plain version: the copies of A that the tables give for each marker and animal.
fn copies_of_a(labs: [Lab]) -> Map<(Text, Text), List<Int>> {
  var given = Map<(Text, Text), List<Int>>()
  for lab in labs {
    animals = records.parse_animals(lab.fam)
    for row, marker in records.parse_markers(lab.bim) {
      for column, animal in animals {
        copies = lab.results.at(row, column).copies else continue
        given.get_or_insert((marker.name, animal.tag), [])
          .push(if marker.counted == "A" { copies } else { 2 - copies })
      }
    }
  }

  given
}

// For each marker, the animals that some table has with it.
fn tested_tags(labs: [Lab]) -> Map<Text, Set<Text>> {
  var tested = Map<Text, Set<Text>>()
  for lab in labs {
    tags = records.parse_animals(lab.fam).map(animal => "{animal.tag}")
    for marker in records.parse_markers(lab.bim) {
      tested.get_or_insert(marker.name, Set()).extend(tags)
    }
  }

  tested
}

fn plain_tally(name: Str, tags: Set<Text>, given: Map<(Text, Text), List<Int>>) -> Tally {
  results = tags.filter_map(tag => given.get((name, tag)).map(all => copy all))
  conflicts = results.count(all => all.min() != all.max())
  Tally {
    tested: tags.size,
    missing: tags.size - results.size + conflicts,
    repeated: results.count(all => all.size > 1),
    conflicts,
  }
}

fn check_merge(labs: [Lab], max_missing: Percent = 100) {
  with_job(labs, max_missing, job => check_job(job, labs))
}

fn check_job(job: Job, labs: [Lab]) {
  rows = job.merged_bed()
  merged = job.findings()

  given = copies_of_a(labs)
  var expected = Grid(job.markers.size, job.roster.animals.size)
  var conflicts = List<(Int, Int, List<Int>)>()
  for column, animal in job.roster.animals {
    for row, each in job.markers {
      all = given.get((each.marker.name, animal.tag)) else continue
      if all.any(copies => copies != all[0]) {
        conflicts.push(
          (
            column,
            row,
            all.map(copies => if each.marker.counted == "A" { copies } else { 2 - copies }),
          )
        )
      } else {
        copies = if each.marker.counted == "A" { all[0] } else { 2 - all[0] }
        expected.set(row, column, [packed.Genotype.zero, :one, :two][copies])
      }
    }
  }

  var listed = List<(Int, Int, List<Int>)>()
  for note in merged.conflicts.notes {
    var at = note.given_at
    for lane in 0..packed.lanes {
      if not packed.has(note.markers, lane) { continue }
      (marker, animal) = (job.markers[note.first_marker + lane], job.roster.animals[note.animal])
      var results = List<packed.Genotype>()
      merged.conflicts.read_given(marker, animal, edit at, (_, result) => results.push(result))
      listed.push((note.animal, note.first_marker + lane, results.filter_map(each => each.copies)))
    }
  }

  tested = tested_tags(labs)
  tallies = job.markers.map(each => plain_tally(each.marker.name, tested[each.marker.name], given))
  var reliable = Grid(0, expected.columns)
  for row, tally in tallies {
    if quality.marker_flaw(tally, job.limits) is not none { continue }
    reliable.rows += 1
    reliable.cells.extend(expected.cells.chunk(row, expected.columns))
  }

  expect rows == reliable.bed(:by_marker)
  expect listed == conflicts
  expect merged.tallies == tallies
}

test "merging agrees with the plain version" (shapes: [(Count, Count); 3], seed: u64) {
  check_merge(List.filled_by(3, i => random_lab(shapes[i].0, shapes[i].1, seed +% u64(i))))
}

test "merging several strips of markers and squares of animals agrees with the plain version" {
  check_merge([random_lab(300, 20, 1), random_lab(20, 400, 2), random_lab(140, 140, 3)])
}

test "dropping markers keeps the others in order" (markers: Count, limit: Percent, seed: u64) {
  check_merge([random_lab(3 * markers, 12, seed)], limit)
}

test "merging more strips than there are cores gives the same table, whatever order they run in" {
  labs = [random_lab(1500, 2, 1), random_lab(300, 2, 2)]
  simulate(() => check_merge(labs, 50))
}

test "merging more animals than one slab holds agrees with the plain version" {
  check_merge([Lab { ..random_lab(3, 1300, 1), layout: :by_animal }, random_lab(3, 1024, 2)])
}

test "merging rows that are long enough to stay in their files agrees with the plain version" {
  labs = [random_lab(3, 4093, 1), random_lab(3, 4100, 2)]
  check_merge(labs.map(lab => Lab { ..lab, layout: :by_marker }))
}

test "a table with no markers or no animals can be merged" {
  check_merge([random_lab(each(0, 3), each(0, 3), 1)])
}

// This is short enough to be run in many more orders.
test "two strips' rows and findings stay in order, whichever is done first" {
  kept = List<Text>.filled(side, "1")
  lab = Lab { bim: plain_bim(side + 1), fam: plain_fam(1), results: Grid.of(kept + ["-"]) }
  expected = plain_bed(:by_marker, kept)
  with_job([lab], 10, job => simulate(() => {
    expect job.merged_bed() == expected
    expect job.findings().flaws.find_where(flaw => flaw is not none) == side
  }))
}

// A ram, a ewe and their lamb. `results` has a row such as "012" for each marker.
pub fn family(results: [Text], chromosomes: [Text] = ["1"]) -> Lab {
  Lab {
    bim: plain_bim(results.size, chromosomes),
    fam: "hill ram 0 0 1 -9\nhill ewe 0 0 2 -9\nhill lamb ram ewe 1 -9",
    results: Grid.of(results),
  }
}

test "every strip's evidence about parents is counted once, whichever core found it" {
  with_job([family(List<Text>.filled(side + 1, "012"))], 10, job => simulate(() => {
    _ = job.merged_bed()
    expect job.findings().counts == [Counts { totals: [257, 257, 257, 0] }]
  }))
}
