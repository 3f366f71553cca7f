// The whole of a merge, from the laboratories' tables to all that's reported about them.
import parallel
import ./animals { Roster }
import ./bed_file { BedFile }
import ./by_marker
import ./dataset { Dataset }
import ./lineups { Lineup }
import ./markers { MergedMarker }
import ./merge { Findings }
import ./parents { Pedigree }
import ./quality { MarkerLimits, Percent }
import ./records { Animal, Marker, Name }
import ./searches { Searched, Searches }
import ./uniform
import ./variants { Strands }

pub data Rules {
  strands: Strands,
  ignore_flock: Bool,
  check_unplaced: Bool,
  markers: MarkerLimits,
  max_parent_conflicts: Percent,
}

// The laboratories' tables, which are fit to merge by the rules. Each list has an item for each.
pub type Inputs {
  rules: Rules,
  names: List<Text> = [],
  files: List<BedFile> = [],
  markers: List<List<Marker>> = [],
  blank_lines: List<Set<Size>> = [],
  animals: List<List<Animal>> = [],
}
  // Only real names are merged by. A placeholder would make all that have it look like one.
  claim every lines in @markers {
    every marker in lines { not records.is_placeholder(marker.name) }
  }
  claim every lines in @animals {
    every animal in lines { not records.is_placeholder(animal.tag) }
  }
  // Nor does ignoring flocks make two of a table's animals look like one.
  claim if @rules.ignore_flock {
    every lines in @animals { animals.has_one_flock_per_tag(lines) }
  }

pub fn Inputs.new(rules: Rules) -> Inputs { Inputs { rules } }

pub fn Inputs.add(edit self, name: Str, take table: Dataset) {
  if table.markers.find_where(marker => records.is_placeholder(marker.name)) is some(row) {
    fail dataset.Invalid { extension: "bim", message: "marker {row + 1} has no name to merge by" }
  }

  if table.animals.find_where(animal => records.is_placeholder(animal.tag)) is some(row) {
    fail dataset.Invalid { extension: "fam", message: "animal {row + 1} has no tag to merge by" }
  }

  if @rules.ignore_flock and animals.find_shared_tag(table.animals) is some((first, second)) {
    (a, b) = (table.animals[first], table.animals[second])
    fail dataset.Invalid {
      extension: "fam",
      message: "--ignore-flock can't tell tag {a.tag} in {a.flock} from tag {b.tag} in {b.flock}",
    }
  }

  if suspect_last_animal(table) is some(last) {
    fail dataset.Invalid {
      extension: "fam",
      message: "its last animal, {last.flock} {last.tag}, has two copies at every marker, "
        + "so the .fam may have too many lines",
    }
  }

  @blank_lines.push(table.blank_lines())
  @names.push(name)
  @files.push(take table.results)
  @markers.push(take table.markers)
  @animals.push(take table.animals)
}

// With fewer markers, a real animal could have two copies at them all.
const min_markers_to_suspect = 100

// A row's unused bits read as two copies, so that's what a surplus line in the .fam gives the last
// animal. A table by animal may have been transposed from such a one.
fn suspect_last_animal(table: Dataset) -> Animal? {
  last = try table.animals.last()
  if table.markers.size < min_markers_to_suspect { return none }
  if uniform.have_only(table.results, :by_animal, [table.animals.size - 1], :two)[0] {
    last
  } else {
    none
  }
}

// Tables that have been lined up, and are ready to merge.
pub type Plan {
  names: List<Text>,
  tables: List<by_marker.Results>,
  lineup: Lineup,
  pub readonly roster: Roster,
  pedigree: Pedigree,
  rules: Rules,
}

pub fn Plan.new(take inputs: Inputs) -> Plan {
  rules = inputs.rules
  var lineup = Lineup { merged: [], mismatched: [] }, places = List<List<Size>>()
  var roster = Roster.of([], rules.ignore_flock), pedigree = Pedigree.of(roster)
  _ = parallel.both_complete(
    () => {
      lineup = lineups.line_up(inputs.markers, inputs.blank_lines, rules.strands)
      places = lineup.places(inputs.markers)
    },
    () => {
      roster = Roster.of(inputs.animals, rules.ignore_flock)
      pedigree = Pedigree.of(roster)
    },
  )

  tables = by_marker.load(take inputs.files, places)
  Plan { names: take inputs.names, tables, lineup, roster, pedigree, rules }
}

pub fn Plan.job(self) -> merge.Job {
  merge.Job {
    tables: @tables,
    markers: @lineup.merged,
    roster: @roster,
    limits: @rules.markers,
    trios: @pedigree.trios,
    check_unplaced: @rules.check_unplaced,
  }
}

// This runs the plan's job, so it has to return before the real merge begins.
pub fn Plan.prepare_searches(self, mated: [Name]) -> Searches {
  Searches.prepare(mated, @job(), @pedigree, @rules.max_parent_conflicts)
}

// All that's reported about a merge.
pub data Flock {
  names: [Text],  // of the tables
  lineup: read Lineup,
  roster: read Roster,
  findings: Findings,
  kept: List<read MergedMarker>,  // the markers of the merged table
  parents: parents.Checks,
  searched: Searched?,  // none without a file of candidates
  rules: Rules,
}

// Waits for the plan's job to end, and makes any searches.
pub fn Plan.outcome(self, searches: Searches?) -> Flock {
  var findings = @job().findings()
  checks = @pedigree.judged(findings.counts.take(), @rules.max_parent_conflicts)
  var kept = List<read MergedMarker>()
  for row, marker in @lineup.merged {
    if findings.flaws[row] is none { kept.push(marker) }
  }

  Flock {
    names: @names,
    lineup: @lineup,
    roster: @roster,
    findings,
    kept,
    parents: checks,
    searched: searches.map(prepared => prepared.run()),
    rules: @rules,
  }
}

// Whether a parent or a search has too few markers, and `check_unplaced` would bring in more.
pub fn Flock.could_use_unplaced(self) -> Bool {
  has_too_few = @parents.count(:too_few) > 0
    or (@searched is some(all) and all.searches.any(search => search.outcome.verdict is :too_few))
  has_too_few and @kept.any(marker => {
    marker.chromosome.comes_from_both_parents(check_unplaced: true)
      and not marker.chromosome.comes_from_both_parents(@rules.check_unplaced)
  })
}
