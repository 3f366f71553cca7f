// The whole of a merge, from the laboratories' tables to all that's reported about them.
import ./animals { Roster }
import ./bed
import ./dataset { Dataset }
import ./grid { Grid }
import ./markers { Lineup, MergedMarker }
import ./merge { Conflicts }
import ./parents
import ./quality { Flaw, MarkerLimits, Percent, Tally }
import ./records { Animal, Marker }

pub data Rules {
  same_strand: Bool,
  ignore_flock: Bool,
  markers: MarkerLimits,
  max_parent_conflicts: Percent,
}

// The laboratories' tables. Each list has an item for each of them.
pub type Inputs {
  pub readonly names: List<Text> = [],
  pub readonly results: List<Grid> = [],  // by marker
  markers: List<List<Marker>> = [],
  animals: List<List<Animal>> = [],
}

pub fn Inputs.new() -> Inputs { Inputs {} }

// A placeholder in place of a name would make everything that has it look like one marker or
// animal.
pub fn Inputs.add(edit self, name: Str, take table: Dataset) {
  if table.markers.find_where(marker => marker.name == ".") is some(row) {
    fail dataset.Invalid { extension: "bim", message: "marker {row + 1} has no name to merge by" }
  }

  if table.animals.find_where(animal => animal.tag is "0" | ".") is some(row) {
    fail dataset.Invalid { extension: "fam", message: "animal {row + 1} has no tag to merge by" }
  }

  Dataset { markers, animals, results } = take table
  @names.push(name)
  @results.push(results.arranged(:by_marker).grid)
  @markers.push(markers)
  @animals.push(animals)
}

pub data Flock {
  lineup: Lineup,
  roster: Roster,
  tallies: List<Tally>,        // for each of the lineup's merged markers
  flaws: List<Flaw?>,          // the same
  conflicts: List<Conflicts>,  // including those at markers with a flaw
  parents: List<parents.Check>,
  results: bed.Results,  // only at markers with no flaw
}

pub fn build(inputs: Inputs, rules: Rules, layout: bed.Layout) -> Flock {
  lineup = markers.line_up(inputs.markers, rules.same_strand)
  roster = Roster.of(inputs.animals, rules.ignore_flock)
  merge.Merged { results, tallies, conflicts } = merge.merge(inputs.results, lineup.merged, roster)

  flaws = tallies.map(tally => quality.marker_flaw(tally, rules.markers))
  var inherited = List<Size>()
  for row, marker in lineup.merged {
    if flaws[row] is none and marker.chromosome.comes_from_both_parents() { inherited.push(row) }
  }

  checks = parents.check_all(results, inherited, roster, rules.max_parent_conflicts)

  var reliable = results
  reliable.retain_rows(row => flaws[row] is none)

  arranged = bed.Results { layout: :by_marker, grid: reliable }.arranged(layout)
  Flock { lineup, roster, tallies, flaws, conflicts, parents: checks, results: arranged }
}

// The markers of the merged table.
pub fn Flock.kept(self) -> List<read MergedMarker> {
  var kept = List<read MergedMarker>()
  for row, marker in @lineup.merged {
    if @flaws[row] is none { kept.push(marker) }
  }

  kept
}

pub fn Flock.bim(self) -> Text { @kept().map(each => each.marker.line()).join("") }

pub fn Flock.fam(self) -> Text {
  @roster.animals.map(animal => animal.record().line()).join("")
}
