// The whole of a merge, from the laboratories' tables to all that's reported about them.
import ./animals { Roster }
import ./bed
import ./dataset { Dataset }
import ./grid { Grid }
import ./markers { Lineup }
import ./merge { Conflicts }
import ./records { Animal, Marker }

pub data Rules { same_strand: Bool, ignore_flock: Bool }

// The laboratories' tables. Each list has an item for each of them.
pub type Inputs {
  pub readonly names: List<Text> = [],
  pub readonly results: List<Grid> = [],  // by marker
  markers: List<List<Marker>> = [],
  animals: List<List<Animal>> = [],
}

pub fn Inputs.new() -> Inputs { Inputs {} }

// A placeholder in place of a name would make everything that has it look like one marker or
// animal.
pub fn Inputs.add(edit self, name: Str, take table: Dataset) {
  if table.markers.find_where(marker => marker.name == ".") is some(row) {
    fail dataset.Invalid { extension: "bim", message: "marker {row + 1} has no name to merge by" }
  }

  if table.animals.find_where(animal => animal.tag is "0" | ".") is some(row) {
    fail dataset.Invalid { extension: "fam", message: "animal {row + 1} has no tag to merge by" }
  }

  Dataset { markers, animals, results } = take table
  @names.push(name)
  @results.push(results.arranged(:by_marker).grid)
  @markers.push(markers)
  @animals.push(animals)
}

pub data Flock { lineup: Lineup, roster: Roster, results: bed.Results, conflicts: List<Conflicts> }

pub fn build(inputs: Inputs, rules: Rules, layout: bed.Layout) -> Flock {
  lineup = markers.line_up(inputs.markers, rules.same_strand)
  roster = Roster.of(inputs.animals, rules.ignore_flock)
  merge.Merged { results, conflicts } = merge.merge(inputs.results, lineup.merged, roster)
  Flock {
    lineup,
    roster,
    results: bed.Results { layout: :by_marker, grid: results }.arranged(layout),
    conflicts,
  }
}

pub fn Flock.bim(self) -> Text { @lineup.merged.map(each => each.marker.line()).join("") }

pub fn Flock.fam(self) -> Text {
  @roster.animals.map(animal => animal.record().line()).join("")
}
