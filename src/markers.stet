// Lining up the markers of several tables by name.
import parallel
import ./records { Marker }
import ./variants { Variants }

// One line of one table's .bim.
pub data Description { table: Size, row: Size, marker: read Marker }

// Where some of a merged marker's results come from.
pub data Source { table: Size, row: Size, is_reversed: Bool }

pub data MergedMarker {
  placed: read Marker,     // the description that gives its place
  reference: read Marker,  // and the one that gives its coding
  chromosome: Chromosome,
  sources: List<Source>,
}

pub fn MergedMarker.marker(self) -> Marker {
  Marker { ..@placed, counted: @reference.counted, other: @reference.other }
}

// Why a marker's descriptions can't be merged.
pub table Mismatch      | message: Str {
  unclear_variants      | "unclear variants"
  different_variants    | "different variants"
  unknown_strand        | "reversed or on the other strand"
  different_chromosomes | "different chromosomes"
}

pub data Mismatched { name: Str, mismatch: Mismatch, descriptions: List<Description> }

pub data Lineup { merged: List<MergedMarker>, mismatched: List<Mismatched> }

pub type Chromosome = unplaced | numbered(Int) | named(Text)

// Sheep have 26 pairs of autosomes, and PLINK numbers these after them.
table Special | number: Int {
  x           | 27
  y           | 28
  xy          | 29
  mt          | 30
}

fn Chromosome.parse(text: Str) -> Chromosome {
  if text.parse_digits(10) is some(number) and number > 0 { return :numbered(number) }

  lower = text.lower_ascii()
  name = lower.trim_prefix("chr").trim_prefix("oar")
  if name == "0" or name == "." { return :unplaced }
  if name.parse_digits(10) is some(number) { return :numbered(number) }
  if Special.from_name(if name == "m" { "mt" } else { name }) is some(special) {
    return :numbered(special.number)
  }

  :named(name)
}

// A ram lamb has no X from his sire or Y from his dam, and mitochondria only come from the dam.
pub fn Chromosome.comes_from_both_parents(self) -> Bool {
  not [Special.x, :y, :mt].any(special => self == :numbered(special.number))
}

// PLINK needs each chromosome's markers to be together. Those that only have names come last.
fn Chromosome.rank(self) -> Int {
  match self {
    :unplaced => 0
    :numbered(number) => number
    :named(_) => Int.max_value()
  }
}

fn sort_by_place(edit markers: [MergedMarker]) {
  markers.sort_by_int(each => each.placed.position)
  markers.sort_by_int(each => each.chromosome.rank())
  first_named = markers.partition_point(each => each.chromosome.rank() < Int.max_value())
  markers[first_named..].sort_by(each => if each.chromosome is :named(name) {
    name[..]
  } else {
    ""
  })
}

// `tables` has each table's markers. The merged ones come in the order of their places.
pub fn line_up(tables: [List<Marker>], same_strand: Bool) -> Lineup {
  groups = group_by_name(tables)
  outcomes = parallel.map(groups, descriptions => {
    Outcome.merged(reconcile(descriptions, same_strand)) catch mismatch {
      Outcome.refused(mismatch)
    }
  })

  var lineup = Lineup { merged: [], mismatched: [] }
  lineup.merged.reserve(groups.size)
  for index, outcome in take outcomes {
    match take outcome {
      :merged(marker) => lineup.merged.push(marker)
      :refused(mismatch) => {
        descriptions = groups[index]
        lineup.mismatched.push(Mismatched {
          name: descriptions[0].marker.name,
          mismatch,
          descriptions,
        })
      }
    }
  }

  sort_by_place(edit lineup.merged)
  lineup
}

// Numbers each table's markers in the order that the merged ones use them, with any others last.
pub fn Lineup.places(self, tables: [List<Marker>]) -> List<List<Size>> {
  var places = tables.map(markers => List<Size>.filled(markers.size, 0))
  var counts = List<Size>.filled(tables.size, 0)
  for marker in @merged {
    for source in marker.sources {
      places[source.table][source.row] = counts[source.table]
      counts[source.table] += 1
    }
  }

  for marker in @mismatched {
    for each in marker.descriptions {
      places[each.table][each.row] = counts[each.table]
      counts[each.table] += 1
    }
  }

  places
}

type Outcome = merged(MergedMarker) | refused(Mismatch)

// The descriptions that have each name, in the order that the names first appear.
fn group_by_name(tables: [List<Marker>]) -> List<List<Description>> {
  var by_name = Map<Str, Size>(), groups = List<List<Description>>()
  by_name.reserve(tables.map(markers => markers.size).max() else 0)
  for table, markers in tables {
    for row, marker in markers {
      group = by_name.get_or_insert(marker.name, groups.size)
      if group == groups.size { groups.push([]) }
      groups[group].push(Description { table, row, marker })
    }
  }

  groups
}

fn Description.variants(self) -> Variants { Variants.parse(@marker.counted, @marker.other) }

fn Description.chromosome(self) -> Chromosome { Chromosome.parse(@marker.chromosome) }

// The first description that names both variants sets the coding, and the first that names a
// chromosome sets the place. Positions may differ, as they do between versions of the genome.
fn reconcile(descriptions: [Description], same_strand: Bool) -> MergedMarker {
  require not descriptions.is_empty()

  if not descriptions.all(each => each.variants().is_clear()) { fail Mismatch.unclear_variants }
  reference = descriptions.first_where(each => each.variants().is_complete()) else descriptions[0]
  sources = descriptions.map(each => {
    is_reversed = match variants.compare(reference.variants(), each.variants(), same_strand) {
      :same => false
      :opposite => true
      :opposite_or_other_strand => fail Mismatch.unknown_strand
      :different => fail Mismatch.different_variants
    }

    Source { table: each.table, row: each.row, is_reversed }
  })

  placed = descriptions.first_where(each => each.chromosome() is not :unplaced) else descriptions[0]
  chromosome = placed.chromosome()
  if descriptions.any(
    each => each.chromosome() is not :unplaced and each.chromosome() != chromosome
  ) {
    fail Mismatch.different_chromosomes
  }

  MergedMarker { placed: placed.marker, reference: reference.marker, chromosome, sources }
}
