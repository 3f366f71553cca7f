// Lining up the markers of several tables by name.
import ./records { Marker }
import ./variants { Variants }

// One line of one table's .bim.
pub data Description { table: Size, row: Size, marker: Marker }

// Where some of a merged marker's results come from.
pub data Source { table: Size, row: Size, is_reversed: Bool }

pub data MergedMarker { marker: Marker, chromosome: Chromosome, sources: List<Source> }

// Why a marker's descriptions can't be merged.
pub table Mismatch      | message: Str {
  unclear_variants      | "unclear variants"
  different_variants    | "different variants"
  unknown_strand        | "reversed or on the other strand"
  different_chromosomes | "different chromosomes"
}

pub data Mismatched { name: Text, mismatch: Mismatch, descriptions: List<Description> }

pub data Lineup { merged: List<MergedMarker>, mismatched: List<Mismatched> }

pub type Chromosome = unplaced | numbered(Int) | named(Text)

// Sheep have 26 pairs of autosomes, and PLINK numbers these after them.
table Special | number: Int {
  x           | 27
  y           | 28
  xy          | 29
  mt          | 30
}

fn Chromosome.parse(text: Str) -> Chromosome {
  lower = text.lower_ascii()
  name = lower.trim_prefix("chr").trim_prefix("oar")
  if name == "0" or name == "." { return :unplaced }
  if name.parse_digits(10) is some(number) { return :numbered(number) }
  if Special.from_name(if name == "m" { "mt" } else { name }) is some(special) {
    return :numbered(special.number)
  }

  :named(name)
}

// A ram lamb has no X from his sire or Y from his dam, and mitochondria only come from the dam.
pub fn Chromosome.comes_from_both_parents(self) -> Bool {
  not [Special.x, :y, :mt].any(special => self == :numbered(special.number))
}

// PLINK needs each chromosome's markers to be together.
fn MergedMarker.sort_key(self) -> (Int, Text, Int) {
  match @chromosome {
    :unplaced => (0, "", @marker.position)
    :numbered(number) => (number, "", @marker.position)
    :named(name) => (Int.max_value(), name, @marker.position)
  }
}

// `tables` has each table's markers. The merged ones come in the order of their places.
pub fn line_up(tables: [List<Marker>], same_strand: Bool) -> Lineup {
  var by_name = Map<Text, List<Description>>()
  for table, markers in tables {
    for row, marker in markers {
      by_name.get_or_insert(marker.name, []).push(Description { table, row, marker })
    }
  }

  var lineup = Lineup { merged: [], mismatched: [] }
  for name, descriptions in by_name {
    merged = reconcile(descriptions, same_strand) catch mismatch {
      lineup.mismatched.push(Mismatched { name, mismatch, descriptions })
      continue
    }

    lineup.merged.push(merged)
  }

  lineup.merged.sort_by(merged => merged.sort_key())
  lineup
}

fn Description.variants(self) -> Variants { Variants.parse(@marker.counted, @marker.other) }

fn Description.chromosome(self) -> Chromosome { Chromosome.parse(@marker.chromosome) }

// The first description that names both variants sets the coding, and the first that names a
// chromosome sets the place. Positions may differ, as they do between versions of the genome.
fn reconcile(descriptions: [Description], same_strand: Bool) -> MergedMarker {
  require not descriptions.is_empty()

  if not descriptions.all(each => each.variants().is_clear()) { fail Mismatch.unclear_variants }
  reference = descriptions.first_where(each => each.variants().is_complete()) else descriptions[0]
  sources = descriptions.map(each => {
    is_reversed = match variants.compare(reference.variants(), each.variants(), same_strand) {
      :same => false
      :opposite => true
      :opposite_or_other_strand => fail Mismatch.unknown_strand
      :different => fail Mismatch.different_variants
    }

    Source { table: each.table, row: each.row, is_reversed }
  })

  placed = descriptions.first_where(each => each.chromosome() is not :unplaced) else descriptions[0]
  chromosome = placed.chromosome()
  if descriptions.any(
    each => each.chromosome() is not :unplaced and each.chromosome() != chromosome
  ) {
    fail Mismatch.different_chromosomes
  }

  marker = Marker {
    ..placed.marker,
    counted: reference.marker.counted,
    other: reference.marker.other,
  }

  MergedMarker { marker, chromosome, sources }
}
