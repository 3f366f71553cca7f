// Lining up the markers of several tables by name.
import parallel
import ./records { Marker }
import ./variants { Variants }

// One line of one table's .bim.
pub data Description { table: Size, row: Size, marker: read Marker }

// Where some of a merged marker's results come from.
pub data Source { table: Size, row: Size, is_reversed: Bool }

pub data MergedMarker { marker: Marker, chromosome: Chromosome, sources: List<Source> }

// Why a marker's descriptions can't be merged.
pub table Mismatch      | message: Str {
  unclear_variants      | "unclear variants"
  different_variants    | "different variants"
  unknown_strand        | "reversed or on the other strand"
  different_chromosomes | "different chromosomes"
}

pub data Mismatched { name: Str, mismatch: Mismatch, descriptions: List<Description> }

pub data Lineup { merged: List<MergedMarker>, mismatched: List<Mismatched> }

pub type Chromosome = unplaced | numbered(Int) | named(Text)

// Sheep have 26 pairs of autosomes, and PLINK numbers these after them.
table Special | number: Int {
  x           | 27
  y           | 28
  xy          | 29
  mt          | 30
}

fn Chromosome.parse(text: Str) -> Chromosome {
  if text.parse_digits(10) is some(number) and number > 0 { return :numbered(number) }

  lower = text.lower_ascii()
  name = lower.trim_prefix("chr").trim_prefix("oar")
  if name == "0" or name == "." { return :unplaced }
  if name.parse_digits(10) is some(number) { return :numbered(number) }
  if Special.from_name(if name == "m" { "mt" } else { name }) is some(special) {
    return :numbered(special.number)
  }

  :named(name)
}

// A ram lamb has no X from his sire or Y from his dam, and mitochondria only come from the dam.
pub fn Chromosome.comes_from_both_parents(self) -> Bool {
  claim result == (self is not :numbered(27 | 28 | 30))

  not [Special.x, :y, :mt].any(special => self == :numbered(special.number))
}

// PLINK needs each chromosome's markers to be together. Those that only have names come last.
fn Chromosome.rank(self) -> Int {
  match self {
    :unplaced => 0
    :numbered(number) => number
    :named(_) => Int.max_value()
  }
}

// The descriptions that have one name, as a range of a list, and the place that they give.
data Group { start: Size, end: Size, rank: Int = 0, position: Int = 0 }

// Groups are reconciled on all cores, this many at a time.
const batch_size = 1024

// `tables` has each table's markers. The merged ones come in the order of their places.
pub fn line_up(tables: [List<Marker>], same_strand: Bool) -> Lineup {
  (descriptions, unsorted) = group_by_name(tables)
  groups = sorted_by_place(unsorted, descriptions)
  batches = parallel.filled_by(groups.size.ceil_div(batch_size), batch => {
    reconcile_all(groups[batch * batch_size..].first_items(batch_size), descriptions, same_strand)
  })

  var lineup = Lineup { merged: [], mismatched: [] }
  lineup.merged.reserve(groups.size)
  for batch in take batches {
    lineup.merged.append(take batch.merged)
    lineup.mismatched.append(take batch.mismatched)
  }

  lineup.mismatched.sort_by(each => (each.descriptions[0].table, each.descriptions[0].row))
  lineup
}

// The groups come in the order that their names first appear.
fn group_by_name(tables: [List<Marker>]) -> (List<Description>, List<Group>) {
  var by_name = Map<Str, u32>(), numbers = List<u32>(), groups = List<Group>()
  by_name.reserve(tables.map(markers => markers.size).max() else 0)
  for markers in tables {
    for marker in markers {
      numbers.push(by_name.get_or_insert(marker.name, u32(by_name.size)))
    }
  }

  var sizes = List<Size>.filled(by_name.size, 0), total: Size = 0
  for number in numbers { sizes[number] += 1 }
  for size in sizes {
    groups.push(Group { start: total, end: total })
    total += size
  }

  any_table = tables.first_where(markers => not markers.is_empty()) else return ([], [])
  var descriptions = List.filled(total, Description { table: 0, row: 0, marker: any_table[0] })
  var next = 0
  for table, markers in tables {
    for row, marker in markers {
      edit group = groups[numbers[next]]
      descriptions[group.end] = Description { table, row, marker }
      group.end += 1
      next += 1
    }
  }

  (descriptions, groups)
}

fn sorted_by_place(take groups: List<Group>, descriptions: [Description]) -> List<Group> {
  var sorted = groups
  sorted.parallel_each((_, edit group) => {
    placed = first_placed(descriptions[group.start..group.end])
    (group.rank, group.position) = (placed.chromosome().rank(), placed.marker.position)
  })

  sorted.sort_by_int(group => group.position)
  sorted.sort_by_int(group => group.rank)
  first_named = sorted.partition_point(group => group.rank < Int.max_value())
  sorted[first_named..].sort_by(group => {
    if first_placed(descriptions[group.start..group.end]).chromosome() is :named(name) {
      name
    } else {
      ""
    }
  })

  sorted
}

fn reconcile_all(groups: [Group], all: [Description], same_strand: Bool) -> Lineup {
  // These lines are scattered through the tables. Reading them first lets the waits overlap.
  var lines = List<Str>()
  for group in groups {
    for each in all[group.start..group.end] { lines.push(each.marker.counted) }
  }

  for line in lines { line.bytes.prefetch(0) }

  var lineup = Lineup { merged: [], mismatched: [] }
  lineup.merged.reserve(groups.size)
  for group in groups {
    descriptions = all[group.start..group.end]
    merged = reconcile(descriptions, same_strand) catch mismatch {
      name = descriptions[0].marker.name
      lineup.mismatched.push(Mismatched { name, mismatch, descriptions: copy descriptions })
      continue
    }

    lineup.merged.push(merged)
  }

  lineup
}

// Numbers each table's markers in the order that the merged ones use them, with any others last.
pub fn Lineup.places(self, tables: [List<Marker>]) -> List<List<Size>> {
  var places = tables.map(markers => List<Size>.filled(markers.size, 0))
  var counts = List<Size>.filled(tables.size, 0)
  for marker in @merged {
    for source in marker.sources {
      places[source.table][source.row] = counts[source.table]
      counts[source.table] += 1
    }
  }

  for marker in @mismatched {
    for each in marker.descriptions {
      places[each.table][each.row] = counts[each.table]
      counts[each.table] += 1
    }
  }

  places
}

fn Description.variants(self) -> Variants { Variants.parse(@marker.counted, @marker.other) }

fn Description.chromosome(self) -> Chromosome { Chromosome.parse(@marker.chromosome) }

fn first_placed(descriptions: [Description]) -> Description {
  descriptions.first_where(each => each.chromosome() is not :unplaced) else descriptions[0]
}

// Whether a table's line shows that it counts the same variant as the merged line, or the opposite.
spec fn is_coded(line: Marker, is_reversed: Bool, merged: Marker, same_strand: Bool) -> Bool {
  reference = Variants.parse(merged.counted, merged.other)
  described = Variants.parse(line.counted, line.other)
  if is_reversed {
    variants.shows_opposite(reference, described, same_strand)
  } else {
    variants.shows_same(reference, described)
  }
}

// The first description that names both variants sets the coding, and the first that names a
// chromosome sets the place. Positions may differ, as they do between versions of the genome.
fn reconcile(descriptions: [Description], same_strand: Bool) -> MergedMarker {
  require not descriptions.is_empty()

  // Each description becomes a source, which is reversed only if it shows that it has to be.
  claim if succeeds {
    result.sources.size == descriptions.size and every i, each in descriptions {
      result.sources[i].table == each.table
        and result.sources[i].row == each.row
        and is_coded(each.marker, result.sources[i].is_reversed, result.marker, same_strand)
    }
  }

  // A marker isn't dropped if its descriptions are clear and agree.
  claim if every each in descriptions {
    each.variants().is_clear()
      and each.variants() == descriptions[0].variants()
      and each.chromosome() == descriptions[0].chromosome()
  } {
    succeeds
  }

  if not descriptions.all(each => each.variants().is_clear()) { fail Mismatch.unclear_variants }
  reference = descriptions.first_where(each => each.variants().is_complete()) else descriptions[0]
  sources = descriptions.map(each => {
    is_reversed = match variants.compare(reference.variants(), each.variants(), same_strand) {
      :same => false
      :opposite => true
      :opposite_or_other_strand => fail Mismatch.unknown_strand
      :different => fail Mismatch.different_variants
    }

    Source { table: each.table, row: each.row, is_reversed }
  })

  placed = first_placed(descriptions)
  chromosome = placed.chromosome()
  if descriptions.any(
    each => each.chromosome() is not :unplaced and each.chromosome() != chromosome
  ) {
    fail Mismatch.different_chromosomes
  }

  marker = Marker {
    ..placed.marker,
    counted: reference.marker.counted,
    other: reference.marker.other,
  }

  MergedMarker { marker, chromosome, sources }
}
