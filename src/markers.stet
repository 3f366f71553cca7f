// Lining up the markers of several tables by name.
import parallel
import ./chromosomes { Chromosome }
import ./records { Marker }
import ./variants { Strands, Variants }

part proofs/markers

// One line of one table's .bim. A blank one names neither variant, and has no count for any animal.
pub data Description { table: Size, row: Size, marker: read Marker, is_blank: Bool }

// Where some of a merged marker's results come from. A flipped line was read from the other strand,
// which changes its letters and not its counts.
pub data Source { table: Size, row: Size, is_reversed: Bool, is_flipped: Bool = false }

pub data MergedMarker { marker: Marker, chromosome: Chromosome, sources: List<Source> }

// Why a marker's descriptions can't be merged.
pub table Mismatch      | message: Str {
  unclear_variants      | "unclear variants"
  different_variants    | "different variants"
  unknown_strand        | "reversed or on the other strand"
  different_chromosomes | "different chromosomes"
}

pub data Mismatched { name: Str, mismatch: Mismatch, descriptions: List<Description> }

pub data Lineup { merged: List<MergedMarker>, mismatched: List<Mismatched> }

// The descriptions that have one name, as a range of a list, and the place that they give.
data Group { start: Size, end: Size, rank: Int = 0, position: Int = 0 }

// Groups are reconciled on all cores, this many at a time.
const batch_size = 1024

// Each source is a line of a table, and is reversed or not as that line shows. If it names no
// variant, it has no counts to bring.
spec fn Lineup.is_coded_by(
  self,
  tables: [List<Marker>],
  blank_lines: [Set<Size>],
  strands: Strands,
) -> Bool {
  every merged in @merged {
    every source in merged.sources {
      tables.get(source.table) is some(lines)
        and lines.get(source.row) is some(line)
        and is_coded(line, source, merged.marker, strands)
        and (Variants.parse(line.counted, line.other).is_clear()
          or is_among(blank_lines, source.table, source.row))
    }
  }
}

// If two lines may be from different strands, and nothing would show it, one has no counts to
// bring.
spec fn MergedMarker.keeps_strands_apart(self, blank_lines: [Set<Size>], strands: Strands) -> Bool {
  if strands is :either and variants.hides_strand(Variants.parse(@marker.counted, @marker.other)) {
    every later, source in @sources {
      every earlier in 0..later {
        is_among(blank_lines, source.table, source.row)
          or is_among(blank_lines, @sources[earlier].table, @sources[earlier].row)
      }
    }
  }
}

spec fn is_among(lines: [Set<Size>], table: Size, row: Size) -> Bool {
  lines.get(table) is some(rows) and rows.has(row)
}

spec fn Lineup.has_line(self, table: Int, row: Int) -> Bool {
  (any marker in @merged {
    any each in marker.sources { each.table == table and each.row == row }
  }) or any marker in @mismatched { has_line(marker.descriptions, table, row) }
}

spec fn has_line(descriptions: [Description], table: Int, row: Int) -> Bool {
  any each in descriptions { each.table == table and each.row == row }
}

// `tables` has each table's markers, and `blank_lines` the rows of those that are blank. The merged
// ones come in the order of their places.
pub fn line_up(tables: [List<Marker>], blank_lines: [Set<Size>], strands: Strands) -> Lineup {
  // Every line of every table is merged, or else it's listed as mismatched.
  claim every table, markers in tables {
    every row in 0..markers.size { result.has_line(table, row) }
  }

  claim result.is_coded_by(tables, blank_lines, strands)
  claim every merged in result.merged { merged.keeps_strands_apart(blank_lines, strands) }

  (descriptions, unsorted) = group_by_name(tables, blank_lines)
  groups = sorted_by_place(unsorted, descriptions)
  batches = parallel.filled_by(groups.size.ceil_div(batch_size), batch => {
    reconcile_all(groups[batch * batch_size..].first_items(batch_size), descriptions, strands)
  })

  prove every table, markers in tables {
    every row in 0..markers.size {
      any batch in batches { batch.has_line(table, row) }
    }
  } by {
    prove every index, group in groups {
      if is_grouped([group], descriptions, table, row) {
        batches[index / batch_size].has_line(table, row)
      }
    }
  }

  var lineup = joined(batches)
  lineup.mismatched.sort_by(each => (each.descriptions[0].table, each.descriptions[0].row))
  lineup
}

fn joined(take batches: List<Lineup>) -> Lineup {
  claim every marker in result.merged {
    any batch in batches { batch.merged.has(marker) }
  }

  claim every table: Size {
    every row: Size {
      every batch in batches {
        if batch.has_line(table, row) { result.has_line(table, row) }
      }
    }
  }

  var lineup = Lineup { merged: [], mismatched: [] }
  lineup.merged.reserve(batches.sum(batch => batch.merged.size))
  for batch in take batches {
    lineup.merged.append(take batch.merged)
    lineup.mismatched.append(take batch.mismatched)
  }

  lineup
}

// The groups come in the order that their names first appear.
fn group_by_name(
  tables: [List<Marker>],
  blank_lines: [Set<Size>],
) -> (List<Description>, List<Group>) {
  claim are_lines_of(result.0, tables, blank_lines)
  claim every table, markers in tables {
    every row in 0..markers.size { is_grouped(result.1, result.0, table, row) }
  }

  var by_name = Map<Str, u32>(), numbers = List<u32>()
  by_name.reserve(tables.map(markers => markers.size).max() else 0)
  for markers in tables {
    for marker in markers {
      numbers.push(by_name.get_or_insert(marker.name, u32(by_name.size)))
    }
  }

  first = tables.find_where(markers => not markers.is_empty()) else return ([], [])
  filler = Description { table: first, row: 0, marker: tables[first][0], is_blank: false }
  var descriptions = List.filled(numbers.size, filler)
  var groups = empty_groups(numbers, by_name.size), next: Size = 0
  for table, markers in tables {
    for row, marker in markers {
      invariant every done in 0..table {
        every line in 0..tables[done].size { is_grouped(groups, descriptions, done, line) }
      }

      invariant every line in 0..row { is_grouped(groups, descriptions, table, line) }

      description = Description { table, row, marker, is_blank: blank_lines[table].has(row) }
      add_line(edit groups, edit descriptions, numbers[next..], description)
      next += 1
    }
  }

  (descriptions, groups)
}

fn empty_groups(numbers: [u32], count: Size) -> List<Group> {
  claim have_room(result, numbers)

  var sizes = List<Size>.filled(count, 0), groups = List<Group>(), total: Size = 0
  for done, number in numbers {
    invariant every index, size in sizes { size == numbers[..done].count(each => each == index) }

    sizes[number] += 1
  }

  for size in sizes {
    // Each group begins after the room that the earlier ones need.
    invariant every index, group in groups { group.end + sizes[index] <= total }

    groups.push(Group { start: total, end: total })
    total += size
  }

  groups
}

// Adds a line to the group that has the first of the numbers.
inline fn add_line(
  edit groups: [Group],
  edit all: [Description],
  numbers: [u32],
  line: Description,
) {
  from line
  proved require have_room(groups, numbers)

  claim every i, each in all { each == old all[i] or each == line }
  claim numbers.size > 0 and have_room(groups, numbers[1..])
  claim is_grouped(groups, all, line.table, line.row)
  claim every table: Size {
    every row: Size {
      if is_grouped(old groups, old all, table, row) { is_grouped(groups, all, table, row) }
    }
  }

  edit group = groups[numbers[0]]
  all[group.end] = line
  group.end += 1
}

fn sorted_by_place(groups: [Group], descriptions: [Description]) -> List<Group> {
  claim keeps_ranges(groups, result)

  var sorted = parallel.map(groups, group => {
    placed = first_placed(descriptions[group.start..group.end])
    Group { ..group, rank: placed.chromosome().rank(), position: placed.marker.position }
  })

  sorted.sort_by_int(group => group.position)
  sorted.sort_by_int(group => group.rank)
  prove keeps_ranges(groups, sorted)
  first_named = sorted.partition_point(group => group.rank < Int.max_value())
  sorted[first_named..].sort_by(group => {
    if first_placed(descriptions[group.start..group.end]).chromosome() is :named(name) {
      name
    } else {
      ""
    }
  })

  sorted
}

fn reconcile_all(groups: [Group], all: [Description], strands: Strands) -> Lineup {
  claim every merged in result.merged { merged.is_from(all, strands) }
  claim every blank_lines: List<Set<Size>> {
    if are_blank_as_listed(all, blank_lines) {
      every merged in result.merged { merged.keeps_strands_apart(blank_lines, strands) }
    }
  }

  claim every table: Size {
    every row: Size {
      if is_grouped(groups, all, table, row) { result.has_line(table, row) }
    }
  }

  // These lines are scattered through the tables. Reading them first lets the waits overlap.
  var lines = List<Str>()
  for group in groups {
    for each in all[group.start..group.end] { lines.push(each.marker.counted) }
  }

  for line in lines { line.bytes.prefetch(0) }

  var lineup = Lineup { merged: [], mismatched: [] }
  lineup.merged.reserve(groups.size)
  for group in groups {
    descriptions = all[group.start..group.end]
    merged = reconcile(descriptions, strands) catch mismatch {
      name = descriptions[0].marker.name
      lineup.mismatched.push(Mismatched { name, mismatch, descriptions: copy descriptions })
      continue
    }

    lineup.merged.push(merged)
  }

  lineup
}

// Numbers each table's markers in the order that the merged ones use them, with any others last.
pub fn Lineup.places(self, tables: [List<Marker>]) -> List<List<Size>> {
  var places = tables.map(markers => List<Size>.filled(markers.size, 0))
  var counts = List<Size>.filled(tables.size, 0)
  for marker in @merged {
    for source in marker.sources {
      places[source.table][source.row] = counts[source.table]
      counts[source.table] += 1
    }
  }

  for marker in @mismatched {
    for each in marker.descriptions {
      places[each.table][each.row] = counts[each.table]
      counts[each.table] += 1
    }
  }

  places
}

fn Description.variants(self) -> Variants { Variants.parse(@marker.counted, @marker.other) }

fn Description.chromosome(self) -> Chromosome { Chromosome.parse(@marker.chromosome) }

fn first_placed(descriptions: [Description]) -> Description {
  descriptions.first_where(each => each.chromosome() is not :unplaced) else descriptions[0]
}

// Whether a table's line shows that it counts the same variant as the merged line, or the opposite.
spec fn is_coded(line: Marker, source: Source, merged: Marker, strands: Strands) -> Bool {
  reference = Variants.parse(merged.counted, merged.other)
  described = Variants.parse(line.counted, line.other)
  match (source.is_reversed, source.is_flipped) {
    (false, false) => variants.shows_same(reference, described)
    (true, false) => variants.shows_opposite(reference, described, strands)
    (false, true) => variants.shows_flipped(reference, described, strands)
    (true, true) => variants.shows_flipped(reference.swapped(), described, strands)
  }
}

fn several_could_have_counts(descriptions: [Description]) -> Bool {
  descriptions.find_where(each => not each.is_blank)
    != descriptions.find_last_where(each => not each.is_blank)
}

// Two lines could bring counts from different strands, and the merged variants wouldn't show it.
spec fn could_mix_strands(descriptions: [Description], merged: Variants, strands: Strands) -> Bool {
  strands is :either and variants.hides_strand(merged) and any later, each in descriptions {
    not each.is_blank and any earlier in 0..later { not descriptions[earlier].is_blank }
  }
}

// The first description that names both variants sets the coding, and the first that names a
// chromosome sets the place. Positions may differ, as they do between versions of the genome.
fn reconcile(descriptions: [Description], strands: Strands) -> MergedMarker {
  require not descriptions.is_empty()

  // Each description becomes a source, which is reversed only if it shows that it has to be.
  claim if succeeds {
    result.sources.size == descriptions.size and every i, each in descriptions {
      result.sources[i].table == each.table
        and result.sources[i].row == each.row
        and is_coded(each.marker, result.sources[i], result.marker, strands)
    }
  }

  // Nobody knows what a line counts if it names no variant, so only a blank one is let through.
  claim if succeeds {
    every each in descriptions { each.variants().is_clear() or each.is_blank }
  }

  claim if succeeds {
    merged = Variants.parse(result.marker.counted, result.marker.other)
    not could_mix_strands(descriptions, merged, strands)
  }

  // Apart from that, a marker isn't dropped if its descriptions are clear and agree.
  claim if every each in descriptions {
    each.variants().is_clear()
      and each.variants() == descriptions[0].variants()
      and each.chromosome() == descriptions[0].chromosome()
  } {
    succeeds or could_mix_strands(descriptions, descriptions[0].variants(), strands)
  }

  // Nor is it dropped for being reversed or flipped, or for leaving out a variant or the place.
  spec first = descriptions[0]
  claim if first.variants().is_complete() and every each in descriptions {
    each.variants().is_clear()
      and (variants.shows_same(first.variants(), each.variants())
        or variants.shows_opposite(first.variants(), each.variants(), strands)
        or variants.shows_flipped(first.variants(), each.variants(), strands)
        or variants.shows_flipped(first.variants().swapped(), each.variants(), strands))
      and (each.chromosome() is :unplaced or each.chromosome() == first.chromosome())
  } {
    succeeds or could_mix_strands(descriptions, first.variants(), strands)
  }

  // Nor for blank lines, wherever they come.
  claim every named in descriptions {
    if named.variants().is_clear() and every each in descriptions {
      (each.variants() == named.variants() or (each.is_blank and each.variants().is_unnamed()))
        and (each.chromosome() is :unplaced or each.chromosome() == named.chromosome())
    } {
      succeeds or could_mix_strands(descriptions, named.variants(), strands)
    }
  }

  // Markers on different chromosomes are never pooled, and one that any table puts on X is on X.
  claim if succeeds {
    result.chromosome == Chromosome.parse(result.marker.chromosome) and every each in descriptions {
      each.chromosome() is :unplaced or each.chromosome() == result.chromosome
    }
  }

  if not descriptions.all(each => each.is_blank or each.variants().is_clear()) {
    fail Mismatch.unclear_variants
  }

  reference = descriptions.first_where(each => each.variants().is_complete())
    else descriptions.first_where(each => each.variants().is_clear())
    else fail Mismatch.unclear_variants
  sources = descriptions.map(each => {
    comparison = variants.compare(reference.variants(), each.variants(), strands)
    (is_reversed, is_flipped) = match comparison {
      :same => (false, false)
      :opposite => (true, false)
      :flipped_same => (false, true)
      :flipped_opposite => (true, true)
      :opposite_or_other_strand => fail Mismatch.unknown_strand
      :different => fail Mismatch.different_variants
    }

    Source { table: each.table, row: each.row, is_reversed, is_flipped }
  })

  placed = first_placed(descriptions)
  chromosome = placed.chromosome()
  if descriptions.any(
    each => each.chromosome() is not :unplaced and each.chromosome() != chromosome
  ) {
    fail Mismatch.different_chromosomes
  }

  // From the other strand, A/T counts the opposite variant, and looks just the same.
  if strands is :either
      and reference.variants().is_complete()
      and not reference.variants().tells_strands_apart()
      and several_could_have_counts(descriptions) {
    fail Mismatch.unknown_strand
  }

  marker = Marker {
    ..placed.marker,
    counted: reference.marker.counted,
    other: reference.marker.other,
  }

  MergedMarker { marker, chromosome, sources }
}
