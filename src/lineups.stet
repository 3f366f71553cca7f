// Lining up the markers of several tables, by grouping the lines that have the same name.
import parallel
import ./markers { Description, MergedMarker, Mismatch, first_placed, reconcile }
import ./records { Marker }
import ./variants { Strands, Variants }

part proofs/lineups

pub data Mismatched { name: Str, mismatch: Mismatch, descriptions: List<Description> }

pub data Lineup { merged: List<MergedMarker>, mismatched: List<Mismatched> }

// The descriptions that have one name, as a range of a list, and the place that they give.
data Group { start: Size, end: Size, rank: Int = 0, position: Int = 0 }

// Groups are reconciled on all cores, this many at a time.
const batch_size = 1024

// `tables` has each table's markers, and `blank_lines` the rows of those that are blank. The merged
// ones come in the order of their places.
pub fn line_up(tables: [List<Marker>], blank_lines: [Set<Size>], strands: Strands) -> Lineup {
  // Every line of every table is merged, or else it's listed as mismatched.
  claim every table, markers in tables {
    every row in 0..markers.size { result.has_line(table, row) }
  }

  claim result.is_coded_by(tables, blank_lines, strands)
  claim every merged in result.merged { keeps_strands_apart(merged, blank_lines, strands) }

  (descriptions, unsorted) = group_by_name(tables, blank_lines)
  groups = sorted_by_place(unsorted, descriptions)
  batches = parallel.filled_by(groups.size.ceil_div(batch_size), batch => {
    reconcile_all(groups[batch * batch_size..].first_items(batch_size), descriptions, strands)
  })

  prove every table, markers in tables {
    every row in 0..markers.size {
      any batch in batches { batch.has_line(table, row) }
    }
  } by {
    prove every index, group in groups {
      if is_grouped([group], descriptions, table, row) {
        batches[index / batch_size].has_line(table, row)
      }
    }
  }

  var lineup = joined(batches)
  lineup.mismatched.sort_by(each => (each.descriptions[0].table, each.descriptions[0].row))
  lineup
}

fn joined(take batches: List<Lineup>) -> Lineup {
  claim every marker in result.merged {
    any batch in batches { batch.merged.has(marker) }
  }

  claim every table: Size {
    every row: Size {
      every batch in batches {
        if batch.has_line(table, row) { result.has_line(table, row) }
      }
    }
  }

  var lineup = Lineup { merged: [], mismatched: [] }
  lineup.merged.reserve(batches.sum(batch => batch.merged.size))
  for batch in take batches {
    lineup.merged.append(take batch.merged)
    lineup.mismatched.append(take batch.mismatched)
  }

  lineup
}

// The groups come in the order that their names first appear.
fn group_by_name(
  tables: [List<Marker>],
  blank_lines: [Set<Size>],
) -> (List<Description>, List<Group>) {
  claim are_lines_of(result.0, tables, blank_lines)
  claim every table, markers in tables {
    every row in 0..markers.size { is_grouped(result.1, result.0, table, row) }
  }

  var by_name = Map<Str, u32>(), numbers = List<u32>()
  by_name.reserve(tables.map(markers => markers.size).max() else 0)
  for markers in tables {
    for marker in markers {
      numbers.push(by_name.get_or_insert(marker.name, u32(by_name.size)))
    }
  }

  first = tables.find_where(markers => not markers.is_empty()) else return ([], [])
  filler = Description { table: first, row: 0, marker: tables[first][0], is_blank: false }
  var descriptions = List.filled(numbers.size, filler)
  var groups = empty_groups(numbers, by_name.size), next: Size = 0
  for table, markers in tables {
    for row, marker in markers {
      invariant every done in 0..table {
        every line in 0..tables[done].size { is_grouped(groups, descriptions, done, line) }
      }

      invariant every line in 0..row { is_grouped(groups, descriptions, table, line) }

      description = Description { table, row, marker, is_blank: blank_lines[table].has(row) }
      add_line(edit groups, edit descriptions, numbers[next..], description)
      next += 1
    }
  }

  (descriptions, groups)
}

fn empty_groups(numbers: [u32], count: Size) -> List<Group> {
  claim have_room(result, numbers)

  var sizes = List<Size>.filled(count, 0), groups = List<Group>(), total: Size = 0
  for done, number in numbers {
    invariant every index, size in sizes { size == numbers[..done].count(each => each == index) }

    sizes[number] += 1
  }

  for size in sizes {
    // Each group begins after the room that the earlier ones need.
    invariant every index, group in groups { group.end + sizes[index] <= total }

    groups.push(Group { start: total, end: total })
    total += size
  }

  groups
}

// Adds a line to the group that has the first of the numbers.
inline fn add_line(
  edit groups: [Group],
  edit all: [Description],
  numbers: [u32],
  line: Description,
) {
  from line
  proved require have_room(groups, numbers)

  claim every i, each in all { each == old all[i] or each == line }
  claim numbers.size > 0 and have_room(groups, numbers[1..])
  claim is_grouped(groups, all, line.table, line.row)
  claim every table: Size {
    every row: Size {
      if is_grouped(old groups, old all, table, row) { is_grouped(groups, all, table, row) }
    }
  }

  edit group = groups[numbers[0]]
  all[group.end] = line
  group.end += 1
}

fn sorted_by_place(groups: [Group], descriptions: [Description]) -> List<Group> {
  claim keeps_ranges(groups, result)

  var sorted = parallel.map(groups, group => {
    placed = first_placed(descriptions[group.start..group.end])
    Group { ..group, rank: placed.chromosome().rank(), position: placed.marker.position }
  })

  sorted.sort_by_int(group => group.position)
  sorted.sort_by_int(group => group.rank)
  prove keeps_ranges(groups, sorted)
  first_named = sorted.partition_point(group => group.rank < Int.max_value())
  sorted[first_named..].sort_by(group => {
    if first_placed(descriptions[group.start..group.end]).chromosome() is :named(name) {
      name
    } else {
      ""
    }
  })

  sorted
}

fn reconcile_all(groups: [Group], all: [Description], strands: Strands) -> Lineup {
  claim every merged in result.merged { is_from(merged, all, strands) }
  claim every blank_lines: List<Set<Size>> {
    if are_blank_as_listed(all, blank_lines) {
      every merged in result.merged { keeps_strands_apart(merged, blank_lines, strands) }
    }
  }

  claim every table: Size {
    every row: Size {
      if is_grouped(groups, all, table, row) { result.has_line(table, row) }
    }
  }

  // These lines are scattered through the tables. Reading them first lets the waits overlap.
  var lines = List<Str>()
  for group in groups {
    for each in all[group.start..group.end] { lines.push(each.marker.counted) }
  }

  for line in lines { line.bytes.prefetch(0) }

  var lineup = Lineup { merged: [], mismatched: [] }
  lineup.merged.reserve(groups.size)
  for group in groups {
    descriptions = all[group.start..group.end]
    merged = reconcile(descriptions, strands) catch mismatch {
      name = descriptions[0].marker.name
      lineup.mismatched.push(Mismatched { name, mismatch, descriptions: copy descriptions })
      continue
    }

    lineup.merged.push(merged)
  }

  lineup
}

// Numbers each table's markers in the order that the merged ones use them, with any others last.
pub fn Lineup.places(self, tables: [List<Marker>]) -> List<List<Size>> {
  var places = tables.map(markers => List<Size>.filled(markers.size, 0))
  var counts = List<Size>.filled(tables.size, 0)
  for marker in @merged {
    for source in marker.sources {
      places[source.table][source.row] = counts[source.table]
      counts[source.table] += 1
    }
  }

  for marker in @mismatched {
    for each in marker.descriptions {
      places[each.table][each.row] = counts[each.table]
      counts[each.table] += 1
    }
  }

  places
}
