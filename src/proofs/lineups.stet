// What holds of a lineup, and then of the descriptions and their groups on the way to one.
part of lineups

// Each source is a line of a table, and is reversed or not as that line shows. If it names no
// variant, it has no counts to bring.
spec fn Lineup.is_coded_by(
  self,
  tables: [List<Marker>],
  blank_lines: [Set<Size>],
  strands: Strands,
) -> Bool {
  every merged in @merged {
    every source in merged.sources {
      tables.get(source.table) is some(lines)
        and lines.get(source.row) is some(line)
        and markers.is_coded(line, source, merged.marker, strands)
        and (Variants.parse(line.counted, line.other).is_clear()
          or is_among(blank_lines, source.table, source.row))
    }
  }
}

// If two lines may be from different strands, and nothing would show it, one has no counts to
// bring.
spec fn keeps_strands_apart(
  merged: MergedMarker,
  blank_lines: [Set<Size>],
  strands: Strands,
) -> Bool {
  if strands is :either
      and variants.hides_strand(Variants.parse(merged.marker.counted, merged.marker.other)) {
    every later, source in merged.sources {
      every earlier in 0..later {
        is_among(blank_lines, source.table, source.row)
          or is_among(blank_lines, merged.sources[earlier].table, merged.sources[earlier].row)
      }
    }
  }
}

spec fn is_among(lines: [Set<Size>], table: Size, row: Size) -> Bool {
  lines.get(table) is some(rows) and rows.has(row)
}

spec fn Lineup.has_line(self, table: Int, row: Int) -> Bool {
  (any marker in @merged {
    any each in marker.sources { each.table == table and each.row == row }
  }) or any marker in @mismatched { has_line(marker.descriptions, table, row) }
}

spec fn has_line(descriptions: [Description], table: Int, row: Int) -> Bool {
  any each in descriptions { each.table == table and each.row == row }
}

spec fn are_lines_of(
  descriptions: [Description],
  tables: [List<Marker>],
  blank_lines: [Set<Size>],
) -> Bool {
  every each in descriptions {
    tables.get(each.table) is some(lines)
      and lines.get(each.row) == each.marker
      and (not each.is_blank or is_among(blank_lines, each.table, each.row))
  }
}

spec fn is_grouped(groups: [Group], all: [Description], table: Int, row: Int) -> Bool {
  any group in groups {
    any i in group.start..min(group.end, all.size) { all[i].table == table and all[i].row == row }
  }
}

// No group runs into a later one, even after it has grown by one for each time that it's numbered.
spec fn have_room(groups: [Group], numbers: [u32]) -> Bool {
  every later, group in groups {
    group.start <= group.end and every index in 0..later {
      groups[index].end + numbers.count(number => number == index) <= group.start
    }
  }
}

spec fn keeps_ranges(before: [Group], after: [Group]) -> Bool {
  every group in before {
    any each in after { each.start == group.start and each.end == group.end }
  }
}

spec fn are_blank_as_listed(all: [Description], blank_lines: [Set<Size>]) -> Bool {
  every each in all {
    not each.is_blank or is_among(blank_lines, each.table, each.row)
  }
}

spec fn is_from(merged: MergedMarker, all: [Description], strands: Strands) -> Bool {
  every source in merged.sources {
    any each in all {
      each.table == source.table
        and each.row == source.row
        and markers.is_coded(each.marker, source, merged.marker, strands)
        and (each.variants().is_clear() or each.is_blank)
    }
  }
}
