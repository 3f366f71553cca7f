// What holds of the descriptions and their groups on the way to a lineup.
part of markers

spec fn are_lines_of(
  descriptions: [Description],
  tables: [List<Marker>],
  blank_lines: [Set<Size>],
) -> Bool {
  every each in descriptions {
    tables.get(each.table) is some(lines)
      and lines.get(each.row) == each.marker
      and (not each.is_blank or is_among(blank_lines, each.table, each.row))
  }
}

spec fn is_grouped(groups: [Group], all: [Description], table: Int, row: Int) -> Bool {
  any group in groups {
    any i in group.start..min(group.end, all.size) { all[i].table == table and all[i].row == row }
  }
}

// No group runs into a later one, even after it has grown by one for each time that it's numbered.
spec fn have_room(groups: [Group], numbers: [u32]) -> Bool {
  every later, group in groups {
    group.start <= group.end and every index in 0..later {
      groups[index].end + numbers.count(number => number == index) <= group.start
    }
  }
}

spec fn keeps_ranges(before: [Group], after: [Group]) -> Bool {
  every group in before {
    any each in after { each.start == group.start and each.end == group.end }
  }
}

spec fn are_blank_as_listed(all: [Description], blank_lines: [Set<Size>]) -> Bool {
  every each in all {
    not each.is_blank or is_among(blank_lines, each.table, each.row)
  }
}

spec fn MergedMarker.is_from(self, all: [Description], strands: Strands) -> Bool {
  every source in @sources {
    any each in all {
      each.table == source.table
        and each.row == source.row
        and is_coded(each.marker, source, @marker, strands)
        and (each.variants().is_clear() or each.is_blank)
    }
  }
}
