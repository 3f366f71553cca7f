// Which markers a layer is for, and so which markers a strip's results came from.
part of layers

spec fn are_sources(sources: [Source?], table: Int, markers: [MergedMarker]) -> Bool {
  sources.size == markers.size and every lane, each in sources {
    if each is some(source) { source.table == table and markers[lane].sources.has(source) }
  }
}

spec fn is_coding(coding: Coding, sources: [Source?]) -> Bool {
  every lane in 0..side {
    source = if lane < sources.size { sources[lane] } else { none }
    squares.has(coding.tested, lane) == (source is not none)
      and squares.has(coding.reversed, lane) == (source?.is_reversed == true)
  }
}

spec fn Layer.is_for(self, markers: [MergedMarker]) -> Bool {
  are_sources(@sources, @table, markers) and is_coding(@coding, @sources)
}

pub spec fn Layers.are_for(self, markers: [MergedMarker]) -> Bool {
  every layer in @layers { layer.is_for(markers) }
}

spec fn has_animal(roster: Roster, table: Size, animal: Size) -> Bool {
  roster.positions.get(table) is some(animals) and animals.has(animal)
}

// Each entry has the coding of one of the layers, and is for an animal in that layer's table.
pub spec fn Layers.gave(self, entries: [Entry], roster: Roster) -> Bool {
  every entry in entries {
    any layer in @layers {
      entry.coding == layer.coding and has_animal(roster, layer.table, entry.animal)
    }
  }
}

// Whether some table has both the marker and the animal.
pub spec fn is_tested(marker: MergedMarker, animal: Size, roster: Roster) -> Bool {
  any source in marker.sources { has_animal(roster, source.table, animal) }
}

// An animal only has a result in a lane if that has one of the markers, and it was tested there.
pub spec fn are_from(results: [Vector], markers: [MergedMarker], roster: Roster) -> Bool {
  every animal, vector in results {
    every lane in 0..side {
      if squares.cell(vector, lane) is not :missing {
        lane < markers.size and is_tested(markers[lane], animal, roster)
      }
    }
  }
}

pub proof fn merged_strip_is_from(
  strip: Strip,
  layers: Layers,
  markers: [MergedMarker],
  roster: Roster,
) {
  require strip.is_merged(), layers.are_for(markers), layers.gave(strip.entries, roster)

  claim are_from(strip.results, markers, roster)

  prove every animal, vector in strip.results {
    every lane in 0..side {
      if squares.cell(vector, lane) is not :missing {
        lane < markers.size and is_tested(markers[lane], animal, roster)
      }
    }
  } by {
    strips.count_has_entry(strip.entries, animal, lane, squares.cell(vector, lane))
  }
}
