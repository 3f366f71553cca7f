// Reading the tables' rows for a strip's markers, and adding them to the strip.
import ./animals { Roster }
import ./by_marker { Picked, Results, Scratch }
import ./markers { MergedMarker, Source }
import ./packed { Genotype }
import ./squares { Vector, side, zeros }
import ./strips { Coding, Entry, Strip }

part proofs/layers

// For each marker of a strip, at most one row of a table. A table only needs a second layer if it
// lists a marker twice.
data Layer { table: Size, coding: Coding, picked: Picked, sources: ProofOnly<List<Source?>> }

// Every row that the tables have for a strip's markers. Each marker has the lane of its index.
pub type Layers {
  tables: [Results],
  layers: List<Layer>,  // in the order of their tables
  scratch: Scratch,
}

// Rows that are in files are read into `buffer`, which `into_buffer` gives back to be used again.
pub fn Layers.read(tables: [Results], markers: [MergedMarker], take buffer: List<u8>) -> Layers {
  claim if succeeds { result.are_for(markers) }

  // A table is only asked for a lane's row if that's one of its lines for the lane's marker.
  claim before Results.pick(results, rows, _) {
    every lane, each in rows {
      if each is some(row) {
        lane < markers.size and any source in markers[lane].sources {
          source.row == row
            and source.table < tables.size
            and identical(tables[source.table], results)
        }
      }
    }
  }

  var layers = List<Layer>(), scratch = Scratch { bytes: buffer }
  for (table, _), sources in sources_by_depth(markers) {
    picked = tables[table].pick(sources.map(source => source?.row), edit scratch)
    layers.push(Layer { table, coding: coding_of(sources), picked, sources: proof_only(sources) })
  }

  layers.sort_by_int(layer => layer.table)
  Layers { tables, layers, scratch }
}

pub fn Layers.into_buffer(take self) -> List<u8> { take @scratch.bytes }

// For each table, and each time that it lists a marker, the source of each of the markers.
fn sources_by_depth(markers: [MergedMarker]) -> Map<(Size, Int), List<Source?>> {
  claim every key, sources in result { are_sources(sources, key.0, markers) }

  var by_depth = Map<(Size, Int), List<Source?>>()
  for lane, marker in markers {
    invariant every key, sources in by_depth { are_sources(sources, key.0, markers) }

    var depth = 0
    for i, source in marker.sources {
      invariant every key, sources in by_depth { are_sources(sources, key.0, markers) }

      depth = if i > 0 and marker.sources[i - 1].table == source.table { depth + 1 } else { 0 }
      edit sources = by_depth.get_or_insert_by((source.table, depth), () => {
        List<Source?>.filled(markers.size, none)
      })

      sources[lane] = source
    }
  }

  by_depth
}

fn coding_of(sources: [Source?]) -> Coding {
  claim is_coding(result, sources)

  var coding = Coding {}
  for lane, each in sources {
    source = each else continue
    squares.add(edit coding.tested, lane)
    if source.is_reversed { squares.add(edit coding.reversed, lane) }
  }

  coding
}

// Begins the strip again, and adds every animal's results to it. The caller finishes it.
pub fn Layers.pool(self, roster: Roster, edit strip: Strip) {
  claim strip.is_pooling() and strip.results.size == roster.animals.size
  claim @gave(strip.entries, roster)

  var square = List.filled(side, zeros)
  strip.begin(roster.animals.size)
  for layer in @layers {
    invariant strip.is_pooling() and @gave(strip.entries, roster)

    strip.begin_layer(layer.coding)
    positions = roster.positions[layer.table][..]
    for start in 0..positions.size by side {
      animals = positions[start..].first_items(side)
      @tables[layer.table].load_square(layer.picked, @scratch, start, edit square, row => {
        if animals.get(row) is some(animal) { strip.results.prefetch(animal) }
      })

      strip.add(square, animals)
    }
  }
}

// The layers that have a row for the lane's marker. They're in the order of its sources.
pub fn Layers.with_lane(self, lane: Size) -> List<Size> {
  var indexes = List<Size>()
  indexes.reserve(@layers.size)
  for index, layer in @layers {
    if squares.has(layer.coding.tested, lane) { indexes.push(index) }
  }

  indexes
}

// Where one result is. `row` is the animal's line in the layer's table.
pub data Cell { layer: Size, lane: Size, row: Size }

// Returns the cells' results, in the merged coding.
pub fn Layers.results(self, cells: [Cell]) -> List<Genotype> {
  // In a loop of their own, these reads can all wait for memory at once.
  codes = cells.map(cell => {
    layer = @layers[cell.layer]
    @tables[layer.table].byte(layer.picked, @scratch, cell.lane, cell.row)
  })

  List.filled_by(cells.size, i => {
    Cell { layer, lane, row } = cells[i]
    reversed = if squares.has(@layers[layer].coding.reversed, lane) { packed.low_bits } else { 0 }
    packed.at(strips.recoded(codes[i], packed.low_bits, reversed), row % 4)
  })
}
