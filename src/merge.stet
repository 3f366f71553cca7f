// Merging the tables' results into one grid.
//
// Tables order both their markers and their animals differently, and only whole rows can be moved
// quickly. So for each strip of 128 merged markers, we pick and recode a table's rows by marker,
// transpose them so that each animal is one vector, pool that with the animal's other vectors, and
// transpose back. Strips are independent, so they run on all cores and need little extra memory.
import ./animals { Roster }
import ./counting { LaneCounter }
import ./grid { Grid, block }
import ./markers { MergedMarker, Source }
import ./packed { LaneSet, lanes }
import ./pooling { Pool }
import ./quality { Tally }
import ./tiles { vector_words }

// The markers at which an animal's results conflict, among the 32 from `first_marker`.
pub data Conflicts { animal: Size, first_marker: Size, markers: LaneSet }

pub data Merged {
  results: Grid,               // by marker
  tallies: List<Tally>,        // for each marker
  conflicts: List<Conflicts>,  // in the order of their animals, and then of their markers
}

// `tables` has each table's results, by marker.
pub fn merge(tables: [Grid], markers: [MergedMarker], roster: Roster) -> Merged {
  var results = Grid(markers.size, roster.animals.size)
  strips = results.fill_strips(first => {
    merge_strip(tables, markers[first..].first_items(block), first, roster)
  })

  var merged = Merged { results, tallies: [], conflicts: [] }
  for (tallies, conflicts) in take strips {
    merged.tallies.append(tallies)
    merged.conflicts.append(conflicts)
  }

  merged.conflicts.sort_by_int(each => each.animal)
  merged
}

fn merge_strip(
  tables: [Grid],
  markers: [MergedMarker],
  first_marker: Size,
  roster: Roster,
) -> (Grid, (List<Tally>, List<Conflicts>)) {
  var pools = List.filled(roster.animals.size, AnimalPools {})
  for layer in layers(markers) {
    by_animal = layer.results(tables[layer.table]).transposed()
    pool_layer(edit pools, by_animal, layer.tested(), roster.positions[layer.table])
  }

  findings = (tally(pools, markers.size), find_conflicts(pools, first_marker))
  (pooled_results(pools, markers.size).transposed(), findings)
}

// For each marker of a strip, at most one row of a table. A table only needs a second layer if it
// lists a marker twice.
data Layer { table: Size, sources: List<Source?> }

fn layers(markers: [MergedMarker]) -> List<Layer> {
  var by_depth = Map<(Size, Int), Layer>()
  for offset, marker in markers {
    var depth = 0
    for i, source in marker.sources {
      depth = if i > 0 and marker.sources[i - 1].table == source.table { depth + 1 } else { 0 }
      edit layer = by_depth.get_or_insert_by((source.table, depth), () => Layer {
        table: source.table,
        sources: List<Source?>.filled(markers.size, none),
      })

      layer.sources[offset] = source
    }
  }

  by_depth.values()
}

fn Layer.results(self, table: Grid) -> Grid {
  Grid.filled_by(@sources.size, table.columns, (offset, edit row) => {
    source = @sources[offset] else return
    row.copy_from(table.row(source.row))
    if source.is_reversed { reverse_coding(edit row) }
  })
}

// The markers that it has a row for.
fn Layer.tested(self) -> Vector {
  var tested: Vector = [0; vector_words]
  for offset, source in @sources {
    if source is not none { tested[offset / lanes] |= u64(1) << (2 * (offset % lanes)) }
  }

  tested
}

simd fn reverse_coding(edit row: [u64]) {
  for edit word in row { word = packed.reversed(word) }
}

type Vector = [u64; vector_words]

// One animal's pools for a strip, with each field of theirs as a vector.
data AnimalPools {
  seen: Vector = [0; vector_words],
  repeated: Vector = [0; vector_words],
  conflicts: Vector = [0; vector_words],
  tested: Vector = [0; vector_words],  // the markers of the tables that the animal is in
}

inline fn AnimalPools.get(self, word: Size) -> Pool {
  Pool { seen: @seen[word], repeated: @repeated[word], conflicts: @conflicts[word] }
}

simd fn pool_layer(edit pools: [AnimalPools], by_animal: Grid, tested: Vector, positions: [Size]) {
  for row, position in positions {
    words = by_animal.row(row)[..vector_words]
    edit animal = pools[position]
    for word in 0..vector_words {
      pool = animal.get(word).adding(words[word])
      animal.seen[word] = pool.seen
      animal.repeated[word] = pool.repeated
      animal.conflicts[word] = pool.conflicts
      animal.tested[word] |= tested[word]
    }
  }
}

// By animal.
simd fn pooled_results(pools: [AnimalPools], markers: Size) -> Grid {
  var results = Grid(pools.size, markers)
  for position, animal in pools {
    edit row = results.row(position)[..vector_words]
    for word in 0..vector_words { row[word] = animal.get(word).results() }
  }

  results
}

fn find_conflicts(pools: [AnimalPools], first_marker: Size) -> List<Conflicts> {
  var found = List<Conflicts>()
  for position, animal in pools {
    for word, markers in animal.conflicts {
      if markers != 0 {
        found.push(Conflicts {
          animal: position,
          first_marker: first_marker + word * lanes,
          markers,
        })
      }
    }
  }

  found
}

simd fn tally(pools: [AnimalPools], markers: Size) -> List<Tally> {
  var tested = LaneCounter()
  var missing = LaneCounter()
  var repeated = LaneCounter()
  var conflicts = LaneCounter()
  for batch in pools.chunks(counting.max_batch) {
    tested.add(batch.size, (i, word) => batch[i].tested[word])
    missing.add(
      batch.size,
      (i, word) => batch[i].tested[word] & ~packed.with_results(batch[i].get(word).results()),
    )
    repeated.add(batch.size, (i, word) => batch[i].repeated[word])
    conflicts.add(batch.size, (i, word) => batch[i].conflicts[word])
  }

  List.filled_by(markers, offset => Tally {
    tested: tested.counts[offset],
    missing: missing.counts[offset],
    repeated: repeated.counts[offset],
    conflicts: conflicts.counts[offset],
  })
}
