// Merging the tables' results, and relaying the rows of the merged table.
//
// Tables order both their markers and their animals differently, and only whole rows can be moved
// quickly. So for each strip of 256 merged markers, we pick a table's rows by marker, transpose
// them so that each animal is one vector, pool that with the animal's other vectors, compare it
// with its parents', and transpose back. Strips are independent, so each core takes one at a time.
import parallel
import ./animals { Roster }
import ./by_marker { Picked, Results, Scratch }
import ./markers { MergedMarker }
import ./packed { Genotype, LaneSet, lanes }
import ./parents { Counts, Trio }
import ./quality { Flaw, MarkerLimits, Tally }
import ./relay { Piece, Relay }
import ./squares { side, zeros }
import ./strips { Coding, Strip }

pub data Job {
  tables: [Results],
  markers: [MergedMarker],
  roster: read Roster,
  limits: MarkerLimits,
  trios: [Trio],
}

// The markers at which an animal's results conflict, among the 32 from `first_marker`.
pub data Conflicts {
  animal: Size,
  first_marker: Size,
  markers: LaneSet,
  given_at: Size,  // where their results begin in `Findings.given`
}

pub fn Conflicts.first(self) -> Size { @first_marker + @markers.trailing_zeros() / 2 }

pub data Findings {
  tallies: List<Tally> = [],        // for each marker
  flaws: List<Flaw?> = [],          // the same
  conflicts: List<Conflicts> = [],  // in the order of their animals, and then of their markers

  // For each conflict, and each of the marker's sources, the result of each of the animal's lines
  // in that table, in the merged coding.
  given: List<Genotype> = [],

  counts: List<Counts> = [],  // for each trio
}

fn Findings.append(edit self, take later: Findings) {
  for found in later.conflicts {
    @conflicts.push(Conflicts { ..found, given_at: @given.size + found.given_at })
  }

  @tallies.extend(later.tallies)
  @flaws.extend(later.flaws)
  @given.extend(later.given)
}

// What the cores have found, which each hands in once it has no more strips to do.
type Handed { strips: Map<Size, Findings> = Map(), counts: List<List<Counts>> = [] }

pub locked port Found = Handed { hand_in, take_all }
default Found = Handed {}

fn Handed.hand_in(edit self, take done: List<(Size, Findings)>, take counts: List<Counts>) {
  for (number, findings) in take done { @strips[number] = findings }
  @counts.push(counts)
  relay.progress.wake_all()
}

fn Handed.take_all(edit self, count: Size) -> Handed? {
  if @strips.size == count { replace(edit self, Handed {}) } else { none }
}

pub fn Job.strip_count(self) -> Size { @markers.size.ceil_div(side) }

// Waits until every strip has been merged. Call it once, after taking all the rows.
pub fn Job.findings(self) -> Findings {
  var handed = relay.wait_for(() => Found.take_all(@strip_count()))
  var findings = Findings { counts: List.filled(@trios.size, Counts {}) }
  findings.conflicts.reserve(handed.strips.map((_, strip) => strip.conflicts.size).sum())
  for number in 0..@strip_count() {
    findings.append(handed.strips.swap_remove(number) else panic("each strip is handed in once"))
  }

  for counts in handed.counts {
    for index, more in counts { findings.counts[index].add(more) }
  }

  parallel.sort_by_int(edit findings.conflicts, each => each.animal)
  findings
}

// Makes a piece with each strip's reliable markers, until there are none left to start.
pub fn Job.make_pieces(self) {
  var strip = Strip(), done = List<(Size, Findings)>(), counts = List<Counts>()
  while take relay.next_piece() is some(piece) {
    var filled = piece
    first = filled.number * side
    markers = @markers[first..].first_items(side)
    findings = @pool(first, edit strip, edit filled.bytes)

    var kept = List<Size>(), inherited = zeros
    for lane, marker in markers {
      if findings.flaws[lane] is not none { continue }
      kept.push(lane)
      if marker.chromosome.comes_from_both_parents() { squares.add(edit inherited, lane) }
    }

    filled.resize(kept.size * @roster.animals.size.ceil_div(4))
    strip.store_by_marker(kept, edit filled.bytes)
    done.push((filled.number, findings))
    Relay.finish(filled)

    counts.grow_to(@trios.size, Counts {})
    parents.compare_trios(strip.results, inherited, @trios, edit counts)
  }

  if not done.is_empty() { Found.hand_in(done, counts) }
}

// For each marker of a strip, at most one row of a table. A table only needs a second layer if it
// lists a marker twice.
data Layer { table: Size, coding: Coding, picked: Picked }

// Pools the strip that begins at the marker `first`. It reads rows into `bytes`.
fn Job.pool(self, first: Size, edit strip: Strip, edit bytes: List<u8>) -> Findings {
  claim if succeeds { strip.is_merged() }

  markers = @markers[first..].first_items(side)
  var scratch = Scratch { bytes: bytes.take() }
  layers = @pick_layers(markers, edit scratch)

  var square = List.filled(side, zeros)
  strip.begin(@roster.animals.size)
  for layer in layers {
    invariant strip.is_pooling()

    strip.begin_layer(layer.coding)
    positions = @roster.positions[layer.table][..]
    for start in 0..positions.size by side {
      invariant strip.is_pooling()

      animals = positions[start..].first_items(side)
      @tables[layer.table].load_square(layer.picked, scratch, start, edit square, row => {
        if animals.get(row) is some(animal) { strip.results.prefetch(animal) }
      })

      strip.add(square, animals)
    }
  }

  tallies = strip.finish(markers.size)
  var findings = Findings {
    flaws: tallies.map(tally => quality.marker_flaw(tally, @limits)),
    tallies,
  }

  var cells = List<Cell>()
  for overlap in strip.overlaps {
    for word, conflicts in overlap.conflicts {
      if conflicts == 0 { continue }
      findings.conflicts.push(Conflicts {
        animal: overlap.animal,
        first_marker: first + word * lanes,
        markers: conflicts,
        given_at: cells.size,
      })

      packed.for_each(
        conflicts,
        lane => @add_cells(edit cells, layers, word * lanes + lane, overlap.animal),
      )
    }
  }

  // In a loop of their own, these reads can all wait for memory at once.
  codes = cells.map(cell => {
    layer = layers[cell.layer]
    @tables[layer.table].byte(layer.picked, scratch, cell.lane, cell.row)
  })

  for i, cell in cells {
    reversed = if squares.has(layers[cell.layer].coding.reversed, cell.lane) {
      packed.low_bits
    } else {
      0
    }

    findings.given.push(
      packed.at(strips.recoded(codes[i], packed.low_bits, reversed), cell.row % 4)
    )
  }

  bytes = take scratch.bytes
  findings
}

// They come in the order of each marker's sources.
fn Job.pick_layers(self, markers: [MergedMarker], edit scratch: Scratch) -> List<Layer> {
  var by_depth = Map<(Size, Int), (Coding, List<Size?>)>()
  for lane, marker in markers {
    var depth = 0
    for i, source in marker.sources {
      depth = if i > 0 and marker.sources[i - 1].table == source.table { depth + 1 } else { 0 }
      edit layer = by_depth.get_or_insert_by((source.table, depth), () => {
        (Coding {}, List<Size?>.filled(markers.size, none))
      })

      squares.add(edit layer.0.tested, lane)
      if source.is_reversed { squares.add(edit layer.0.reversed, lane) }
      layer.1[lane] = source.row
    }
  }

  var layers = List<Layer>()
  for (table, _), (coding, rows) in by_depth {
    layers.push(Layer { table, coding, picked: @tables[table].pick(rows, edit scratch) })
  }

  layers.sort_by_int(layer => layer.table)
  layers
}

// One result in one layer.
data Cell { layer: Size, lane: Size, row: Size }

fn Job.add_cells(self, edit cells: List<Cell>, layers: [Layer], lane: Size, animal: Size) {
  for index, layer in layers {
    if not squares.has(layer.coding.tested, lane) { continue }
    for line in @roster.animals[animal].lines {
      if line.table == layer.table { cells.push(Cell { layer: index, lane, row: line.row }) }
    }
  }
}
