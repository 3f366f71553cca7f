// Merging the tables' results, and relaying the rows of the merged table.
//
// Tables order both their markers and their animals differently, and only whole rows can be moved
// quickly. So for each strip of 256 merged markers, we pick a table's rows by marker, transpose
// them so that each animal is one vector, pool that with the animal's other vectors, compare it
// with its parents', and transpose back. Strips are independent, so each core takes one at a time.
import cores
import parallel
import ./animals { Roster }
import ./by_marker { Picked, Results, Scratch }
import ./markers { MergedMarker, Source }
import ./packed { Genotype, LaneSet, lanes }
import ./parents { Counts, Trio }
import ./quality { Flaw, MarkerLimits, Tally }
import ./relay { Piece, Relay }
import ./sampling { Samples }
import ./squares { Vector, Word, side, vector_words, zeros }
import ./strips { Coding, Overlap, Strip }

pub data Job {
  tables: [Results],
  markers: [MergedMarker],
  roster: read Roster,
  limits: MarkerLimits,
  trios: [Trio],
  check_unplaced: Bool = false,
}

// The markers at which an animal's results conflict, among the 32 from `first_marker`.
pub data Conflicts {
  animal: Size,
  first_marker: Size,
  markers: LaneSet,
  given_at: Size,  // where their results begin in `Findings.given`
}

pub fn Conflicts.first(self) -> Size { @first_marker + @markers.trailing_zeros() / 2 }

pub data Findings {
  tallies: List<Tally> = [],        // for each marker
  flaws: List<Flaw?> = [],          // the same
  conflicts: List<Conflicts> = [],  // in the order of their animals, and then of their markers

  // For each conflict, and each of the marker's sources, the result of each of the animal's lines
  // in that table, in the merged coding.
  given: List<Genotype> = [],

  counts: List<Counts> = [],  // for each trio
}

fn Findings.append(edit self, take later: Findings) {
  for found in later.conflicts {
    @conflicts.push(Conflicts { ..found, given_at: @given.size + found.given_at })
  }

  @tallies.extend(later.tallies)
  @flaws.extend(later.flaws)
  @given.extend(later.given)
}

// What the cores have found, which each hands in once it has no more strips to do.
type Handed { strips: Map<Size, Findings> = Map(), counts: List<List<Counts>> = [] }

pub locked port Found = Handed { hand_in, take_all }
default Found = Handed {}

fn Handed.hand_in(edit self, take done: List<(Size, Findings)>, take counts: List<Counts>) {
  for (number, findings) in take done { @strips[number] = findings }
  @counts.push(counts)
  relay.progress.wake_all()
}

fn Handed.take_all(edit self, count: Size) -> Handed? {
  if @strips.size == count { replace(edit self, Handed {}) } else { none }
}

pub fn Job.strip_count(self) -> Size { @markers.size.ceil_div(side) }

// Waits until every strip has been merged. Call it once, after taking all the rows.
pub fn Job.findings(self) -> Findings {
  var handed = relay.wait_for(() => Found.take_all(@strip_count()))
  var findings = Findings { counts: parents.add_up(handed.counts, @trios.size) }
  findings.conflicts.reserve(handed.strips.map((_, strip) => strip.conflicts.size).sum())
  for number in 0..@strip_count() {
    findings.append(handed.strips.swap_remove(number) else panic("each strip is handed in once"))
  }

  parallel.sort_by_int(edit findings.conflicts, each => each.animal)
  findings
}

// Makes a piece with each strip's reliable markers, until there are none left to start.
pub fn Job.make_pieces(self) {
  var strip = Strip(), done = List<(Size, Findings)>(), counts = List<Counts>()
  while take relay.next_piece() is some(piece) {
    var filled = piece
    var findings = @fill(edit filled, edit strip)
    inherited = inherited_lanes(@markers[filled.number * side..], findings.flaws, @check_unplaced)
    number = filled.number
    Relay.finish(filled)

    done.push((number, findings))
    counts.grow_to(@trios.size, Counts {})
    parents.compare_trios(strip.results, inherited, @trios, edit counts)
  }

  if not done.is_empty() { Found.hand_in(done, counts) }
}

// A core samples this many strips in the same memory.
const band_strips = 16

// Merges the checked markers again, in the order that suits a search, and keeps the animals'
// results.
pub fn Job.sample(self, animals: [Size], findings: Findings) -> Samples {
  var numbers = sampling.checked_markers(@markers, findings.flaws, @check_unplaced)
  sampling.sort_by_chip(edit numbers, @markers, findings.tallies, @roster)
  bands = cores.map(numbers.chunks(band_strips * side).list(), band => {
    var strip = Strip(), bytes = List<u8>(), samples = Samples()
    for part in band.chunks(side) {
      markers = part.map(number => @markers[number])
      _ = Job { ..self, markers }.pool(0, edit strip, edit bytes)
      samples.push(sampling.pick(strip.results, animals))
    }

    samples
  })

  var samples = Samples()
  for band in take bands { samples.append(band) }
  samples
}

// Pools the strip that has the piece's number, and fills the piece with its reliable markers.
fn Job.fill(self, edit piece: Piece, edit strip: Strip) -> Findings {
  claim piece.number == old piece.number
  claim if succeeds { @has_pooled(piece.number * side, strip, result) }
  claim if succeeds {
    kept = range_list(0, result.flaws.size).filter(lane => result.flaws[lane] is none)
    row_size = @roster.animals.size.ceil_div(4)
    piece.bytes.size == kept.size * row_size and every row, lane in kept {
      every animal in 0..4 * row_size { strip.is_stored(piece.bytes, row, lane, animal) }
    }
  }

  findings = @pool(piece.number * side, edit strip, edit piece.bytes)
  kept = kept_lanes(findings.flaws)
  piece.resize(kept.size * @roster.animals.size.ceil_div(4))
  strip.store_by_marker(kept, edit piece.bytes)
  findings
}

fn kept_lanes(flaws: [Flaw?]) -> List<Size> {
  claim result == range_list(0, flaws.size).filter(lane => flaws[lane] is none)

  var kept = List<Size>()
  for lane, flaw in flaws {
    if flaw is none { kept.push(lane) }
  }

  kept
}

// The lanes at which lambs are compared with their parents.
fn inherited_lanes(markers: [MergedMarker], flaws: [Flaw?], check_unplaced: Bool) -> Vector {
  require flaws.size <= side, flaws.size <= markers.size

  claim every lane in 0..side {
    squares.has(result, lane)
      == (lane < flaws.size
        and flaws[lane] is none
        and markers[lane].chromosome.comes_from_both_parents(check_unplaced))
  }

  // Unless the user vouches for it, a marker that might be on X, Y or MT never counts.
  claim every lane in 0..flaws.size {
    if squares.has(result, lane) and not check_unplaced {
      markers[lane].chromosome is :numbered(1..=26 | 29)
    }
  }

  var inherited = zeros
  for lane, flaw in flaws {
    if flaw is none and markers[lane].chromosome.comes_from_both_parents(check_unplaced) {
      squares.add(edit inherited, lane)
    }
  }

  inherited
}

// The strip is merged, each of its markers is judged by its own tally, and its conflicts are noted.
spec fn Job.has_pooled(self, first: Int, strip: Strip, findings: Findings) -> Bool {
  strip.is_merged()
    and strip.results.size == @roster.animals.size
    and findings.flaws.size == findings.tallies.size == min(side, @markers.size - first)
    and (every lane, tally in findings.tallies {
      strip.has_tally(lane, tally) and findings.flaws[lane] == quality.marker_flaw(tally, @limits)
    })
    and are_noted(findings.conflicts, strip.overlaps, first)
}

spec fn are_noted(conflicts: [Conflicts], overlaps: [Overlap], first: Int) -> Bool {
  every overlap in overlaps {
    every word in 0..vector_words { is_noted(conflicts, overlap, word, first) }
  }
}

spec fn is_noted(conflicts: [Conflicts], overlap: Overlap, word: Word, first: Int) -> Bool {
  overlap.conflicts[word] == 0 or any found in conflicts {
    found.animal == overlap.animal
      and found.first_marker == first + word * lanes
      and found.markers == overlap.conflicts[word]
  }
}

// For each marker of a strip, at most one row of a table. A table only needs a second layer if it
// lists a marker twice.
data Layer { table: Size, coding: Coding, picked: Picked }

// Pools the strip that begins at the marker `first`. It reads rows into `bytes`.
fn Job.pool(self, first: Size, edit strip: Strip, edit bytes: List<u8>) -> Findings {
  claim if succeeds { @has_pooled(first, strip, result) }

  markers = @markers[first..].first_items(side)
  var scratch = Scratch { bytes: bytes.take() }
  layers = @pick_layers(markers, edit scratch)

  var square = List.filled(side, zeros)
  strip.begin(@roster.animals.size)
  for layer in layers {
    invariant strip.is_pooling()

    strip.begin_layer(layer.coding)
    positions = @roster.positions[layer.table][..]
    for start in 0..positions.size by side {
      animals = positions[start..].first_items(side)
      @tables[layer.table].load_square(layer.picked, scratch, start, edit square, row => {
        if animals.get(row) is some(animal) { strip.results.prefetch(animal) }
      })

      strip.add(square, animals)
    }
  }

  tallies = strip.finish(markers.size)
  flaws = tallies.map(tally => quality.marker_flaw(tally, @limits))
  var cells = List<Cell>(), given = List<Genotype>()
  conflicts = @note_conflicts(strip.overlaps, first, layers, edit cells)

  // In a loop of their own, these reads can all wait for memory at once.
  codes = cells.map(cell => {
    layer = layers[cell.layer]
    @tables[layer.table].byte(layer.picked, scratch, cell.lane, cell.row)
  })

  for i, cell in cells {
    reversed = if squares.has(layers[cell.layer].coding.reversed, cell.lane) {
      packed.low_bits
    } else {
      0
    }

    given.push(packed.at(strips.recoded(codes[i], packed.low_bits, reversed), cell.row % 4))
  }

  bytes = take scratch.bytes
  Findings { tallies, flaws, conflicts, given }
}

// Also adds the cells that each conflict's results came from.
fn Job.note_conflicts(
  self,
  overlaps: [Overlap],
  first: Size,
  layers: [Layer],
  edit cells: List<Cell>,
) -> List<Conflicts> {
  claim are_noted(result, overlaps, first)

  var conflicts = List<Conflicts>()
  for done, overlap in overlaps {
    invariant are_noted(conflicts, overlaps[..done], first)

    for word, markers in overlap.conflicts {
      invariant are_noted(conflicts, overlaps[..done], first)
      invariant every earlier in 0..word { is_noted(conflicts, overlap, earlier, first) }

      if markers == 0 { continue }
      (animal, first_marker) = (overlap.animal, first + word * lanes)
      conflicts.push(Conflicts { animal, first_marker, markers, given_at: cells.size })
      packed.for_each(markers, lane => @add_cells(edit cells, layers, word * lanes + lane, animal))
    }
  }

  conflicts
}

// They come in the order of each marker's sources.
fn Job.pick_layers(self, markers: [MergedMarker], edit scratch: Scratch) -> List<Layer> {
  var layers = List<Layer>()
  for (table, _), sources in sources_by_depth(markers) {
    picked = @tables[table].pick(sources.map(source => source?.row), edit scratch)
    layers.push(Layer { table, coding: coding_of(sources), picked })
  }

  layers.sort_by_int(layer => layer.table)
  layers
}

// For each table, and each time that it lists a marker, the source of each of the markers.
fn sources_by_depth(markers: [MergedMarker]) -> Map<(Size, Int), List<Source?>> {
  claim every key, sources in result { are_sources(sources, key.0, markers) }

  var by_depth = Map<(Size, Int), List<Source?>>()
  for lane, marker in markers {
    invariant every key, sources in by_depth { are_sources(sources, key.0, markers) }

    var depth = 0
    for i, source in marker.sources {
      invariant every key, sources in by_depth { are_sources(sources, key.0, markers) }

      depth = if i > 0 and marker.sources[i - 1].table == source.table { depth + 1 } else { 0 }
      edit sources = by_depth.get_or_insert_by((source.table, depth), () => {
        List<Source?>.filled(markers.size, none)
      })

      sources[lane] = source
    }
  }

  by_depth
}

spec fn are_sources(sources: [Source?], table: Int, markers: [MergedMarker]) -> Bool {
  sources.size == markers.size and every lane, each in sources {
    if each is some(source) { source.table == table and markers[lane].sources.has(source) }
  }
}

fn coding_of(sources: [Source?]) -> Coding {
  claim is_coding(result, sources)

  var coding = Coding {}
  for lane, each in sources {
    source = each else continue
    squares.add(edit coding.tested, lane)
    if source.is_reversed { squares.add(edit coding.reversed, lane) }
  }

  coding
}

spec fn is_coding(coding: Coding, sources: [Source?]) -> Bool {
  every lane in 0..side {
    source = if lane < sources.size { sources[lane] } else { none }
    squares.has(coding.tested, lane) == (source is not none)
      and squares.has(coding.reversed, lane) == (source?.is_reversed == true)
  }
}

// One result in one layer.
data Cell { layer: Size, lane: Size, row: Size }

fn Job.add_cells(self, edit cells: List<Cell>, layers: [Layer], lane: Size, animal: Size) {
  for index, layer in layers {
    if not squares.has(layer.coding.tested, lane) { continue }
    for line in @roster.animals[animal].lines {
      if line.table == layer.table { cells.push(Cell { layer: index, lane, row: line.row }) }
    }
  }
}
