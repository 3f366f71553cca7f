// Merging the tables' results, and relaying the rows of the merged table.
//
// Tables order both their markers and their animals differently, and only whole rows can be moved
// quickly. So for each strip of 256 merged markers, we pick a table's rows by marker, transpose
// them so that each animal is one vector, pool that with the animal's other vectors, compare it
// with its parents', and transpose back. Strips are independent, so each core takes one at a time.
import ./animals { Roster }
import ./by_marker { Results }
import ./conflicts { Conflicts }
import ./layers { Layers }
import ./markers { MergedMarker }
import ./parents { Counts, Trio }
import ./quality { Flaw, MarkerLimits, Tally }
import ./relay { Piece, Relay }
import ./squares { side }
import ./strips { Strip }

pub data Job {
  tables: [Results],
  markers: [MergedMarker],
  roster: read Roster,
  limits: MarkerLimits,
  trios: [Trio],
  check_unplaced: Bool = false,
}

pub data Findings {
  tallies: List<Tally> = [],  // for each marker
  flaws: List<Flaw?> = [],    // the same
  conflicts: Conflicts = Conflicts(),
  counts: List<Counts> = [],  // for each trio
}

fn Findings.append(edit self, later: Findings) {
  @tallies.extend(later.tallies)
  @flaws.extend(later.flaws)
  @conflicts.extend(later.conflicts)
}

// What the cores have found, which each hands in once it has no more strips to do.
type Handed { strips: Map<Size, Findings> = Map(), counts: List<List<Counts>> = [] }

pub locked port FinishedStrips = Handed { hand_in, take_all }
default FinishedStrips = Handed {}

fn Handed.hand_in(edit self, take done: List<(Size, Findings)>, take counts: List<Counts>) {
  for (number, findings) in take done { @strips[number] = findings }
  @counts.push(counts)
  relay.progress.wake_all()
}

fn Handed.take_all(edit self, count: Size) -> Handed? {
  if @strips.size == count { replace(edit self, Handed {}) } else { none }
}

pub fn Job.strip_count(self) -> Size { @markers.size.ceil_div(side) }

// Waits until every strip has been merged. Call it once, after taking all the rows.
pub fn Job.findings(self) -> Findings {
  var handed = relay.wait_for(() => FinishedStrips.take_all(@strip_count()))
  var findings = Findings { counts: parents.add_up(handed.counts, @trios.size) }
  findings.conflicts.reserve(handed.strips.map((_, strip) => strip.conflicts.notes.size).sum())
  for number in 0..@strip_count() {
    findings.append(handed.strips.swap_remove(number) else panic("each strip is handed in once"))
  }

  findings.conflicts.sort_by_animal()
  findings
}

// Merges the tables just for what's found, and saves none of the rows.
pub fn Job.rehearse(self) -> Findings {
  relay.run(@strip_count(), () => relay.write_pieces(_ => {}), () => @make_pieces())
  @findings() catch relay.Stopped(_) { panic("the cores have all finished") }
}

// Makes a piece with each strip's reliable markers, until there are none left to start.
pub fn Job.make_pieces(self) {
  var strip = Strip(), done = List<(Size, Findings)>(), counts = List<Counts>()
  while take relay.next_piece() is some(piece) {
    var filled = piece
    findings = @fill(edit filled, edit strip)
    number = filled.number
    Relay.finish(filled)

    counts.grow_to(@trios.size, Counts {})
    @check_parents(number * side, strip, findings.flaws, edit counts)
    done.push((number, findings))
  }

  if not done.is_empty() { FinishedStrips.hand_in(done, counts) }
}

// Merges the strip that has the piece's number, and fills the piece with its reliable markers.
fn Job.fill(self, edit piece: Piece, edit strip: Strip) -> Findings {
  claim piece.number == old piece.number
  claim if succeeds { @has_merged(piece.number * side, strip, result) }
  claim if succeeds {
    kept = range_list(0, result.flaws.size).filter(lane => result.flaws[lane] is none)
    row_size = @roster.animals.size.ceil_div(4)
    piece.bytes.size == kept.size * row_size and every row, lane in kept {
      every animal in 0..4 * row_size { strip.is_stored(piece.bytes, row, lane, animal) }
    }
  }

  findings = @merge_strip(piece.number * side, edit strip, edit piece.bytes)
  kept = kept_lanes(findings.flaws)
  piece.resize(kept.size * @roster.animals.size.ceil_div(4))
  strip.store_by_marker(kept, edit piece.bytes)
  findings
}

// Merges the strip that begins at the marker `first`. It reads rows into `buffer`.
fn Job.merge_strip(self, first: Size, edit strip: Strip, edit buffer: List<u8>) -> Findings {
  claim if succeeds { @has_merged(first, strip, result) }

  markers = @markers[first..].first_items(side)
  layers = Layers.read(@tables, markers, buffer.take())
  layers.pool(@roster, edit strip)
  tallies = strip.finish(markers.size)
  flaws = tallies.map(tally => quality.marker_flaw(tally, @limits))
  conflicts = Conflicts.of(strip.overlaps, first, @markers, @roster, layers)
  buffer = layers.into_buffer()
  Findings { tallies, flaws, conflicts }
}

// The strip is merged, each of its markers is judged by its own tally, and its conflicts are noted.
spec fn Job.has_merged(self, first: Int, strip: Strip, findings: Findings) -> Bool {
  strip.is_merged()
    and strip.results.size == @roster.animals.size
    and findings.flaws.size == findings.tallies.size == min(side, @markers.size - first)
    and (every lane, tally in findings.tallies {
      strip.has_tally(lane, tally) and findings.flaws[lane] == quality.marker_flaw(tally, @limits)
    })
    and conflicts.are_noted(findings.conflicts.notes, strip.overlaps, first)
}

fn kept_lanes(flaws: [Flaw?]) -> List<Size> {
  claim result == range_list(0, flaws.size).filter(lane => flaws[lane] is none)

  var kept = List<Size>()
  for lane, flaw in flaws {
    if flaw is none { kept.push(lane) }
  }

  kept
}

// Adds the evidence from the strip that begins at the marker `first`.
fn Job.check_parents(self, first: Size, strip: Strip, flaws: [Flaw?], edit counts: [Counts]) {
  claim before parents.compare_trios(_, lanes, _, _) {
    every lane in 0..side {
      squares.has(lanes, lane)
        == (lane < flaws.size
          and parents.is_checked(@markers[first + lane], flaws[lane], @check_unplaced))
    }
  }

  checked = parents.checked_markers(@markers[first..].first_items(side), flaws, @check_unplaced)
  parents.compare_trios(strip.results, squares.set_of(checked), @trios, edit counts)
}
