// Noting where an animal's results conflict, with what each table gave there.
import parallel
import ./animals { Line, MergedAnimal, Roster }
import ./layers { Cell, Layers }
import ./markers { MergedMarker }
import ./packed { Genotype, LaneSet, lanes }
import ./squares { Word, side, vector_words, zeros }
import ./strips { Overlap }

// The markers at which an animal's results conflict, among the 32 from `first_marker`.
pub type Note {
  pub readonly animal: Size,
  pub readonly first_marker: Size,
  pub readonly markers: LaneSet,
  pub readonly given_at: Size,  // where `read_given` finds the results for the first of them
}

pub fn Note.first(self) -> Size { @first_marker + @markers.trailing_zeros() / 2 }

pub type Conflicts {
  pub readonly notes: List<Note> = [],
  given: List<Genotype> = [],  // each conflict's results, in the order of `for_each_result`
}

pub fn Conflicts.new() -> Conflicts { Conflicts {} }

// For each result that the tables have for an animal at a marker, passes `visit` the index of the
// marker's source, and the animal's line. `given` doesn't say where its results came from, so
// `Conflicts.of` writes them in this order, and `read_given` reads them in it.
inline fn for_each_result(marker: MergedMarker, animal: MergedAnimal, visit: fn(Size, Line)) {
  for index, source in marker.sources {
    for line in animal.lines {
      if line.table > source.table { break }
      if line.table == source.table { visit(index, line) }
    }
  }
}

// Notes the conflicts of the strip that begins at `markers[first]`, and was pooled from `layers`.
pub fn Conflicts.of(
  overlaps: [Overlap],
  first: Size,
  markers: [MergedMarker],
  roster: Roster,
  layers: Layers,
) -> Conflicts {
  claim are_noted(result.notes, overlaps, first)

  if overlaps.all(overlap => overlap.conflicts == zeros) { return Conflicts() }

  layers_by_lane = List.filled_by(side, lane => layers.with_lane(lane))
  var notes = List<Note>(), cells = List<Cell>()
  count = overlaps.sum(overlap => overlap.conflicts.sum(set => set.count_ones()))
  cells.reserve(2 * count)  // A conflict has at least two results.
  for done, overlap in overlaps {
    // The earlier animals' conflicts stay noted.
    invariant are_noted(notes, overlaps[..done], first)

    animal = roster.animals[overlap.animal]
    for word, set in overlap.conflicts {
      // So do this animal's, in its earlier words.
      invariant are_noted(notes, overlaps[..done], first)
        and every earlier in 0..word { is_noted(notes, overlap, earlier, first) }

      if set == 0 { continue }
      first_marker = first + word * lanes
      notes.push(Note { animal: overlap.animal, first_marker, markers: set, given_at: cells.size })
      packed.for_each(set, offset => {
        lane = word * lanes + offset
        layer_of = layers_by_lane[lane][..]
        for_each_result(markers[first + lane], animal, (source, line) => {
          cells.push(Cell { layer: layer_of[source], lane, row: line.row })
        })
      })
    }
  }

  Conflicts { notes, given: layers.results(cells) }
}

// Passes `visit` the table and the result, in the merged coding, of each that went into a conflict.
// `at` is where those begin, and moves on to those of the note's next marker.
pub inline fn Conflicts.read_given(
  self,
  marker: MergedMarker,
  animal: MergedAnimal,
  edit at: Size,
  visit: fn(Size, Genotype),
) {
  for_each_result(marker, animal, (_, line) => {
    visit(line.table, @given[at])
    at += 1
  })
}

pub inline fn Conflicts.prefetch_given(self, note: Note) { @given.prefetch(note.given_at) }

pub fn Conflicts.count(self) -> Int { @notes.sum(note => note.markers.count_ones()) }

pub fn Conflicts.reserve(edit self, notes: Size) { @notes.reserve(notes) }

pub fn Conflicts.extend(edit self, later: Conflicts) {
  for note in later.notes {
    @notes.push(Note { ..note, given_at: @given.size + note.given_at })
  }

  @given.extend(later.given)
}

// Each animal's notes stay in the order of their markers.
pub fn Conflicts.sort_by_animal(edit self) {
  parallel.sort_by_int(edit @notes, note => note.animal)
}

pub spec fn are_noted(notes: [Note], overlaps: [Overlap], first: Int) -> Bool {
  every overlap in overlaps {
    every word in 0..vector_words { is_noted(notes, overlap, word, first) }
  }
}

spec fn is_noted(notes: [Note], overlap: Overlap, word: Word, first: Int) -> Bool {
  overlap.conflicts[word] == 0 or any note in notes {
    note.animal == overlap.animal
      and note.first_marker == first + word * lanes
      and note.markers == overlap.conflicts[word]
  }
}
