// The text that a merge saves beside its results: the .bim and .fam, and lists as CSV.
import ./animals { Field, MergedAnimal }
import ./conflicts { Note }
import ./flock { Flock }
import ./lineups { Mismatched }
import ./markers { MergedMarker }
import ./packed
import ./parents { Check, Verdict }
import ./records { Marker }
import ./searches { Search }
import ./sheet { Sheet, write_items }

pub table Report | header: Str {
  conflicts      | "flock,animal,marker,counted,copies"
  disputed       | "flock,animal,field,values"
  dropped        | "marker,reason,detail"
  found          | "flock,lamb,role,parent_flock,parent,compared,conflicts,verdict"
  parents        | "flock,lamb,role,parent,compared,conflicts,verdict"
  reversed       | "marker,table,counted_there,counted_now"
}

pub fn to_save(flock: Flock) -> List<Report> {
  Report.all.filter(report => report is not :found or flock.searched is not none)
}

pub fn write_bim<E>(flock: Flock, add: fn([u8]) fails E) {
  kept = flock.kept[..]
  if kept.first() is some(first) { add(records.preamble(first.marker.chromosome)) }
  write_items(kept.size, add, (i, edit sheet) => kept[i].marker.add_line(edit sheet.text))
}

pub fn write_fam<E>(flock: Flock, add: fn([u8]) fails E) {
  animals = flock.roster.animals[..]
  if animals.first() is some(first) { add(records.preamble(first.flock)) }
  write_items(animals.size, add, (i, edit sheet) => animals[i].record().add_line(edit sheet.text))
}

// Passes the report to `add` a piece at a time, since a list of conflicts can be very long.
pub fn write<E>(report: Report, flock: Flock, add: fn([u8]) fails E) {
  add("{report.header}\n")
  match report {
    :conflicts => {
      notes = flock.findings.conflicts.notes[..]
      write_items(notes.size, add, (i, edit sheet) => {
        prefetch_conflicts(flock, i)
        list_conflicts(flock, notes[i], edit sheet)
      })
    }
    :disputed => {
      animals = flock.roster.animals[..]
      write_items(animals.size, add, (i, edit sheet) => list_disputed(animals[i], edit sheet))
    }
    :dropped => {
      mismatched = flock.lineup.mismatched[..]
      write_items(
        mismatched.size,
        add,
        (i, edit sheet) => list_mismatched(flock, mismatched[i], edit sheet),
      )
      write_items(flock.lineup.merged.size, add, (i, edit sheet) => list_flaw(flock, i, edit sheet))
    }
    :found => if flock.searched is some(searched) {
      all = searched.searches[..]
      write_items(all.size, add, (i, edit sheet) => list_search(flock, all[i], edit sheet))
    }
    :parents => for verdict in Verdict.all {
      write_items(flock.parents.count(verdict), add, (i, edit sheet) => {
        list_parent(flock, flock.parents.at(verdict, i), edit sheet)
      })
    }
    :reversed => {
      kept = flock.kept[..]
      write_items(kept.size, add, (i, edit sheet) => list_reversed(flock, kept[i], edit sheet))
    }
  }
}

// An animal's conflicts are scattered among the markers, so this fetches what later ones will need:
// first the marker, and then what that points to.
fn prefetch_conflicts(flock: Flock, index: Size) {
  (notes, markers) = (flock.findings.conflicts.notes[..], flock.lineup.merged[..])
  if notes.get(index + 12) is some(note) {
    markers.prefetch(note.first())
    flock.findings.conflicts.prefetch_given(note)
  }

  if notes.get(index + 6) is some(note) {
    markers[note.first()].marker.name.bytes.prefetch(0)
    markers[note.first()].marker.counted.bytes.prefetch(0)
    markers[note.first()].sources.prefetch(0)
  }
}

fn list_conflicts(flock: Flock, note: Note, edit sheet: Sheet) {
  animal = flock.roster.animals[note.animal]
  var at = note.given_at, copies = replace(edit sheet.cell_buffer, "")
  packed.for_each(note.markers, lane => {
    merged = flock.lineup.merged[note.first_marker + lane]
    describe_given(flock, animal, merged, edit at, edit copies)
    marker = merged.marker
    sheet.add_row([animal.flock, animal.tag, marker.name, marker.counted, copies])
  })

  sheet.cell_buffer = copies
}

// Sets `text` to what each table says, in the merged table's coding, and moves `at` past that.
fn describe_given(
  flock: Flock,
  animal: MergedAnimal,
  marker: MergedMarker,
  edit at: Size,
  edit text: Text,
) {
  text.clear()
  flock.findings.conflicts.read_given(marker, animal, edit at, (table, given) => {
    if given is :missing { return }
    if not text.is_empty() { text.add(" | ") }
    text.push(given.symbol)
    text.add(" in {flock.names[table]}")
  })
}

fn list_disputed(animal: MergedAnimal, edit sheet: Sheet) {
  for field in Field.all {
    if not animal.is_disputed(field) { continue }
    values = animal.recorded(field).map(value => "{value}").join(" | ")
    sheet.add_row([animal.flock, animal.tag, field.name, values])
  }
}

fn list_mismatched(flock: Flock, marker: Mismatched, edit sheet: Sheet) {
  described = marker.descriptions
    .map(found => "{describe(found.marker)} in {flock.names[found.table]}")
    .join(" | ")
  sheet.add_row([marker.name, marker.mismatch.message, described])
}

fn describe(marker: Marker) -> Text {
  "{marker.counted}/{marker.other} at {marker.chromosome}:{marker.position}"
}

fn list_flaw(flock: Flock, marker: Size, edit sheet: Sheet) {
  flaw = flock.findings.flaws[marker] else return
  tally = flock.findings.tallies[marker]
  detail = match flaw {
    :often_conflicting => "{tally.conflicts} of {tally.repeated} with several results"
    :often_missing => "{tally.missing} of {tally.tested} tested"
  }

  sheet.add_row([flock.lineup.merged[marker].marker.name, flaw.message, detail])
}

fn list_search(flock: Flock, search: Search, edit sheet: Sheet) {
  lamb = flock.roster.animals[search.lamb]
  (role, verdict) = (search.role.name, search.outcome.verdict.message)
  if search.outcome.named.is_empty() {
    sheet.add_row([lamb.flock, lamb.tag, role, "", "", "", "", verdict])
  }

  for named in search.outcome.named {
    parent = flock.roster.animals[named.animal]
    (compared, conflicts) = ("{named.evidence.compared}", "{named.evidence.conflicts}")
    sheet.add_row([
      lamb.flock,
      lamb.tag,
      role,
      parent.flock,
      parent.tag,
      compared,
      conflicts,
      verdict,
    ])
  }
}

fn list_parent(flock: Flock, check: Check, edit sheet: Sheet) {
  lamb = flock.roster.animals[check.lamb]
  (compared, conflicts) = ("{check.evidence.compared}", "{check.evidence.conflicts}")
  sheet.add_row([
    lamb.flock,
    lamb.tag,
    check.role.name,
    check.parent,
    compared,
    conflicts,
    check.verdict.message,
  ])
}

fn list_reversed(flock: Flock, merged: MergedMarker, edit sheet: Sheet) {
  for source in merged.sources {
    if not source.is_reversed { continue }
    marker = merged.marker
    sheet.add_row([marker.name, flock.names[source.table], marker.other, marker.counted])
  }
}

pub fn summary(flock: Flock) -> Text {
  kept = flock.kept[..]
  dropped = flock.lineup.mismatched.size + flock.findings.flaws.count(flaw => flaw is not none)
  reversed = kept.count(each => each.sources.any(source => source.is_reversed))
  conflicts = flock.findings.conflicts.count()
  disputed = flock.roster.animals.sum(animal => Field.all.count(field => animal.is_disputed(field)))
  mismatches = flock.parents.count(:mismatch)
  consistent = flock.parents.count(:consistent)
  unchecked = Verdict.all.sum(verdict => flock.parents.count(verdict)) - consistent - mismatches
  var text = """
    Animals: {flock.roster.animals.size}
    Markers kept: {kept.size}
    Markers dropped: {dropped}
    Markers reversed: {reversed}

    """

  if flock.rules.strands is :either {
    flipped = kept.count(each => each.sources.any(source => source.is_flipped))
    text.add("Markers flipped: {flipped}\n")
  }

  text += """
    Conflicting results: {conflicts}
    Disputed records: {disputed}
    Parents consistent: {consistent}
    Parents that couldn't be checked: {unchecked}
    Parents mismatched: {mismatches}

    """

  for index in 0..mismatches {
    check = flock.parents.at(:mismatch, index)
    lamb = flock.roster.animals[check.lamb]
    text.add("  {lamb.flock} {lamb.tag} conflicts with {check.role.name} {check.parent}")
    text.add(" at {check.evidence.conflicts} of {check.evidence.compared} markers\n")
  }

  if flock.searched is some(searched) { add_searches(flock, searched.searches, edit text) }
  text
}

fn add_searches(flock: Flock, all: [Search], edit text: Text) {
  found = all.count(search => search.outcome.verdict is :found)
  text.add("Searches unresolved: {all.size - found}\nParents found: {found}\n")
  for search in all {
    if search.outcome.verdict is not :found { continue }
    lamb = flock.roster.animals[search.lamb]
    parent = flock.roster.animals[search.outcome.named[0].animal]
    text.add("  {lamb.flock} {lamb.tag} fits {search.role.name} {parent.flock} {parent.tag}\n")
  }
}

// The lines for standard error.
pub fn warnings(flock: Flock) -> List<Text> {
  var lines = (flock.searched?.untried else []).map(each => {
    "candidate {each.name.flock} {each.name.tag} isn't tried: {each.reason.message}"
  })

  if flock.could_use_unplaced() { lines.push(unplaced_advice) }
  lines
}

const unplaced_advice = "a parent has too few markers; if no unplaced marker is on X, Y or MT, "
  + "--check-unplaced uses those too"
