// The lists that a merge saves beside its table, as CSV.
import csv
import ./animals { Field, MergedAnimal }
import ./flock { Flock }
import ./markers { MergedMarker }
import ./packed
import ./parents
import ./records { Marker }

pub table Report | header: Str {
  conflicts      | "flock,animal,marker,counted,copies"
  disputed       | "flock,animal,field,values"
  dropped        | "marker,reason,detail"
  parents        | "flock,lamb,role,parent,compared,conflicts,verdict"
  reversed       | "marker,table,counted_there,counted_now"
}

const piece_bytes = 1 << 16

// Passes the report to `add` a piece at a time, since a list of conflicts can be very long.
pub fn write<E>(report: Report, flock: Flock, add: fn([u8]) fails E) {
  var writer = csv.Writer.for_people(',', line_ending: :lf)
  add("{report.header}\n")
  each_row(report, flock, cells => {
    writer.write_row(cells)
    if writer.pending_bytes() >= piece_bytes { add(writer.take_text()) }
  })

  add(writer.take_text())
}

fn each_row<E>(report: Report, flock: Flock, row: fn([Text]) fails E) {
  match report {
    :conflicts => list_conflicts(flock, row)
    :disputed => list_disputed(flock, row)
    :dropped => list_dropped(flock, row)
    :parents => list_parents(flock, row)
    :reversed => list_reversed(flock, row)
  }
}

fn list_conflicts<E>(flock: Flock, row: fn([Text]) fails E) {
  for found in flock.findings.conflicts {
    animal = flock.roster.animals[found.animal]
    var at = found.given_at
    packed.for_each(found.markers, lane => {
      merged = flock.lineup.merged[found.first_marker + lane]
      copies = given_copies(flock, animal, merged, edit at)
      row([animal.flock, animal.tag, merged.marker().name, merged.marker().counted, copies])
    })
  }
}

// What each table says, in the merged table's coding.
fn given_copies(flock: Flock, animal: MergedAnimal, marker: MergedMarker, edit at: Size) -> Text {
  var given = ""
  for source in marker.sources {
    for line in animal.lines {
      if line.table != source.table { continue }
      at += 1
      copies = flock.findings.given[at - 1].copies else continue
      if not given.is_empty() { given.add(" | ") }
      given.add("{copies} in {flock.names[source.table]}")
    }
  }

  given
}

fn list_disputed<E>(flock: Flock, row: fn([Text]) fails E) {
  for animal in flock.roster.animals {
    for field in Field.all {
      if animal.is_disputed(field) {
        values = animal.recorded(field).map(value => "{value}")
        row([animal.flock, animal.tag, field.name, values.join(" | ")])
      }
    }
  }
}

fn list_dropped<E>(flock: Flock, row: fn([Text]) fails E) {
  for each in flock.lineup.mismatched {
    described =
      each.descriptions.map(found => "{describe(found.marker)} in {flock.names[found.table]}")
    row([each.name, each.mismatch.message, described.join(" | ")])
  }

  for index, tally in flock.findings.tallies {
    flaw = flock.findings.flaws[index] else continue
    detail = match flaw {
      :often_conflicting => "{tally.conflicts} of {tally.repeated} with several results"
      :often_missing => "{tally.missing} of {tally.tested} tested"
    }

    row([flock.lineup.merged[index].marker().name, flaw.message, detail])
  }
}

fn describe(marker: Marker) -> Text {
  "{marker.counted}/{marker.other} at {marker.chromosome}:{marker.position}"
}

fn list_parents<E>(flock: Flock, row: fn([Text]) fails E) {
  for verdict in parents.Verdict.all {
    for index in 0..flock.parents.count(verdict) {
      check = flock.parents.at(verdict, index)
      lamb = flock.roster.animals[check.lamb]
      (compared, conflicts) = ("{check.evidence.compared}", "{check.evidence.conflicts}")
      row([
        lamb.flock,
        lamb.tag,
        check.role.name,
        check.parent,
        compared,
        conflicts,
        check.verdict.message,
      ])
    }
  }
}

fn list_reversed<E>(flock: Flock, row: fn([Text]) fails E) {
  for merged in flock.kept() {
    for source in merged.sources {
      if not source.is_reversed { continue }
      marker = merged.marker()
      row([marker.name, flock.names[source.table], marker.other, marker.counted])
    }
  }
}

pub fn summary(flock: Flock) -> Text {
  kept = flock.kept()
  dropped = flock.lineup.mismatched.size + flock.findings.flaws.count(flaw => flaw is not none)
  reversed = kept.count(each => each.sources.any(source => source.is_reversed))
  conflicts = flock.findings.conflicts.sum(found => found.markers.count_ones())
  disputed = flock.roster.animals.sum(animal => Field.all.count(field => animal.is_disputed(field)))
  mismatches = flock.parents.count(:mismatch)
  consistent = flock.parents.count(:consistent)
  unchecked =
    parents.Verdict.all.sum(verdict => flock.parents.count(verdict)) - consistent - mismatches
  var text = """
    Animals: {flock.roster.animals.size}
    Markers kept: {kept.size}
    Markers dropped: {dropped}
    Markers reversed: {reversed}
    Conflicting results: {conflicts}
    Disputed records: {disputed}
    Parents consistent: {consistent}
    Parents that couldn't be checked: {unchecked}
    Parents mismatched: {mismatches}

    """

  for index in 0..mismatches {
    check = flock.parents.at(:mismatch, index)
    lamb = flock.roster.animals[check.lamb]
    text.add("  {lamb.flock} {lamb.tag} conflicts with {check.role.name} {check.parent}")
    text.add(" at {check.evidence.conflicts} of {check.evidence.compared} markers\n")
  }

  text
}
