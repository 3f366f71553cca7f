// Checking recorded parents against their lambs.
import parallel
import ./animals { Field, Roster }
import ./grid { Grid }
import ./packed { LaneSet, at, has, lanes }
import ./quality { Percent }

// In the order that they're reported.
pub table Verdict | message: Str {
  mismatch        | "mismatch"
  own_parent      | "recorded as its own parent"
  too_few         | "too few markers"
  untested        | "parent not in the tables"
  consistent      | "consistent"
}

// The markers at which both animals have results, and those at which the results conflict.
pub data Evidence { compared: Size = 0, conflicts: Size = 0 }

pub data Check { lamb: Size, role: Field, parent: Text, evidence: Evidence, verdict: Verdict }

// With fewer markers, a ram that isn't the sire could well have no conflicts.
const min_compared = 50

// Checks every parent that any table records. `results` is by marker, and only `rows` are compared.
pub fn check_all(results: Grid, rows: [Size], roster: Roster, limit: Percent) -> List<Check> {
  var checks = List<Check>(), pairs = List<Pair>()
  for lamb, animal in roster.animals {
    for role in [Field.sire, :dam] {
      for tag in animal.recorded(role) {
        parent = roster.find(animal.flock, tag)
        if parent is some(found) and found != lamb {
          pairs.push(Pair { lamb, parent: found, check: checks.size })
        }

        verdict: Verdict = if parent == lamb { :own_parent } else { :untested }
        checks.push(Check { lamb, role, parent: tag, evidence: Evidence {}, verdict })
      }
    }
  }

  for index, evidence in compare_pairs(results, rows, pairs) {
    edit check = checks[pairs[index].check]
    check.evidence = evidence
    check.verdict = judge(evidence, limit)
  }

  checks.sort_by_int(check => Int(check.verdict))
  checks
}

fn judge(evidence: Evidence, limit: Percent) -> Verdict {
  claim (result is :mismatch) == (evidence.conflicts * 10_000 > evidence.compared * limit.units)

  // No parent is doubted without a conflict, or confirmed without evidence.
  claim if evidence.conflicts == 0 { result is not :mismatch }
  claim if result is :consistent { evidence.compared >= 50 }

  if quality.exceeds(evidence.conflicts, evidence.compared, limit) {
    :mismatch
  } else if evidence.compared < min_compared {
    :too_few
  } else {
    :consistent
  }
}

data Pair { lamb: Size, parent: Size, check: Size }

// Markers are turned to be by animal this many at a time, to avoid a second copy of the table.
const strip_markers = 1024
const parallel_parts = 8

fn compare_pairs(results: Grid, rows: [Size], pairs: [Pair]) -> List<Evidence> {
  if pairs.is_empty() { return [] }

  parallel.fold(
    rows.size.ceil_div(strip_markers),
    parallel_parts,
    List.filled(pairs.size, Evidence {}),
    (edit totals, strip) => {
      picked = rows[strip * strip_markers..].first_items(strip_markers)
      by_marker = Grid.filled_by(picked.size, results.columns, (offset, edit row) => {
        row.copy_from(results.row(picked[offset]))
      })

      add_evidence(edit totals, by_marker.transposed(), pairs)
    },
    (edit totals, take later) => {
      for index, evidence in later { totals[index].add(evidence) }
    },
  )
}

fn Evidence.add(edit self, more: Evidence) {
  @compared += more.compared
  @conflicts += more.conflicts
}

simd fn add_evidence(edit totals: [Evidence], by_animal: Grid, pairs: [Pair]) {
  for index, pair in pairs {
    totals[index].add(compare_rows(by_animal.row(pair.lamb), by_animal.row(pair.parent)))
  }
}

inline fn compare_rows(lamb: [u64], parent: [u64]) -> Evidence {
  require lamb.size == parent.size

  var compared = 0, conflicts = 0
  for i in 0..lamb.size {
    compared += comparable(lamb[i], parent[i]).count_ones()
    conflicts += conflicting(lamb[i], parent[i]).count_ones()
  }

  Evidence { compared, conflicts }
}

fn comparable(lamb: u64, parent: u64) -> LaneSet {
  claim every lane in 0..lanes {
    has(result, lane) == (at(lamb, lane) is not :missing and at(parent, lane) is not :missing)
  }

  claim (result & ~packed.low_bits) == 0

  packed.with_results(lamb) & packed.with_results(parent)
}

// A lamb carries one of its parent's variants, so they conflict where they have none in common.
fn conflicting(lamb: u64, parent: u64) -> LaneSet {
  claim every lane in 0..lanes {
    has(result, lane) == ((at(lamb, lane), at(parent, lane)) is (:zero, :two) | (:two, :zero))
  }

  claim (result & ~packed.low_bits) == 0

  // What a lamb could have inherited is never held against it.
  claim every lane in 0..lanes {
    if could_inherit(at(lamb, lane), at(parent, lane)) { not has(result, lane) }
  }

  comparable(lamb, parent) & ~packed.with_results(lamb & parent)
}

// A parent passes on one of its two variants, and the other parent may pass on either.
spec fn could_inherit(lamb: packed.Genotype, parent: packed.Genotype) -> Bool {
  lamb_copies = lamb.copies else return true
  parent_copies = parent.copies else return true
  (parent_copies >= 1 and lamb_copies - 1 is 0 | 1) or (parent_copies <= 1 and lamb_copies is 0 | 1)
}
