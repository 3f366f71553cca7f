// Checking recorded parents against their lambs.
import ./animals { Field, Roster }
import ./packed { LaneSet, at, has, lanes }
import ./quality { Percent }
import ./squares { Vector, vector_words }

// In the order that they're reported.
pub table Verdict | message: Str {
  mismatch        | "mismatch"
  own_parent      | "recorded as its own parent"
  too_few         | "too few markers"
  untested        | "parent not in the tables"
  consistent      | "consistent"
}

// The markers at which both animals have results, and those at which the results conflict.
pub data Evidence { compared: Size = 0, conflicts: Size = 0 }

pub data Check { lamb: Size, role: Field, parent: Text, evidence: Evidence, verdict: Verdict }

// With fewer markers, a ram that isn't the sire could well have no conflicts.
const min_compared = 50

// A lamb and two of its recorded parents, which are compared with it together. One may fill both.
pub data Trio { lamb: u32, parents: [u32; 2] }

// The evidence about a trio: the markers compared and the conflicts, for each parent in turn.
pub data Counts { totals: [u32; 4] = [0; 4] }

pub fn Counts.add(edit self, more: Counts) {
  for i in 0..4 { @totals[i] += more.totals[i] }
}

// Every parent that any table records, before any results have been compared.
pub type Pedigree {
  checks: List<Check>,
  pub readonly trios: List<Trio>,
  checks_of_trios: List<(Size, Size?)>,
}

pub fn Pedigree.of(roster: Roster) -> Pedigree {
  var pedigree = Pedigree { checks: [], trios: [], checks_of_trios: [] }
  for lamb, animal in roster.animals {
    for role in [Field.sire, :dam] {
      for tag in animal.recorded(role) {
        parent = roster.find(animal.flock, tag)
        if parent is some(found) and found != lamb { pedigree.add_pair(u32(lamb), u32(found)) }

        verdict: Verdict = if parent == lamb { :own_parent } else { :untested }
        pedigree.checks.push(Check { lamb, role, parent: tag, evidence: Evidence {}, verdict })
      }
    }
  }

  pedigree
}

// Makes room in a trio for the check that's about to be added.
fn Pedigree.add_pair(edit self, lamb: u32, parent: u32) {
  last = @trios.size - 1
  if last >= 0 and @trios[last].lamb == lamb and @checks_of_trios[last].1 is none {
    @trios[last].parents[1] = parent
    @checks_of_trios[last].1 = @checks.size
  } else {
    @trios.push(Trio { lamb, parents: [parent, parent] })
    @checks_of_trios.push((@checks.size, none))
  }
}

// Gives a verdict on every parent, from each trio's counts.
pub fn Pedigree.judged(self, counts: [Counts], limit: Percent) -> List<Check> {
  var checks = copy @checks
  for index, (first, second) in @checks_of_trios {
    totals = counts[index].totals
    checks[first].settle(Evidence { compared: totals[0], conflicts: totals[1] }, limit)
    if second is some(check) {
      checks[check].settle(Evidence { compared: totals[2], conflicts: totals[3] }, limit)
    }
  }

  checks.sort_by_int(check => Int(check.verdict))
  checks
}

fn Check.settle(edit self, evidence: Evidence, limit: Percent) {
  @evidence = evidence
  @verdict = judge(evidence, limit)
}

fn judge(evidence: Evidence, limit: Percent) -> Verdict {
  claim (result is :mismatch) == (evidence.conflicts * 10_000 > evidence.compared * limit.units)

  // No parent is doubted without a conflict, or confirmed without evidence.
  claim if evidence.conflicts == 0 { result is not :mismatch }
  claim if result is :consistent { evidence.compared >= 50 }

  if quality.exceeds(evidence.conflicts, evidence.compared, limit) {
    :mismatch
  } else if evidence.compared < min_compared {
    :too_few
  } else {
    :consistent
  }
}

// How many trios ahead to fetch parents into the cache.
const lookahead = 16

// Adds each trio's evidence from the `inherited` lanes of a strip, which has a vector for each
// animal.
pub simd fn compare_trios(
  results: [Vector],
  inherited: Vector,
  trios: [Trio],
  edit counts: [Counts],
) {
  require counts.size == trios.size

  for index, trio in trios {
    if index + lookahead < trios.size {
      for parent in trios[index + lookahead].parents { results.prefetch(parent) }
    }

    // The four counts share a word, so that the vector's words are only added up once.
    (own, first, second) = (results[trio.lamb], results[trio.parents[0]], results[trio.parents[1]])
    var sum: u64 = 0
    for word in 0..vector_words {
      lamb = packed.without(own[word], ~inherited[word])
      sum +%= u64(comparable(lamb, first[word]).count_ones())
        | (u64(conflicting(lamb, first[word]).count_ones()) << 16)
        | (u64(comparable(lamb, second[word]).count_ones()) << 32)
        | (u64(conflicting(lamb, second[word]).count_ones()) << 48)
    }

    for i in 0..4 { counts[index].totals[i] += u32((sum >> (16 * i)) & 0xffff) }
  }
}

fn comparable(lamb: u64, parent: u64) -> LaneSet {
  claim every lane in 0..lanes {
    has(result, lane) == (at(lamb, lane) is not :missing and at(parent, lane) is not :missing)
  }

  claim (result & ~packed.low_bits) == 0

  packed.with_results(lamb) & packed.with_results(parent)
}

// A lamb carries one of its parent's variants, so they conflict where they have none in common.
fn conflicting(lamb: u64, parent: u64) -> LaneSet {
  claim every lane in 0..lanes {
    has(result, lane) == ((at(lamb, lane), at(parent, lane)) is (:zero, :two) | (:two, :zero))
  }

  claim (result & ~packed.low_bits) == 0

  // What a lamb could have inherited is never held against it.
  claim every lane in 0..lanes {
    if could_inherit(at(lamb, lane), at(parent, lane)) { not has(result, lane) }
  }

  comparable(lamb, parent) & ~packed.with_results(lamb & parent)
}

// A parent passes on one of its two variants, and the other parent may pass on either.
spec fn could_inherit(lamb: packed.Genotype, parent: packed.Genotype) -> Bool {
  lamb_copies = lamb.copies else return true
  parent_copies = parent.copies else return true
  (parent_copies >= 1 and lamb_copies - 1 is 0 | 1) or (parent_copies <= 1 and lamb_copies is 0 | 1)
}
