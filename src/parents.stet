// Checking recorded parents against their lambs.
import parallel
import ./animals { Role, Roster }
import ./markers { MergedMarker }
import ./packed { LaneSet, at, has, lanes }
import ./quality { Flaw, Percent }
import ./squares { Vector, Word, cell, side, vector_words }

// In the order that they're reported.
pub table Verdict | message: Str {
  mismatch        | "mismatch"
  own_parent      | "recorded as its own parent"
  too_few         | "too few markers"
  untested        | "parent not in the tables"
  consistent      | "consistent"
}

// The markers at which both animals have results, and those at which the results conflict.
pub data Evidence { compared: Size = 0, conflicts: Size = 0 }

pub data Check { lamb: Size, role: Role, parent: Str, evidence: Evidence, verdict: Verdict }

// With fewer markers, a ram that isn't the sire could well have no conflicts.
pub const min_compared = 50

// A lamb and two of its recorded parents, which are compared with it together. One may fill both.
pub data Trio { lamb: u32, parents: [u32; 2] }

// The evidence about a trio: the markers compared and the conflicts, for each parent in turn.
pub data Counts { totals: [u32; 4] = [0; 4] }

inline fn Counts.add(edit self, more: Counts) {
  [a, b, c, d] = @totals
  @totals = [a + more.totals[0], b + more.totals[1], c + more.totals[2], d + more.totals[3]]
}

// Each core has its own counts for each of the trios.
pub fn add_up(by_core: [List<Counts>], trios: Size) -> List<Counts> {
  require every counts in by_core { counts.size == trios }

  claim result.size == trios and are_totals(result, by_core)

  var totals = List.filled(trios, Counts {})
  for counts in by_core { add_each(edit totals, counts) }

  totals
}

spec fn are_totals(totals: [Counts], by_core: [List<Counts>]) -> Bool {
  every trio, total in totals {
    every i in 0..4 {
      total.totals[i] == by_core.sum(counts => (counts.get(trio) else Counts {}).totals[i])
    }
  }
}

fn add_each(edit totals: [Counts], more: [Counts]) {
  require totals.size == more.size

  claim every trio in 0..totals.size {
    every i in 0..4 {
      totals[trio].totals[i] == old totals[trio].totals[i] + more[trio].totals[i]
    }
  }

  for trio, counts in more { totals[trio].add(counts) }
}

// `parent` is the tag that's recorded, and `animal` is the merged animal that has it, if any does.
data Recorded { lamb: u32, role: Role, parent: Str, animal: u32? }

// Where a recorded parent's evidence is counted: a trio, and which of its two parents it is.
data Seat { trio: u32, slot: u8 }

// Every parent that any table records.
pub type Pedigree {
  recorded: List<Recorded>,  // in the order of their lambs
  seats: List<Seat?>,        // for each of those, unless it's in no table or is the lamb itself
  pub readonly trios: List<Trio>,
}

// Parents are looked up on all cores, for this many lambs at a time.
const batch_size = 4096

pub fn Pedigree.of(roster: Roster) -> Pedigree {
  batches = parallel.filled_by(roster.animals.size.ceil_div(batch_size), batch => {
    look_up(roster, batch * batch_size, min((batch + 1) * batch_size, roster.animals.size))
  })

  recorded = batches.flatten()
  var seating = Seating {}
  seats = recorded.map(each => {
    if each.animal is some(parent) and parent != each.lamb {
      seating.add(each.lamb, parent)
    } else {
      none
    }
  })

  Pedigree { recorded, seats, trios: take seating.trios }
}

// Pairs up each lamb's parents as they come. If tables dispute them, it can have more than two.
type Seating { trios: List<Trio> = [], last_trio_has_one_parent: Bool = false }

fn Seating.add(edit self, lamb: u32, parent: u32) -> Seat {
  last = @trios.size - 1
  if @last_trio_has_one_parent and @trios[last].lamb == lamb {
    @trios[last].parents[1] = parent
    @last_trio_has_one_parent = false
    return Seat { trio: u32(last), slot: 1 }
  }

  // It fills both slots until another comes, so that comparing a trio needs no special case.
  @trios.push(Trio { lamb, parents: [parent, parent] })
  @last_trio_has_one_parent = true
  Seat { trio: u32(last + 1), slot: 0 }
}

fn look_up(roster: Roster, first_lamb: Size, end: Size) -> List<Recorded> {
  var recorded = List<Recorded>()
  recorded.reserve(2 * (end - first_lamb))
  for lamb in first_lamb..end {
    animal = roster.animals[lamb]
    for role in Role.all {
      match animal.record_of(role.field) {
        :unknown => {}
        :agreed(tag) => recorded.push(Recorded.of(roster, lamb, role, tag))
        :disputed => for tag in animal.recorded(role.field) {
          recorded.push(Recorded.of(roster, lamb, role, tag))
        }
      }
    }
  }

  recorded
}

fn Recorded.of(roster: Roster, lamb: Size, role: Role, parent: Str) -> Recorded {
  animal = roster.find(roster.animals[lamb].flock, parent).map(position => u32(position))
  Recorded { lamb: u32(lamb), role, parent, animal }
}

// A check of every recorded parent, in the order of their verdicts.
pub type Checks {
  pedigree: read Pedigree,
  counts: List<Counts>,  // for each trio
  limit: Percent,
  by_verdict: List<List<Size>>,
}

pub fn Pedigree.judged(self, take counts: List<Counts>, limit: Percent) -> Checks {
  var checks = Checks { pedigree: self, counts, limit, by_verdict: [] }
  var by_verdict = List<List<Size>>.filled(Verdict.all.size, [])
  for index in 0..@recorded.size { by_verdict[Int(checks.check(index).verdict)].push(index) }
  checks.by_verdict = by_verdict
  checks
}

// A recorded parent that's another of the merged animals.
pub data Link { lamb: Size, role: Role, parent: Size, verdict: Verdict }

pub fn Pedigree.links(self, take counts: List<Counts>, limit: Percent) -> List<Link> {
  checks = @judged(counts, limit)
  var links = List<Link>()
  for index, seat in @seats {
    Seat { trio, slot } = seat else continue
    Check { lamb, role, verdict, .. } = checks.check(index)
    links.push(Link { lamb, role, parent: @trios[trio].parents[slot], verdict })
  }

  links
}

pub fn Checks.count(self, verdict: Verdict) -> Size { @by_verdict[Int(verdict)].size }

// One of the checks that have this verdict.
pub fn Checks.at(self, verdict: Verdict, index: Size) -> Check {
  @check(@by_verdict[Int(verdict)][index])
}

inline fn Checks.check(self, index: Size) -> Check {
  Recorded { lamb, role, parent, animal } = @pedigree.recorded[index]
  Seat { trio, slot } = @pedigree.seats[index] else {
    verdict: Verdict = if animal == lamb { :own_parent } else { :untested }
    return Check { lamb, role, parent, evidence: Evidence {}, verdict }
  }

  totals = @counts[trio].totals
  evidence = Evidence { compared: totals[2 * slot], conflicts: totals[2 * slot + 1] }
  Check { lamb, role, parent, evidence, verdict: judge(evidence, @limit) }
}

pub fn judge(evidence: Evidence, limit: Percent) -> Verdict {
  claim (result is :mismatch) == (evidence.conflicts * 10_000 > evidence.compared * limit.units)

  // No parent is doubted without a conflict, or confirmed without evidence.
  claim if evidence.conflicts == 0 { result is not :mismatch }
  claim (result is :consistent) == (result is not :mismatch and evidence.compared >= 50)

  if quality.exceeds(evidence.conflicts, evidence.compared, limit) {
    :mismatch
  } else if evidence.compared < min_compared {
    :too_few
  } else {
    :consistent
  }
}

// Whether lambs are compared with their parents, and with candidates, at a marker.
pub spec fn is_checked(marker: MergedMarker, flaw: Flaw?, check_unplaced: Bool) -> Bool {
  flaw is none and marker.chromosome.comes_from_both_parents(check_unplaced)
}

// The indexes of the markers that are checked, in order.
pub fn checked_markers(
  markers: [MergedMarker],
  flaws: [Flaw?],
  check_unplaced: Bool,
) -> List<Size> {
  require flaws.size == markers.size

  claim every i in 1..result.size { result[i - 1] < result[i] }
  claim every index in result { index < markers.size }
  claim every index, marker in markers {
    result.has(index) == is_checked(marker, flaws[index], check_unplaced)
  }

  // Unless the user vouches for it, a marker that might be on X, Y or MT never counts.
  claim every index in result {
    check_unplaced or markers[index].chromosome is :numbered(1..=26 | 29)
  }

  List<Size>.filled_by(markers.size, index => index).filter(index => {
    flaws[index] is none and markers[index].chromosome.comes_from_both_parents(check_unplaced)
  })
}

// How many trios ahead to fetch parents into the cache.
const lookahead = 32

// Adds each trio's evidence from the `checked` lanes of a strip, which has a vector for each
// animal.
pub simd fn compare_trios(
  results: [Vector],
  checked: Vector,
  trios: [Trio],
  edit counts: [Counts],
) {
  require counts.size == trios.size

  claim every index, trio in trios {
    has_added(counts[index], old counts[index], results, checked, trio)
  }

  for index, trio in trios {
    if index + lookahead < trios.size {
      later = trios[index + lookahead]
      results.prefetch(later.lamb)
      results.prefetch(later.parents[0])
      results.prefetch(later.parents[1])
    }

    (own, first, second) = (results[trio.lamb], results[trio.parents[0]], results[trio.parents[1]])
    counts[index].add(compare_trio(own, first, second, checked))
  }
}

// Whether a trio's counts have grown by just the strip's evidence about each parent.
pub spec fn has_added(
  now: Counts,
  before: Counts,
  results: [Vector],
  checked: Vector,
  trio: Trio,
) -> Bool {
  trio.lamb < results.size and every slot in 0..2 {
    trio.parents[slot] < results.size
      and now.totals[2 * slot]
        == before.totals[2 * slot]
          + compared_in(results[trio.lamb], results[trio.parents[slot]], checked, side)
      and now.totals[2 * slot + 1]
        == before.totals[2 * slot + 1]
          + conflicts_in(results[trio.lamb], results[trio.parents[slot]], checked, side)
  }
}

// At how many of the first `markers` lanes, of those that are checked, both animals have results.
spec fn compared_in(lamb: Vector, parent: Vector, checked: Vector, markers: Int) -> Int {
  require 0 <= markers <= side
  claim 0 <= result <= markers

  if markers == 0 { return 0 }
  last = markers - 1
  compared_in(lamb, parent, checked, last) + Int(
    squares.has(checked, last)
      and cell(lamb, last) is not :missing
      and cell(parent, last) is not :missing
  )
}

// At how many of them one has 0 copies and the other has 2.
spec fn conflicts_in(lamb: Vector, parent: Vector, checked: Vector, markers: Int) -> Int {
  require 0 <= markers <= side
  claim 0 <= result <= markers

  if markers == 0 { return 0 }
  last = markers - 1
  conflicts_in(lamb, parent, checked, last) + Int(
    squares.has(checked, last)
      and (cell(lamb, last), cell(parent, last)) is (:zero, :two) | (:two, :zero)
  )
}

inline fn compare_trio(own: Vector, first: Vector, second: Vector, checked: Vector) -> Counts {
  claim result.totals[0] == compared_in(own, first, checked, side)
  claim result.totals[1] == conflicts_in(own, first, checked, side)
  claim result.totals[2] == compared_in(own, second, checked, side)
  claim result.totals[3] == conflicts_in(own, second, checked, side)

  // The four counts share a word, so that the vector's words are only added up once.
  var sum: u64 = 0
  for word in 0..vector_words {
    invariant sum
      == compared_in(own, first, checked, word * lanes)
        + 0x1_0000 * conflicts_in(own, first, checked, word * lanes)
        + 0x1_0000_0000 * compared_in(own, second, checked, word * lanes)
        + 0x1_0000_0000_0000 * conflicts_in(own, second, checked, word * lanes)

    lamb = packed.without(own[word], ~checked[word])
    proof word_is_counted(own, first, checked, word, lanes)
    proof word_is_counted(own, second, checked, word, lanes)
    sum += side_by_side(
      packed.size(comparable(lamb, first[word])),
      packed.size(conflicting(lamb, first[word])),
      packed.size(comparable(lamb, second[word])),
      packed.size(conflicting(lamb, second[word])),
    )
  }

  Counts {
    totals: [
      u32(sum & 0xffff),
      u32((sum >> 16) & 0xffff),
      u32((sum >> 32) & 0xffff),
      u32(sum >> 48),
    ],
  }
}

type Ones = Int where 0 <= it <= 64

inline fn side_by_side(a: Ones, b: Ones, c: Ones, d: Ones) -> u64 {
  claim result == a + 0x1_0000 * b + 0x1_0000_0000 * c + 0x1_0000_0000_0000 * d by bits

  u64(a) | (u64(b) << 16) | (u64(c) << 32) | (u64(d) << 48)
}

proof fn word_is_counted(own: Vector, parent: Vector, checked: Vector, word: Word, end: Int) {
  require 0 <= end <= lanes

  spec lamb = packed.without(own[word], ~checked[word])
  claim compared_in(own, parent, checked, word * lanes + end)
    == compared_in(own, parent, checked, word * lanes)
      + packed.size_below(comparable(lamb, parent[word]), end)
  claim conflicts_in(own, parent, checked, word * lanes + end)
    == conflicts_in(own, parent, checked, word * lanes)
      + packed.size_below(conflicting(lamb, parent[word]), end)

  if end > 0 {
    word_is_counted(own, parent, checked, word, end - 1)
    packed.complement_has_the_rest(checked[word], end - 1)
  }
}

pub fn comparable(lamb: u64, parent: u64) -> LaneSet {
  claim every lane in 0..lanes {
    has(result, lane) == (at(lamb, lane) is not :missing and at(parent, lane) is not :missing)
  }

  claim (result & ~packed.low_bits) == 0

  packed.with_results(lamb) & packed.with_results(parent)
}

// A lamb carries one of its parent's variants, so they conflict where they have none in common.
pub fn conflicting(lamb: u64, parent: u64) -> LaneSet {
  claim every lane in 0..lanes {
    has(result, lane) == ((at(lamb, lane), at(parent, lane)) is (:zero, :two) | (:two, :zero))
  }

  claim (result & ~packed.low_bits) == 0

  // What a lamb could have inherited is never held against it.
  claim every lane in 0..lanes {
    if could_inherit(at(lamb, lane), at(parent, lane)) { not has(result, lane) }
  }

  comparable(lamb, parent) & ~packed.with_results(lamb & parent)
}

// A parent passes on one of its two variants, and the other parent may pass on either.
pub spec fn could_inherit(lamb: packed.Genotype, parent: packed.Genotype) -> Bool {
  lamb_copies = lamb.copies else return true
  parent_copies = parent.copies else return true
  (parent_copies >= 1 and lamb_copies - 1 is 0 | 1) or (parent_copies <= 1 and lamb_copies is 0 | 1)
}
