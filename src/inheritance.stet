// Comparing all of a lamb's results with those of one possible parent, or of two together.
//
// An animal's results are a row of packed words, which has none at a marker that mustn't count.
// Rows needn't be equally long: an animal has no results after its row ends.
import ./packed { Genotype, LaneSet, at, has, lanes }
import ./parents { Evidence, comparable, conflicting }

part proofs/inheritance

pub simd fn compare(lamb: [u64], parent: [u64]) -> Evidence {
  claim result.compared == compared_with_one(lamb, parent, lamb.size * lanes)
  claim result.conflicts == conflicts_with_one(lamb, parent, lamb.size * lanes)

  common = min(lamb.size, parent.size)
  proof rest_adds_nothing_for_one(lamb, parent, lamb.size * lanes)
  var compared: Size = 0, conflicts: Size = 0
  for word, own in lamb[..common] {
    proof word_counts_for_one(lamb, parent, word, lanes)
    compared += packed.size(comparable(own, parent[word]))
    conflicts += packed.size(conflicting(own, parent[word]))
  }

  Evidence { compared, conflicts }
}

pub simd fn compare_with_both(lamb: [u64], first: [u64], second: [u64]) -> Evidence {
  claim result.compared == compared_with_both(lamb, first, second, lamb.size * lanes)
  claim result.conflicts == conflicts_with_both(lamb, first, second, lamb.size * lanes)

  common = min(lamb.size, min(first.size, second.size))
  proof rest_adds_nothing_for_both(lamb, first, second, lamb.size * lanes)
  var compared: Size = 0, conflicts: Size = 0
  for word, own in lamb[..common] {
    proof word_counts_for_both(lamb, first, second, word, lanes)
    compared += packed.size(comparable_with_both(own, first[word], second[word]))
    conflicts += packed.size(conflicting_with_both(own, first[word], second[word]))
  }

  Evidence { compared, conflicts }
}

inline fn comparable_with_both(lamb: u64, first: u64, second: u64) -> LaneSet {
  claim every lane in 0..lanes {
    has(result, lane) == have_results(at(lamb, lane), at(first, lane), at(second, lane))
  }

  claim (result & ~packed.low_bits) == 0

  comparable(lamb, first) & comparable(lamb, second)
}

// A lamb shares a variant with each parent, and carries none that neither of them has.
inline fn conflicting_with_both(lamb: u64, first: u64, second: u64) -> LaneSet {
  claim every lane in 0..lanes {
    has(result, lane) == not could_come_from(at(lamb, lane), at(first, lane), at(second, lane))
  }

  claim (result & ~packed.low_bits) == 0

  comparable_with_both(lamb, first, second)
    & (conflicting(lamb, first) | conflicting(lamb, second) | from_neither(lamb, first, second))
}

inline fn from_neither(lamb: u64, first: u64, second: u64) -> LaneSet {
  claim every lane in 0..lanes {
    (own, a, b) = (at(lamb, lane), at(first, lane), at(second, lane))
    has(result, lane)
      == ((own is :one | :two and a is :zero | :missing and b is :zero | :missing)
        or (own is :one | :zero and a is :two | :missing and b is :two | :missing))
  }

  packed.with_results(lamb & ~(first | second))
}
