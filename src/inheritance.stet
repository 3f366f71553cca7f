// Comparing all of a lamb's results with those of one possible parent, or of two together.
//
// An animal's results are a row of packed words, which has none at a marker that mustn't count.
import ./packed { LaneSet }
import ./parents { Evidence, comparable, conflicting }

pub simd fn compare(lamb: [u64], parent: [u64]) -> Evidence {
  require parent.size == lamb.size

  var compared: Size = 0, conflicts: Size = 0
  for word, own in lamb {
    compared += packed.size(comparable(own, parent[word]))
    conflicts += packed.size(conflicting(own, parent[word]))
  }

  Evidence { compared, conflicts }
}

pub simd fn compare_with_both(lamb: [u64], first: [u64], second: [u64]) -> Evidence {
  require first.size == lamb.size, second.size == lamb.size

  var compared: Size = 0, conflicts: Size = 0
  for word, own in lamb {
    compared += packed.size(comparable_with_both(own, first[word], second[word]))
    conflicts += packed.size(conflicting_with_both(own, first[word], second[word]))
  }

  Evidence { compared, conflicts }
}

inline fn comparable_with_both(lamb: u64, first: u64, second: u64) -> LaneSet {
  comparable(lamb, first) & comparable(lamb, second)
}

// A lamb shares a variant with each parent, and carries none that neither of them has.
inline fn conflicting_with_both(lamb: u64, first: u64, second: u64) -> LaneSet {
  from_neither = packed.with_results(lamb & ~(first | second))
  comparable_with_both(lamb, first, second)
    & (conflicting(lamb, first) | conflicting(lamb, second) | from_neither)
}
