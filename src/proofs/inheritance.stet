// What a comparison counts, a marker at a time. Each count is of the markers before `end`.
part of inheritance

pub spec fn result_at(row: [u64], marker: Int) -> Genotype {
  if 0 <= marker < row.size * lanes { at(row[marker / lanes], marker % lanes) } else { :missing }
}

spec fn have_results(lamb: Genotype, first: Genotype, second: Genotype) -> Bool {
  lamb is not :missing and first is not :missing and second is not :missing
}

// Whether the lamb's copies could come from one variant of each parent, or a result is missing.
spec fn could_come_from(lamb: Genotype, first: Genotype, second: Genotype) -> Bool {
  (some(own), some(a), some(b)) = (lamb.copies, first.copies, second.copies) else return true
  (can_pass_on(a, 0) and can_pass_on(b, own)) or (can_pass_on(a, 1) and can_pass_on(b, own - 1))
}

spec fn can_pass_on(copies: Int, passed: Int) -> Bool {
  (passed == 0 and copies <= 1) or (passed == 1 and copies >= 1)
}

pub spec fn compared_with_one(lamb: [u64], parent: [u64], end: Int) -> Int {
  if end <= 0 { return 0 }
  last = end - 1
  compared_with_one(lamb, parent, last)
    + Int(result_at(lamb, last) is not :missing and result_at(parent, last) is not :missing)
}

pub spec fn conflicts_with_one(lamb: [u64], parent: [u64], end: Int) -> Int {
  if end <= 0 { return 0 }
  last = end - 1
  conflicts_with_one(lamb, parent, last)
    + Int(not parents.could_inherit(result_at(lamb, last), result_at(parent, last)))
}

pub spec fn compared_with_both(lamb: [u64], first: [u64], second: [u64], end: Int) -> Int {
  claim result >= 0

  if end <= 0 { return 0 }
  last = end - 1
  compared_with_both(lamb, first, second, last)
    + Int(have_results(result_at(lamb, last), result_at(first, last), result_at(second, last)))
}

pub spec fn conflicts_with_both(lamb: [u64], first: [u64], second: [u64], end: Int) -> Int {
  if end <= 0 { return 0 }
  last = end - 1
  conflicts_with_both(lamb, first, second, last) + Int(
    not could_come_from(result_at(lamb, last), result_at(first, last), result_at(second, last))
  )
}

proof fn word_counts_for_one(lamb: [u64], parent: [u64], word: Int, end: Int) {
  require 0 <= word < min(lamb.size, parent.size), 0 <= end <= lanes

  claim compared_with_one(lamb, parent, word * lanes + end)
    == compared_with_one(lamb, parent, word * lanes)
      + packed.size_below(comparable(lamb[word], parent[word]), end)
  claim conflicts_with_one(lamb, parent, word * lanes + end)
    == conflicts_with_one(lamb, parent, word * lanes)
      + packed.size_below(conflicting(lamb[word], parent[word]), end)

  if end > 0 { word_counts_for_one(lamb, parent, word, end - 1) }
}

proof fn word_counts_for_both(lamb: [u64], first: [u64], second: [u64], word: Int, end: Int) {
  require 0 <= word < min(lamb.size, min(first.size, second.size)), 0 <= end <= lanes

  claim compared_with_both(lamb, first, second, word * lanes + end)
    == compared_with_both(lamb, first, second, word * lanes)
      + packed.size_below(comparable_with_both(lamb[word], first[word], second[word]), end)
  claim conflicts_with_both(lamb, first, second, word * lanes + end)
    == conflicts_with_both(lamb, first, second, word * lanes)
      + packed.size_below(conflicting_with_both(lamb[word], first[word], second[word]), end)

  if end > 0 { word_counts_for_both(lamb, first, second, word, end - 1) }
}

proof fn rest_adds_nothing_for_one(lamb: [u64], parent: [u64], end: Int) {
  spec common = min(lamb.size, parent.size) * lanes

  require end >= common

  claim compared_with_one(lamb, parent, end) == compared_with_one(lamb, parent, common)
  claim conflicts_with_one(lamb, parent, end) == conflicts_with_one(lamb, parent, common)

  if end > common { rest_adds_nothing_for_one(lamb, parent, end - 1) }
}

proof fn rest_adds_nothing_for_both(lamb: [u64], first: [u64], second: [u64], end: Int) {
  spec common = min(lamb.size, min(first.size, second.size)) * lanes

  require end >= common

  claim compared_with_both(lamb, first, second, end)
    == compared_with_both(lamb, first, second, common)
  claim conflicts_with_both(lamb, first, second, end)
    == conflicts_with_both(lamb, first, second, common)

  if end > common { rest_adds_nothing_for_both(lamb, first, second, end - 1) }
}
