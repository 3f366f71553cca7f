// Pooling the results that tables give for the same animal, 32 markers at a time.
import ./packed { Genotype, Lane, LaneSet, at, has }

pub data Pool {
  seen: u64 = 0,           // every result so far, or-ed together
  repeated: LaneSet = 0,   // where there have been two results or more
  conflicts: LaneSet = 0,  // where two of them differed
}

pub fn Pool.adding(self, word: u64) -> Pool {
  claim every lane in 0..packed.lanes {
    has(result.conflicts, lane)
      == (has(@conflicts, lane) or differ(at(@seen, lane), at(word, lane)))
  }

  claim every lane in 0..packed.lanes {
    if not has(result.conflicts, lane) {
      at(result.seen, lane)
        == if at(word, lane) is :missing { at(@seen, lane) } else { at(word, lane) }
    }
  }

  claim every lane in 0..packed.lanes {
    (at(result.seen, lane) is :missing)
      == (at(@seen, lane) is :missing and at(word, lane) is :missing)
  } by bits

  claim every lane in 0..packed.lanes {
    has(result.repeated, lane)
      == (has(@repeated, lane)
        or (at(@seen, lane) is not :missing and at(word, lane) is not :missing))
  } by bits

  repeated = packed.with_results(@seen) & packed.with_results(word)
  Pool {
    seen: @seen | word,
    repeated: @repeated | repeated,
    conflicts: @conflicts | (repeated & packed.with_results(@seen ^ word)),
  }
}

pub fn Pool.results(self) -> u64 { packed.without(@seen, @conflicts) }

pub spec fn pooled(words: [u64]) -> Pool {
  last = words.last() else return Pool {}
  pooled(words[..words.size - 1]).adding(last)
}

spec fn differ(a: Genotype, b: Genotype) -> Bool {
  a is not :missing and b is not :missing and a != b
}

pub spec fn gives(words: [u64], lane: Lane, genotype: Genotype) -> Bool {
  any word in words { at(word, lane) == genotype }
}

pub spec fn disagree(words: [u64], lane: Lane) -> Bool {
  (gives(words, lane, :zero) and gives(words, lane, :one))
    or (gives(words, lane, :zero) and gives(words, lane, :two))
    or (gives(words, lane, :one) and gives(words, lane, :two))
}

// What pooling any number of words gives, in whatever order.
pub proof fn pooling_is_right(words: [u64], lane: Lane) {
  // Conflicting results are flagged, and become missing.
  claim has(pooled(words).conflicts, lane) == disagree(words, lane)
  claim if disagree(words, lane) { at(pooled(words).results(), lane) is :missing }

  // Otherwise the pool has a count if any word gives it, and never makes one up.
  claim every count: Genotype {
    if count is not :missing and not disagree(words, lane) {
      (at(pooled(words).results(), lane) == count) == gives(words, lane, count)
    }
  }

  if not words.is_empty() {
    pooling_is_right(words[..words.size - 1], lane)
    gives_one_more(words, lane, :zero)
    gives_one_more(words, lane, :one)
    gives_one_more(words, lane, :two)
  }
}

pub spec fn repeat(words: [u64], lane: Lane) -> Bool {
  words.count(word => at(word, lane) is not :missing) >= 2
}

pub proof fn repeats_are_right(words: [u64], lane: Lane) {
  claim has(pooled(words).repeated, lane) == repeat(words, lane)
  claim (at(pooled(words).seen, lane) is :missing)
    == (words.count(word => at(word, lane) is not :missing) == 0)

  if not words.is_empty() { repeats_are_right(words[..words.size - 1], lane) }
}

proof fn gives_one_more(words: [u64], lane: Lane, genotype: Genotype) {
  require not words.is_empty()

  claim gives(words, lane, genotype)
    == (gives(words[..words.size - 1], lane, genotype)
      or at(words[words.size - 1], lane) == genotype)
}

test "a conflict stays missing, even if a third table agrees with one side" {
  pool = Pool {}.adding(0b01_01_00_00).adding(0b10_01_11_00).adding(0b01_00_00_00)
  expect pool.results() == 0b00_01_11_00
  expect pool.conflicts == 0b01_00_00_00
  expect pool.repeated == 0b01_01_00_00
}
