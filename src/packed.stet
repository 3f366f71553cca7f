// Results, and how 32 of them are packed in a word, two bits to a lane.

// One animal's result at one marker. The cases are in the order of their two-bit codes: the low bit
// says that the animal carries the counted variant, and the high bit that it carries the other one.
// So a word of zeros holds no results, and unused lanes never look like counts.
pub table Genotype | copies: Int? | symbol: Ascii {
  missing          | none         | '-'
  two              | 2            | '2'
  zero             | 0            | '0'
  one              | 1            | '1'
}

pub const lanes = 32
pub type Lane = Int where 0 <= it < lanes

// The low bit of every lane.
pub const low_bits: u64 = 0x5555_5555_5555_5555

pub fn at(word: u64, lane: Lane) -> Genotype {
  match (word >> (2 * lane)) & 3 {
    0 => :missing
    1 => :two
    2 => :zero
    else => :one
  }
}

// Some of a word's lanes, as a word that has the low bit of each of them and no other.
pub type LaneSet = u64

pub fn has(set: LaneSet, lane: Lane) -> Bool { ((set >> (2 * lane)) & 1) == 1 }

pub fn adding(set: LaneSet, lane: Lane) -> LaneSet {
  claim every other in 0..lanes { has(result, other) == (other == lane or has(set, other)) }

  set | (u64(1) << (2 * lane))
}

pub proof fn complement_has_the_rest(set: LaneSet, lane: Lane) {
  claim has(~set, lane) == not has(set, lane) by bits
}

// How many of the lanes before `end` a set has.
pub spec fn size_below(set: LaneSet, end: Int) -> Int {
  require 0 <= end <= lanes

  if end == 0 { 0 } else { size_below(set, end - 1) + Int(has(set, end - 1)) }
}

pub inline fn size(set: LaneSet) -> Int {
  proved require (set & ~low_bits) == 0

  claim result == size_below(set, lanes)

  set.count_ones()
}

pub fn for_each<E>(set: LaneSet, visit: fn(Lane) fails E) {
  var left = set
  while left != 0 {
    visit(left.trailing_zeros() / 2)
    left &= left - 1
  }
}

pub fn with_results(word: u64) -> LaneSet {
  claim every lane in 0..lanes { has(result, lane) == (at(word, lane) is not :missing) }

  (word | (word >> 1)) & low_bits
}

pub fn without(word: u64, set: LaneSet) -> u64 {
  claim every lane in 0..lanes {
    at(result, lane) == if has(set, lane) { :missing } else { at(word, lane) }
  }

  low = set & low_bits
  word & ~(low | (low << 1))
}

// Counts the other variant instead.
pub fn reversed(word: u64) -> u64 {
  claim every lane in 0..lanes {
    (at(result, lane) is :missing) == (at(word, lane) is :missing)
  }

  claim every lane in 0..lanes {
    if at(word, lane).copies is some(copies) { at(result, lane).copies == 2 - copies }
  }

  ((word & low_bits) << 1) | ((word >> 1) & low_bits)
}

expect at(0b11_10_01_00, each(0, 4, 31)) == :missing
expect [1, 2, 3].map(lane => at(0b11_10_01_00, lane).copies) == [2, 0, 1]
expect reversed(0b11_10_01_00) == 0b11_01_10_00
expect with_results(0b11_10_01_00) == 0b01_01_01_00
expect without(0b11_10_01_00, 0b01_00_01_01) == 0b00_10_00_00
