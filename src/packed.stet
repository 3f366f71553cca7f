// Results, and how 32 of them are packed in a word, two bits to a lane.

// One animal's result at one marker. The cases are in the order of their two-bit codes: the low bit
// says that the animal carries the counted variant, and the high bit that it carries the other one.
// So a word of zeros holds no results, and unused lanes never look like counts.
pub table Genotype | copies: Int? | symbol: Ascii {
  missing          | none         | '-'
  two              | 2            | '2'
  zero             | 0            | '0'
  one              | 1            | '1'
}

pub const lanes = 32
pub type Lane = Int where 0 <= it < lanes

// The low bit of every lane.
pub const low_bits: u64 = 0x5555_5555_5555_5555

pub fn at(word: u64, lane: Lane) -> Genotype {
  match (word >> (2 * lane)) & 3 {
    0 => :missing
    1 => :two
    2 => :zero
    else => :one
  }
}

pub fn replaced(word: u64, lane: Lane, genotype: Genotype) -> u64 {
  claim every other in 0..lanes {
    at(result, other) == if other == lane { genotype } else { at(word, other) }
  }

  (word & ~(u64(3) << (2 * lane))) | (u64(Int(genotype)) << (2 * lane))
}

expect at(0b11_10_01_00, each(0, 4, 31)) == :missing
expect [1, 2, 3].map(lane => at(0b11_10_01_00, lane).copies) == [2, 0, 1]
expect replaced(u64.max_value(), 31, :zero) == 0xbfff_ffff_ffff_ffff
