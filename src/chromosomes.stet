// Reading a sheep's chromosomes from the ways that laboratories spell them.
import ./records

pub type Chromosome = unplaced | numbered(Int) | named(Text)

// Sheep have 26 pairs of autosomes, and PLINK numbers these after them.
table Special | number: Int {
  x           | 27
  y           | 28
  xy          | 29
  mt          | 30
}

pub fn Chromosome.parse(text: Str) -> Chromosome {
  if text.parse_digits(10) is some(number) and number > 0 { return :numbered(number) }

  lower = text.lower_ascii()
  name = lower.trim_prefix("chr").trim_prefix("oar")
  if records.is_placeholder(name.upper_ascii()) or name.parse_digits(10) == 0 { return :unplaced }
  if name.parse_digits(10) is some(number) { return :numbered(number) }
  if Special.from_name(if name == "m" { "mt" } else { name }) is some(special) {
    return :numbered(special.number)
  }

  :named(name)
}

// A ram lamb has no X from his sire or Y from his dam, and mitochondria only come from the dam. Any
// chromosome that we don't know might be one of those, unless `check_unplaced` vouches for it.
pub fn Chromosome.comes_from_both_parents(self, check_unplaced: Bool) -> Bool {
  claim if check_unplaced { result == (self is not :numbered(27 | 28 | 30)) }
  claim if not check_unplaced { result == (self is :numbered(1..=26 | 29)) }

  if [Special.x, :y, :mt].any(special => self == :numbered(special.number)) { return false }
  check_unplaced or self is :numbered(1..=26) or self == :numbered(Special.xy.number)
}

// PLINK needs each chromosome's markers to be together. Those that only have names come last.
pub fn Chromosome.rank(self) -> Int {
  match self {
    :unplaced => 0
    :numbered(number) => number
    :named(_) => Int.max_value()
  }
}
