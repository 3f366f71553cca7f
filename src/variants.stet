// Deciding from two descriptions of a marker whether they count the same variant. Results play no
// part in this, since a flock can really have the opposite frequencies to another's.
import ./records

// A variant is none if the description leaves it out, as PLINK does for one that no animal had.
pub data Variants { counted: Variant?, other: Variant? }

// In capitals. Nearly all are one letter, which needs no memory of its own.
pub type Variant = letter(u8) | longer(Text)

// What the user says about the DNA strands that the tables read. With `either`, a line that could
// only have come from the other strand is flipped.
pub type Strands = unstated | same | either

pub table Comparison {
  same
  opposite
  flipped_same
  flipped_opposite
  opposite_or_other_strand
  different
}

pub fn Variants.parse(counted: Str, other: Str) -> Variants {
  Variants { counted: parse_variant(counted), other: parse_variant(other) }
}

fn parse_variant(text: Str) -> Variant? {
  if records.is_placeholder(text) { return none }
  if text.bytes is [letter] { :letter(letter.upper_ascii()) } else { :longer(text.upper_ascii()) }
}

// Whether it names a variant, and not the same one twice.
pub fn Variants.is_clear(self) -> Bool { @counted != @other }

pub fn Variants.is_unnamed(self) -> Bool { @counted is none and @other is none }

pub fn Variants.is_complete(self) -> Bool { @counted is not none and @other is not none }

pub fn Variants.swapped(self) -> Variants { Variants { counted: @other, other: @counted } }

// Every variant that's named is on the same side as in the reference.
pub spec fn shows_same(reference: Variants, described: Variants) -> Bool {
  (described.counted is none or described.counted == reference.counted)
    and (described.other is none or described.other == reference.other)
}

// A named variant has changed sides, no name says otherwise, and the strand can't explain it.
pub spec fn shows_opposite(reference: Variants, described: Variants, strands: Strands) -> Bool {
  (described.counted is not none or described.other is not none)
    and (described.counted is none or described.counted == reference.other)
    and (described.other is none or described.other == reference.counted)
    and (strands is :same or not could_be_other_strand(reference, described))
}

// The reference names two bases, and the line has their pairs on the same sides. It can't be read
// as it's written, either way round, so only the other strand explains it.
pub spec fn shows_flipped(reference: Variants, described: Variants, strands: Strands) -> Bool {
  strands is :either
    and is_base(reference.counted)
    and is_base(reference.other)
    and could_be_other_strand(reference, described)
    and not shows_same(reference, described)
    and not shows_same(reference.swapped(), described)
}

// It names both variants, and the other strand would give it the same names the other way round.
pub spec fn hides_strand(line: Variants) -> Bool {
  line.is_complete() and could_be_other_strand(line, line.swapped())
}

pub fn compare(reference: Variants, described: Variants, strands: Strands) -> Comparison {
  require reference.is_clear()

  claim (result is :opposite) == shows_opposite(reference, described, strands)

  // Results are never taken as they are if they count something else.
  claim (result is :same) == shows_same(reference, described)

  claim (result is :flipped_same) == shows_flipped(reference, described, strands)
  claim (result is :flipped_opposite) == shows_flipped(reference.swapped(), described, strands)

  // A line is never reversed if it could count the same variant, on a strand that it may have read.
  claim if result is :opposite | :flipped_opposite {
    not shows_same(reference, described)
      and (strands is :same or not could_be_other_strand(reference, described))
  }

  // Nor is it flipped and taken as it is if it could count the opposite one, on either strand.
  claim if result is :flipped_same {
    not shows_same(reference.swapped(), described)
      and not could_be_other_strand(reference.swapped(), described)
  }

  // Swapped variants are reversed, unless the other strand could explain them.
  claim if described.counted == reference.other and described.other == reference.counted {
    if strands is :same
        or (reference.is_complete() and not could_be_other_strand(reference, described)) {
      result is :opposite
    }
  }

  if fits(described.counted, reference.counted) and fits(described.other, reference.other) {
    :same
  } else if fits(described.counted, reference.other) and fits(described.other, reference.counted) {
    if strands is :same or reference.tells_strands_apart() {
      :opposite
    } else {
      :opposite_or_other_strand
    }
  } else if strands is :either {
    compare_flipped(reference, described)
  } else {
    :different
  }
}

// This is only for a line that doesn't fit as it's written. A/T and C/G pair with themselves, so
// flipping them first would reverse A/T against A/T.
fn compare_flipped(reference: Variants, described: Variants) -> Comparison {
  counted = paired_base(reference.counted) else return :different
  other = paired_base(reference.other) else return :different
  if fits(described.counted, counted) and fits(described.other, other) {
    :flipped_same
  } else if fits(described.counted, other) and fits(described.other, counted) {
    :flipped_opposite
  } else {
    :different
  }
}

fn paired_base(variant: Variant?) -> Variant? {
  :letter(base) = try variant else return none
  if base is 'A' | 'C' | 'G' | 'T' { :letter(complement(base)) } else { none }
}

// Flipping only decides lines that would have had different variants.
pub proof fn flipping_changes_nothing_else(reference: Variants, described: Variants) {
  require reference.is_clear()

  spec without = compare(reference, described, :unstated)
  claim match compare(reference, described, :either) {
    :flipped_same | :flipped_opposite => without is :different
    else => compare(reference, described, :either) == without
  }
}

// T/C against A/G is taken as A/G would have been, and C/T as G/A.
pub proof fn strand_makes_no_difference(reference: Variants, line: Variants, paired: Variants) {
  require reference.is_clear(), line.is_clear()
  require is_base(reference.counted), is_base(reference.other)
  require not reads_as(reference.counted, reference.other)
  require could_be_other_strand(line, paired)
  require (line.counted is none) == (paired.counted is none)
  require (line.other is none) == (paired.other is none)

  spec flipped = compare(reference, paired, :either)
  claim (compare(reference, line, :unstated) is :same) == (flipped is :flipped_same)
  claim (compare(reference, line, :unstated) is :opposite) == (flipped is :flipped_opposite)
}

fn fits(described: Variant?, reference: Variant?) -> Bool {
  described is none or described == reference
}

// On the other strand, A/T reads as T/A, C/G as G/C, and AC/GT as GT/AC.
pub fn Variants.tells_strands_apart(self) -> Bool {
  claim result == (@is_complete() and not hides_strand(self))

  match (@counted else return false, @other else return false) {
    (:letter(a), :letter(b)) => lone_complement(a) != b
    (:longer(a), :longer(b)) => a.size != b.size
      or any i in 0..a.size { complement(a[i]) != b[a.size - 1 - i] }
    else => true
  }
}

table complement(base: u8) -> u8 {
  'A'  => 'T'
  'C'  => 'G'
  'G'  => 'C'
  'T'  => 'A'
  else => base
}

// Some laboratories write 1, 2, 3 and 4 for A, C, G and T. A longer number isn't read as bases.
table lone_complement(base: u8) -> u8 {
  '1'  => '4'
  '2'  => '3'
  '3'  => '2'
  '4'  => '1'
  else => complement(base)
}

spec fn is_base(variant: Variant?) -> Bool { variant is some(:letter('A' | 'C' | 'G' | 'T')) }

spec fn could_be_other_strand(a: Variants, b: Variants) -> Bool {
  reads_as(a.counted, b.counted) and reads_as(a.other, b.other)
}

// The other strand has the paired bases, and is read from the other end. A variant that has no name
// could be any.
spec fn reads_as(variant: Variant?, paired: Variant?) -> Bool {
  match (variant, paired) {
    (none, _) | (_, none) => true
    (some(:letter(a)), some(:letter(b))) => if a is '1'..='4' {
      are_paired_digits(a, b)
    } else {
      are_paired(a, b)
    }
    (some(:longer(a)), some(:longer(b))) => a.size == b.size
      and every i in 0..a.size { are_paired(a[i], b[a.size - 1 - i]) }
    else => false
  }
}

spec fn are_paired(a: u8, b: u8) -> Bool {
  (a, b) is ('A', 'T') | ('T', 'A') | ('C', 'G') | ('G', 'C')
    or (a == b and a is not 'A' | 'C' | 'G' | 'T')
}

spec fn are_paired_digits(a: u8, b: u8) -> Bool {
  (a, b) is ('1', '4') | ('4', '1') | ('2', '3') | ('3', '2')
}
