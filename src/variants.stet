// Deciding from two descriptions of a marker whether they count the same variant. Results play no
// part in this, since a flock can really have the opposite frequencies to another's.

// A variant is none if the description leaves it out, as PLINK does for one that no animal had.
pub data Variants { counted: Variant?, other: Variant? }

// In capitals. Nearly all are one letter, which needs no memory of its own.
pub type Variant = letter(u8) | longer(Text)

pub table Comparison {
  same
  opposite
  opposite_or_other_strand
  different
}

pub fn Variants.parse(counted: Str, other: Str) -> Variants {
  Variants { counted: parse_variant(counted), other: parse_variant(other) }
}

fn parse_variant(text: Str) -> Variant? {
  match text.bytes {
    ['0'] | ['.'] => none
    [letter] => :letter(letter.upper_ascii())
    else => :longer(text.upper_ascii())
  }
}

// Whether it names a variant, and not the same one twice.
pub fn Variants.is_clear(self) -> Bool { @counted != @other }

pub fn Variants.is_complete(self) -> Bool { @counted is not none and @other is not none }

pub fn compare(reference: Variants, described: Variants, same_strand: Bool) -> Comparison {
  require reference.is_clear(), described.is_clear()

  // Reversing takes a named variant that has changed sides, and no name that says otherwise.
  claim if result is :opposite {
    (described.counted is not none and described.counted == reference.other)
      or (described.other is not none and described.other == reference.counted)
  }

  claim if result is :opposite {
    (described.counted is none or described.counted == reference.other)
      and (described.other is none or described.other == reference.counted)
  }

  // Results are never taken as they are if they count something else.
  claim (result is :same)
    == ((described.counted is none or described.counted == reference.counted)
      and (described.other is none or described.other == reference.other))

  // The same coding, read from the other strand, is never mistaken for the opposite one.
  claim if not same_strand and described == on_other_strand(reference) { result is not :opposite }

  // Swapped variants are reversed, unless the other strand could explain them.
  claim if described.counted == reference.other and described.other == reference.counted {
    if same_strand or (reference.is_complete() and described != on_other_strand(reference)) {
      result is :opposite
    }
  }

  if fits(described.counted, reference.counted) and fits(described.other, reference.other) {
    :same
  } else if fits(described.counted, reference.other) and fits(described.other, reference.counted) {
    if same_strand or reference.tells_strands_apart() {
      :opposite
    } else {
      :opposite_or_other_strand
    }
  } else {
    :different
  }
}

fn fits(described: Variant?, reference: Variant?) -> Bool {
  described is none or described == reference
}

// On the other strand, A/T reads as T/A, and C/G as G/C.
fn Variants.tells_strands_apart(self) -> Bool {
  counted = @counted else return false
  other = @other else return false
  not (counted == :letter('A') and other == :letter('T')
    or counted == :letter('T') and other == :letter('A')
    or counted == :letter('C') and other == :letter('G')
    or counted == :letter('G') and other == :letter('C'))
}

spec fn on_other_strand(variants: Variants) -> Variants {
  Variants { counted: paired_base(variants.counted), other: paired_base(variants.other) }
}

spec fn paired_base(variant: Variant?) -> Variant? {
  base = try variant
  if base == :letter('A') {
    :letter('T')
  } else if base == :letter('T') {
    :letter('A')
  } else if base == :letter('C') {
    :letter('G')
  } else if base == :letter('G') {
    :letter('C')
  } else {
    base
  }
}
