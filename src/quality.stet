// Judging whether a marker is reliable.

pub type Hundredths = Decimal(2)
pub type Percent = Hundredths where 0 <= it <= 100

// Whether `part` is more than `limit` of `whole`, with no rounding.
pub fn exceeds(part: Size, whole: Size, limit: Percent) -> Bool {
  i128(part) * 10_000 > i128(whole) * limit.units
}

// How many animals there are of each kind, at one marker.
pub data Tally {
  tested: Size,     // in a table that has the marker
  missing: Size,    // tested, but with no result after merging
  repeated: Size,   // with two results or more
  conflicts: Size,  // with two that differ
}

pub data MarkerLimits { max_missing: Percent, max_conflicts: Percent }

pub table Flaw      | message: Str {
  often_conflicting | "too many conflicts"
  often_missing     | "too many missing"
}

// With fewer, one mislabeled sample would get most markers dropped.
const min_repeated = 20

pub fn marker_flaw(tally: Tally, limits: MarkerLimits) -> Flaw? {
  claim (result is not none)
    == (tally.missing * 10_000 > tally.tested * limits.max_missing.units
      or (tally.repeated >= 20
        and tally.conflicts * 10_000 > tally.repeated * limits.max_conflicts.units))

  // A perfect marker is never dropped, whatever the limits.
  claim if tally.missing == 0 and tally.conflicts == 0 { result is none }

  if tally.repeated >= min_repeated
      and exceeds(tally.conflicts, tally.repeated, limits.max_conflicts) {
    :often_conflicting
  } else if exceeds(tally.missing, tally.tested, limits.max_missing) {
    :often_missing
  } else {
    none
  }
}
