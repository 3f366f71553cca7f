// Whether parents are checked there by default, and with --check-unplaced.
fn is_checked(chromosome: Str) -> (Bool, Bool) {
  parsed = Chromosome.parse(chromosome)
  (parsed.comes_from_both_parents(false), parsed.comes_from_both_parents(true))
}

expect is_checked(each("1", "26", "chr01", "OAR26", "XY", "chrXY", "29")) == (true, true)
expect is_checked(each("0", "NA", "31", "99", "OAR_X", "OAR_1", "NC_056080.1")) == (false, true)
expect is_checked(each("X", "OARX", "27", "y", "28", "MT", "chrM", "30")) == (false, false)
