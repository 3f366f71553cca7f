fn variants(text: Str) -> Variants {
  (counted, other) = text.cut('/')
  Variants.parse(counted, other else panic("a test's variants have a slash"))
}

fn compared(reference: Str, described: Str, strands: Strands = :unstated) -> Comparison {
  compare(variants(reference), variants(described), strands)
}

expect compared("A/G", each("A/G", "a/g", "0/G", "A/.")) == :same
expect compared("A/G", each("G/A", "g/a", "0/A", "G/0")) == :opposite
expect compared("A/G", each("A/C", "G/C"), each(Strands.all)) == :different
expect compared("A/G", each("T/C", "C/T", "0/C"), each(:unstated, :same)) == :different
expect compared("A/B", "B/A") == :opposite
expect compared("AT/A", "A/AT") == :opposite

expect compared("A/T", "A/T") == :same
expect compared("A/T", each("T/A", "0/A")) == :opposite_or_other_strand
expect compared("G/C", "C/G") == :opposite_or_other_strand
expect compared("AC/GT", each("GT/AC", "gt/0")) == :opposite_or_other_strand
expect compared("AC/TG", "TG/AC") == :opposite
expect compared("AC/GT", "GT/AC", strands: :same) == :opposite
expect compared("0/G", "G/0") == :opposite_or_other_strand
expect compared("A/T", "T/A", strands: :same) == :opposite

expect compared("1/2", "2/1") == :opposite
expect compared("11/44", "44/11") == :opposite
expect compared("1/T", "T/1") == :opposite
expect compared("1/4", each("A/T", "T/A", "1/T"), each(Strands.all)) == :different

expect compared("A/G", each("T/C", "t/c", "0/C", "T/."), :either) == :flipped_same
expect compared("a/g", each("C/T", "c/t", "C/0", "NA/T"), :either) == :flipped_opposite
expect compared("A/G", each("T/G", "A/C", "T/N", "4/2", "TT/C"), :either) == :different

// Only two single bases are flipped.
expect compared("1/2", each("4/3", "3/4"), :either) == :different
expect compared("AC/G", each("GT/C", "TG/C", "0/C"), :either) == :different
expect compared("A/B", each("T/B", "B/T", "T/0"), :either) == :different
expect compared("0/G", each("0/C", "C/0"), :either) == :different

// A/T and C/G don't show their strand.
expect compared("A/T", each("A/T", "0/T"), :either) == :same
expect compared("C/G", each("G/C", "G/0"), :either) == :opposite_or_other_strand

expect not variants(each("0/0", "A/a", "./0")).is_clear()

fn in_digits(text: Str) -> Text {
  text.replace("A", "1").replace("C", "2").replace("G", "3").replace("T", "4")
}

test "it makes no difference whether both tables write their bases as letters or as digits" {
  names: List<Text> = ["A", "C", "G", "T", "0"]
  pairs = names.flat_map(counted => names.map(other => "{counted}/{other}"))
  strands: Strands = each(:unstated, :same)
  for reference in pairs.filter(pair => variants(pair).is_clear()) {
    for described in pairs {
      expect compared(in_digits(reference), in_digits(described), strands)
        == compared(reference, described, strands)
    }
  }
}
