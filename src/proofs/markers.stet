// What a marker's lines show about their coding and their strands.
part of markers

// Whether a table's line shows that it counts the same variant as the merged line, or the opposite.
pub spec fn is_coded(line: Marker, source: Source, merged: Marker, strands: Strands) -> Bool {
  reference = Variants.parse(merged.counted, merged.other)
  described = Variants.parse(line.counted, line.other)
  match (source.is_reversed, source.is_flipped) {
    (false, false) => variants.shows_same(reference, described)
    (true, false) => variants.shows_opposite(reference, described, strands)
    (false, true) => variants.shows_flipped(reference, described, strands)
    (true, true) => variants.shows_flipped(reference.swapped(), described, strands)
  }
}

// Two lines could bring counts from different strands, and the merged variants wouldn't show it.
spec fn could_mix_strands(descriptions: [Description], merged: Variants, strands: Strands) -> Bool {
  strands is :either and variants.hides_strand(merged) and any later, each in descriptions {
    not each.is_blank and any earlier in 0..later { not descriptions[earlier].is_blank }
  }
}
