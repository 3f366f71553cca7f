// Reconciling the lines that describe one marker.
import ./chromosomes { Chromosome }
import ./records { Marker }
import ./variants { Strands, Variants }

part proofs/markers

// One line of one table's .bim. A blank one names neither variant, and has no count for any animal.
pub data Description { table: Size, row: Size, marker: read Marker, is_blank: Bool }

// Where some of a merged marker's results come from. A flipped line was read from the other strand,
// which changes its letters and not its counts.
pub data Source { table: Size, row: Size, is_reversed: Bool, is_flipped: Bool = false }

pub data MergedMarker { marker: Marker, chromosome: Chromosome, sources: List<Source> }

// Why a marker's descriptions can't be merged.
pub table Mismatch      | message: Str {
  unclear_variants      | "unclear variants"
  different_variants    | "different variants"
  unknown_strand        | "reversed or on the other strand"
  different_chromosomes | "different chromosomes"
}

pub fn Description.variants(self) -> Variants { Variants.parse(@marker.counted, @marker.other) }

pub fn Description.chromosome(self) -> Chromosome { Chromosome.parse(@marker.chromosome) }

// The line that sets a marker's place.
pub fn first_placed(descriptions: [Description]) -> Description {
  descriptions.first_where(each => each.chromosome() is not :unplaced) else descriptions[0]
}

// From the other strand, A/T counts the opposite variant, and looks just the same. So if tables may
// have read either strand, such a marker can only take its counts from one line.
fn has_hidden_strands(descriptions: [Description], merged: Variants, strands: Strands) -> Bool {
  claim result == could_mix_strands(descriptions, merged, strands)

  if strands is not :either { return false }
  reads_alike = merged.is_complete() and not merged.tells_strands_apart()
  reads_alike and several_could_have_counts(descriptions)
}

fn several_could_have_counts(descriptions: [Description]) -> Bool {
  descriptions.find_where(each => not each.is_blank)
    != descriptions.find_last_where(each => not each.is_blank)
}

// The first description that names both variants sets the coding, and the first that names a
// chromosome sets the place. Positions may differ, as they do between versions of the genome.
pub fn reconcile(descriptions: [Description], strands: Strands) -> MergedMarker {
  require not descriptions.is_empty()

  // Each description becomes a source, which is reversed only if it shows that it has to be.
  claim if succeeds {
    result.sources.size == descriptions.size and every i, each in descriptions {
      result.sources[i].table == each.table
        and result.sources[i].row == each.row
        and is_coded(each.marker, result.sources[i], result.marker, strands)
    }
  }

  // Nobody knows what a line counts if it names no variant, so only a blank one is let through.
  claim if succeeds {
    every each in descriptions { each.variants().is_clear() or each.is_blank }
  }

  claim if succeeds {
    merged = Variants.parse(result.marker.counted, result.marker.other)
    not could_mix_strands(descriptions, merged, strands)
  }

  // Apart from that, a marker isn't dropped if its descriptions are clear and agree.
  claim if every each in descriptions {
    each.variants().is_clear()
      and each.variants() == descriptions[0].variants()
      and each.chromosome() == descriptions[0].chromosome()
  } {
    succeeds or could_mix_strands(descriptions, descriptions[0].variants(), strands)
  }

  // Nor is it dropped for being reversed or flipped, or for leaving out a variant or the place.
  spec first = descriptions[0]
  claim if first.variants().is_complete() and every each in descriptions {
    each.variants().is_clear()
      and (variants.shows_same(first.variants(), each.variants())
        or variants.shows_opposite(first.variants(), each.variants(), strands)
        or variants.shows_flipped(first.variants(), each.variants(), strands)
        or variants.shows_flipped(first.variants().swapped(), each.variants(), strands))
      and (each.chromosome() is :unplaced or each.chromosome() == first.chromosome())
  } {
    succeeds or could_mix_strands(descriptions, first.variants(), strands)
  }

  // Nor for blank lines, wherever they come.
  claim every named in descriptions {
    if named.variants().is_clear() and every each in descriptions {
      (each.variants() == named.variants() or (each.is_blank and each.variants().is_unnamed()))
        and (each.chromosome() is :unplaced or each.chromosome() == named.chromosome())
    } {
      succeeds or could_mix_strands(descriptions, named.variants(), strands)
    }
  }

  // Markers on different chromosomes are never pooled, and one that any table puts on X is on X.
  claim if succeeds {
    result.chromosome == Chromosome.parse(result.marker.chromosome) and every each in descriptions {
      each.chromosome() is :unplaced or each.chromosome() == result.chromosome
    }
  }

  if not descriptions.all(each => each.is_blank or each.variants().is_clear()) {
    fail Mismatch.unclear_variants
  }

  reference = descriptions.first_where(each => each.variants().is_complete())
    else descriptions.first_where(each => each.variants().is_clear())
    else fail Mismatch.unclear_variants
  sources = descriptions.map(each => {
    comparison = variants.compare(reference.variants(), each.variants(), strands)
    (is_reversed, is_flipped) = match comparison {
      :same => (false, false)
      :opposite => (true, false)
      :flipped_same => (false, true)
      :flipped_opposite => (true, true)
      :opposite_or_other_strand => fail Mismatch.unknown_strand
      :different => fail Mismatch.different_variants
    }

    Source { table: each.table, row: each.row, is_reversed, is_flipped }
  })

  placed = first_placed(descriptions)
  chromosome = placed.chromosome()
  if descriptions.any(
    each => each.chromosome() is not :unplaced and each.chromosome() != chromosome
  ) {
    fail Mismatch.different_chromosomes
  }

  // This comes last, so that any other mismatch is the one that's listed.
  if has_hidden_strands(descriptions, reference.variants(), strands) {
    fail Mismatch.unknown_strand
  }

  marker = Marker {
    ..placed.marker,
    counted: reference.marker.counted,
    other: reference.marker.other,
  }

  MergedMarker { marker, chromosome, sources }
}
